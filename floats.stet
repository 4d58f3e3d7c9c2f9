// Words and lemmas for claims about floats.

// A NaN passes this test and the next, so they hold however far a number overflows.
pub spec fn none_negative(numbers: [F32]) -> Bool {
  every number in numbers { not number < 0.0 }
}

// Dividing by -0.0 would turn a weight negative, though -0.0 isn't less than 0.
pub spec fn keeps_signs(total: F64) -> Bool { not total < 0.0 and not 1.0 / total < 0.0 }

// Something that weights are multiplied by.
pub type Factor = F32 where not it < 0.0

pub spec fn raised(weight: F32, floor: F32) -> F32 {
  if weight > floor { weight } else { floor }
}

// Whether a cell should be reported in place of the best so far. A tie goes to the earlier one.
pub spec fn beats(probability: F32, best: F32, is_earlier: Bool) -> Bool {
  probability > best or (probability == best and is_earlier)
}

pub proof fn scaling_keeps_order(weight: F32, peak: F32, scale: F32) {
  require not weight < 0.0, not weight > peak, peak >= 0.0, not scale < 0.0
  claim not weight * scale > if peak * scale >= 0.0 { peak * scale } else { 0.0 }
}

pub proof fn one_changes_nothing(weight: F32) { claim identical(weight * 1.0, weight) }

// Adds two opposite neighbors, whose order doesn't matter.
pub spec fn both(a: F32, b: F32) -> F32 {
  claim identical(result, b + a)

  a + b
}

pub proof fn small_counts_are_exact(count: Int) {
  require 1 <= count <= 360
  claim F64(count - 1) + 1.0 == F64(count)
  claim F32(F64(count) / F64(count)) == 1.0
}
