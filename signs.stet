// Words for claims about the sign of a float. A NaN passes these tests, so they hold however far a
// number overflows.

pub spec fn none_negative(numbers: [F32]) -> Bool {
  every number in numbers { not number < 0.0 }
}

// Dividing by -0.0 would turn a weight negative, though -0.0 isn't less than 0.
pub spec fn keeps_signs(total: F64) -> Bool { not total < 0.0 and not 1.0 / total < 0.0 }

// Something that weights are multiplied by.
pub type Factor = F32 where not it < 0.0
