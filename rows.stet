// The vector loops, each of which runs along a row of cells. They're all inline, so that they get
// the vector instructions of the `simd fn` that calls them.

import ./floats { Factor, keeps_signs, none_negative }

// Each move or reading first raises every cell to this probability. So no cell is ruled out for
// good, a reading can't bring the total to 0, and unlikely cells don't fade into subnormal floats,
// on which many processors are tens of times slower. A chance of under 1e-15 can still take them
// there.
pub const least_probability: F32 = 1e-20

// A total is kept in F32 lanes for this many cells, and then carried into an F64. That keeps its
// rounding error from growing with the size of the mat.
const cells_per_carry = 1024

// Returns the probability that a move or a reading starts from, for a cell with this weight.
pub inline fn prior(weight: F32, scale: F32) -> F32 {
  probability = weight * scale
  if probability < least_probability { least_probability } else { probability }
}

// Multiplies each cell by `hit` if it has this color, or else by `miss`. Returns the new total.
pub inline fn reweight(
  edit row: [F32],
  scale: F32,
  colors: [u8],
  color: u8,
  hit: Factor,
  miss: Factor,
) -> F64 {
  require colors.size == row.size
  claim none_negative(row) and keeps_signs(result)

  // The colors are compared as u32s, so that their lanes line up with the floats'.
  rewrite(edit row, (x, weight) => {
    prior(weight, scale) * if u32(colors[x]) == u32(color) { hit } else { miss }
  })
}

// This leaves out the cells at the rim, where others pile up.
spec fn is_shifted(shifted: [F32], row: [F32], scale: F32, dx: Int) -> Bool {
  shifted.size == row.size and every x in 1..row.size - 1 {
    identical(shifted[x], if 0 <= x - dx < row.size { prior(row[x - dx], scale) } else { 0.0 })
  }
}

// Writes the row to `shifted`, moved right by dx cells. Whatever would pass the rim stays on the
// last cell before it. The row's own contents are used up.
pub inline fn shift(edit row: [F32], scale: F32, dx: Int, edit shifted: [F32]) {
  require shifted.size == row.size, -row.size < dx < row.size
  claim is_shifted(shifted, old row, scale, dx)
  claim none_negative(shifted)
  claim if none_negative(old row) { none_negative(row) }

  last = row.size - 1
  if dx >= 0 {
    shifted[..dx].fill(0.0)
    copy_priors(row[..row.size - dx], scale, edit shifted[dx..])
    if dx > 0 { shifted[last] = pile_up(edit row[last - dx..], scale) }
  } else {
    shifted[row.size + dx..].fill(0.0)
    copy_priors(row[-dx..], scale, edit shifted[..row.size + dx])
    shifted[0] = pile_up(edit row[..1 - dx], scale)
  }
}

inline fn copy_priors(from: [F32], scale: F32, edit to: [F32]) {
  require to.size == from.size

  for x in 0..from.size { to[x] = prior(from[x], scale) }
}

inline fn pile_up(edit cells: [F32], scale: F32) -> F32 {
  F32(rewrite(edit cells, (_, weight) => prior(weight, scale)))
}

// Returns the total of the cells, which it leaves as they were.
pub inline fn sum_of(edit cells: [F32]) -> F64 { rewrite(edit cells, (_, weight) => weight) }

// Writes what each cell of `middle` has left after it keeps the share `keep` of its own, and gets
// the share `leak` of each neighbor's. Returns the total. The three rows that it reads have an
// extra cell at each end.
pub inline fn spread(
  before: [F32],
  middle: [F32],
  after: [F32],
  keep: Factor,
  leak: Factor,
  edit row: [F32],
) -> F64 {
  require before.size == row.size + 2, middle.size == row.size + 2, after.size == row.size + 2
  proved require none_negative(before), none_negative(middle), none_negative(after)
  claim every x in 0..row.size {
    neighbors = (middle[x] + middle[x + 2]) + (before[x + 1] + after[x + 1])
    identical(row[x], keep * middle[x + 1] + leak * neighbors)
  }

  claim none_negative(row) and keeps_signs(result)

  rewrite(edit row, (x, _) => {
    neighbors = (middle[x] + middle[x + 2]) + (before[x + 1] + after[x + 1])
    keep * middle[x + 1] + leak * neighbors
  })
}

pub spec fn blended(before: F32, own: F32, after: F32, stay: F32, side: F32) -> F32 {
  stay * own + side * (before + after)
}

// Has each cell keep the share `stay` of its own, and get the share `side` of the same cell in each
// of two other rows. It leaves what the row had in `before`, for the next row to use.
pub inline fn blend(edit before: [F32], edit row: [F32], after: [F32], stay: Factor, side: Factor) {
  require before.size == row.size, after.size == row.size
  claim every x in 0..row.size {
    identical(row[x], blended((old before)[x], (old row)[x], after[x], stay, side))
      and identical(before[x], (old row)[x])
  }

  for x in 0..row.size {
    own = row[x]
    row[x] = stay * own + side * (before[x] + after[x])
    before[x] = own
  }
}

// Returns the largest weight in the row.
pub inline fn peak(row: [F32]) -> F32 {
  claim are_peaks([result], row)

  var peaks = [F32(0); 32], at: Size = 0
  while at + 32 <= row.size {
    raise(edit peaks, row, at)
    at += 32
  }

  var folded = [F32(0); 8], best = F32(0)
  for part in 0..4 { raise(edit folded, peaks, 8 * part) }

  for k in 0..8 {
    invariant are_peaks([best], folded[..k])

    best = larger(folded[k], best)
  }

  for x in at..row.size {
    invariant are_peaks([best], row[..x])

    best = larger(row[x], best)
  }

  best
}

// Whether each peak is 0 or one of the weights, and no weight is above all of them.
pub spec fn are_peaks(peaks: [F32], weights: [F32]) -> Bool {
  (every peak in peaks {
    peak == 0.0 or (peak > 0.0 and any weight in weights { weight == peak })
  })
    and every weight in weights {
      any peak in peaks { not weight > peak }
    }
}

inline fn raise<n>(edit peaks: [F32; n], row: [F32], at: Size) {
  require at + n <= row.size
  proved require are_peaks(peaks, row[..at])
  claim are_peaks(peaks, row[..at + n])

  for k in 0..n { peaks[k] = larger(row[at + k], peaks[k]) }
}

// This is one instruction, where `max` takes several to handle NaNs, which a grid never has.
inline fn larger(a: F32, b: F32) -> F32 {
  if a > b { a } else { b }
}

// Replaces each cell with `value(x, cell)`, and returns the new total.
inline fn rewrite(edit row: [F32], value: pure fn(Int, F32) -> F32) -> F64 {
  claim every x in 0..row.size { identical(row[x], value(x, (old row)[x])) }
  claim if none_negative(row) { keeps_signs(result) }

  var total = 0.0, at: Size = 0
  while at + 32 <= row.size {
    invariant at <= row.size and every i in 0..row.size {
      identical(row[i], if i < at { value(i, (old row)[i]) } else { (old row)[i] })
    }

    invariant if none_negative(row[..at]) { keeps_signs(total) }

    end = min(at + cells_per_carry, row.size)
    var sums = [F32(0); 32]
    while at + 32 <= end {
      invariant at <= row.size and every i in 0..row.size {
        identical(row[i], if i < at { value(i, (old row)[i]) } else { (old row)[i] })
      }

      invariant if none_negative(row[..at]) { keeps_signs(total) }
      invariant if none_negative(row[..at]) { none_negative(sums) }

      rewrite_block<32>(edit row, at, edit sums, value)
      at += 32
    }

    var folded = [F32(0); 8]
    for k in 0..8 {
      folded[k] = (sums[k] + sums[k + 8]) + (sums[k + 16] + sums[k + 24])
    }

    total += lane_total(folded)
  }

  while at + 8 <= row.size {
    invariant at <= row.size and every i in 0..row.size {
      identical(row[i], if i < at { value(i, (old row)[i]) } else { (old row)[i] })
    }

    invariant if none_negative(row[..at]) { keeps_signs(total) }

    var sums = [F32(0); 8]
    rewrite_block<8>(edit row, at, edit sums, value)
    total += lane_total(sums)
    at += 8
  }

  for x in at..row.size {
    invariant every i in 0..row.size {
      identical(row[i], if i < x { value(i, (old row)[i]) } else { (old row)[i] })
    }

    invariant if none_negative(row[..x]) { keeps_signs(total) }

    row[x] = value(x, row[x])
    total += F64(row[x])
  }

  total
}

inline fn rewrite_block<n>(
  edit row: [F32],
  at: Size,
  edit sums: [F32; n],
  value: pure fn(Int, F32) -> F32,
) {
  require at + n <= row.size
  claim every x in 0..row.size {
    identical(row[x], if at <= x < at + n { value(x, (old row)[x]) } else { (old row)[x] })
  }

  claim if none_negative(old sums) and none_negative(row[at..at + n]) { none_negative(sums) }

  var block = [F32(0); n]
  for k in 0..n { block[k] = value(at + k, row[at + k]) }
  for k in 0..n { row[at + k] = block[k] }
  for k in 0..n { sums[k] += block[k] }
}

inline fn lane_total(sums: [F32; 8]) -> F64 {
  claim if none_negative(sums) { not result < 0.0 }

  var halves = [F32(0); 4]
  for k in 0..4 { halves[k] = sums[k] + sums[k + 4] }
  F64((halves[0] + halves[2]) + (halves[1] + halves[3]))
}
