// How a row of the mat is laid out in vectors.
//
// The row is cut into 16 strips, and each strip gets a lane: the row's vector i holds cell i of
// every strip. So a cell's left and right neighbors are in the same lane of the vectors on either
// side, and only the ends of the strips need a shuffle.
//
// If the width isn't a multiple of 16, some strips start on the last cell of the one before. Such a
// cell is kept twice, and the mat's edges are still at the ends of strips. The copy that ends a
// strip is the spare one. It can differ from the other by rounding, so no answer may come from it.

pub const lanes = 16

pub type Lane = Int where 0 <= it < lanes

// One bit for each lane.
pub type Mask = u16

pub type Strips {
  // How many cells each strip has, and so how many vectors a row has.
  pub readonly length: Size,
  // The column at which each strip starts.
  pub readonly starts: [Size; lanes],
  // The strips whose last cell is also the next one's first.
  pub readonly overlaps: Mask,
}

pub fn Strips.new(width: Size) -> Strips {
  require width > lanes

  length = width.ceil_div(lanes)
  shared = length * lanes - width
  var starts: [Size; lanes] = [0; lanes], overlaps: Mask = 0
  for lane in 0..lanes - 1 {
    is_overlapping = lane >= lanes - 1 - shared
    starts[lane + 1] = starts[lane] + length - Int(is_overlapping)
    if is_overlapping { overlaps |= 1 << lane }
  }

  Strips { length, starts, overlaps }
}

// Returns the lane of the last strip that has this column, and how far along the strip it is.
pub inline fn Strips.find(self, x: Size) -> (Lane, Size) {
  // The strips that overlap come last, and start one cell closer together than the others.
  apart = lanes - 1 - @overlaps.count_ones()
  beyond = x - apart * @length
  lane = if beyond < 0 { x / @length } else { min(apart + beyond / (@length - 1), lanes - 1) }
  (lane, x - @starts[lane])
}

// Written this way, a loop over the lanes is vectorized even without AVX2.
pub inline fn has(mask: Mask, lane: Lane) -> Bool { u32(mask) & (u32(1) << lane) != 0 }
