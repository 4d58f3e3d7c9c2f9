// How a row of the mat is laid out in vectors.
//
// The row is cut into 16 strips, and each strip gets a lane: the row's vector i holds cell i of
// every strip. So a cell's left and right neighbors are in the same lane of the vectors on either
// side, and only the ends of the strips need a shuffle.
//
// If the width isn't a multiple of 16, some strips start on the last cell of the one before. Such a
// cell is kept twice, and the mat's edges are still at the ends of strips. The copy that ends a
// strip is the spare one. It can differ from the other by rounding, so no answer may come from it.

pub const lanes = 16

pub type Lane = Int where 0 <= it < lanes

// One bit for each lane.
pub type Mask = u16

pub type Strips {
  pub readonly width: Size,
  // How many cells each strip has, and so how many vectors a row has.
  pub readonly length: Size,
  // The column at which each strip starts.
  pub readonly starts: [Size; lanes],
  // The strips whose last cell is also the next one's first.
  pub readonly overlaps: Mask,
  // How many strips come before those.
  apart: Lane,
}
  where length >= 2
    and width == length * lanes - (lanes - 1 - apart)
    and starts.all(start => start + length <= width)
  claim every lane in 0..lanes { @starts[lane] == lane * @length - max(lane - @apart, 0) }
  claim every lane in 0..lanes { has(@overlaps, lane) == (@apart <= lane < lanes - 1) }

pub fn Strips.new(width: Size) -> Strips {
  require width > lanes
  claim result.width == width

  length = width.ceil_div(lanes)
  apart: Lane = lanes - 1 - (length * lanes - width)
  var starts: [Size; lanes] = [0; lanes]
  for lane in 0..lanes { starts[lane] = lane * length - max(lane - apart, 0) }

  overlaps = (Mask.max_value() <<% apart) & (Mask.max_value() >> 1)
  Strips { width, length, starts, overlaps, apart }
}

// Whether this place holds the spare copy of a cell that's in two strips.
pub spec fn Strips.is_spare(self, lane: Lane, at: Int) -> Bool {
  at == @length - 1 and has(@overlaps, lane)
}

// Whether this place is at one of the mat's edges, or beyond it.
pub spec fn Strips.is_at_rim(self, lane: Lane, at: Int) -> Bool {
  (lane == 0 and at <= 0) or (lane == lanes - 1 and at >= @length - 1)
}

// Finds the column of a place that may be past an end of its strip, in that strip or the one beside
// it. It's none if the column is off the mat.
pub spec fn Strips.find_near(self, lane: Lane, at: Int) -> (Lane, Int)? {
  require 1 - @length <= at <= 2 * @length - 2
  claim (result is not none) == (0 <= @starts[lane] + at < @width)
  claim if result is some((strip, place)) {
    0 <= place < @length and @starts[strip] + place == @starts[lane] + at
  }

  if 0 <= at < @length { return (lane, at) }
  if at < 0 and lane > 0 {
    return (lane - 1, at + @length - Int(has(@overlaps, lane - 1)))
  }

  if at > 0 and lane < lanes - 1 { return (lane + 1, at - @length + Int(has(@overlaps, lane))) }
  none
}

// Leaving out the spare copies, each strip's cells are to the left of every later strip's.
pub proof fn Strips.are_in_order(self) {
  claim every later in 0..lanes {
    every lane in 0..later {
      @starts[lane] + @length - Int(has(@overlaps, lane)) <= @starts[later]
    }
  }
}

// Returns the lane of the last strip that has this column, and how far along the strip it is.
pub inline fn Strips.find(self, x: Size) -> (Lane, Size) {
  require x < @width
  claim result.1 < @length and @starts[result.0] + result.1 == x
  claim not @is_spare(result.0, result.1)

  // The strips that overlap come last, and start one cell closer together than the others.
  beyond = x - @apart * @length
  lane = if beyond < 0 { x / @length } else { min(@apart + beyond / (@length - 1), lanes - 1) }
  (lane, x - @starts[lane])
}

// Written this way, a loop over the lanes is vectorized even without AVX2.
pub inline fn has(mask: Mask, lane: Lane) -> Bool { u32(mask) & (u32(1) << lane) != 0 }
