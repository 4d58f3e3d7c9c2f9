// A weight for each cell of a mat, stored a row at a time. A move or a reading is one pass over it.
//
// A layer has no probabilities of its own, since its total belongs to the grid that it's in. That's
// a `RowGrid`, which has one layer, or a `PairGrid`, which has one for each guess. The grid passes
// in the `scale` that turns a weight into a probability, and is given back the new weights' total.

import ./floats { Factor, both, keeps_signs, none_negative }
import ./mat { most_cells }
import ./rectangle { Rectangle, Sharing }
import ./rows
import ./window { Window }

pub type Layer {
  pub readonly width: Size,
  pub readonly height: Size,
  pub readonly weights: List<F32>,
  window: Window,
} where width > 0 and height > 0 and weights.size == width * height and window.width == width
  claim none_negative(@weights)

// Returns the scale that turns weights with this total into probabilities.
pub inline fn scale_of(total: F64) -> Factor {
  proved require keeps_signs(total)

  F32(1.0 / total)
}

// Every cell starts out with a weight of 1.
pub fn Layer.new(width: Size, height: Size) -> Layer {
  require width > 0, height > 0
  proved require width * height <= most_cells

  Layer { width, height, weights: List.filled(width * height, F32(1)), window: Window(width) }
}

// Gives one cell a weight of 1, and the others none.
pub fn Layer.concentrate(edit self, index: Size) {
  proved require index < @width * @height

  @weights.fill(0.0)
  @weights[index] = 1.0
}

pub fn Layer.clear(edit self) { @weights.fill(0.0) }

// Adds up the probabilities in a rectangle.
pub simd fn Layer.total_in(self, scale: Factor, area: Rectangle) -> F64 {
  require area.fits(@width, @height)

  var total = 0.0
  for y in area.top..area.bottom {
    total += area.total_in(@weights[y * @width..][..@width], scale)
  }

  total
}

// Whether each cell's weight is what a rectangle should make of the probability that it had before.
pub spec fn Layer.is_confined(
  self,
  before: Layer,
  scale: F32,
  area: Rectangle,
  sharing: Sharing,
) -> Bool {
  @width == before.width and @height == before.height and every y in 0..@height {
    every x in 0..@width {
      identical(@weight(x, y), area.weight(x, y, before.weight(x, y) * scale, sharing))
    }
  }
}

// Gives each cell in the rectangle its share as its weight, and the others nothing.
pub simd fn Layer.confine(edit self, scale: Factor, area: Rectangle, sharing: Sharing) {
  require area.fits(@width, @height)
  claim @is_confined(old self, scale, area, sharing)

  for y in 0..@height {
    area.confine(y, edit @weights[y * @width..][..@width], scale, sharing)
  }
}

// The probability that a move or a reading starts from.
spec fn Layer.prior(self, scale: F32, index: Int) -> F32 {
  require 0 <= index < @width * @height

  probability = @weights[index] * scale
  if probability < 1e-20 { 1e-20 } else { probability }
}

// The rule for a reading, a cell at a time.
pub spec fn Layer.is_reweighted(
  self,
  before: Layer,
  scale: F32,
  colors: [u8],
  color: u8,
  hit: F32,
  miss: F32,
) -> Bool {
  @weights.size == colors.size
    and before.weights.size == colors.size
    and every i in 0..colors.size {
      identical(@weights[i], before.prior(scale, i) * if colors[i] == color { hit } else { miss })
    }
}

// Multiplies each cell by `hit` if it has this color, or else by `miss`. Some cell has to have the
// color. No cell depends on its neighbors, so the whole layer is treated as one long row. Returns
// the total of the new weights.
pub simd fn Layer.reweight(
  edit self,
  scale: Factor,
  colors: [u8],
  color: u8,
  hit: Factor,
  miss: Factor,
) -> F64 {
  require colors.size == @weights.size
  claim @is_reweighted(old self, scale, colors, color, hit, miss) and keeps_signs(result)

  rows.reweight(edit @weights, scale, colors, color, hit, miss)
}

// Blends a run of cells with the same run of the layers on either side, as `rows.blend` does.
pub simd fn Layer.blend(
  edit self,
  start: Size,
  edit before: [F32],
  after: [F32],
  stay: Factor,
  side: Factor,
) {
  require after.size == before.size, start + before.size <= @weights.size
  proved require none_negative(before), none_negative(after)
  claim every i in 0..before.size { identical(before[i], (old @weights)[start + i]) }
  claim every i, own in old @weights {
    identical(
      @weights[i],
      if start <= i < start + after.size {
        rows.blended((old before)[i - start], own, after[i - start], stay, side)
      } else {
        own
      },
    )
  }

  rows.blend(edit before, edit @weights[start..][..after.size], after, stay, side)
}

// What a shift brings to a cell that isn't at the rim.
spec fn Layer.shifted(self, scale: F32, x: Int, y: Int, dx: Int, dy: Int) -> F32 {
  is_from_mat = 0 <= x - dx < @width and 0 <= y - dy < @height
  if is_from_mat { @prior(scale, (y - dy) * @width + x - dx) } else { 0.0 }
}

spec fn Layer.moved(
  self,
  scale: F32,
  x: Int,
  y: Int,
  dx: Int,
  dy: Int,
  keep: F32,
  leak: F32,
) -> F32 {
  beside = @shifted(scale, x - 1, y, dx, dy) + @shifted(scale, x + 1, y, dx, dy)
  above_and_below = both(@shifted(scale, x, y - 1, dx, dy), @shifted(scale, x, y + 1, dx, dy))
  keep * @shifted(scale, x, y, dx, dy) + leak * (beside + above_and_below)
}

// The rule for a move, a cell at a time. It leaves out the two cells nearest each edge, which get a
// share of what piles up there.
pub spec fn Layer.is_moved(
  self,
  before: Layer,
  scale: F32,
  dx: Int,
  dy: Int,
  keep: F32,
  leak: F32,
) -> Bool {
  every y in 2..@height - 2 {
    every x in 2..@width - 2 {
      identical(@weights[y * @width + x], before.moved(scale, x, y, dx, dy, keep, leak))
    }
  }
}

// Shifts the layer, and then has each cell keep the share `keep` and give `leak` to each of its
// four neighbors. What would leave the mat stays at its edge. Returns the total of the new weights.
//
// It does both in place, in one pass. Rows are counted from the edge that the robot is heading for,
// so row n comes from row n + |dy|, which hasn't been overwritten yet.
pub simd fn Layer.move(
  edit self,
  scale: Factor,
  dx: Int,
  dy: Int,
  keep: Factor,
  leak: Factor,
) -> F64 {
  require -@width < dx < @width, -@height < dy < @height
  claim @is_moved(old self, scale, dx, dy, keep, leak) and keeps_signs(result)

  width = @width
  last = @height - 1
  distance = dy.abs()

  top_of_pile = if dy > 0 { last - distance } else { 0 }
  @load_pile(top_of_pile, distance + 1, scale, dx)

  var total = 0.0
  for n in 0..@height {
    invariant keeps_signs(total)
    invariant every y in 0..@height {
      every x in 0..width {
        if counted(y, dy, last) > n + distance { identical(@weight(x, y), (old self).weight(x, y)) }
      }
    }

    invariant every row in max(n - 1, 1)..min(n + 1, @height) {
      every x in 1..width - 1 {
        identical(
          @window.cell(x, row),
          (old self).shifted(scale, x, counted(row, dy, last), dx, dy),
        )
      }
    }

    invariant every y in 2..@height - 2 {
      every x in 2..width - 2 {
        if counted(y, dy, last) < n {
          identical(@weight(x, y), (old self).moved(scale, x, y, dx, dy, keep, leak))
        }
      }
    }

    source = n + 1 + distance
    if source <= last {
      @load_row(counted(source, dy, last), n + 1, scale, dx)
    } else {
      @window.clear(n + 1)
    }

    prove every row in max(n - 1, 1)..min(n + 2, @height) {
      every x in 1..width - 1 {
        identical(
          @window.cell(x, row),
          (old self).shifted(scale, x, counted(row, dy, last), dx, dy),
        )
      }
    }

    total += @spread_row(counted(n, dy, last), n, keep, leak)
    prove if 2 <= n < @height - 2 {
      every x in 2..width - 2 {
        identical(
          @weight(x, counted(n, dy, last)),
          (old self).moved(scale, x, counted(n, dy, last), dx, dy, keep, leak),
        )
      }
    } by {
      cases dy > 0
    }
  }

  total
}

// Turns a row's number into its count from the edge that the robot is heading for, or back.
inline fn counted(y: Int, dy: Int, last: Size) -> Size {
  require 0 <= y <= last

  if dy > 0 { last - y } else { y }
}

spec fn Layer.weight(self, x: Int, y: Int) -> F32 {
  require 0 <= x < @width, 0 <= y < @height

  @weights[y * @width + x]
}

spec fn Layer.only_changes_rows(self, before: Layer, start: Int, end: Int) -> Bool {
  @width == before.width and @height == before.height and every y in 0..@height {
    every x in 0..@width {
      start <= y < end or identical(@weight(x, y), before.weight(x, y))
    }
  }
}

inline fn Layer.load_pile(edit self, top: Size, count: Size, scale: Factor, dx: Int) {
  require top + count <= @height
  claim @only_changes_rows(old self, top, top + count)

  @window.load_pile(edit @weights[top * @width..][..count * @width], count, scale, dx)
}

// Shifts row y into the window's row n.
inline fn Layer.load_row(edit self, y: Size, n: Size, scale: Factor, dx: Int) {
  require y < @height
  claim @only_changes_rows(old self, y, y + 1) and @window.keeps_rows_before(n, old @window)
  claim every x in 1..@width - 1 {
    identical(
      @window.cell(x, n),
      if 0 <= x - dx < @width { rows.prior((old self).weight(x - dx, y), scale) } else { 0.0 },
    )
  }

  @window.load(n, edit @weights[y * @width..][..@width], scale, dx)
}

// Writes row y from the window's row n and its neighbors, and returns its total.
inline fn Layer.spread_row(edit self, y: Size, n: Size, keep: Factor, leak: Factor) -> F64 {
  require y < @height, n < @height
  claim @only_changes_rows(old self, y, y + 1) and not result < 0.0
  claim if 0 < n < @height - 1 {
    every x in 1..@width - 1 {
      beside = @window.cell(x - 1, n) + @window.cell(x + 1, n)
      neighbors = beside + (@window.cell(x, n - 1) + @window.cell(x, n + 1))
      identical(@weight(x, y), keep * @window.cell(x, n) + leak * neighbors)
    }
  }

  // A row at the edge stands in for its missing neighbor, and so gets its own leak back.
  before = @window.padded_row(max(n - 1, 0))
  middle = @window.padded_row(n)
  after = @window.padded_row(min(n + 1, @height - 1))
  rows.spread(before, middle, after, keep, leak, edit @weights[y * @width..][..@width])
}
