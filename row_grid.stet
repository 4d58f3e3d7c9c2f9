// A grid that's stored a row at a time, and makes one pass for each step. It takes any mat.

import cpu/simd512
import ./mat { most_cells }
import ./rectangle { Rectangle, Sharing }
import ./rows
import ./floats { Factor, beats, both, keeps_signs, none_negative }
import ./window { Window }

// The search for the likeliest cell finds the best run of this many cells, and then looks inside
// it.
const cells_per_run = 512

// Cell i's probability is `weights[i] * scale`. A step only learns its total after it has written
// every cell, so it leaves the division to whoever reads them next, and saves a pass over the grid.
pub type RowGrid {
  pub readonly width: Size,
  pub readonly height: Size,
  pub readonly weights: List<F32>,
  pub readonly scale: F32,
  window: Window,
} where width > 0 and height > 0 and weights.size == width * height and window.width == width
  claim none_negative(@weights) and not @scale < 0.0

// Every cell starts out equally likely.
pub fn RowGrid.new(width: Size, height: Size) -> RowGrid {
  require width > 0, height > 0
  proved require width * height <= most_cells

  count = width * height
  RowGrid {
    width,
    height,
    weights: List.filled(count, F32(1)),
    scale: F32(1.0 / F64(count)),
    window: Window(width),
  }
}

pub fn RowGrid.probability(self, index: Size) -> F32 {
  proved require index < @width * @height

  @weights[index] * @scale
}

pub fn RowGrid.probabilities(self) -> List<F32> { @weights.map(weight => weight * @scale) }

// Returns the index of the first cell that has the highest probability.
pub simd fn RowGrid.likeliest(self) -> Size {
  claim result < @width * @height
  claim every i in 0..@width * @height {
    not beats(@probability(i), @probability(result), i < result)
  }

  simd512.enable()
  var best = F32(0), best_run: Size = 0, at: Size = 0
  prove not @weights[0] * @scale < 0.0
  while at < @weights.size {
    invariant best >= 0.0 and best_run <= at <= @weights.size
    invariant every i in 0..at { not beats(@weights[i] * @scale, best, i < best_run) }
    invariant any i in best_run..@weights.size { not @weights[i] * @scale < best }

    end = min(at + cells_per_run, @weights.size)
    peak = rows.peak(@weights[at..end])
    prove every i in at..end {
      not @weights[i] * @scale > if peak * @scale >= 0.0 { peak * @scale } else { 0.0 }
    } by {
      floats.scaling_keeps_order(@weights[i], peak, @scale)
    }

    if peak * @scale > best { (best, best_run) = (peak * @scale, at) }
    at = end
  }

  // "Not less" is the same as "equal" here, but would still find a cell if the grid had a NaN.
  for i in best_run..@weights.size {
    if not @weights[i] * @scale < best { return i }
  }

  never
}

// Gives all of the probability to one cell.
pub fn RowGrid.concentrate(edit self, index: Size) {
  proved require index < @width * @height

  @weights.fill(0.0)
  @weights[index] = 1.0
  @scale = 1.0
}

// Leaves every cell with no probability, for a grid that's one layer of several.
pub fn RowGrid.clear(edit self) { @weights.fill(0.0) }

// Makes the probabilities shares of a total that covers other layers too.
pub fn RowGrid.share_total(edit self, total: F64) {
  proved require keeps_signs(total)

  @scale = F32(1.0 / total)
}

// Adds up the probabilities in a rectangle.
pub simd fn RowGrid.total_in(self, area: Rectangle) -> F64 {
  require area.fits(@width, @height)

  var total = 0.0
  for y in area.top..area.bottom {
    total += area.total_in(@weights[y * @width..][..@width], @scale)
  }

  total
}

// Whether each cell's probability is what a rectangle should make of the one that it had before.
pub spec fn RowGrid.is_confined(self, before: RowGrid, area: Rectangle, sharing: Sharing) -> Bool {
  @width == before.width
    and @height == before.height
    and identical(@scale, 1.0)
    and every y in 0..@height {
      every x in 0..@width {
        identical(@weight(x, y), area.weight(x, y, before.weight(x, y) * before.scale, sharing))
      }
    }
}

// Gives each cell in the rectangle its share, and the others nothing.
pub simd fn RowGrid.confine(edit self, area: Rectangle, sharing: Sharing) {
  require area.fits(@width, @height)
  claim @is_confined(old self, area, sharing)

  for y in 0..@height {
    area.confine(y, edit @weights[y * @width..][..@width], @scale, sharing)
  }

  @scale = 1.0
}

// The probability that a step starts from.
spec fn RowGrid.prior(self, index: Int) -> F32 {
  require 0 <= index < @width * @height

  if @probability(index) < 1e-20 { 1e-20 } else { @probability(index) }
}

// The rule for a reading, a cell at a time.
pub spec fn RowGrid.is_reweighted(
  self,
  before: RowGrid,
  colors: [u8],
  color: u8,
  hit: F32,
  miss: F32,
) -> Bool {
  @weights.size == colors.size
    and before.weights.size == colors.size
    and every i in 0..colors.size {
      identical(@weights[i], before.prior(i) * if colors[i] == color { hit } else { miss })
    }
}

// Multiplies each cell by `hit` if it has this color, or else by `miss`. Some cell has to have the
// color. No cell depends on its neighbors, so the whole grid is treated as one long row. Returns
// the total of the new weights.
pub simd fn RowGrid.reweight(edit self, colors: [u8], color: u8, hit: Factor, miss: Factor) -> F64 {
  require colors.size == @weights.size
  claim @is_reweighted(old self, colors, color, hit, miss) and keeps_signs(result)

  total = rows.reweight(edit @weights, @scale, colors, color, hit, miss)
  @scale = F32(1.0 / total)
  total
}

// Blends a run of cells with the same run of the layers on either side, as `rows.blend` does.
pub simd fn RowGrid.blend(
  edit self,
  start: Size,
  edit before: [F32],
  after: [F32],
  stay: Factor,
  side: Factor,
) {
  require after.size == before.size, start + before.size <= @weights.size
  proved require none_negative(before), none_negative(after)
  claim every i in 0..before.size { identical(before[i], (old @weights)[start + i]) }
  claim every i, own in old @weights {
    identical(
      @weights[i],
      if start <= i < start + after.size {
        rows.blended((old before)[i - start], own, after[i - start], stay, side)
      } else {
        own
      },
    )
  }

  rows.blend(edit before, edit @weights[start..][..after.size], after, stay, side)
}

// What a shift brings to a cell that isn't at the rim.
spec fn RowGrid.shifted(self, x: Int, y: Int, dx: Int, dy: Int) -> F32 {
  is_from_mat = 0 <= x - dx < @width and 0 <= y - dy < @height
  if is_from_mat { @prior((y - dy) * @width + x - dx) } else { 0.0 }
}

spec fn RowGrid.moved(self, x: Int, y: Int, dx: Int, dy: Int, keep: F32, leak: F32) -> F32 {
  beside = @shifted(x - 1, y, dx, dy) + @shifted(x + 1, y, dx, dy)
  above_and_below = both(@shifted(x, y - 1, dx, dy), @shifted(x, y + 1, dx, dy))
  keep * @shifted(x, y, dx, dy) + leak * (beside + above_and_below)
}

// The rule for a move, a cell at a time. It leaves out the two cells nearest each edge, which get a
// share of what piles up there.
pub spec fn RowGrid.is_moved(
  self,
  before: RowGrid,
  dx: Int,
  dy: Int,
  keep: F32,
  leak: F32,
) -> Bool {
  every y in 2..@height - 2 {
    every x in 2..@width - 2 {
      identical(@weights[y * @width + x], before.moved(x, y, dx, dy, keep, leak))
    }
  }
}

// Shifts the grid, and then has each cell keep the share `keep` and give `leak` to each of its four
// neighbors. What would leave the mat stays at its edge. Returns the total of the new weights.
//
// It does both in place, in one pass. Rows are counted from the edge that the robot is heading for,
// so row n comes from row n + |dy|, which hasn't been overwritten yet.
pub simd fn RowGrid.move(edit self, dx: Int, dy: Int, keep: Factor, leak: Factor) -> F64 {
  require -@width < dx < @width, -@height < dy < @height
  claim @is_moved(old self, dx, dy, keep, leak) and keeps_signs(result)

  width = @width
  last = @height - 1
  distance = dy.abs()

  top_of_pile = if dy > 0 { last - distance } else { 0 }
  @load_pile(top_of_pile, distance + 1, dx)

  var total = 0.0
  for n in 0..@height {
    invariant keeps_signs(total)
    invariant every y in 0..@height {
      every x in 0..width {
        if counted(y, dy, last) > n + distance { identical(@weight(x, y), (old self).weight(x, y)) }
      }
    }

    invariant every row in max(n - 1, 1)..min(n + 1, @height) {
      every x in 1..width - 1 {
        identical(@window.cell(x, row), (old self).shifted(x, counted(row, dy, last), dx, dy))
      }
    }

    invariant every y in 2..@height - 2 {
      every x in 2..width - 2 {
        if counted(y, dy, last) < n {
          identical(@weight(x, y), (old self).moved(x, y, dx, dy, keep, leak))
        }
      }
    }

    source = n + 1 + distance
    if source <= last {
      @load_row(counted(source, dy, last), n + 1, dx)
    } else {
      @window.clear(n + 1)
    }

    prove every row in max(n - 1, 1)..min(n + 2, @height) {
      every x in 1..width - 1 {
        identical(@window.cell(x, row), (old self).shifted(x, counted(row, dy, last), dx, dy))
      }
    }

    total += @spread_row(counted(n, dy, last), n, keep, leak)
    prove if 2 <= n < @height - 2 {
      every x in 2..width - 2 {
        identical(
          @weight(x, counted(n, dy, last)),
          (old self).moved(x, counted(n, dy, last), dx, dy, keep, leak),
        )
      }
    } by {
      cases dy > 0
    }
  }

  @scale = F32(1.0 / total)
  total
}

// Turns a row's number into its count from the edge that the robot is heading for, or back.
inline fn counted(y: Int, dy: Int, last: Size) -> Size {
  require 0 <= y <= last

  if dy > 0 { last - y } else { y }
}

spec fn RowGrid.weight(self, x: Int, y: Int) -> F32 {
  require 0 <= x < @width, 0 <= y < @height

  @weights[y * @width + x]
}

spec fn RowGrid.only_changes_rows(self, before: RowGrid, start: Int, end: Int) -> Bool {
  @width == before.width and @height == before.height and every y in 0..@height {
    every x in 0..@width {
      start <= y < end or identical(@weight(x, y), before.weight(x, y))
    }
  }
}

inline fn RowGrid.load_pile(edit self, top: Size, count: Size, dx: Int) {
  require top + count <= @height
  claim @only_changes_rows(old self, top, top + count)

  @window.load_pile(edit @weights[top * @width..][..count * @width], count, @scale, dx)
}

// Shifts row y into the window's row n.
inline fn RowGrid.load_row(edit self, y: Size, n: Size, dx: Int) {
  require y < @height
  claim @only_changes_rows(old self, y, y + 1) and @window.keeps_rows_before(n, old @window)
  claim every x in 1..@width - 1 {
    identical(
      @window.cell(x, n),
      if 0 <= x - dx < @width { rows.prior((old self).weight(x - dx, y), @scale) } else { 0.0 },
    )
  }

  @window.load(n, edit @weights[y * @width..][..@width], @scale, dx)
}

// Writes row y from the window's row n and its neighbors, and returns its total.
inline fn RowGrid.spread_row(edit self, y: Size, n: Size, keep: Factor, leak: Factor) -> F64 {
  require y < @height, n < @height
  claim @only_changes_rows(old self, y, y + 1) and not result < 0.0
  claim if 0 < n < @height - 1 {
    every x in 1..@width - 1 {
      beside = @window.cell(x - 1, n) + @window.cell(x + 1, n)
      neighbors = beside + (@window.cell(x, n - 1) + @window.cell(x, n + 1))
      identical(@weight(x, y), keep * @window.cell(x, n) + leak * neighbors)
    }
  }

  // A row at the edge stands in for its missing neighbor, and so gets its own leak back.
  before = @window.padded_row(max(n - 1, 0))
  middle = @window.padded_row(n)
  after = @window.padded_row(min(n + 1, @height - 1))
  rows.spread(before, middle, after, keep, leak, edit @weights[y * @width..][..@width])
}
