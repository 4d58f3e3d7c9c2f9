// A grid that's stored a row at a time, and makes one pass for each step. It takes any mat.

import cpu/simd512
import ./mat { most_cells }
import ./rows
import ./signs { Factor, beats, keeps_signs, none_negative }
import ./window { Window }

// The search for the likeliest cell finds the best run of this many cells, and then looks inside
// it.
const cells_per_run = 512

// Cell i's probability is `weights[i] * scale`. A step only learns its total after it has written
// every cell, so it leaves the division to whoever reads them next, and saves a pass over the grid.
pub type RowGrid {
  pub readonly width: Size,
  pub readonly height: Size,
  weights: List<F32>,
  scale: F32,
  window: Window,
} where width > 0 and height > 0 and weights.size == width * height and window.width == width
  claim none_negative(@weights) and not @scale < 0.0

// Every cell starts out equally likely.
pub fn RowGrid.new(width: Size, height: Size) -> RowGrid {
  require width > 0, height > 0
  proved require width * height <= most_cells

  count = width * height
  RowGrid {
    width,
    height,
    weights: List.filled(count, F32(1)),
    scale: F32(1.0 / F64(count)),
    window: Window(width),
  }
}

pub fn RowGrid.probability(self, index: Size) -> F32 {
  proved require index < @width * @height

  @weights[index] * @scale
}

pub fn RowGrid.probabilities(self) -> List<F32> { @weights.map(weight => weight * @scale) }

// Returns the index of the first cell that has the highest probability.
pub simd fn RowGrid.likeliest(self) -> Size {
  claim result < @width * @height
  claim every i in 0..@width * @height {
    not beats(@probability(i), @probability(result), i < result)
  }

  simd512.enable()
  var best = F32(0), best_run: Size = 0, at: Size = 0
  prove not @weights[0] * @scale < 0.0
  while at < @weights.size {
    invariant best >= 0.0 and best_run <= at <= @weights.size
    invariant every i in 0..at { not beats(@weights[i] * @scale, best, i < best_run) }
    invariant any i in best_run..@weights.size { not @weights[i] * @scale < best }

    end = min(at + cells_per_run, @weights.size)
    peak = rows.peak(@weights[at..end])
    prove every i in at..end {
      not @weights[i] * @scale > if peak * @scale >= 0.0 { peak * @scale } else { 0.0 }
    } by {
      signs.scaling_keeps_order(@weights[i], peak, @scale)
    }

    if peak * @scale > best { (best, best_run) = (peak * @scale, at) }
    at = end
  }

  // "Not less" is the same as "equal" here, but would still find a cell if the grid had a NaN.
  for i in best_run..@weights.size {
    if not @weights[i] * @scale < best { return i }
  }

  never
}

// Gives all of the probability to one cell.
pub fn RowGrid.concentrate(edit self, index: Size) {
  proved require index < @width * @height

  @weights.fill(0.0)
  @weights[index] = 1.0
  @scale = 1.0
}

// The probability that a step starts from.
spec fn RowGrid.prior(self, index: Int) -> F32 {
  require 0 <= index < @width * @height

  if @probability(index) < 1e-20 { 1e-20 } else { @probability(index) }
}

// The rule for a reading, a cell at a time.
pub spec fn RowGrid.is_reweighted(
  self,
  before: RowGrid,
  colors: [u8],
  color: u8,
  hit: F32,
  miss: F32,
) -> Bool {
  @weights.size == colors.size
    and before.weights.size == colors.size
    and every i in 0..colors.size {
      identical(@weights[i], before.prior(i) * if colors[i] == color { hit } else { miss })
    }
}

// Multiplies each cell by `hit` if it has this color, or else by `miss`. Some cell has to have the
// color. No cell depends on its neighbors, so the whole grid is treated as one long row.
pub simd fn RowGrid.reweight(edit self, colors: [u8], color: u8, hit: Factor, miss: Factor) {
  require colors.size == @weights.size
  claim @is_reweighted(old self, colors, color, hit, miss)

  total = rows.reweight(edit @weights, @scale, colors, color, hit, miss)
  @scale = F32(1.0 / total)
}

// Shifts the grid, and then has each cell keep the share `keep` and give `leak` to each of its four
// neighbors. What would leave the mat stays at its edge.
//
// It does both in place, in one pass. Rows are counted from the edge that the robot is heading for,
// so row y comes from row y + |dy|, which hasn't been overwritten yet.
pub simd fn RowGrid.move(edit self, dx: Int, dy: Int, keep: Factor, leak: Factor) {
  require -@width < dx < @width, -@height < dy < @height

  width = @width
  last = @height - 1
  distance = dy.abs()
  (origin, stride) = if dy > 0 { (last * width, -width) } else { (0, width) }

  top_of_pile = if dy > 0 { last - distance } else { 0 }
  @window.load_pile(
    edit @weights[top_of_pile * width..][..(distance + 1) * width],
    distance + 1,
    @scale,
    dx,
  )

  var total = 0.0
  for y in 0..@height {
    invariant none_negative(@weights) and keeps_signs(total)

    source = y + 1 + distance
    if source <= last {
      @window.load(y + 1, edit @weights[origin + source * stride..][..width], @scale, dx)
    } else {
      @window.clear(y + 1)
    }

    // A row at the edge stands in for its missing neighbor, and so gets its own leak back.
    before = @window.padded_row(max(y - 1, 0))
    middle = @window.padded_row(y)
    after = @window.padded_row(min(y + 1, last))
    edit row = @weights[origin + y * stride..][..width]
    total += rows.spread(before, middle, after, keep, leak, edit row)
  }

  @scale = F32(1.0 / total)
}
