// A grid that's one layer of rows. It takes any mat.

import cpu/simd512
import ./floats { Factor, beats }
import ./layer { Layer, scale_of }
import ./mat { most_cells }
import ./rectangle { Rectangle, Sharing }
import ./rows

// The search for the likeliest cell finds the best run of this many cells, and then looks inside
// it.
const cells_per_run = 512

// Cell i's probability is its weight times `scale`. A pass only learns its total after it has
// written every cell, so it leaves the division to whoever reads them next, and saves another pass.
pub type RowGrid { pub readonly layer: Layer, scale: Factor }

// Every cell starts out equally likely.
pub fn RowGrid.new(width: Size, height: Size) -> RowGrid {
  require width > 0, height > 0
  proved require width * height <= most_cells

  RowGrid { layer: Layer(width, height), scale: scale_of(F64(width * height)) }
}

pub fn RowGrid.probability(self, index: Size) -> F32 {
  proved require index < @layer.weights.size

  @layer.weights[index] * @scale
}

pub fn RowGrid.probabilities(self) -> List<F32> { @layer.weights.map(weight => weight * @scale) }

// Returns the index of the first cell that has the highest probability.
pub simd fn RowGrid.likeliest(self) -> Size {
  claim result < @layer.weights.size
  claim every i in 0..@layer.weights.size {
    not beats(@probability(i), @probability(result), i < result)
  }

  simd512.enable()
  weights = @layer.weights[..]
  var best = F32(0), best_run: Size = 0, at: Size = 0
  prove not weights[0] * @scale < 0.0
  while at < weights.size {
    invariant best >= 0.0 and best_run <= at <= weights.size
    invariant every i in 0..at { not beats(weights[i] * @scale, best, i < best_run) }
    invariant any i in best_run..weights.size { not weights[i] * @scale < best }

    end = min(at + cells_per_run, weights.size)
    peak = rows.peak(weights[at..end])
    prove every i in at..end {
      not weights[i] * @scale > if peak * @scale >= 0.0 { peak * @scale } else { 0.0 }
    } by {
      floats.scaling_keeps_order(weights[i], peak, @scale)
    }

    if peak * @scale > best { (best, best_run) = (peak * @scale, at) }
    at = end
  }

  // "Not less" is the same as "equal" here, but would still find a cell if the grid had a NaN.
  for i in best_run..weights.size {
    if not weights[i] * @scale < best { return i }
  }

  never
}

// Gives all of the probability to one cell.
pub fn RowGrid.concentrate(edit self, index: Size) {
  proved require index < @layer.weights.size

  @layer.concentrate(index)
  @scale = 1.0
}

pub spec fn RowGrid.is_confined(self, before: RowGrid, area: Rectangle, sharing: Sharing) -> Bool {
  @layer.is_confined(before.layer, before.scale, area, sharing) and identical(@scale, 1.0)
}

// Gives all of the probability to the cells in a rectangle.
pub fn RowGrid.confine(edit self, area: Rectangle) {
  require area.fits(@layer.width, @layer.height)
  claim any sharing: Sharing { @is_confined(old self, area, sharing) }

  sharing = Sharing(@layer.total_in(@scale, area), area.cell_count())
  @layer.confine(@scale, area, sharing)
  @scale = 1.0
}

pub spec fn RowGrid.is_reweighted(
  self,
  before: RowGrid,
  colors: [u8],
  color: u8,
  hit: F32,
  miss: F32,
) -> Bool {
  @layer.is_reweighted(before.layer, before.scale, colors, color, hit, miss)
}

// Reweights the grid by a reading, as `Layer.reweight` does.
pub fn RowGrid.reweight(edit self, colors: [u8], color: u8, hit: Factor, miss: Factor) {
  require colors.size == @layer.weights.size
  claim @is_reweighted(old self, colors, color, hit, miss)

  @scale = scale_of(@layer.reweight(@scale, colors, color, hit, miss))
}

pub spec fn RowGrid.is_moved(
  self,
  before: RowGrid,
  dx: Int,
  dy: Int,
  keep: F32,
  leak: F32,
) -> Bool {
  @layer.is_moved(before.layer, before.scale, dx, dy, keep, leak)
}

// Shifts the grid and allows for slip, as `Layer.move` does.
pub fn RowGrid.move(edit self, dx: Int, dy: Int, keep: Factor, leak: Factor) {
  require -@layer.width < dx < @layer.width, -@layer.height < dy < @layer.height
  claim @is_moved(old self, dx, dy, keep, leak)

  @scale = scale_of(@layer.move(@scale, dx, dy, keep, leak))
}
