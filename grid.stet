// A probability for each cell of a mat, and the steps that change it.

import ./rows

// Cell i's probability is `weights[i] * scale`. A step only learns its total after it has written
// every cell, so it leaves the division to whoever reads them next, and saves a pass over the grid.
pub type Grid { width: Size, height: Size, weights: List<F32>, scale: F32 }
  where width > 0 and height > 0 and weights.size == width * height

// Every cell starts out equally likely.
pub fn Grid.new(width: Size, height: Size) -> Grid {
  require width > 0, height > 0

  count = width * height
  Grid { width, height, weights: List.filled(count, F32(1)), scale: F32(1.0 / F64(count)) }
}

pub fn Grid.probability(self, index: Size) -> F32 { @weights[index] * @scale }

pub fn Grid.probabilities(self) -> List<F32> { @weights.map(weight => weight * @scale) }

// Gives all of the probability to one cell.
pub fn Grid.concentrate(edit self, index: Size) {
  @weights.fill(0.0)
  @weights[index] = 1.0
  @scale = 1.0
}

// Multiplies each cell by `hit` if it has this color, or else by `miss`. Some cell has to have the
// color. No cell depends on its neighbors, so the whole grid is treated as one long row.
pub simd fn Grid.reweight(edit self, colors: [u8], color: u8, hit: F32, miss: F32) {
  require colors.size == @weights.size

  total = rows.reweight(edit @weights, @scale, colors, color, hit, miss)
  @scale = F32(1.0 / total)
}
