// A probability for each pair of a cell and a heading guess, and the steps that change it.

import ./floats { Factor }
import ./grid { Factors }
import ./guesses { Guesses }
import ./mat { Color, Mat }
import ./row_grid { RowGrid }

// Work that crosses the layers takes this many cells at a time, so its scratch space fits on the
// stack and stays in the cache. No cell depends on its neighbors then, so a run may span rows.
const cells_per_run = 1024

// In a step, a pair keeps the share `stay` and gives `side` to each of its two neighboring guesses.
pub data Drift { stay: Factor, side: Factor }

// There's a layer for each guess. Cells are numbered a row at a time, from the top left.
pub type PairGrid {
  pub readonly width: Size,
  pub readonly height: Size,
  pub readonly guess_count: Size,
  factors: Factors,
  drift: Drift,
  layers: List<RowGrid>,
  // The total of every layer's weights.
  total: F64,
} where width > 0 and height > 0 and guess_count > 0 and layers.size == guess_count

// Every pair starts out equally likely.
pub fn PairGrid.new(mat: Mat, guess_count: Size, factors: Factors, drift: Drift) -> PairGrid {
  require guess_count > 0

  var grid = PairGrid {
    width: mat.width,
    height: mat.height,
    guess_count,
    factors,
    drift,
    layers: List.filled(guess_count, RowGrid(mat.width, mat.height)),
    total: 1.0,
  }

  grid.set_total(F64(mat.colors.size) * F64(guess_count))
  grid
}

fn PairGrid.set_total(edit self, total: F64) {
  @total = total
  for edit layer in @layers { layer.share_total(total) }
}

// This divides, since multiplying by a reciprocal could leave a certain cell just short of 1.
inline fn PairGrid.share(self, weight: F64) -> F32 { F32(weight / @total) }

pub fn PairGrid.pair_probability(self, index: Size, guess: Size) -> F32 {
  require index < @width * @height, guess < @guess_count

  @share(F64(@layers[guess].weights[index]))
}

// Returns a cell's probability, over all the guesses.
pub fn PairGrid.probability(self, index: Size) -> F32 {
  require index < @width * @height

  var sum = 0.0
  for layer in @layers { sum += F64(layer.weights[index]) }
  @share(sum)
}

// Writes the probabilities of a run of cells. The sums are in F64s, so that cells whose guesses
// have the same weights in another order still tie.
simd fn PairGrid.read_run(self, start: Size, edit run: [F32]) {
  require run.size <= cells_per_run, start + run.size <= @width * @height

  var sums = [0.0; cells_per_run]
  for layer in @layers {
    weights = layer.weights[start..][..run.size]
    for i in 0..run.size { sums[i] += F64(weights[i]) }
  }

  for i in 0..run.size { run[i] = @share(sums[i]) }
}

pub fn PairGrid.probabilities(self) -> List<F32> {
  var all = List.filled(@width * @height, F32(0)), start: Size = 0
  while start < all.size {
    end = min(start + cells_per_run, all.size)
    @read_run(start, edit all[start..end])
    start = end
  }

  all
}

// Returns the index of the first cell that has the highest probability.
pub fn PairGrid.likeliest(self) -> Size {
  var run = [F32(0); cells_per_run], start: Size = 0
  var best: Size = 0, highest = @probability(0)
  while start < @width * @height {
    count = min(cells_per_run, @width * @height - start)
    @read_run(start, edit run[..count])
    for i in 0..count {
      if run[i] > highest { (best, highest) = (start + i, run[i]) }
    }

    start += count
  }

  best
}

// Gives all of the probability to one cell, shared equally among the first few guesses.
pub fn PairGrid.concentrate(edit self, index: Size, sharers: Size) {
  require index < @width * @height, 1 <= sharers <= @guess_count

  for guess in 0..@guess_count {
    if guess < sharers { @layers[guess].concentrate(index) } else { @layers[guess].clear() }
  }

  @set_total(F64(sharers))
}

// Reweights every pair by a reading. Some cell has to have the color.
pub fn PairGrid.reweight(edit self, colors: [Color], color: Color) {
  require colors.size == @width * @height

  Factors { hit, miss, .. } = @factors
  var total = 0.0
  for edit layer in @layers { total += layer.reweight(colors, color, hit, miss) }
  @set_total(total)
}

pub fn PairGrid.step(edit self, guesses: Guesses) {
  require guesses.count == @guess_count

  @move(guesses)
  @spread_drift()
}

// Shifts each layer as its guess says, and leaks each cell into its neighbors.
fn PairGrid.move(edit self, guesses: Guesses) {
  require guesses.count == @guess_count

  Factors { keep, leak, .. } = @factors
  var total = 0.0
  for guess in 0..@guess_count {
    // On a mat that's one cell across, the rim stops every shift.
    (dx, dy) = guesses.shift(guess)
    across = if @width > 1 { dx } else { 0 }
    down = if @height > 1 { dy } else { 0 }
    total += @layers[guess].move(across, down, keep, leak)
  }

  @set_total(total)
}

// Blends each layer with its two neighbors around the circle, which leaves the total as it was.
fn PairGrid.spread_drift(edit self) {
  var start: Size = 0
  while start < @width * @height {
    count = min(cells_per_run, @width * @height - start)
    drift_run(edit @layers, start, count, @drift)
    start += count
  }
}

// This works in place, so it keeps copies of the two runs that it needs after it has changed them.
fn drift_run(edit layers: [RowGrid], start: Size, count: Size, drift: Drift) {
  require layers.size > 0, count <= cells_per_run

  last = layers.size - 1
  var first = [F32(0); cells_per_run], before = [F32(0); cells_per_run]
  for i in 0..count {
    first[i] = layers[0].weights[start + i]
    before[i] = layers[last].weights[start + i]
  }

  Drift { stay, side } = drift
  for guess in 0..last {
    layers[guess].blend(
      start,
      edit before[..count],
      layers[guess + 1].weights[start..][..count],
      stay,
      side,
    )
  }

  layers[last].blend(start, edit before[..count], first[..count], stay, side)
}
