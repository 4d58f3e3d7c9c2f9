// A probability for each pair of a cell and a heading guess, and the calls that change it.

import ./floats { Factor, beats, keeps_signs, none_negative }
import ./grid { Factors }
import ./guesses { Guesses, most_guesses }
import ./layer { Layer, scale_of }
import ./mat { Color, Mat, most_cells }
import ./rectangle { Rectangle, Sharing }
import ./rows

// Work that crosses the layers takes this many cells at a time, so its scratch space fits on the
// stack and stays in the cache. No cell depends on its neighbors then, so a run may span rows.
const cells_per_run = 1024

// In a step, a pair keeps the share `stay` and gives `side` to each of its two neighboring guesses.
pub data Drift { stay: Factor, side: Factor }

// There's a layer for each guess. Cells are numbered a row at a time, from the top left.
pub type PairGrid {
  pub readonly width: Size,
  pub readonly height: Size,
  pub readonly guess_count: Size,
  factors: Factors,
  drift: Drift,
  layers: List<Layer>,
  // The total of every layer's weights. A pair's probability is its weight's share of this.
  total: F64,
} where width > 0 and height > 0 and 1 <= guess_count <= most_guesses and layers.size == guess_count
  claim @width * @height <= most_cells and keeps_signs(@total)
  claim every layer in @layers { layer.width == @width and layer.height == @height }

// Every pair starts out equally likely.
pub fn PairGrid.new(mat: Mat, guess_count: Size, factors: Factors, drift: Drift) -> PairGrid {
  require 0 < guess_count <= most_guesses
  claim result.width == mat.width
    and result.height == mat.height
    and result.guess_count == guess_count

  total = F64(mat.colors.size) * F64(guess_count)
  layers = List.filled(guess_count, Layer(mat.width, mat.height))
  PairGrid { width: mat.width, height: mat.height, guess_count, factors, drift, layers, total }
}

// What a layer multiplies its weights by, to get the probabilities that it starts from.
inline fn PairGrid.scale(self) -> Factor {
  claim identical(result, F32(1.0 / @total))

  scale_of(@total)
}

// The sum of a cell's weights in the first few layers.
spec fn PairGrid.sum(self, index: Int, count: Int) -> F64 {
  require 0 <= index < @width * @height, 0 <= count <= @guess_count
  claim not result < 0.0

  if count == 0 {
    0.0
  } else {
    @sum(index, count - 1) + F64(@layers[count - 1].weights[index])
  }
}

// This divides, since multiplying by a reciprocal could leave a certain cell just short of 1. Drift
// rounds the weights after they've been totaled, so it can leave such a cell just over 1.
inline fn PairGrid.share(self, weight: F64) -> F32 {
  claim if not weight < 0.0 { not result < 0.0 }
  claim not result > 1.0

  share = F32(weight / @total)
  if share > 1.0 { 1.0 } else { share }
}

pub fn PairGrid.pair_probability(self, index: Size, guess: Size) -> F32 {
  require index < @width * @height, guess < @guess_count
  claim not result < 0.0

  @share(F64(@layers[guess].weights[index]))
}

// Returns a cell's probability, over all the guesses.
pub fn PairGrid.probability(self, index: Size) -> F32 {
  require index < @width * @height
  claim identical(result, @share(@sum(index, @guess_count))) and not result < 0.0

  var sum = 0.0
  for guess, layer in @layers {
    invariant identical(sum, @sum(index, guess))

    sum += F64(layer.weights[index])
  }

  @share(sum)
}

// Writes the probabilities of a run of cells. The sums are in F64s, so that cells whose guesses
// have the same weights in another order still tie.
simd fn PairGrid.read_run(self, start: Size, edit run: [F32]) {
  require run.size <= cells_per_run, start + run.size <= @width * @height
  claim every i in 0..run.size { identical(run[i], @probability(start + i)) }

  var sums = [0.0; cells_per_run]
  for guess, layer in @layers {
    invariant every i in 0..run.size { identical(sums[i], @sum(start + i, guess)) }

    weights = layer.weights[start..][..run.size]
    for i in 0..run.size { sums[i] += F64(weights[i]) }
  }

  for i in 0..run.size { run[i] = @share(sums[i]) }
}

pub fn PairGrid.probabilities(self) -> List<F32> {
  claim result.size == @width * @height
  claim every i, probability in result { identical(probability, @probability(i)) }

  var all = List.filled(@width * @height, F32(0)), start: Size = 0
  while start < all.size {
    end = min(start + cells_per_run, all.size)
    @read_run(start, edit all[start..end])
    start = end
  }

  all
}

// Whether this is the first cell before `end` that has the highest probability.
spec fn PairGrid.is_best(self, best: Size, highest: F32, end: Int) -> Bool {
  require 0 <= end <= @width * @height

  best <= end
    and best < @width * @height
    and identical(highest, @probability(best))
    and every i in 0..end { not beats(@probability(i), highest, i < best) }
}

// Returns the index of the first cell that has the highest probability.
pub fn PairGrid.likeliest(self) -> Size {
  claim result < @width * @height
  claim every i in 0..@width * @height {
    not beats(@probability(i), @probability(result), i < result)
  }

  var run = [F32(0); cells_per_run], start: Size = 0
  var best: Size = 0, highest = @probability(0)
  while start < @width * @height {
    count = min(cells_per_run, @width * @height - start)
    @read_run(start, edit run[..count])
    for i in 0..count {
      invariant @is_best(best, highest, start + i)

      if run[i] > highest { (best, highest) = (start + i, run[i]) }
    }

    start += count
  }

  best
}

// Gives all of the probability to one cell, shared equally among the first few guesses.
pub fn PairGrid.concentrate(edit self, index: Size, sharers: Size) {
  require index < @width * @height, 1 <= sharers <= @guess_count
  claim every i in 0..@width * @height {
    @probability(i) == if i == index { 1.0 } else { 0.0 }
  }

  claim if sharers == 1 { @pair_probability(index, 0) == 1.0 }

  for guess in 0..@guess_count {
    invariant every layer in @layers { layer.width == @width and layer.height == @height }
    invariant every done in 0..guess { is_concentrated(@layers[done], index, done < sharers) }

    if guess < sharers { @layers[guess].concentrate(index) } else { @layers[guess].clear() }
  }

  @total = F64(sharers)
  proof floats.small_counts_are_exact(sharers)
  prove every i in 0..@width * @height {
    @sum(i, @guess_count) == if i == index { F64(sharers) } else { 0.0 }
  } by {
    @ones_add_up(index, sharers, i, @guess_count)
  }
}

spec fn is_concentrated(layer: Layer, index: Int, has_share: Bool) -> Bool {
  every i, weight in layer.weights {
    weight == if has_share and i == index { 1.0 } else { 0.0 }
  }
}

proof fn PairGrid.ones_add_up(self, index: Int, sharers: Size, i: Int, count: Size) {
  require 0 <= i < @width * @height, count <= @guess_count
  require every guess, layer in @layers { is_concentrated(layer, index, guess < sharers) }
  claim @sum(i, count) == if i == index { F64(min(count, sharers)) } else { 0.0 }

  if count > 0 {
    @ones_add_up(index, sharers, i, count - 1)
    floats.small_counts_are_exact(count)
  }
}

// Whether each layer is what a rectangle should make of it, with one sharing for them all.
pub spec fn PairGrid.is_confined(self, before: PairGrid, area: Rectangle) -> Bool {
  @is_like(before) and identical(@scale(), 1.0) and any sharing: Sharing {
    every guess, layer in @layers {
      layer.is_confined(before.layers[guess], before.scale(), area, sharing)
    }
  }
}

pub spec fn PairGrid.is_empty_cell(self, index: Int) -> Bool {
  require 0 <= index < @width * @height

  @probability(index) == 0.0
    and every guess in 0..@guess_count { @pair_probability(index, guess) == 0.0 }
}

// Gives all of the probability to the pairs whose cells are in a rectangle.
pub fn PairGrid.confine(edit self, area: Rectangle) {
  require area.fits(@width, @height)
  claim @is_confined(old self, area)
  claim every y in 0..@height {
    every x in 0..@width { area.has(x, y) or @is_empty_cell(y * @width + x) }
  }

  scale = @scale()
  total = @layers.sum(layer => layer.total_in(scale, area))
  sharing = Sharing(total, area.cell_count() * @guess_count)
  for edit layer in @layers { layer.confine(scale, area, sharing) }
  @total = 1.0

  prove every y in 0..@height {
    every x in 0..@width {
      if not area.has(x, y) { @is_empty_cell(y * @width + x) }
    }
  } by {
    @outside_is_empty(old self, area, sharing, x, y)
  }
}

proof fn PairGrid.outside_is_empty(
  self,
  before: PairGrid,
  area: Rectangle,
  sharing: Sharing,
  x: Int,
  y: Int,
) {
  require 0 <= x < @width, 0 <= y < @height, not area.has(x, y), @total == 1.0, @is_like(before)
  require every guess, layer in @layers {
    layer.is_confined(before.layers[guess], before.scale(), area, sharing)
  }

  claim @is_empty_cell(y * @width + x)

  prove every layer in @layers { layer.weights[y * @width + x] == 0.0 }

  @zeros_add_up(y * @width + x, @guess_count)
}

proof fn PairGrid.zeros_add_up(self, index: Int, count: Size) {
  require 0 <= index < @width * @height, count <= @guess_count
  require every layer in @layers { layer.weights[index] == 0.0 }
  claim @sum(index, count) == 0.0

  if count > 0 { @zeros_add_up(index, count - 1) }
}

// Whether each layer's weights are what a reading should make of those that it had before.
pub spec fn PairGrid.is_reweighted(self, before: PairGrid, colors: [Color], color: Color) -> Bool {
  Factors { hit, miss, .. } = before.factors
  @guess_count == before.guess_count and every guess, layer in @layers {
    layer.is_reweighted(before.layers[guess], before.scale(), colors, color, hit, miss)
  }
}

// Reweights every pair by a reading. Some cell has to have the color.
pub fn PairGrid.reweight(edit self, colors: [Color], color: Color) {
  require colors.size == @width * @height
  claim @is_reweighted(old self, colors, color)

  Factors { hit, miss, .. } = @factors
  scale = @scale()
  var total = 0.0
  for edit layer in @layers { total += layer.reweight(scale, colors, color, hit, miss) }
  @total = total
}

pub fn PairGrid.step(edit self, guesses: Guesses) {
  require guesses.count == @guess_count
  claim any moved: PairGrid { moved.is_moved(old self, guesses) and @is_drifted(moved) }

  @move(guesses)
  @spread_drift()
}

// Whether each layer's weights are what a move by its guess's shift should make of them.
spec fn PairGrid.is_moved(self, before: PairGrid, guesses: Guesses) -> Bool {
  Factors { keep, leak, .. } = before.factors
  @is_like(before) and guesses.count == @guess_count and every guess, layer in @layers {
    (dx, dy) = guesses.shift(guess)
    layer.is_moved(before.layers[guess], before.scale(), dx, dy, keep, leak)
  }
}

spec fn PairGrid.is_like(self, other: PairGrid) -> Bool {
  @width == other.width
    and @height == other.height
    and @guess_count == other.guess_count
    and identical(@drift, other.drift)
}

// Shifts each layer as its guess says, and leaks each cell into its neighbors.
fn PairGrid.move(edit self, guesses: Guesses) {
  require guesses.count == @guess_count
  claim @is_moved(old self, guesses)

  Factors { keep, leak, .. } = @factors
  scale = @scale()
  var total = 0.0
  for guess in 0..@guess_count {
    invariant keeps_signs(total) and every i, layer in @layers {
      before = (old @layers)[i]
      (dx, dy) = guesses.shift(i)
      layer.width == @width
        and layer.height == @height
        and if i < guess {
          layer.is_moved(before, scale, dx, dy, keep, leak)
        } else {
          identical(layer, before)
        }
    }

    // On a mat that's one cell across, the rim stops every shift.
    (dx, dy) = guesses.shift(guess)
    across = if @width > 1 { dx } else { 0 }
    down = if @height > 1 { dy } else { 0 }
    total += @layers[guess].move(scale, across, down, keep, leak)
  }

  @total = total
}

spec fn PairGrid.is_drifted(self, before: PairGrid) -> Bool {
  @is_like(before) and identical(@total, before.total) and every guess, layer in @layers {
    has_drifted(layer, before.layers, guess, 0, @width * @height, @drift)
  }
}

// The rule for drift, a cell at a time. Only the cells from `start` up to `end` have changed.
spec fn has_drifted(
  layer: Layer,
  before: [Layer],
  guess: Int,
  start: Int,
  end: Int,
  drift: Drift,
) -> Bool {
  require 0 <= guess < before.size

  own = before[guess]
  left = before[if guess == 0 { before.size - 1 } else { guess - 1 }].weights
  right = before[if guess == before.size - 1 { 0 } else { guess + 1 }].weights
  layer.width == own.width
    and layer.height == own.height
    and left.size == own.weights.size
    and right.size == own.weights.size
    and every i, weight in own.weights {
      blended = rows.blended(left[i], weight, right[i], drift.stay, drift.side)
      identical(layer.weights[i], if start <= i < end { blended } else { weight })
    }
}

// Blends each layer with its two neighbors around the circle, which leaves the total as it was.
fn PairGrid.spread_drift(edit self) {
  claim @is_drifted(old self)

  var start: Size = 0
  while start < @width * @height {
    invariant start <= @width * @height
      and every guess, layer in @layers { has_drifted(layer, old @layers, guess, 0, start, @drift) }

    count = min(cells_per_run, @width * @height - start)
    drift_run(edit @layers, start, count, @drift)
    start += count
  }
}

// This works in place, so it keeps copies of the two runs that it needs after it has changed them.
fn drift_run(edit layers: [Layer], start: Size, count: Size, drift: Drift) {
  require layers.size > 0, count <= cells_per_run
  proved require start + count <= layers[0].weights.size
  proved require every layer in layers { layer.weights.size == layers[0].weights.size }
  claim every guess, layer in layers {
    has_drifted(layer, old layers, guess, start, start + count, drift)
  }

  last = layers.size - 1
  var first = [F32(0); cells_per_run], before = [F32(0); cells_per_run]
  for i in 0..count {
    first[i] = layers[0].weights[start + i]
    before[i] = layers[last].weights[start + i]
  }

  Drift { stay, side } = drift
  for guess in 0..last {
    invariant every i in 0..guess {
      has_drifted(layers[i], old layers, i, start, start + count, drift)
    }

    invariant every i in guess..layers.size { identical(layers[i], (old layers)[i]) }
    invariant every i in 0..count {
      identical(
        before[i],
        (old layers)[if guess == 0 { last } else { guess - 1 }].weights[start + i],
      )
    }

    layers[guess].blend(
      start,
      edit before[..count],
      layers[guess + 1].weights[start..][..count],
      stay,
      side,
    )
  }

  layers[last].blend(start, edit before[..count], first[..count], stay, side)
}
