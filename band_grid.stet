// A grid that makes one pass over its cells for a reading and the move after it together.
//
// A reading isn't multiplied into the weights until the next move, which has to visit them anyway.
// Until then, whoever reads a weight applies the reading to it. The reading's new total and the
// likeliest cell come from the few bands that have enough weight to affect them.

part band_confine, band_move, band_move_rule, band_search, proofs/band_move, proofs/band_search

import ./bands { Band, Bands }
import ./mat { Cell, Color, Mat, most_cells }
import ./misses { Misses }
import ./rectangle { Rectangle, Sharing }
import ./rows { least_probability }
import ./floats { Factor, beats, both, raised }
import ./strips { Lane, Mask, Strips, lanes }
import ./sweep { Pass, Prior, Stack, Sweeper, band_height }
import ./vectors { Vector, at_least, choose, larger, times, zero }

// No move or reading divides the weights by their total, which saves a multiplication for each
// cell. So the total drifts, and is put back to `usual_total` when it leaves this range. In the
// range, a reading can shrink it by 1e-20 with no loss of precision, and a move can't make it
// overflow.
const least_total = F64(1 << 24)
const usual_total = F64(1 << 40) * F64(1 << 40)
const greatest_total = usual_total * F64(1 << 20)

// Each cell's weight in a new grid. It puts the total in that range for any mat, up to the 2^48
// cells of the largest, and it's a power of two, so that sums of it are exact.
const starting_weight = F64(1 << 50)

// A new total leaves out bands that together are at most this share of it. That's less than
// half of the last place in an F32.
const negligible_share = 1.0 / F64(1 << 25)

// A reading that's yet to be multiplied in. It raises each weight to `floor`, and then multiplies
// it by `ratio` if its cell has another color. A sweep's `Prior` goes in the other order, since its
// floor is a later one: the move's, which comes after this ratio.
data WaitingReading { floor: F32, ratio: F32 }

const no_reading = WaitingReading { floor: 0.0, ratio: 1.0 }
const no_prior = Prior { ratio: 1.0, floor: 0.0 }

spec fn WaitingReading.of_one(self, weight: F32, is_miss: Bool) -> F32 {
  if is_miss { raised(weight, @floor) * @ratio } else { raised(weight, @floor) }
}

inline fn WaitingReading.of(self, weights: Vector, misses: Mask) -> Vector {
  claim every k in 0..lanes {
    identical(result[k], @of_one(weights[k], strips.has(misses, k)))
  }

  priors = at_least(weights, @floor)
  choose(misses, times(priors, @ratio), priors)
}

// Where there may be weights under the floor. After a move, those are only the cells that it left
// empty, and their neighbors. So a sweep needn't raise the others before it applies a reading.
data Faint { start: Size = 0, end: Size = 0, top_rows: Size = 0, bottom_rows: Size = 0 }

pub type BandGrid {
  pub readonly width: Size,
  pub readonly height: Size,
  // What a reading multiplies cells of other colors by, and what a move multiplies the total by.
  ratio: Factor,
  growth: F64,
  bands: Bands,
  misses: Misses,
  sweeper: Sweeper,
  reading: WaitingReading?,
  // The total of the weights, with the reading applied.
  total: F64,
  // For the band in each slot, a number that's at least its share of that total, within rounding.
  bounds: List<F64>,
  faint: Faint,
  // Moves go down the mat and up it in turn, so each starts on the rows that are still in the
  // cache.
  is_downward: Bool,
  // Scratch space for one row.
  line: List<F32>,
}
  where bands.layout.width == width
    and bands.height == height
    and bounds.size == bands.count
    and line.size == width + lanes
    and misses.planes.height == height
    and misses.planes.length == bands.layout.length
    and sweeper.stride == misses.planes.stride
    and sweeper.length == bands.layout.length
  claim @width * @height <= most_cells
  claim @misses.layout == @bands.layout and @sweeper.layout == @bands.layout
  claim @faint.start <= @faint.end <= @bands.layout.length and @faint.bottom_rows <= @height
  claim if @reading is some(reading) { not reading.floor < 0.0 and not reading.ratio < 0.0 }

pub spec fn BandGrid.is_for(self, mat: Mat) -> Bool { identical(@misses.mat, mat) }

// Every cell starts out equally likely. In a move, each gets `leak` parts of each neighbor's weight
// for one part of its own. A reading multiplies cells of other colors by `ratio`, which is at
// most 1.
pub fn BandGrid.new(mat: Mat, leak: F32, ratio: Factor) -> BandGrid {
  require mat.width > lanes
  claim result.width == mat.width and result.height == mat.height and result.is_for(mat)

  layout = Strips(mat.width)
  misses = Misses(mat, layout)
  bands = Bands(layout, mat.height, F32(starting_weight))
  BandGrid {
    width: mat.width,
    height: mat.height,
    ratio,
    growth: 1.0 + 4.0 * F64(leak),
    sweeper: Sweeper(layout, misses.planes.stride, leak),
    bounds: List.filled(bands.count, starting_weight * F64(mat.width * band_height)),
    bands,
    misses,
    reading: none,
    total: starting_weight * F64(mat.width * mat.height),
    faint: Faint {},
    is_downward: true,
    line: List.filled(mat.width + lanes, F32(0)),
  }
}

// The total is never negative, so `abs` changes nothing here or in `floor_of`. But the prover can't
// follow a sign through the sweep's `mul_add` unless it knows that nothing overflows.
inline fn BandGrid.scale(self) -> F32 {
  claim not result < 0.0

  F32(1.0 / @total).abs()
}

// The weight of a cell that has the least probability that a move or a reading starts from.
inline fn BandGrid.floor(self) -> F32 { floor_of(@total) }

inline fn floor_of(total: F64) -> F32 { F32(F64(least_probability) * total).abs() }

// What puts the total back to the usual one.
inline fn BandGrid.gain(self) -> F32 { F32(usual_total / @total) }

// The most that a band can gain by being raised to the floor.
inline fn BandGrid.most_raised(self) -> F64 { F64(@floor()) * F64(@width * band_height) }

// A band with less weight than this can be left out of the next total, even if a reading misses
// every other cell.
inline fn BandGrid.negligible(self) -> F64 {
  negligible_share * F64(@ratio) * @total / F64(@bands.count)
}

pub inline fn BandGrid.probability(self, cell: Cell) -> F32 {
  require 0 <= cell.x < @width, 0 <= cell.y < @height

  (lane, at) = @bands.layout.find(cell.x)
  @probability_at(cell.y, lane, at)
}

// A cell's weight, with the reading applied.
spec fn BandGrid.weight(self, y: Int, lane: Lane, at: Int) -> F32 {
  require 0 <= y < @height, 0 <= at < @bands.layout.length
  claim not result < 0.0
  claim if @reading is none { identical(result, raised(@bands.vector(y, at)[lane], 0.0)) } by {
    floats.one_changes_nothing(raised(@bands.vector(y, at)[lane], 0.0))
  }

  is_miss = strips.has(@misses.mask(y, at), lane)
  (@reading else no_reading).of_one(@bands.vector(y, at)[lane], is_miss)
}

spec fn BandGrid.scaled(self, y: Int, lane: Lane, at: Int) -> F32 {
  require 0 <= y < @height, 0 <= at < @bands.layout.length

  @weight(y, lane, at) * @scale()
}

// This has to round just as the vector code does, so that the likeliest cell can be found by it.
inline fn BandGrid.probability_at(self, y: Int, lane: Lane, at: Size) -> F32 {
  require 0 <= y < @height, at < @bands.layout.length
  claim identical(result, @scaled(y, lane, at))

  (band, reading) = (@bands.holding(y), @reading else no_reading)
  weight = @bands.stacks_of(band)[at][y - band.top][lane]
  is_miss = strips.has(@misses.from_row(y)[at * @misses.planes.stride], lane)

  prior = if weight > reading.floor { weight } else { reading.floor }
  [prior, prior * reading.ratio][Int(is_miss)] * @scale()
}

pub simd fn BandGrid.probabilities(self) -> List<F32> {
  claim result.size == @width * @height
  claim every y in 0..@height {
    every x in 0..@width {
      identical(result[y * @width + x], @probability(Cell { x, y }))
    }
  }

  count = @width * @height
  var all = List.filled(count + lanes, F32(0))
  for y in 0..@height {
    invariant every above in 0..y {
      every x in 0..@width {
        identical(all[above * @width + x], @probability(Cell { x, y: above }))
      }
    }

    @read_probabilities(y, edit all[y * @width..])
  }

  all.truncate(count)
  all
}

inline fn BandGrid.read_probabilities(self, y: Int, edit cells: [F32]) {
  require 0 <= y < @height, cells.size >= @width + lanes
  claim every x in 0..@width { identical(cells[x], @probability(Cell { x, y })) }

  (reading, stride, scale) = (@reading else no_reading, @misses.planes.stride, @scale())
  misses = @misses.from_row(y)
  @bands.read_row(y, edit cells, (at, weights) => {
    times(reading.of(weights, misses[at * stride]), scale)
  })
}

// Gives all of the probability to one cell.
pub simd fn BandGrid.concentrate(edit self, cell: Cell) {
  require 0 <= cell.x < @width, 0 <= cell.y < @height
  claim every y in 0..@height {
    every x in 0..@width {
      @probability(Cell { x, y }) == if x == cell.x and y == cell.y { 1.0 } else { 0.0 }
    }
  }

  @bands.clear()
  @line.fill(0.0)
  @line[cell.x] = F32(usual_total)
  @bands.write_row(cell.y, @line)

  @reading = none
  @total = usual_total
  @bounds.fill(0.0)
  @bounds[@bands.holding(cell.y).slot] = usual_total
  @faint = Faint { end: @bands.layout.length }

  prove every y in 0..@height {
    every at in 0..@bands.layout.length {
      every lane in 0..lanes {
        is_there = y == cell.y and @bands.layout.starts[lane] + at == cell.x
        identical(@bands.vector(y, at)[lane], if is_there { F32(usual_total) } else { 0.0 })
      }
    }
  }

  prove every y in 0..@height {
    every at in 0..@bands.layout.length {
      every lane in 0..lanes {
        is_there = y == cell.y and @bands.layout.starts[lane] + at == cell.x
        identical(@weight(y, lane, at), if is_there { F32(usual_total) } else { 0.0 })
      }
    }
  }

  prove F32(usual_total) * @scale() == 1.0 and F32(0) * @scale() == 0.0
}

// The weight that a reading starts from. An earlier reading is settled first.
spec fn BandGrid.prior_to_reading(self, y: Int, lane: Lane, at: Int) -> F32 {
  require 0 <= y < @height, 0 <= at < @bands.layout.length

  if @reading is none { return raised(@weight(y, lane, at), @floor()) }
  raised(@settled(y, lane, at), floor_of(@total * F64(@gain())))
}

// The rule for a reading, a cell at a time.
pub spec fn BandGrid.is_reweighted(self, before: BandGrid, mat: Mat, color: Color) -> Bool {
  @bands.layout == before.bands.layout and @height == before.height and every y in 0..@height {
    every x in 0..@width {
      (lane, at) = @bands.layout.find(x)
      prior = before.prior_to_reading(y, lane, at)
      is_hit = mat.color_at(Cell { x, y }) == color
      identical(@weight(y, lane, at), if is_hit { prior } else { prior * before.ratio })
    }
  }
}

// Reweights the grid by a reading. Some cell has to have the color.
pub simd fn BandGrid.reweight(edit self, color: Color) {
  claim if @misses.mat.has_color(color) { @is_reweighted(old self, @misses.mat, color) }

  if @reading is not none { @settle() }

  floor = @floor()
  prove every y in 0..@height {
    every at in 0..@bands.layout.length {
      every lane in 0..lanes {
        identical(
          raised(@bands.vector(y, at)[lane], floor),
          (old self).prior_to_reading(y, lane, at),
        )
      }
    }
  }

  @begin_reading(color)
  @add_up()
}

inline fn BandGrid.begin_reading(edit self, color: Color) {
  claim if @misses.mat.has_color(color) {
    every y in 0..@height {
      every x in 0..@width {
        (lane, at) = @bands.layout.find(x)
        prior = raised(@bands.vector(y, at)[lane], @floor())
        is_hit = @misses.mat.color_at(Cell { x, y }) == color
        identical(@weight(y, lane, at), if is_hit { prior } else { prior * @ratio })
      }
    }
  }

  @reading = WaitingReading { floor: @floor(), ratio: @ratio }
  @misses.choose(color)
}

// Works out the total and the bounds that a new reading gives.
inline fn BandGrid.add_up(edit self) {
  reading = @reading else no_reading
  (negligible, most_raised) = (@negligible(), @most_raised())
  var total = 0.0
  for band in @bands.covering(0, @height) {
    @bounds[band.slot] += most_raised
    if @bounds[band.slot] < negligible { continue }

    (misses, stride) = (@misses.from_row(band.top), @misses.planes.stride)
    weight = @bands.total_of(band, (at, stack) => {
      masks = misses[at * stride..][..band_height]
      var reweighted = stack
      for j in 0..band_height { reweighted[j] = reading.of(stack[j], masks[j]) }
      reweighted
    })

    @bounds[band.slot] = weight
    total += weight
  }

  @total = total
}

spec fn BandGrid.settled(self, y: Int, lane: Lane, at: Int) -> F32 {
  require 0 <= y < @height, 0 <= at < @bands.layout.length

  raised(@weight(y, lane, at), @floor()) * @gain()
}

// Multiplies the reading into every weight, raises each to the floor, and puts their total back to
// the usual one.
simd fn BandGrid.settle(edit self) {
  claim @reading is none and identical(@total, (old self).total * F64((old self).gain()))
  claim every y in 0..@height {
    every at in 0..@bands.layout.length {
      every lane in 0..lanes {
        identical(@bands.vector(y, at)[lane], (old self).settled(y, lane, at))
      }
    }
  }

  (gain, most_raised) = (@gain(), @most_raised())
  for band in @bands.covering(0, @height) {
    invariant every y in 0..@height {
      every at in 0..@bands.layout.length {
        identical(
          @bands.vector(y, at),
          if y < _rest.band.top {
            times((old self).priors(y, at), gain)
          } else {
            (old self).bands.vector(y, at)
          },
        )
      }
    }

    @settle_band(band, weights => times(weights, gain))
    @bounds[band.slot] = (@bounds[band.slot] + most_raised) * F64(gain)
  }

  @reading = none
  @total *= F64(gain)
  @faint = Faint {}
}

// The weights that the next move or reading starts from, at one place along row y's strips.
spec fn BandGrid.priors(self, y: Int, at: Int) -> Vector {
  require 0 <= y < @height, 0 <= at < @bands.layout.length

  at_least((@reading else no_reading).of(@bands.vector(y, at), @misses.mask(y, at)), @floor())
}

inline fn BandGrid.settle_band(edit self, band: Band, finish: pure fn(Vector) -> Vector) {
  require band.slot < @bands.count, -band_height < band.top < @height
  proved require @bands.has(band)
  claim every y in 0..@height {
    every at in 0..@bands.layout.length {
      identical(
        @bands.vector(y, at),
        if band.top <= y < band.top + band_height {
          finish((old self).priors(y, at))
        } else {
          (old self).bands.vector(y, at)
        },
      )
    }
  }

  (reading, floor) = (@reading else no_reading, @floor())
  (misses, stride) = (@misses.from_row(band.top), @misses.planes.stride)

  @bands.rewrite(band, (at, j, weights) => {
    finish(at_least(reading.of(weights, misses[at * stride + j]), floor))
  })
}
