// Where a grid's weights are kept: a ring of bands, each of eight rows.
//
// A row stays where it is when the robot moves up or down, and only its number changes. So the
// mat's first row can be anywhere in a band, and the first and last bands have rows that are off
// the mat. Those hold leftovers, which mustn't be counted.

import ./mat { most_cells }
import ./strips { Mask, Strips, lanes }
import ./sweep { Stack, band_height }
import ./vectors { Square, Vector, add, choose, transpose, zero }

// A total is kept in F32 lanes for this many stacks, and then carried into an F64. That keeps its
// rounding error from growing with the width of the mat.
const stacks_per_carry = 32

// No row's number comes near this, since a height is a Size, which is at most half of it. It's only
// here to show that going on to the next band can't overflow.
const row_limit = 1 << 57

pub type Bands {
  pub readonly height: Size,
  pub readonly layout: Strips,
  pub readonly count: Size,
  stacks: List<Stack>,
  // The place of row 0 in the ring, counted in rows.
  origin: Size,
}
  where height > 0
    and count == (height + 2 * band_height) / band_height
    and stacks.size == count * layout.length
    and origin < count * band_height

// A band's place in the ring, and the number of its first row.
pub data Band { slot: Size, top: Int }

// Returns the band below this one if `direction` is 1, or above it if it's -1, in a ring of
// `count`.
pub inline fn Band.beside(self, direction: Int, count: Size) -> Band {
  require -1 <= direction <= 1, @slot < count, -2 * band_height <= @top <= row_limit

  slot = @slot + direction
  Band {
    slot: if slot == count { 0 } else if slot < 0 { count - 1 } else { slot },
    top: @top + direction * band_height,
  }
}

// There's room for a row above the mat and one below it, without those ever sharing a band.
pub fn Bands.new(layout: Strips, height: Size, weight: F32) -> Bands {
  require height > 0
  proved require layout.width * height <= most_cells
  claim result.layout == layout and result.height == height

  count = (height + 2 + band_height - 1).ceil_div(band_height)
  stack: Stack = [[weight; lanes]; band_height]
  Bands { height, layout, count, stacks: List.filled(count * layout.length, stack), origin: 0 }
}

// Whether the ring has a band in that slot which starts at that row.
pub spec fn Bands.has(self, band: Band) -> Bool {
  turn = @origin + band.top - band.slot * band_height
  band.slot < @count and (turn == 0 or turn.abs() == @count * band_height)
}

pub proof fn Bands.holds_its_rows(self, band: Band) {
  require @has(band)
  claim every y in max(band.top, 0)..min(band.top + band_height, @height) { @holding(y) == band }
}

// The weights that row y has at one place along its strips.
pub spec fn Bands.vector(self, y: Int, at: Int) -> Vector {
  require -1 <= y <= @height, 0 <= at < @layout.length

  band = @holding(y)
  @stacks[band.slot * @layout.length + at][y - band.top]
}

// Returns the band that has row y, which may be just off the mat.
pub inline fn Bands.holding(self, y: Int) -> Band {
  require -1 <= y <= @height
  claim result.slot < @count and result.top <= y < result.top + band_height
  claim @has(result)

  place = @place_of(y)
  Band { slot: place / band_height, top: y - place % band_height }
}

// Returns where row y is in the ring, counted in rows.
inline fn Bands.place_of(self, y: Int) -> Size {
  require -@height <= y <= @height

  size = @count * band_height
  place = @origin + y
  if place < 0 { place + size } else if place >= size { place - size } else { place }
}

// Visits the bands that have any of the rows from `start` up to `end`, from the top.
pub inline fn Bands.covering(self, start: Int, end: Int) -> Run {
  require -1 <= start <= @height, end <= @height + 1

  Run { band: @holding(start), end, count: @count }
}

pub type Run { pub readonly band: Band, pub readonly end: Int, pub readonly count: Size }
  where band.slot < count and band.top >= -band_height and end <= row_limit

pub Run is Iterator {
  inline fn next(edit self) -> Band? {
    band = @band
    if band.top >= @end { return none }
    @band = band.beside(1, @count)
    band
  }
}

pub inline fn Bands.stacks_of(self, band: Band) -> edit [Stack] {
  require band.slot < @count

  length = @layout.length
  @stacks[band.slot * length..][..length]
}

// A band's stacks have its own rows, and no others.
pub proof fn Bands.stacks_hold_rows(self, band: Band) {
  require @has(band), -band_height <= band.top <= @height
  claim every y in 0..@height {
    (@holding(y).slot == band.slot) == (band.top <= y < band.top + band_height)
  }

  claim every y in max(band.top, 0)..min(band.top + band_height, @height) {
    every at in 0..@layout.length {
      identical(@stacks_of(band)[at][y - band.top], @vector(y, at))
    }
  }
}

pub inline fn Bands.is_on_mat(self, y: Int) -> Bool { 0 <= y < @height }

// Adds up what `weigh` makes of each stack, given its place along the strips. It leaves out rows
// that are off the mat, and counts a cell that's in two strips once.
pub inline fn Bands.total_of(self, band: Band, weigh: fn(Size, Stack) -> Stack) -> F64 {
  stacks = @stacks_of(band)
  var total = 0.0
  for start in 0..stacks.size by stacks_per_carry {
    var sums: Stack = [zero; band_height], sum = zero
    for at in start..min(start + stacks_per_carry, stacks.size) {
      weights = weigh(at, stacks[at])
      counted = if at == stacks.size - 1 { ~@layout.overlaps } else { Mask.max_value() }
      for j in 0..band_height { sums[j] = choose(counted, add(sums[j], weights[j]), sums[j]) }
    }

    for j in 0..band_height {
      if @is_on_mat(band.top + j) { sum = add(sum, sums[j]) }
    }

    total += F64(vectors.total(sum))
  }

  total
}

// Replaces each of a band's vectors with `value(at, j, weights)`, where j is its row in the band.
pub inline fn Bands.rewrite(edit self, band: Band, value: pure fn(Size, Size, Vector) -> Vector) {
  require band.slot < @count
  proved require @has(band), -band_height < band.top < @height
  claim every y in 0..@height {
    every at in 0..@layout.length {
      (j, before) = (y - band.top, (old self).vector(y, at))
      identical(@vector(y, at), if 0 <= j < band_height { value(at, j, before) } else { before })
    }
  }

  rewrite_stacks(edit @stacks_of(band), value)
}

pub inline fn rewrite_stacks(edit stacks: [Stack], value: pure fn(Size, Size, Vector) -> Vector) {
  claim every at in 0..stacks.size {
    every j in 0..band_height { identical(stacks[at][j], value(at, j, (old stacks)[at][j])) }
  }

  for at in 0..stacks.size {
    invariant every i in 0..stacks.size {
      every j in 0..band_height {
        identical(
          stacks[i][j],
          if i < at { value(i, j, (old stacks)[i][j]) } else { (old stacks)[i][j] },
        )
      }
    }

    edit stack = stacks[at]
    for j in 0..band_height { stack[j] = value(at, j, stack[j]) }
  }
}

pub fn Bands.clear(edit self) {
  claim every y in 0..@height {
    every at in 0..@layout.length { identical(@vector(y, at), zero) }
  }

  @stacks.fill([zero; band_height])
}

// Adds `rows` to the number of every row.
pub inline fn Bands.renumber(edit self, rows: Int) {
  require -@height <= rows <= @height
  claim every y in max(rows, 0)..@height + min(rows, 0) {
    @holding(y).top == (old self).holding(y - rows).top + rows and every at in 0..@layout.length {
      identical(@vector(y, at), (old self).vector(y - rows, at))
    }
  }

  @origin = @place_of(-rows)
}

// This leaves out the weights in the rows at the rim, where others pile up.
pub spec fn Bands.is_shifted_down(self, before: Bands, dy: Int) -> Bool {
  @layout == before.layout
    and @height == before.height
    and (every y in 0..@height {
      if 0 <= y - dy < @height { @holding(y).top == before.holding(y - dy).top + dy }
    })
    and every y in 1..@height - 1 {
      every at in 0..@layout.length {
        identical(
          @vector(y, at),
          if 0 <= y - dy < @height { before.vector(y - dy, at) } else { zero },
        )
      }
    }
}

// Shifts the grid down by dy rows. Whatever would pass the rim stays on the last row before it.
// Then it copies each edge row to just off the mat, so that it gets back what it leaks that way.
pub inline fn Bands.shift_down(edit self, dy: Int) {
  require -@height < dy < @height
  claim @is_shifted_down(old self, dy)

  last = @height - 1
  if dy > 0 { @pile_up(last - dy, @height, onto: last - dy) }
  if dy < 0 { @pile_up(0, 1 - dy, onto: -dy) }
  @renumber(dy)

  first_empty = if dy > 0 { 0 } else { @height + dy }
  @clear_rows(first_empty, first_empty + dy.abs())
  @copy_row(0, -1)
  @copy_row(last, @height)
}

// The sum is in F64s, since it may be of every row on the mat.
inline fn Bands.pile_up(edit self, start: Int, end: Int, onto: Int) {
  require 0 <= start <= onto < end <= @height
  claim @only_changes_rows(old self, onto, onto + 1)

  target = @holding(onto)
  for at in 0..@layout.length {
    var pile = [0.0; lanes], rounded = zero
    for y in start..end {
      band = @holding(y)
      weights = @stacks_of(band)[at][y - band.top]
      for k in 0..lanes { pile[k] += F64(weights[k]) }
    }

    for k in 0..lanes { rounded[k] = F32(pile[k]) }
    @set(target, onto, at, rounded)
  }
}

inline fn Bands.clear_rows(edit self, start: Int, end: Int) {
  require 0 <= start <= end <= @height
  claim @only_changes_rows(old self, start, end)
  claim every y in start..end {
    every at in 0..@layout.length { identical(@vector(y, at), zero) }
  }

  for y in start..end { @clear_row(y) }
}

inline fn Bands.clear_row(edit self, y: Int) {
  require 0 <= y < @height
  claim @only_changes_rows(old self, y, y + 1)
  claim every at in 0..@layout.length { identical(@vector(y, at), zero) }

  band = @holding(y)
  for at in 0..@layout.length { @set(band, y, at, zero) }
}

inline fn Bands.copy_row(edit self, from: Int, to: Int) {
  require 0 <= from < @height, -1 <= to <= @height
  claim @only_changes_rows(old self, to, to + 1)

  (source, target) = (@holding(from), @holding(to))
  for at in 0..@layout.length {
    weights = @stacks_of(source)[at][from - source.top]
    @set(target, to, at, weights)
  }
}

// Sets one of row y's vectors. The caller finds the row's band, once for all of them.
inline fn Bands.set(edit self, band: Band, y: Int, at: Size, weights: Vector) {
  proved require -1 <= y <= @height, band == @holding(y), at < @layout.length
  claim every row in 0..@height {
    every i in 0..@layout.length {
      identical(
        @vector(row, i),
        if row == y and i == at { weights } else { (old self).vector(row, i) },
      )
    }
  }

  @stacks_of(band)[at][y - band.top] = weights
}

pub spec fn Bands.only_changes_rows(self, before: Bands, start: Int, end: Int) -> Bool {
  @layout == before.layout
    and @height == before.height
    and @origin == before.origin
    and every y in 0..@height {
      every at in 0..@layout.length {
        start <= y < end or identical(@vector(y, at), before.vector(y, at))
      }
    }
}

// Writes what `value` makes of each of row y's vectors to `cells`, in order from the left. It may
// overwrite up to `lanes` cells past the end of the row, so `cells` needs room for those.
pub inline fn Bands.read_row(
  self,
  y: Int,
  edit cells: [F32],
  value: pure fn(Size, Vector) -> Vector,
) {
  require -1 <= y <= @height, cells.size >= @layout.width + lanes
  claim every lane in 0..lanes {
    every at in 0..@layout.length {
      @layout.is_spare(lane, at)
        or identical(cells[@layout.starts[lane] + at], value(at, @vector(y, at))[lane])
    }
  }

  proof @layout.are_in_order()
  band = @holding(y)
  stacks = @stacks_of(band)

  // A square that's not full spills into the next strip, so it's written first.
  for number in reverse 0..stacks.size.ceil_div(lanes) {
    invariant every lane in 0..lanes {
      every at in number * lanes..stacks.size {
        @layout.is_spare(lane, at)
          or identical(cells[@layout.starts[lane] + at], value(at, @vector(y, at))[lane])
      }
    }

    first = number * lanes
    var square: Square = [zero; lanes]
    for i in 0..lanes {
      invariant every at in first..min(first + i, stacks.size) {
        identical(square[at - first], value(at, @vector(y, at)))
      }

      if first + i < stacks.size {
        square[i] = value(first + i, stacks[first + i][y - band.top])
      }
    }

    transpose(edit square)
    put_runs(square, @layout, first, edit cells)
  }
}

// Writes a run of cells into each strip, from place `first` on. The places after those are kept.
inline fn put_runs(runs: Square, layout: Strips, first: Size, edit cells: [F32]) {
  require first < layout.length, cells.size >= layout.width + lanes
  claim has_runs(runs, layout, first, lanes, old cells, cells)

  for lane in 0..lanes {
    vectors.store(runs[lane], layout.starts[lane] + first, edit cells)
  }
}

spec fn has_runs(
  runs: Square,
  layout: Strips,
  first: Size,
  done: Int,
  before: [F32],
  cells: [F32],
) -> Bool {
  before.size >= layout.width and cells.size >= layout.width and every lane in 0..lanes {
    every at in first..layout.length {
      x = layout.starts[lane] + at
      expected = if lane < done and at < first + lanes { runs[lane][at - first] } else { before[x] }
      layout.is_spare(lane, at)
        or (lane >= done and at < first + lanes)
        or identical(cells[x], expected)
    }
  }
}

// Makes row y a copy of `cells`, which has `lanes` spare cells at its end.
pub inline fn Bands.write_row(edit self, y: Int, cells: [F32]) {
  require -1 <= y <= @height, cells.size >= @layout.width + lanes
  claim every at in 0..@layout.length {
    every lane in 0..lanes {
      identical(@vector(y, at)[lane], cells[@layout.starts[lane] + at])
    }
  }

  claim every other in -1..=@height {
    every at in 0..@layout.length {
      other == y or identical(@vector(other, at), (old self).vector(other, at))
    }
  }

  band = @holding(y)
  layout = @layout
  write_into(edit @stacks_of(band), y - band.top, layout, cells)
}

inline fn write_into(edit stacks: [Stack], row: Size, layout: Strips, cells: [F32]) {
  require row < band_height, stacks.size == layout.length, cells.size >= layout.width + lanes
  claim is_written(old stacks, stacks, row, layout, cells, stacks.size)

  for number in 0..stacks.size.ceil_div(lanes) {
    first = number * lanes
    var square: Square = [zero; lanes]
    for lane in 0..lanes {
      invariant every done in 0..lane {
        every k in 0..lanes {
          identical(square[done][k], cells[layout.starts[done] + first + k])
        }
      }

      square[lane] = vectors.load(cells, layout.starts[lane] + first)
    }

    transpose(edit square)
    for i in 0..lanes {
      invariant is_written(old stacks, stacks, row, layout, cells, first + i)

      if first + i < stacks.size { stacks[first + i][row] = square[i] }
    }
  }
}

// Whether that row of the first `done` stacks now has the cells, and nothing else has changed.
spec fn is_written(
  before: [Stack],
  stacks: [Stack],
  row: Size,
  layout: Strips,
  cells: [F32],
  done: Int,
) -> Bool {
  before.size == stacks.size
    and stacks.size == layout.length
    and cells.size >= layout.width
    and every at in 0..stacks.size {
      every j in 0..band_height {
        if j == row and at < done {
          every lane in 0..lanes {
            identical(stacks[at][j][lane], cells[layout.starts[lane] + at])
          }
        } else {
          identical(stacks[at][j], before[at][j])
        }
      }
    }
}
