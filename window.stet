// Scratch space for a move. It holds the last three rows that were shifted, which is all that's
// needed to work out the slip for the middle one.

import ./mat { most_cells }
import ./rows
import ./floats { none_negative }

// Each row has this many spare cells on either side. Only the nearest is used, and the rest keep
// the rows aligned with each other for vector loads.
const margin = 16

pub type Window { pub readonly width: Size, stride: Size, cells: List<F32>, pile: List<F64> }
  where width > 0
    and stride >= width + 2 * margin
    and cells.size == 3 * stride
    and pile.size == width
  claim none_negative(@cells)

pub fn Window.new(width: Size) -> Window {
  require 0 < width <= most_cells

  stride = width.round_up(margin) + 2 * margin
  Window { width, stride, cells: List.filled(3 * stride, F32(0)), pile: List.filled(width, 0.0) }
}

pub spec fn Window.cell(self, x: Int, y: Size) -> F32 {
  require 0 <= x < @width

  @cells[@start_of(y) + x]
}

// Whether the two rows before row y are as they were.
pub spec fn Window.keeps_rows_before(self, y: Size, before: Window) -> Bool {
  @width == before.width and every row in max(y - 2, 0)..y {
    every x in 0..@width { identical(@cell(x, row), before.cell(x, row)) }
  }
}

// Returns row y with one more cell at each end. That's a copy of the cell beside it, so that an
// edge cell gets back what it leaks toward the rim.
pub inline fn Window.padded_row(self, y: Size) -> [F32] {
  claim result.size == @width + 2 and none_negative(result)
  claim every i in 1..@width + 1 { identical(result[i], @cell(i - 1, y)) }

  @cells[@start_of(y) - 1..][..@width + 2]
}

// Makes row y a shifted copy of `source`, whose contents are used up.
pub inline fn Window.load(edit self, y: Size, edit source: [F32], scale: F32, dx: Int) {
  require source.size == @width, -@width < dx < @width
  claim @keeps_rows_before(y, old self)
  claim every x in 1..@width - 1 {
    identical(
      @cell(x, y),
      if 0 <= x - dx < @width { rows.prior((old source)[x - dx], scale) } else { 0.0 },
    )
  }

  claim if none_negative(old source) { none_negative(source) }

  start = @start_of(y)
  rows.shift(edit source, scale, dx, edit @cells[start..][..@width])
  @pad(y)
}

// Fills row y with zeros, for a row that the robot has left behind.
pub inline fn Window.clear(edit self, y: Size) {
  claim @keeps_rows_before(y, old self)
  claim every x in 0..@width { identical(@cell(x, y), 0.0) }

  start = @start_of(y)
  @cells[start - 1..][..@width + 2].fill(0.0)
}

// Makes row 0 the sum of the shifted rows of `source`, for the rows that end up against the rim.
// The sum is in F64s, since it may be of every row on the mat.
pub inline fn Window.load_pile(edit self, edit source: [F32], count: Size, scale: F32, dx: Int) {
  require source.size == count * @width, -@width < dx < @width
  claim if none_negative(old source) { none_negative(source) }

  width = @width
  start = @start_of(0)
  edit row = @cells[start..][..width]
  edit pile = @pile[..width]

  pile.fill(0.0)
  for y in 0..count {
    invariant every sum in pile { not sum < 0.0 }

    rows.shift(edit source[y * width..][..width], scale, dx, edit row)
    for x in 0..width { pile[x] += F64(row[x]) }
  }

  for x in 0..width { row[x] = F32(pile[x]) }
  @pad(0)
}

inline fn Window.pad(edit self, y: Size) {
  start = @start_of(y)
  @cells[start - 1] = @cells[start]
  @cells[start + @width] = @cells[start + @width - 1]
}

inline fn Window.start_of(self, y: Size) -> Int { y % 3 * @stride + margin }
