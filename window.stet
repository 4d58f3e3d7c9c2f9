// Scratch space for a move. It holds the last three rows that were shifted, which is all that's
// needed to work out the slip for the middle one.

import ./mat { most_cells }
import ./rows
import ./signs { none_negative }

// Each row has this many spare cells on either side. Only the nearest is used, and the rest keep
// the rows aligned with each other for vector loads.
const margin = 16

pub type Window { pub readonly width: Size, stride: Size, cells: List<F32>, pile: List<F64> }
  where width > 0
    and stride >= width + 2 * margin
    and cells.size == 3 * stride
    and pile.size == width
  claim none_negative(@cells)

pub fn Window.new(width: Size) -> Window {
  require 0 < width <= most_cells

  stride = width.round_up(margin) + 2 * margin
  Window { width, stride, cells: List.filled(3 * stride, F32(0)), pile: List.filled(width, 0.0) }
}

// Returns row y with one more cell at each end. That's a copy of the cell beside it, so that an
// edge cell gets back what it leaks toward the rim.
pub inline fn Window.padded_row(self, y: Int) -> [F32] { @cells[@start_of(y) - 1..][..@width + 2] }

// Makes row y a shifted copy of `source`, whose contents are used up.
pub inline fn Window.load(edit self, y: Int, edit source: [F32], scale: F32, dx: Int) {
  claim if none_negative(old source) { none_negative(source) }

  start = @start_of(y)
  rows.shift(edit source, scale, dx, edit @cells[start..][..@width])
  @pad(y)
}

// Fills row y with zeros, for a row that the robot has left behind.
pub inline fn Window.clear(edit self, y: Int) {
  start = @start_of(y)
  @cells[start - 1..][..@width + 2].fill(0.0)
}

// Makes row 0 the sum of the shifted rows of `source`, for the rows that end up against the rim.
// The sum is in F64s, since it may be of every row on the mat.
pub inline fn Window.load_pile(edit self, edit source: [F32], count: Size, scale: F32, dx: Int) {
  require source.size == count * @width
  claim if none_negative(old source) { none_negative(source) }

  width = @width
  start = @start_of(0)
  edit row = @cells[start..][..width]
  edit pile = @pile[..width]

  pile.fill(0.0)
  for y in 0..count {
    invariant every sum in pile { not sum < 0.0 }

    rows.shift(edit source[y * width..][..width], scale, dx, edit row)
    for x in 0..width { pile[x] += F64(row[x]) }
  }

  for x in 0..width { row[x] = F32(pile[x]) }
  @pad(0)
}

inline fn Window.pad(edit self, y: Int) {
  start = @start_of(y)
  @cells[start - 1] = @cells[start]
  @cells[start + @width] = @cells[start + @width - 1]
}

inline fn Window.start_of(self, y: Int) -> Int { y % 3 * @stride + margin }
