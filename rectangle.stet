// The part of a mat that the robot is said to be in, and what that does to a row of cells.

import ./floats { Factor, none_negative }
import ./mat { Cell, Mat, most_cells }

// It has the columns from `left` up to `right`, and the rows from `top` up to `bottom`.
pub data Rectangle { left: Size, top: Size, right: Size, bottom: Size }
  where left < right and top < bottom

pub type RectangleError = corners_swapped | off_mat

RectangleError is Shown {
  fn text(self) -> Text {
    match self {
      :corners_swapped => "a rectangle's second corner can't be left of its first, or above it"
      :off_mat => "none of the rectangle is on the mat"
    }
  }
}

pub spec fn Rectangle.has(self, x: Int, y: Int) -> Bool {
  @left <= x < @right and @top <= y < @bottom
}

pub spec fn is_between(x: Int, y: Int, top_left: Cell, bottom_right: Cell) -> Bool {
  top_left.x <= x <= bottom_right.x and top_left.y <= y <= bottom_right.y
}

// Whether the corners are the right way round, and some of what's between them is on the mat.
pub spec fn are_accepted(mat: Mat, top_left: Cell, bottom_right: Cell) -> Bool {
  top_left.x <= bottom_right.x
    and top_left.y <= bottom_right.y
    and top_left.x < mat.width
    and top_left.y < mat.height
    and bottom_right.x >= 0
    and bottom_right.y >= 0
}

// Returns the part of the mat that's between these corners, both included.
pub fn Rectangle.on(mat: Mat, top_left: Cell, bottom_right: Cell) -> Rectangle
    fails RectangleError {
  claim succeeds == are_accepted(mat, top_left, bottom_right)
  claim if succeeds {
    result.fits(mat.width, mat.height) and every y in 0..mat.height {
      every x in 0..mat.width { result.has(x, y) == is_between(x, y, top_left, bottom_right) }
    }
  }

  if bottom_right.x < top_left.x or bottom_right.y < top_left.y { fail :corners_swapped }

  (left, last_x) = (max(top_left.x, 0), min(bottom_right.x, mat.width - 1))
  (top, last_y) = (max(top_left.y, 0), min(bottom_right.y, mat.height - 1))
  if last_x < left or last_y < top { fail :off_mat }

  Rectangle { left, top, right: last_x + 1, bottom: last_y + 1 }
}

pub fn Rectangle.fits(self, width: Size, height: Size) -> Bool {
  @right <= width and @bottom <= height
}

pub fn Rectangle.is_all_of(self, mat: Mat) -> Bool {
  @left == 0 and @top == 0 and @right == mat.width and @bottom == mat.height
}

pub fn Rectangle.cell_count(self) -> Size {
  proved require @right * @bottom <= most_cells
  claim 0 < result <= most_cells

  (@right - @left) * (@bottom - @top)
}

// Adds up the probabilities of a row's cells that are in the rectangle's columns.
pub inline fn Rectangle.total_in(self, row: [F32], scale: F32) -> F64 {
  require @right <= row.size

  cells = row[@left..@right]
  var sums = [0.0; 8], at: Size = 0
  while at + 8 <= cells.size {
    for k in 0..8 { sums[k] += F64(cells[at + k] * scale) }
    at += 8
  }

  for x in at..cells.size { sums[0] += F64(cells[x] * scale) }
  sums.sum()
}

// How the cells in a rectangle share all of the probability. Each one's is divided by `total`. If
// that's 0, there are no proportions to keep, and each gets `even`.
pub data Sharing { total: F64, even: Factor }

// It's for `count` cells that have this much probability, and are to have the weight `whole`.
pub inline fn Sharing.new(total: F64, count: Int, whole: F64 = 1.0) -> Sharing {
  require count > 0, whole >= 1.0

  even = F32(whole / F64(count))
  prove not even < 0.0
  Sharing { total: total / whole, even }
}

// This divides in F64s, since the total may be so small that its reciprocal overflows an F32.
pub inline fn Sharing.of(self, probability: F32) -> F32 {
  if @total > 0.0 { F32(F64(probability) / @total) } else { @even }
}

// The rule for a rectangle, a cell at a time.
pub spec fn Rectangle.weight(self, x: Int, y: Int, probability: F32, sharing: Sharing) -> F32 {
  if @has(x, y) { sharing.of(probability) } else { 0.0 }
}

// Gives each of row y's cells its share if it's in the rectangle, or else 0.
pub inline fn Rectangle.confine(self, y: Int, edit row: [F32], scale: F32, sharing: Sharing) {
  require @right <= row.size
  claim every x in 0..row.size {
    identical(row[x], @weight(x, y, (old row)[x] * scale, sharing))
  }

  claim if none_negative(old row) and not scale < 0.0 { none_negative(row) }

  if not @top <= y < @bottom {
    row.fill(0.0)
    return
  }

  row[..@left].fill(0.0)
  for edit weight in row[@left..@right] { weight = sharing.of(weight * scale) }
  row[@right..].fill(0.0)
}
