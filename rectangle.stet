// The part of a mat that the robot is said to be in, and what that does to a row of cells.

import ./floats { Factor }
import ./mat { Cell, Mat }

// It has the columns from `left` up to `right`, and the rows from `top` up to `bottom`.
pub data Rectangle { left: Size, top: Size, right: Size, bottom: Size }
  where left < right and top < bottom

pub type RectangleError = corners_swapped | off_mat

RectangleError is Shown {
  fn text(self) -> Text {
    match self {
      :corners_swapped => "a rectangle's second corner can't be left of its first, or above it"
      :off_mat => "none of the rectangle is on the mat"
    }
  }
}

// Returns the part of the mat that's between these corners, both included.
pub fn Rectangle.on(mat: Mat, top_left: Cell, bottom_right: Cell) -> Rectangle
    fails RectangleError {
  if bottom_right.x < top_left.x or bottom_right.y < top_left.y { fail :corners_swapped }

  (left, last_x) = (max(top_left.x, 0), min(bottom_right.x, mat.width - 1))
  (top, last_y) = (max(top_left.y, 0), min(bottom_right.y, mat.height - 1))
  if last_x < left or last_y < top { fail :off_mat }

  Rectangle { left, top, right: last_x + 1, bottom: last_y + 1 }
}

pub fn Rectangle.fits(self, width: Size, height: Size) -> Bool {
  @right <= width and @bottom <= height
}

pub fn Rectangle.is_all_of(self, mat: Mat) -> Bool {
  @left == 0 and @top == 0 and @right == mat.width and @bottom == mat.height
}

pub fn Rectangle.cell_count(self) -> F64 { F64(@right - @left) * F64(@bottom - @top) }

// Adds up the probabilities of a row's cells that are in the rectangle's columns.
pub inline fn Rectangle.total_in(self, row: [F32], scale: F32) -> F64 {
  require @right <= row.size

  cells = row[@left..@right]
  var sums = [0.0; 8], at: Size = 0
  while at + 8 <= cells.size {
    for k in 0..8 { sums[k] += F64(cells[at + k] * scale) }
    at += 8
  }

  for x in at..cells.size { sums[0] += F64(cells[x] * scale) }
  sums.sum()
}

// How the cells in a rectangle share all of the probability. Each one's is divided by `total`. If
// that's 0, there are no proportions to keep, and each gets `even`.
pub data Sharing { total: F64, even: Factor }

// It's for `count` cells that have this much probability, and are to have the weight `whole`.
pub inline fn Sharing.new(total: F64, count: F64, whole: F64 = 1.0) -> Sharing {
  Sharing { total: total / whole, even: F32(whole / count) }
}

// This divides in F64s, since the total may be so small that its reciprocal overflows an F32.
pub inline fn Sharing.of(self, probability: F32) -> F32 {
  if @total > 0.0 { F32(F64(probability) / @total) } else { @even }
}

// Gives each of row y's cells its share if it's in the rectangle, or else 0.
pub inline fn Rectangle.confine(self, y: Int, edit row: [F32], scale: F32, sharing: Sharing) {
  require @right <= row.size

  if not @top <= y < @bottom {
    row.fill(0.0)
    return
  }

  row[..@left].fill(0.0)
  for x in @left..@right { row[x] = sharing.of(row[x] * scale) }
  row[@right..].fill(0.0)
}
