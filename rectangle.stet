// The part of a mat that the robot is said to be in.

import ./mat { Cell, Mat }

// It has the columns from `left` up to `right`, and the rows from `top` up to `bottom`.
pub data Rectangle { left: Size, top: Size, right: Size, bottom: Size }
  where left < right and top < bottom

pub type RectangleError = corners_swapped | off_mat

RectangleError is Shown {
  fn text(self) -> Text {
    match self {
      :corners_swapped => "a rectangle's second corner can't be left of its first, or above it"
      :off_mat => "none of the rectangle is on the mat"
    }
  }
}

// Returns the part of the mat that's between these corners, both included.
pub fn Rectangle.on(mat: Mat, top_left: Cell, bottom_right: Cell) -> Rectangle
    fails RectangleError {
  if bottom_right.x < top_left.x or bottom_right.y < top_left.y { fail :corners_swapped }

  (left, last_x) = (max(top_left.x, 0), min(bottom_right.x, mat.width - 1))
  (top, last_y) = (max(top_left.y, 0), min(bottom_right.y, mat.height - 1))
  if last_x < left or last_y < top { fail :off_mat }

  Rectangle { left, top, right: last_x + 1, bottom: last_y + 1 }
}

pub fn Rectangle.is_all_of(self, mat: Mat) -> Bool {
  @left == 0 and @top == 0 and @right == mat.width and @bottom == mat.height
}
