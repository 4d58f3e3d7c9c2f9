fn on_mat(left: Int, top: Int, right: Int, bottom: Int) -> Rectangle {
  mat = Mat(4, 3, List.filled(12, u8(0)))
  Rectangle.on(mat, Cell { x: left, y: top }, Cell { x: right, y: bottom })
}

test "both corners are included" {
  expect on_mat(1, 0, 2, 1) == Rectangle { left: 1, top: 0, right: 3, bottom: 2 }
  expect on_mat(3, 2, 3, 2) == Rectangle { left: 3, top: 2, right: 4, bottom: 3 }
}

test "only the part on the mat counts, however far the rest hangs over" {
  (least, most) = (Int.min_value(), Int.max_value())
  expect on_mat(least, least, most, most) == Rectangle { left: 0, top: 0, right: 4, bottom: 3 }
  expect on_mat(least, 2, 0, most) == Rectangle { left: 0, top: 2, right: 1, bottom: 3 }
}

test "corners that are the wrong way round are refused, even off the mat" {
  (right, bottom) = each((1, 2), (2, 1), (-5, -5))
  expect on_mat(2, 2, right, bottom) fails :corners_swapped
  expect on_mat(9, 9, right, bottom) fails :corners_swapped
}

test "a rectangle just beyond any edge is refused" {
  (left, top, right, bottom) = each((-3, 0, -1, 2), (4, 0, 6, 2), (0, -3, 3, -1), (0, 3, 3, 5))
  expect on_mat(left, top, right, bottom) fails :off_mat
}
