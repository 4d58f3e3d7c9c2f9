test "colors go a row at a time" {
  mat = Mat(3, 2, [1, 2, 3, 4, 5, 1])
  expect mat.color_at(Cell { x: 2, y: 0 }) == 3
  expect mat.color_at(Cell { x: 0, y: 1 }) == 4
  expect mat.color_count() == 5 and mat.has_color(5) and not mat.has_color(0)
}

test "a cell past any edge has no color" {
  (x, y) = each((-1, 1), (3, 0), (0, -1), (0, 2), (Int.max_value(), Int.max_value()))
  expect Mat(3, 2, [1, 2, 3, 4, 5, 6]).color_at(Cell { x, y }) is none
}

test "a mat needs cells, and one color for each" {
  expect Mat(0, 3, []) fails :no_cells
  expect Mat(-1, -1, [7]) fails :no_cells
  expect Mat(2, 2, [1, 2, 3]) fails :wrong_color_count
  expect Mat(1 << 32, 1 << 32, []) fails :wrong_color_count
}
