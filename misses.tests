import ./strips { has }

test "a cell's bit is set exactly when it has another color" {
  count = each(1, 6, 8, 9, 17, 64, 65, 256)
  mat = Mat(53, 5, List.filled_by(53 * 5, i => u8(255 - i * 7 % count)))
  strips = Strips(mat.width)
  var misses = Misses(mat, strips)
  expect mat.color_count() == count

  for color in 256 - count..256 {
    misses.choose(u8(color))
    for i, actual in mat.colors {
      (lane, at) = strips.find(i % mat.width)
      expect has(misses.from_row(i / mat.width)[at * misses.planes.stride], lane)
        == (actual != color)
    }
  }
}
