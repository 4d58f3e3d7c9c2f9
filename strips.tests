test "the strips cover the row, and say where they overlap" {
  for width in 17..300 {
    strips = Strips(width)
    expect strips.starts[0] == 0 and strips.starts[lanes - 1] + strips.length == width
    for lane in 0..lanes - 1 {
      end = strips.starts[lane] + strips.length
      expect strips.starts[lane + 1] == end - Int(has(strips.overlaps, lane))
    }
  }
}

test "each column is found in a strip" {
  width = each(17, 49, 63, 64, 1000)
  strips = Strips(width)
  for x in 0..width {
    (lane, at) = strips.find(x)
    expect at < strips.length and strips.starts[lane] + at == x
  }
}
