const width = 50

fn row_of(bands: Bands, y: Int) -> List<F32> {
  var cells = List.filled(width + lanes, F32(0))
  bands.read_row(y, edit cells, (_, weights) => weights)
  cells[..width]
}

type Height = Int where 1 <= it <= 20

test "shifts pile rows up at the rim, and copy the edge rows to just off the mat" (
  height: Height,
  shifts: [i8; 4],
) {
  var bands = Bands(Strips(width), height, 0.0)
  for shift in shifts {
    dy = Int(shift) % height
    var expected = List.filled(height, List.filled(width, F32(0)))
    for y in 0..height {
      cells = List.filled_by(width, x => F32(x + y * y))
      bands.write_row(y, cells + List.filled(lanes, F32(0)))
      for x, cell in cells { expected[(y + dy).clamp(0, height - 1)][x] += cell }
    }

    bands.shift_down(dy)
    for y in -1..=height { expect row_of(bands, y) == expected[y.clamp(0, height - 1)] }
  }
}

test "a run visits each band once, wherever row 0 is" {
  height = each(1, 6, 7, 8, 15, 16)
  var bands = Bands(Strips(width), height, 0.0)
  for _ in 0..40 {
    bands.renumber(1)
    var run = List<Band>()
    for band in bands.covering(-1, height + 1) { run.push(band) }

    expect Set.of(run.map(band => band.slot)).size == run.size
    for y in -1..=height { expect run.has(bands.holding(y)) }
  }
}
