// The weights are small whole numbers and the factors are powers of two, so nothing is rounded.
fn weight(x: Int, y: Int) -> F32 { F32((x * 7 + y * y * 13 + x * y) % 23) }

fn is_miss(x: Int, y: Int) -> Bool { (x * x + y * 3) % 5 < 3 }

fn plain_prior(x: Int, y: Int) -> F32 {
  max(weight(x, y) * if is_miss(x, y) { 0.5 } else { 1.0 }, 2.0)
}

fn plain_shifted(y: Int, width: Size, dx: Int) -> List<F32> {
  var row = List.filled(width, F32(0))
  for x in 0..width { row[(x + dx).clamp(0, width - 1)] += plain_prior(x, y) }
  row
}

fn plain_swept(y: Int, width: Size, dx: Int) -> List<F32> {
  [above, row, below] = [y - 1, y, y + 1].map(it => plain_shifted(it, width, dx)) else {
    panic("there are three rows")
  }

  List.filled_by(width, x => {
    row[x] + 0.25 * (row[max(x - 1, 0)] + row[min(x + 1, width - 1)] + above[x] + below[x])
  })
}

// Returns the band whose first row is `top`, and its masks.
fn make_band(layout: Strips, top: Int) -> (List<Stack>, List<Mask>) {
  var band: List<Stack> = List.filled(layout.length, [zero; band_height])
  var masks = List.filled(layout.length * band_height, Mask(0))
  for at in 0..layout.length {
    for j in 0..band_height {
      for lane, start in layout.starts {
        band[at][j][lane] = weight(start + at, top + j)
        if is_miss(start + at, top + j) { masks[at * band_height + j] |= 1 << lane }
      }
    }
  }

  (band, masks)
}

test "a sweep gives the plain rows, one place further on" {
  (width, dx) = each((49, -2), (49, 0), (63, 0), (63, 2), (64, -1), (64, 1), (250, 14), (570, -1))
  is_downward = each(true, false)
  layout = Strips(width)
  var sweeper = Sweeper(layout, stride: band_height, leak: 0.25)

  // The first band only supplies the rows that are carried into the second.
  var band = List<Stack>()
  for top in if is_downward { [0, 8] } else { [16, 8] } {
    (stacks, masks) = make_band(layout, top)
    band = stacks
    sweeper.sweep(edit band, masks, Prior { ratio: 0.5, floor: 2.0 }, dx, is_downward)
  }

  for j in 0..band_height {
    expected = plain_swept(if is_downward { 7 + j } else { 9 + j }, width, dx)
    for lane, start in layout.starts {
      expect band.map(stack => stack[j][lane]) == expected[start..][..layout.length]
    }
  }
}
