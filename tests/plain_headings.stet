// The plain version of the locator that works out heading. It works a pair at a time in F64s, and
// shares no code with the package.

import locator { Mat, Noise, Reading }

pub data PlainGuess { heading: F64, right: F64 = 0.0, down: F64 = 0.0, cells: List<F64> }

pub data PlainHeadings {
  mat: Mat,
  noise: Noise,
  drift: F64,
  guesses: List<PlainGuess>,
  thousandths_rolled: Int = 0,
  // The sum of the drives, and the thousandths that they've counted as, forward less backward.
  driven: F64 = 0.0,
  thousandths_counted: Int = 0,
  readings_here: Int = 0,
}

pub fn PlainHeadings.new(take mat: Mat, noise: Noise, count: Int, drift: F64) -> PlainHeadings {
  guesses = spaced(count, 0.0, List.filled(mat.colors.size, 1.0))
  var plain = PlainHeadings { mat, noise, drift, guesses }
  plain.normalize()
  plain
}

fn spaced(count: Int, from: F64, cells: [F64]) -> List<PlainGuess> {
  List.filled_by(count, i => PlainGuess { heading: from + 360.0 / F64(count) * F64(i), cells })
}

pub fn PlainHeadings.place(edit self, x: Int, y: Int, heading: F64?) {
  @guesses = spaced(@guesses.size, heading else 0.0, List.filled(@mat.colors.size, 0.0))
  (@thousandths_rolled, @driven, @thousandths_counted) = (0, 0.0, 0)
  @readings_here = 0
  for i in 0..@guesses.size {
    if i == 0 or heading is none { @guesses[i].cells[y * @mat.width + x] = 1.0 }
  }

  @normalize()
}

// Returns false if the rectangle has none of the mat's cells.
pub fn PlainHeadings.confine(edit self, left: Int, top: Int, right: Int, bottom: Int) -> Bool {
  is_inside = List.filled_by(@mat.colors.size, i => {
    left <= i % @mat.width <= right and top <= i / @mat.width <= bottom
  })

  if not is_inside.has(true) { return false }

  for edit guess in @guesses {
    for i, inside in is_inside {
      if not inside { guess.cells[i] = 0.0 }
    }
  }

  if @guesses.all(guess => guess.cells.sum() == 0.0) {
    for edit guess in @guesses {
      guess.cells = is_inside.map(it => if it { 1.0 } else { 0.0 })
    }
  }

  @normalize()
  true
}

pub fn PlainHeadings.turn(edit self, degrees: F64) {
  for edit guess in @guesses { guess.heading = (guess.heading + degrees).floor_mod(360.0) }
}

// The package may differ if the sum of the drives is halfway between two thousandths.
pub fn PlainHeadings.drive(edit self, distance: F64) {
  @driven += distance
  counted = (1000.0 * @driven).round().to_int() else panic("a distance is a number")
  @roll(counted - @thousandths_counted)
  @thousandths_counted = counted
}

// Rolls one thousandth at a time.
fn PlainHeadings.roll(edit self, thousandths: Int) {
  distance = if thousandths < 0 { -0.001 } else { 0.001 }
  for _ in 0..thousandths.abs() {
    for edit guess in @guesses {
      guess.right += distance * guess.heading.to_radians().cos()
      guess.down += distance * guess.heading.to_radians().sin()
    }

    @thousandths_rolled += 1
    if @thousandths_rolled % 1000 == 0 { @step() }
  }
}

// Each pair hands out its probability to every place where it might end up.
fn PlainHeadings.step(edit self) {
  @readings_here = 0
  @rule_nothing_out()

  (count, slip) = (@guesses.size, @noise.slip / 4.0)
  slips = [(0, 0, 1.0 - @noise.slip), (-1, 0, slip), (1, 0, slip), (0, -1, slip), (0, 1, slip)]
  drifts = [(0, 1.0 - @drift), (-1, @drift / 2.0), (1, @drift / 2.0)]

  var arrived = List.filled(count, List.filled(@mat.colors.size, 0.0))
  for i in 0..count {
    (dx, dy) = (nearest_whole(@guesses[i].right), nearest_whole(@guesses[i].down))
    @guesses[i].right -= F64(dx)
    @guesses[i].down -= F64(dy)

    for cell, probability in @guesses[i].cells {
      shifted = @stop_at_rim(cell, dx, dy)
      for (slip_x, slip_y, slip_chance) in slips {
        slipped = @stop_at_rim(shifted, slip_x, slip_y)
        for (change, chance) in drifts {
          arrived[(i + change).floor_mod(count)][slipped] += probability * slip_chance * chance
        }
      }
    }
  }

  for i, cells in take arrived { @guesses[i].cells = cells }
  @normalize()
}

// A half goes toward 0, even if rounding has left it a little over. The package may differ within a
// millionth of one.
fn nearest_whole(travel: F64) -> Int {
  (travel - 1e-10 * travel.sign()).round().to_int() else panic("travel is a number")
}

fn PlainHeadings.stop_at_rim(self, cell: Int, dx: Int, dy: Int) -> Int {
  x = (cell % @mat.width + dx).clamp(0, @mat.width - 1)
  y = (cell / @mat.width + dy).clamp(0, @mat.height - 1)
  y * @mat.width + x
}

pub fn PlainHeadings.sense(edit self, color: u8) -> Reading {
  if not @mat.colors.has(color) { return :fits_nowhere }

  @readings_here += 1
  if @readings_here > 3 { return :skipped }

  @rule_nothing_out()
  by_luck = @noise.misread / F64(Set.of(@mat.colors).size)
  for edit guess in @guesses {
    for i, seen in @mat.colors {
      guess.cells[i] *= if seen == color { 1.0 - @noise.misread + by_luck } else { by_luck }
    }
  }

  @normalize()
  :used
}

fn PlainHeadings.rule_nothing_out(edit self) {
  for edit guess in @guesses {
    for edit cell in guess.cells { cell = max(cell, 1e-20) }
  }
}

fn PlainHeadings.normalize(edit self) {
  total = @guesses.sum(guess => guess.cells.sum())
  for edit guess in @guesses {
    for edit cell in guess.cells { cell /= total }
  }
}
