// A locator for a robot that knows how far it rolled and turned, but not which way it was set down.
// Headings are degrees clockwise, so 0 is right and 90 is down.

part of locator

pub type HeadingLocator {
  pub readonly mat: Mat,
  pub readonly noise: Noise,
  // The chance that a step leaves the robot facing as a neighboring guess does, half to each side.
  pub readonly drift: Chance,
  guesses: Guesses,
  grid: PairGrid,
  // It starts again when the robot is placed, or takes a step.
  readings: ReadingCount,
}
  claim @grid.width == @mat.width and @grid.height == @mat.height
  claim @grid.guess_count == @guesses.count and @guesses.rolled < thousandths_per_cell

// The probability is the cell's, over all the guesses. The heading is the likeliest on that cell.
pub data Pose { cell: Cell, probability: F32, heading: F64 }

pub type HeadingError = wrong_guess_count | not_finite | too_far

HeadingError is Shown {
  fn text(self) -> Text {
    match self {
      :wrong_guess_count => "a locator needs from 1 to 360 heading guesses"
      :not_finite => "a distance or an angle can't be infinite, and has to be a number"
      :too_far => "a drive can't be of more than 1,000 cells"
    }
  }
}

// The guesses start evenly spaced from 0, and every pair of a cell and a guess is equally likely.
pub fn HeadingLocator.new(
  take mat: Mat,
  noise: Noise = Noise {},
  guesses: Int = 36,
  drift: Chance = 0.02,
) -> HeadingLocator fails HeadingError {
  claim succeeds == (1 <= guesses <= 360)
  claim if succeeds {
    result.readings.used == 0 and result.guesses.rounded_off == 0.0
  }

  if not 1 <= guesses <= most_guesses { fail :wrong_guess_count }

  shares = Drift { stay: F32(1.0 - drift), side: F32(drift / 2.0) }
  grid = PairGrid(mat, guesses, factors_of(noise, mat), shares)
  HeadingLocator { mat, noise, drift, guesses: Guesses(guesses), grid, readings: ReadingCount() }
}

// Says that the robot is known to be on this cell. With a heading, the guesses are spaced from it,
// and guess 0 is certain. Without one, they're spaced from 0, and are equally likely.
pub fn HeadingLocator.place(edit self, cell: Cell, heading: F64? = none)
    fails OffMat | HeadingError {
  claim succeeds
    == (0 <= cell.x < @mat.width
      and 0 <= cell.y < @mat.height
      and if heading is some(degrees) { degrees.is_finite() })
  claim if fails { identical(self, old self) }
  claim if succeeds {
    every y in 0..@mat.height {
      every x in 0..@mat.width {
        @probability(Cell { x, y }) == if x == cell.x and y == cell.y { F32(1) } else { F32(0) }
      }
    }
  }

  claim if succeeds and heading is not none { @pair_probability(cell, 0) == F32(1) }
  claim if succeeds { @readings.used == 0 and @guesses.rounded_off == 0.0 }

  index = @mat.index_of(cell) else fail OffMat { cell }
  if heading is some(degrees) and not degrees.is_finite() { fail HeadingError.not_finite }

  @guesses.restart(heading else 0.0)
  @grid.concentrate(index, sharers: if heading is none { @guesses.count } else { 1 })
  @readings.restart()
}

// Says that the robot is now in the rectangle between these corners, both included. It may hang
// over the mat's edge. The pairs inside share all of the probability, in the proportions that they
// had, or equally if they had none.
pub fn HeadingLocator.confine(edit self, top_left: Cell, bottom_right: Cell) fails RectangleError {
  claim succeeds == rectangle.are_accepted(@mat, top_left, bottom_right)
  claim if fails { identical(self, old self) }
  claim if succeeds {
    every y in 0..@mat.height {
      every x in 0..@mat.width {
        rectangle.is_between(x, y, top_left, bottom_right)
          or (@probability(Cell { x, y }) == F32(0) and every guess in 0..@guess_count() {
            @pair_probability(Cell { x, y }, guess) == F32(0)
          })
      }
    }
  }

  claim if succeeds {
    area = Rectangle.on(@mat, top_left, bottom_right)
    if area.is_all_of(@mat) {
      identical(self, old self)
    } else {
      @grid.is_confined(old @grid, area)
    }
  }

  claim identical(@guesses, old @guesses) and @readings == old @readings
  claim never allocates

  area = Rectangle.on(@mat, top_left, bottom_right)
  if not area.is_all_of(@mat) { @grid.confine(area) }
}

// Says that the robot turned clockwise by this angle, which may be negative.
pub fn HeadingLocator.turn(edit self, degrees: F64) fails HeadingError {
  claim succeeds == degrees.is_finite()
  claim if fails { identical(self, old self) }
  claim identical(@grid, old @grid)
  claim @readings == old @readings and @guesses.rounded_off == old @guesses.rounded_off
  claim never allocates

  if not degrees.is_finite() { fail :not_finite }
  @guesses.turn(degrees)
}

// Says that the wheels rolled this many cells, or backward if it's negative. It's rounded to the
// nearest thousandth, and what's rounded off counts toward the next drive. The probabilities take a
// step each time that another whole cell has been rolled, so it doesn't matter how often the wheels
// report.
pub fn HeadingLocator.drive(edit self, distance: F64) fails HeadingError {
  claim succeeds == (-1000.0 <= distance <= 1000.0)
  claim if fails { identical(self, old self) }
  claim if succeeds {
    (counted, rounded_off) = thousandths_of(distance, old @guesses.rounded_off)
    rolled = old @guesses.rolled + counted.abs()
    @guesses.rounded_off == rounded_off
      and @guesses.rolled == rolled % 1000
      and if rolled < 1000 {
        identical(@grid, old @grid) and @readings == old @readings
      } else {
        @readings.used == 0
      }
  }

  claim never allocates
  claim terminates

  if not distance.is_finite() { fail :not_finite }
  if distance.abs() > longest_drive { fail :too_far }

  thousandths = @guesses.round_drive(distance)
  var left = thousandths.abs()
  while left >= @guesses.until_step() {
    invariant left >= 0 and @guesses.rolled < thousandths_per_cell
    invariant (@guesses.rolled + left) % 1000 == (old @guesses.rolled + thousandths.abs()) % 1000
    decreases left

    left -= @guesses.until_step()
    @guesses.roll(thousandths.sign() * @guesses.until_step())
    @grid.step(@guesses)
    @guesses.end_step()
    @readings.restart()
  }

  @guesses.roll(thousandths.sign() * left)
}

// Reweights each pair by how likely the sensor is to report this color on its cell. A color that
// the mat doesn't have changes nothing. Of the others, only the first three count after the locator
// is made, is placed or takes a step, and the rest are skipped.
pub fn HeadingLocator.sense(edit self, color: Color) -> Reading {
  claim (result == :fits_nowhere) == (not @mat.colors.has(color))
  claim (result == :used) == (@mat.colors.has(color) and old @readings.used < 3)
  claim if result == :used {
    @readings.used == old @readings.used + 1
  } else {
    identical(self, old self)
  }

  claim if result == :used { @grid.is_reweighted(old @grid, @mat.colors, color) }
  claim @guesses.rounded_off == old @guesses.rounded_off
  claim never allocates

  reading = @readings.admit(@mat, color)
  if reading == :used { @grid.reweight(@mat.colors, color) }
  reading
}

// Returns the likeliest cell, and the likeliest heading on it. A tie between cells goes to the top
// row, and then to the left. One between headings goes to the smallest.
pub fn HeadingLocator.likeliest(self) -> Pose {
  claim 0 <= result.cell.x < @mat.width and 0 <= result.cell.y < @mat.height
  claim @probability(result.cell) is some(p) and identical(result.probability, p)
  claim every y in 0..@mat.height {
    every x in 0..@mat.width {
      is_earlier = y < result.cell.y or (y == result.cell.y and x < result.cell.x)
      @probability(Cell { x, y }) is some(other)
        and not other > result.probability
        and not (other == result.probability and is_earlier)
    }
  }

  claim any guess in 0..@guess_count() {
    identical(result.heading, @guesses.heading(guess))
      and @is_unbeaten(result.cell.y * @mat.width + result.cell.x, guess, @guess_count())
  }

  claim never allocates

  index = @grid.likeliest()
  Pose {
    cell: Cell { x: index % @mat.width, y: index / @mat.width },
    probability: @grid.probability(index),
    heading: @guesses.heading(@likeliest_guess(index)),
  }
}

// Whether none of the first few guesses is likelier on this cell, or as likely with a smaller
// heading.
spec fn HeadingLocator.is_unbeaten(self, index: Int, best: Int, count: Int) -> Bool {
  require 0 <= index < @mat.width * @mat.height, count <= @guesses.count

  0 <= best < count and every guess in 0..count {
    is_smaller = @guesses.heading(guess) < @guesses.heading(best)
    not floats.beats(
      @grid.pair_probability(index, guess),
      @grid.pair_probability(index, best),
      is_smaller,
    )
  }
}

fn HeadingLocator.likeliest_guess(self, index: Size) -> Size {
  require index < @mat.width * @mat.height
  claim @is_unbeaten(index, result, @guesses.count)

  var best: Size = 0
  for guess in 1..@guesses.count {
    probability = @grid.pair_probability(index, guess)
    highest = @grid.pair_probability(index, best)
    is_smaller = @guesses.heading(guess) < @guesses.heading(best)
    if probability > highest or (probability == highest and is_smaller) { best = guess }
  }

  best
}

// Returns the probability that the robot is on this cell, facing any way, or none if the cell is
// off the mat.
pub fn HeadingLocator.probability(self, cell: Cell) -> F32? {
  claim (result is not none) == (0 <= cell.x < @mat.width and 0 <= cell.y < @mat.height)
  claim if result is some(probability) { not probability < 0.0 and not probability > 1.0 }

  @grid.probability(try @mat.index_of(cell))
}

// Returns a copy of every cell's probability, in the same order as the mat's colors.
pub fn HeadingLocator.probabilities(self) -> List<F32> {
  claim result.size == @mat.width * @mat.height
  claim every y in 0..@mat.height {
    every x in 0..@mat.width {
      @probability(Cell { x, y }) is some(p) and identical(result[y * @mat.width + x], p)
    }
  }

  @grid.probabilities()
}

// The guesses are numbered clockwise from 0. Each keeps its number as the robot turns.
pub fn HeadingLocator.guess_count(self) -> Size { @guesses.count }

// Returns a guess's heading, which is at least 0 and under 360, or none if there's no such guess.
pub fn HeadingLocator.heading(self, guess: Int) -> F64? {
  if 0 <= guess < @guesses.count { @guesses.heading(guess) } else { none }
}

// Returns the probability that the robot is on this cell and faces as this guess does, or none if
// there's no such cell or guess.
pub fn HeadingLocator.pair_probability(self, cell: Cell, guess: Int) -> F32? {
  claim (result is not none) == (@probability(cell) is not none and 0 <= guess < @guess_count())
  claim if result is some(probability) { not probability < 0.0 and not probability > 1.0 }

  index = try @mat.index_of(cell)
  if 0 <= guess < @guesses.count { @grid.pair_probability(index, guess) } else { none }
}
