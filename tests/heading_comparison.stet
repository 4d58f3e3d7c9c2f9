// Runs the locator that works out heading and its plain version side by side.

import locator { Cell, HeadingLocator, Mat, Noise, Pose, Reading }
import random
import ./calls { HeadingCall }
import ./corners { Corners, may_underflow }
import ./plain_headings { PlainHeadings }
import ./side_by_side { SideBySide }

// The mat's colors are random, and count from 0. This one is never on it.
const missing_color = 4

pub data HeadingComparison {
  robot: HeadingLocator,
  plain: PlainHeadings,
  // What each of the two said of the last reading.
  answers: (Reading, Reading) = (:used, :used),
}

pub fn HeadingComparison.new(
  width: Int,
  height: Int,
  guesses: Int,
  noise: Noise = Noise {},
  drift: F64 = 0.02,
  seed: Int = 1,
) -> HeadingComparison {
  var rng = random.new(seed)
  mat = Mat(width, height, List.filled_by(width * height, _ => u8(rng.below(missing_color))))
  HeadingComparison {
    robot: HeadingLocator(mat, noise, guesses, drift),
    plain: PlainHeadings(mat, noise, guesses, drift),
  }
}

pub HeadingComparison is SideBySide {
  fn mat(self) -> read Mat { @robot.mat }

  fn apply(edit self, call: HeadingCall) {
    match call {
      :drive(thousandths) => {
        @robot.drive(F64(thousandths) / 1000.0)
        @plain.drive(F64(thousandths) / 1000.0)
      }
      :creep(sevenths) => {
        @robot.drive(F64(sevenths) / 7000.0)
        @plain.drive(F64(sevenths) / 7000.0)
      }
      :turn(tenths) => {
        @robot.turn(F64(tenths) / 10.0)
        @plain.turn(F64(tenths) / 10.0)
      }
      :sense(number) => {
        color = number % (missing_color + 1)
        @answers = (@robot.sense(color), @plain.sense(color))
      }
      :place(column, row, tenths) => {
        cell = Cell { x: Int(column) % @robot.mat.width, y: Int(row) % @robot.mat.height }
        heading = tenths.map(number => F64(number) / 10.0)
        @robot.place(cell, heading)
        @plain.place(cell.x, cell.y, heading)
      }
      :confine(corners) => { _ = @confine(corners) }
    }
  }

  fn confine(edit self, corners: Corners) -> Bool {
    if may_underflow([@plain.noise.slip, @plain.noise.misread, @plain.drift]) { @copy_to_plain() }

    (first, second) = corners.on(@robot.mat)
    is_accepted = @plain.confine(first.x, first.y, second.x, second.y)
    @robot.confine(first, second) catch refusal {
      if is_accepted { fail refusal }
      return false
    }

    true
  }

  fn report(self) -> (Cell, List<F32>) { (@robot.likeliest().cell, @robot.probabilities()) }

  // The tests are written so that a NaN fails them.
  fn broken_rule(self) -> Text? {
    if @answers.0 != @answers.1 { return "a reading got the answers {@answers}" }

    @wrong_heading() else @wrong_probability() else @wrong_report()
  }
}

fn HeadingComparison.copy_to_plain(edit self) {
  for guess in 0..@plain.guesses.size {
    @plain.guesses[guess].cells =
      List.filled_by(@robot.mat.colors.size, i => F64(@pair_probability(@cell(i), guess)))
  }
}

fn HeadingComparison.wrong_heading(self) -> Text? {
  if @robot.guess_count() != @plain.guesses.size { return "{@robot.guess_count()} guesses" }

  for i, guess in @plain.guesses {
    heading = @heading(i)
    error = (heading - guess.heading + 180.0).floor_mod(360.0) - 180.0
    if not (0.0 <= heading < 360.0 and error.abs() <= 1e-9) {
      return "guess {i} faces {heading}, and the plain version has {guess.heading}"
    }
  }

  none
}

fn HeadingComparison.wrong_probability(self) -> Text? {
  grid = @robot.probabilities()
  if grid.size != @robot.mat.colors.size { return "there are {grid.size} cells" }

  var total = 0.0
  for i, probability in grid {
    cell = @cell(i)
    if @robot.probability(cell) != probability { return "{cell} differs when it's asked for alone" }

    var sum = 0.0
    for number, guess in @plain.guesses {
      (actual, expected) = (F64(@pair_probability(cell, number)), guess.cells[i])
      if not (0.0 <= actual <= 1.0 and (actual - expected).abs() <= 1e-5 * expected + 1e-24) {
        return "guess {number} on {cell} has {actual}, and the plain version has {expected}"
      }

      sum += actual
    }

    if not (0.0 <= probability <= 1.0 and (F64(probability) - sum).abs() <= 2e-7 * sum + 1e-40) {
      return "{cell} has {probability}, and its guesses add up to {sum}"
    }

    total += F64(probability)
  }

  if (total - 1.0).abs() <= 2e-6 { none } else { "the total is {total}" }
}

fn HeadingComparison.wrong_report(self) -> Text? {
  grid = @robot.probabilities()
  index = grid.find_min_by(probability => -probability) else panic("a mat has cells")
  cell = @cell(index)
  ranked = List.filled_by(@robot.guess_count(), i => (-@pair_probability(cell, i), @heading(i)))
  (_, heading) = ranked.min_by(rank => rank) else panic("a locator has guesses")

  (actual, expected) = (@robot.likeliest(), Pose { cell, probability: grid[index], heading })
  if actual == expected { none } else { "{actual} was reported, and not {expected}" }
}

fn HeadingComparison.cell(self, index: Int) -> Cell {
  Cell { x: index % @robot.mat.width, y: index / @robot.mat.width }
}

fn HeadingComparison.heading(self, guess: Int) -> F64 {
  @robot.heading(guess) else panic("there's no guess {guess}")
}

fn HeadingComparison.pair_probability(self, cell: Cell, guess: Int) -> F32 {
  @robot.pair_probability(cell, guess) else panic("there's no guess {guess} on {cell}")
}
