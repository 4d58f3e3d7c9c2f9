// Runs the package and the plain version side by side.

import locator { Cell, Locator, Mat, Noise, Reading, Spot }
import random
import ./calls { Call }
import ./corners { Corners, may_underflow }
import ./plain { PlainLocator, Precision }
import ./side_by_side { SideBySide }

pub data Comparison {
  robot: Locator,
  plain: PlainLocator,
  color_count: Int,
  // What each of the two said of the last reading.
  answers: (Reading, Reading) = (:used, :used),
}

// The mat's colors are random, and count from 0.
pub fn Comparison.new(
  width: Int,
  height: Int,
  noise: Noise,
  seed: Int,
  color_count: Int = 4,
  precision: Precision = :single,
) -> Comparison {
  var rng = random.new(seed)
  colors = List.filled_by(width * height, _ => u8(rng.below(color_count)))
  Comparison.on(Mat(width, height, colors), noise, color_count, precision)
}

// The mat's colors have to be under `color_count`.
pub fn Comparison.on(
  mat: Mat,
  noise: Noise,
  color_count: Int,
  precision: Precision = :single,
) -> Comparison {
  Comparison {
    robot: Locator(mat, noise),
    plain: PlainLocator(mat.width, mat.height, mat.colors, noise.slip, noise.misread, precision),
    color_count,
  }
}

pub Comparison is SideBySide {
  fn mat(self) -> read Mat { @robot.mat }

  fn apply(edit self, call: Call) {
    match call {
      :move(dx, dy) => {
        @robot.move(dx, dy)
        @plain.move(dx, dy)
      }
      :sense(number) => {
        color = u8(Int(number) % (@color_count + 1))  // The highest is never on the mat.
        @answers = (@robot.sense(color), @plain.sense(color))
      }
      :place(column, row) => {
        cell = Cell { x: Int(column) % @plain.width, y: Int(row) % @plain.height }
        @robot.place(cell)
        @plain.place(cell.x, cell.y)
      }
      :confine(corners) => { _ = @confine(corners) }
    }
  }

  fn confine(edit self, corners: Corners) -> Bool {
    if may_underflow([@plain.slip, @plain.misread]) {
      @plain.cells = @robot.probabilities().map(probability => F64(probability))
    }

    (first, second) = corners.on(@robot.mat)
    is_accepted = @plain.confine(first.x, first.y, second.x, second.y)
    @robot.confine(first, second) catch refusal {
      if is_accepted { fail refusal }
      return false
    }

    true
  }

  fn report(self) -> (Cell, List<F32>) { (@robot.likeliest().cell, @robot.probabilities()) }

  // Each cell is compared with its own size, so that a mistake in
  // an unlikely cell shows too. The tests are written so that a NaN fails them.
  fn broken_rule(self) -> Text? {
    if @answers.0 != @answers.1 { return "a reading got the answers {@answers}" }

    grid = @robot.probabilities()
    if grid.size != @plain.cells.size { return "there are {grid.size} cells" }

    var total = 0.0, best = 0
    for i, actual in grid {
      if not 0.0 <= actual <= 1.0 { return "cell {i} is {actual}" }

      alone = @robot.probability(Cell { x: i % @plain.width, y: i / @plain.width })
      if alone != actual {
        return "cell {i} is {actual}, but not when it's asked for alone"
      }

      expected = @plain.cells[i]
      if not (F64(actual) - expected).abs() <= 1e-5 * expected + 1e-24 {
        return "cell {i} is {actual}, and the plain version has {expected}"
      }

      total += F64(actual)
      if actual > grid[best] { best = i }
    }

    spot = @robot.likeliest()
    cell = Cell { x: best % @plain.width, y: best / @plain.width }
    if spot != (Spot { cell, probability: grid[best] }) {
      return "{spot} was reported, and not {cell}"
    }

    if (total - 1.0).abs() <= 2e-6 { none } else { "the total is {total}" }
  }
}
