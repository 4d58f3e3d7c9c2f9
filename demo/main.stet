// Follows a toy robot over a made-up mat, and reports the likeliest spot beside the true one.
// Then it does the same for a toy whose heading is unknown.

import locator { Cell, HeadingLocator, Locator, Noise }
import random
import ./toy { Toy, patchwork }
import ./turning_toy { TurningToy }

data Score {
  // How many moves ended with the likeliest spot on the toy's own cell.
  exact: Int = 0,
  // How many should have, going by the probabilities that were reported.
  predicted: F64 = 0.0,
  // How many ended with it at most two cells off.
  close: Int = 0,
}

fn main() {
  size = 256
  moves = 5000
  Console.print("A robot is set down somewhere on a mat of {size} by {size} cells.")
  score = follow(size, moves, seed: 1)
  Console.print("The likeliest spot was right after {score.exact} of {moves} moves.")
  Console.print("Its own chances predicted {score.predicted.to_fixed(0)}.")
  Console.print("It was at most two cells off after {score.close}.")

  drives = 500
  Console.print("\nAnother is set down on a mat of that size, and doesn't know which way it faces.")
  close = follow_heading(size, drives, seed: 1)
  Console.print("The report was within 3 cells and 15 degrees after {close} of {drives} drives.")
}

fn follow(size: Size, moves: Int, seed: Int) -> Score {
  var rng = random.new(seed)
  mat = patchwork(size, size, edit rng)
  noise = Noise { slip: 0.1, misread: 0.1 }
  var toy = Toy(mat, noise, rng), robot = Locator(mat, noise), score = Score {}

  Console.print(" move   likeliest  chance      really")
  for move in 1..=moves {
    // The locator only hears what the wheels and the sensor report.
    (dx, dy) = toy.roll()
    robot.move(dx, dy)
    _ = robot.sense(toy.read_sensor())
    spot = robot.likeliest()

    error = max((spot.cell.x - toy.cell.x).abs(), (spot.cell.y - toy.cell.y).abs())
    score.predicted += F64(spot.probability)
    if error == 0 { score.exact += 1 }
    if error <= 2 { score.close += 1 }
    if move is 1 | 5 | 10 | 20 | 50 or move % 1000 == 0 {
      chance = "{(100.0 * spot.probability).to_fixed(2)}%"
      Console.print(
        "{move.text().pad_start(5)}{column(spot.cell)}{chance.pad_start(8)}{column(toy.cell)}"
      )
    }
  }

  score
}

// Returns how many drives ended with a report that was close to the toy's cell and heading.
fn follow_heading(size: Size, drives: Int, seed: Int) -> Int {
  var rng = random.new(seed)
  mat = patchwork(size, size, edit rng, patch_size: 4)
  var toy = TurningToy(mat, rng), robot = HeadingLocator(mat), close = 0

  Console.print("drive   likeliest heading  chance      really heading")
  for drive in 1..=drives {
    robot.turn(toy.roll())
    robot.drive(1.0)
    _ = robot.sense(toy.read_sensor())
    pose = robot.likeliest()

    if toy.is_close_to(pose) { close += 1 }
    if drive is 1 | 5 | 10 | 20 | 50 or drive % 100 == 0 {
      chance = "{(100.0 * pose.probability).to_fixed(2)}%".pad_start(8)
      (reported, real) = (columns(pose.cell, pose.heading), columns(toy.cell(), toy.heading))
      Console.print("{drive.text().pad_start(5)}{reported}{chance}{real}")
    }
  }

  close
}

fn columns(cell: Cell, heading: F64) -> Text { column(cell) + heading.to_fixed(1).pad_start(8) }

fn column(cell: Cell) -> Text { "({cell.x}, {cell.y})".pad_start(12) }
