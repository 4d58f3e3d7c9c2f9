// Compares the built package with the plain version, on the demo's size of mat and on far larger
// ones.

import locator { Noise }
import random
import ../demo/toy { Toy }
import ./calls { Call, random_heading_calls }
import ./comparison { Comparison }
import ./heading_comparison { HeadingComparison }
import ./side_by_side { SideBySide }

type Broken { report: Text }

Broken is Shown {
  fn text(self) -> Text { @report }
}

fn main() {
  wander(256, 256, moves: 3000, reach: 2)
  wander(1000, 750, moves: 150, reach: 2)
  wander(2001, 2001, moves: 3, reach: 1500)
  wander(100_003, 16, moves: 10, reach: 14)
  wander(49, 40_000, moves: 5, reach: 30_000)
  wander(2_000_000, 1, moves: 3, reach: 30_000)
  wander(1, 2_000_000, moves: 3, reach: 30_000)
  circle(256, 256, moves: 2000)
  follow(256, 256, Noise {}, moves: 3000)
  follow(1000, 750, Noise {}, moves: 150)
  follow(100, 90, Noise { misread: 0.0 }, moves: 3000)
  follow(100, 90, Noise { slip: 0.9, misread: 0.5 }, moves: 3000)
  steer(256, 256, guesses: 36, calls: 20)
  steer(67, 45, guesses: 7, calls: 2000)
  steer(40, 30, guesses: 360, calls: 40)
  steer(100_003, 1, guesses: 4, calls: 20)
  steer(1, 100_003, guesses: 4, calls: 20)
}

// The readings are random, so they keep contradicting the grid and bringing unlikely cells to the
// top.
fn wander(width: Int, height: Int, moves: Int, reach: Int) {
  var both = Comparison(width, height, Noise {}, seed: 1), rng = random.new(2)
  for move in 1..=moves {
    dx = i16(rng.below(2 * reach + 1) - reach)
    dy = i16(rng.below(2 * reach + 1) - reach)
    compare(edit both, [:move(dx, dy), :sense(u8(rng.below(5)))], move)
  }

  Console.print("{width} by {height}: the two agree for {moves} moves")
}

// With no readings, nothing is ever forgotten, so rounding errors build up. Those of the plain
// version in single precision reach 3e-5 here.
fn circle(width: Int, height: Int, moves: Int) {
  var both = Comparison(width, height, Noise {}, seed: 1, precision: :double)
  for move in 0..moves {
    compare(edit both, [:move(i16(move % 5 - 2), i16(move % 3 - 1))], move)
  }

  for move in 0..moves {
    if move % 3 == 0 { compare(edit both, [:move(0, 0)], move) }  // So that no reading is skipped.
    compare(edit both, [:sense(u8(move % 4))], move)
  }

  Console.print("{width} by {height}: the two agree for {moves} moves, and then as many readings")
}

// These readings are a real toy's, so the grid is soon sure of it, and most cells are near the
// floor. Halfway through, the toy is picked up and set down elsewhere.
fn follow(width: Int, height: Int, noise: Noise, moves: Int) {
  var both = Comparison(width, height, noise, seed: 1, color_count: 6)
  var toy = Toy(both.robot.mat, noise, random.new(2))
  for move in 1..=moves {
    if move == moves / 2 { toy = Toy(both.robot.mat, noise, random.new(3)) }
    (dx, dy) = toy.roll()
    compare(edit both, [:move(i16(dx), i16(dy)), :sense(toy.read_sensor())], move)
  }

  Console.print("{width} by {height}: the two agree while they follow a toy for {moves} moves")
}

// Makes random calls of the locator that works out heading.
fn steer(width: Int, height: Int, guesses: Int, calls: Int) {
  var both = HeadingComparison(width, height, guesses)
  for i, call in random_heading_calls(calls, seed: width) {
    both.apply(call)
    if both.broken_rule() is some(rule) {
      fail Broken { report: "{width} by {height} with {guesses} guesses, call {i}: {rule}" }
    }
  }

  Console.print("{width} by {height} with {guesses} guesses: the two agree for {calls} calls")
}

fn compare(edit both: Comparison, calls: [Call], move: Int) {
  for call in calls {
    both.apply(call)
    if both.broken_rule() is some(rule) {
      fail Broken { report: "{both.plain.width} by {both.plain.height}, move {move}: {rule}" }
    }
  }
}
