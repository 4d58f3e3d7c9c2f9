// Compares the built package's rectangles with the plain versions', on large mats and long runs.

import locator { Noise }
import random
import ../demo/toy { Toy }
import ./calls { Call, random_heading_calls }
import ./comparison { Comparison }
import ./corners { Corners }
import ./heading_comparison { HeadingComparison }
import ./side_by_side { SideBySide }

type Broken { report: Text }

Broken is Shown {
  fn text(self) -> Text { @report }
}

fn main() {
  follow(256, 256, Noise {}, moves: 200)
  follow(100, 90, Noise { slip: 0.0, misread: 0.0 }, moves: 1000)
  follow(100, 90, Noise { slip: 0.9, misread: 0.5 }, moves: 1000)
  for (width, height) in [
    (2001, 2001),
    (100_003, 16),
    (49, 40_000),
    (2_000_000, 1),
    (1, 2_000_000),
  ] {
    follow(width, height, Noise {}, moves: 2)
  }

  steer(256, 256, guesses: 36, calls: 4)
  steer(40, 30, guesses: 360, calls: 12)
  steer(67, 45, guesses: 7, calls: 400)
}

// The rectangles are random, so most contradict what the readings showed. They come after a move
// and after a reading in turn, and further and further apart, so that the grid gets sure of the
// toy.
fn follow(width: Int, height: Int, noise: Noise, moves: Int) {
  var both = Comparison(width, height, noise, seed: 1, color_count: 6), rng = random.new(2)
  var toy = Toy(both.robot.mat, noise, random.new(3)), given = 0
  for move in 0..moves {
    (dx, dy) = toy.roll()
    var calls: List<Call> = [:move(i16(dx), i16(dy)), :sense(toy.read_sensor())]
    if move == given * given {
      calls.insert(1 + given % 2, :confine(Corners.random(edit rng)))
      given += 1
    }

    for call in calls {
      both.apply(call)
      if both.broken_rule() is some(rule) {
        fail Broken { report: "{width} by {height}, move {move}: {rule}" }
      }
    }
  }

  Console.print("{width} by {height}: the two agree for {given} rectangles in {moves} moves")
}

fn steer(width: Int, height: Int, guesses: Int, calls: Int) {
  var both = HeadingComparison(width, height, guesses), rng = random.new(2)
  for i, call in random_heading_calls(calls, seed: width) {
    both.apply(call)
    if i % 3 == 0 { both.apply(:confine(Corners.random(edit rng))) }
    if both.broken_rule() is some(rule) {
      fail Broken { report: "{width} by {height} with {guesses} guesses, call {i}: {rule}" }
    }
  }

  Console.print("{width} by {height} with {guesses} guesses: the two agree for {calls} calls")
}
