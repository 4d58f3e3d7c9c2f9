// It doesn't matter how often the wheels report.

import locator { Cell, HeadingLocator, Pose }
import ./calls { HeadingCall, random_heading_calls }
import ./heading_comparison { HeadingComparison }
import ./side_by_side { SideBySide }

type GuessCount = Int where 1 <= it <= 12
type Thousandths = Int where 0 <= it <= 2500
type Parts = List<Thousandths> where it.size <= 8

// Everything that a program can ask.
fn answers(robot: HeadingLocator) -> (Pose, List<F32>, List<F64?>, List<F32?>) {
  (width, count) = (robot.mat.width, robot.guess_count())
  pairs = List.filled_by(robot.mat.colors.size * count, i => {
    robot.pair_probability(Cell { x: i / count % width, y: i / count / width }, i % count)
  })

  (robot.likeliest(), robot.probabilities(), List.filled_by(count, i => robot.heading(i)), pairs)
}

// Driving on afterward shows any difference in the travel that's carried.
fn expect_same_after_split(robot: HeadingLocator, parts: [Int], sign: F64) {
  var whole = copy robot, split = copy robot
  whole.drive(sign * F64(parts.sum()) / 1000.0)
  for part in parts { split.drive(sign * F64(part) / 1000.0) }

  for _ in 0..4 {
    expect answers(split) == answers(whole)
    whole.drive(0.5)
    split.drive(0.5)
  }
}

test "a drive gives exactly the same answers however it's split" (
  guesses: GuessCount,
  seed: u16,
  parts: Parts,
  is_backward: Bool,
) {
  var both = HeadingComparison(6, 5, guesses, seed: seed)
  for call in random_heading_calls(4, seed) { both.apply(call) }
  expect_same_after_split(
    both.robot,
    parts.map(part => Int(part)),
    if is_backward { -1.0 } else { 1.0 },
  )
}

// The least difference in rounding would send these halves the other way.
test "single thousandths give the same answers where travel is exactly half a cell" {
  var robot = HeadingComparison(9, 9, guesses: 12).robot
  robot.place(Cell { x: 4, y: 4 })
  expect_same_after_split(robot, List.filled(3000, 1), each(-1.0, 1.0))
}

test "turning, and driving between steps, change no probability" (seed: u16, degrees: i32) {
  var both = HeadingComparison(4, 3, guesses: 5, seed: seed)
  for call in [HeadingCall.drive(1000), :sense(0), :drive(1000), :sense(1)] { both.apply(call) }

  (_, cells, _, pairs) = answers(both.robot)
  both.robot.drive(0.5)
  both.robot.turn(F64(degrees))
  both.robot.drive(-0.499)
  expect answers(both.robot).1 == cells and answers(both.robot).3 == pairs
}
