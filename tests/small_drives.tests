// A drive is rounded to thousandths of a cell, and what's rounded off counts toward the next.

import locator { Cell, HeadingLocator, Noise, Pose }
import random
import ./calls { random_heading_calls }
import ./heading_comparison { HeadingComparison }
import ./helpers { at, blank_mat, expect_report, perfect_robot }
import ./side_by_side { SideBySide }

fn robot_at(x: Int) -> HeadingLocator {
  var robot = HeadingLocator(blank_mat(40, 9), Noise { slip: 0.0 }, drift: 0.0)
  robot.place(Cell { x, y: 4 }, heading: 0.0)
  robot
}

fn certain_at(x: Int) -> Pose {
  Pose { cell: Cell { x, y: 4 }, probability: 1.0, heading: 0.0 }
}

test "10.2 cells in small drives take the robot 10 cells" {
  (start, drives, distance, end) = each(
    (4, 4080, 0.0025, 14),
    (4, 20_400, 0.0005, 14),
    (4, 25_500, 0.0004, 14),
    (20, 25_500, -0.0004, 10),
  )

  var robot = robot_at(start)
  for _ in 0..drives { robot.drive(distance) }
  expect robot.likeliest() == certain_at(end)
}

test "placing clears what was rounded off, and other calls keep it" {
  var robot = robot_at(0)
  robot.drive(0.0004)
  robot.place(Cell { x: 4, y: 4 }, heading: 0.0)
  robot.drive(0.9994)
  expect robot.likeliest() == certain_at(4)

  for _ in 0..10 { robot.drive(0.0) }
  robot.turn(360.0)
  expect robot.drive(1000.0004) fails :too_far
  expect robot.place(Cell { x: 40, y: 4 }) fails _
  expect robot.sense(0) == :used
  robot.confine(Cell { x: 1, y: 1 }, Cell { x: 8, y: 8 })
  expect robot.likeliest() == certain_at(4)

  robot.drive(0.0004)
  expect robot.likeliest() == certain_at(5)
}

test "the limit is on the distance as it's given, whatever was rounded off" {
  var robot = HeadingLocator(blank_mat(1, 1), guesses: 1)
  robot.drive(each(-0.0005, 0.0005))

  sign = each(-1.0, 1.0)
  expect robot.drive(sign * 1000.0001) fails :too_far
  expect robot.drive(sign * 999.9999) succeeds
}

// Returns the column that's nearest the robot, once it has rolled these whole thousandths too. A
// drive straight down brings on a step, and adds no travel across.
fn column_after(robot: HeadingLocator, thousandths: F64) -> Int {
  var ahead = copy robot
  ahead.drive(thousandths / 1000.0)
  ahead.turn(90.0)
  ahead.drive(1.0)
  ahead.likeliest().cell.x
}

// It's under a cell, and is often a whole number of thousandths, or halfway between two.
fn random_distance(edit rng: random.Rng) -> F64 {
  if rng.chance(0.5) { return F64(rng.between(-9, 9)) / 2000.0 }
  (2.0 * rng.float() - 1.0) * F64(0.1).powi(rng.below(7))
}

test "the distance that counts stays within half a thousandth of any drives' sum" (seed: u16) {
  set_time_limit(120s)
  mat = blank_mat(101, 1)
  var robot = HeadingLocator(mat, Noise { slip: 0.0 }, guesses: 1), rng = random.new(seed)
  robot.place(Cell { x: 50, y: 0 })

  var sum = 0.0
  for _ in 0..40 {
    distance = random_distance(edit rng)
    robot.drive(distance)
    sum += distance

    // Going back by the sum should leave the robot 500 thousandths from the edge of its first cell.
    (least, most) = ((1000.0 * sum - 0.500_001).ceil(), (1000.0 * sum + 0.500_001).floor())
    expect column_after(robot, 501.0 - least) == 51
    expect column_after(robot, 499.0 - most) == 50
  }
}

// The drive stops just short of a step, so that the creeps show which of them reaches it.
test "small drives take their steps when the plain version does" (seed: u16) {
  set_time_limit(120s)
  var both = HeadingComparison(5, 4, guesses: 3, seed: seed), rng = random.new(seed)
  for call in random_heading_calls(5, seed) {
    both.apply(call)
    both.apply(:drive(i16(999 - both.plain.thousandths_rolled % 1000)))
    for _ in 0..6 {
      both.apply(:creep(i16(rng.between(-5, 5))))
      expect both.broken_rule() is none
    }
  }
}

// Drives a fifth of a thousandth forward and back in turn.
fn rock(edit robot: HeadingLocator, drives: Int) {
  for i in 0..drives {
    robot.drive(if i % 2 == 0 { 0.0002 } else { -0.0002 })
  }
}

test "wheels that rock only count toward a step while their sum keeps crossing a half" {
  var robot = HeadingLocator(blank_mat(9, 9), Noise { slip: 0.2 }, guesses: 1)
  robot.place(at(4, 4), heading: 0.0)
  rock(edit robot, drives: 2000)
  expect robot.probability(at(4, 4)) == 1.0

  robot.drive(0.0004)
  rock(edit robot, drives: 999)
  expect robot.probability(at(4, 4)) == 1.0

  robot.drive(-0.0002)
  expect_report(robot, at(4, 4), heading: 0.0, probability: 0.8)
}

test "a distance is rounded to the nearest thousandth" {
  var robot = perfect_robot()
  robot.place(at(4, 4), heading: 0.0)
  (distance, x) = each((0.9994, 4), (0.9996, 5), (-0.9994, 4), (-0.9996, 3))
  robot.drive(distance)
  expect_report(robot, at(x, 4), heading: 0.0)
}
