// What turns and drives do to the probabilities, for a locator with headings.

import locator { HeadingLocator, Noise }
import ./helpers { at, blank_mat, expect_report, is_near, perfect, perfect_robot }

test "with no heading, a drive goes every way at once, as far as the rim" {
  var robot = perfect_robot()
  robot.place(at(4, 4))
  robot.drive(2.0)
  expect [at(6, 4), at(4, 6), at(2, 4), at(4, 2)].all(
    cell => is_near(robot.probability(cell), 0.25)
  )
  expect_report(robot, at(4, 2), heading: 270.0, probability: 0.25)

  robot.place(at(8, 8))
  robot.drive(1.0)
  expect is_near(robot.probability(at(7, 8)), 0.25) and is_near(robot.probability(at(8, 7)), 0.25)
  expect_report(robot, at(8, 8), heading: 0.0, probability: 0.5)
}

test "travel is carried across turns, and a step can come partway through a drive" {
  var robot = perfect_robot()
  robot.place(at(4, 4), heading: 0.0)
  robot.drive(0.6)
  expect_report(robot, at(4, 4), heading: 0.0)
  robot.turn(90.0)
  robot.drive(0.6)
  expect_report(robot, at(5, 4), heading: 90.0)
  robot.drive(0.8)
  expect_report(robot, at(5, 5), heading: 90.0)
  robot.turn(-450.0)
  robot.drive(-3.0)
  expect_report(robot, at(2, 5), heading: 0.0)
}

test "a slanting drive ends on the same cell whole or in tenths, and slides along the rim" {
  var robot = perfect_robot()
  robot.place(at(1, 1), heading: 20.0)
  (calls, distance) = each((1, 5.0), (50, 0.1))
  for _ in 0..calls { robot.drive(distance) }
  expect_report(robot, at(6, 3), heading: 20.0)
  robot.drive(10.0)
  expect_report(robot, at(8, 6), heading: 20.0)
}

test "the longest drives are accepted, and take a step for every cell" {
  var robot = perfect_robot(blank_mat(1003, 1), guesses: 1)
  (start, distance, end) = each((1, 1000.0, 1001), (1001, -1000.0, 1))
  robot.place(at(start, 0), heading: 0.0)
  robot.drive(distance)
  expect_report(robot, at(end, 0), heading: 0.0)
}

// The robot ends where it began, though each side's travel is rounded a little differently.
fn drive_triangle(edit robot: HeadingLocator) {
  for _ in 0..3 {
    robot.drive(1.0)
    robot.turn(120.0)
  }
}

test "travel of half a cell may go either way, but the robot is certain of one" {
  var robot = perfect_robot(guesses: 36)
  robot.place(at(4, 4), heading: 10.0)
  drive_triangle(edit robot)
  robot.turn(20.0)
  robot.drive(1.0)

  pose = robot.likeliest()
  expect pose.cell == at(5, 4) or pose.cell == at(5, 5)
  expect pose.heading == 30.0 and pose.probability == 1.0
}

test "travel that's over a millionth from a half goes to the nearest cell" (tenths: u16) {
  (down, row) = each((0.500_001_1, 5), (0.499_998_9, 4), (-0.499_998_9, 4), (-0.500_001_1, 3))
  var robot = perfect_robot(guesses: 1)
  heading = F64(tenths) / 10.0
  robot.place(at(4, 4), heading)
  drive_triangle(edit robot)
  robot.turn(F64(down).asin().to_degrees() - heading)
  robot.drive(1.0)
  expect robot.likeliest().cell == at(5, row)
}

test "a step slips into the neighboring cells, and then drifts into the neighboring guesses" {
  var robot =
    HeadingLocator(blank_mat(9, 9), Noise { slip: 0.2, misread: 0.0 }, guesses: 4, drift: 0.1)
  robot.place(at(4, 4), heading: 0.0)
  robot.drive(1.0)
  expect is_near(robot.probability(at(5, 4)), 0.8)
  expect [at(4, 4), at(6, 4), at(5, 3), at(5, 5)].all(
    cell => is_near(robot.probability(cell), 0.05)
  )
  for guess, expected in [0.72, 0.04, 0.0, 0.04] {
    expect is_near(robot.pair_probability(at(5, 4), guess), expected)
  }

  before = robot
  robot.drive(0.0)
  expect robot.probabilities() == before.probabilities()
}

test "what drifts to another guess goes that guess's way at the next step" {
  var robot = HeadingLocator(blank_mat(9, 9), perfect, guesses: 4, drift: 0.1)
  robot.place(at(4, 4), heading: 0.0)
  robot.drive(2.0)
  expect is_near(robot.probability(at(6, 4)), 0.9)
  expect is_near(robot.probability(at(5, 3)), 0.05) and is_near(robot.probability(at(5, 5)), 0.05)
}

test "one guess is its own neighbor, and each of two is both of the other's" {
  (guesses, kept) = each((1, 1.0), (2, 0.7))
  var robot = HeadingLocator(blank_mat(9, 9), perfect, guesses, drift: 0.3)
  robot.place(at(4, 4), heading: 0.0)
  robot.drive(1.0)
  expect is_near(robot.pair_probability(at(5, 4), 0), kept)
  expect_report(robot, at(5, 4), heading: 0.0)
}
