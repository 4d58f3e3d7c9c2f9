// What a reading does to the probabilities.

import locator { Cell, HeadingLocator, Locator, Mat, Noise }
import ./helpers { are_near, at, expect_report, is_near, perfect_robot }

test "a reading favors the cells of its color" {
  // This sensor is right 90% of the time, since half of its misreads are lucky.
  var robot = Locator(Mat(2, 2, [1, 2, 2, 2]), Noise { misread: 0.2 })
  expect robot.sense(1) == :used
  expect are_near(robot.probabilities(), [9.0 / 12.0, 1.0 / 12.0, 1.0 / 12.0, 1.0 / 12.0])
}

test "a color that's nowhere on the mat changes nothing" {
  var robot = Locator(Mat(2, 2, [1, 2, 2, 2]), Noise { misread: each(0.0, 0.2, 1.0) })
  _ = robot.sense(1)
  before = robot.probabilities()
  expect robot.sense(3) == :fits_nowhere
  expect robot.probabilities() == before
}

test "a perfect sensor that contradicts all that's known starts again from its reading" {
  var robot = Locator(Mat(3, 1, [1, 2, 2]), Noise { misread: 0.0 })
  robot.place(Cell { x: 0, y: 0 })
  expect robot.sense(2) == :used
  expect are_near(robot.probabilities(), [0.0, 0.5, 0.5])
}

test "a reading favors the cells of its color, for every guess" {
  var robot = HeadingLocator(Mat(2, 2, [2, 2, 1, 2]), Noise { misread: 0.2 }, guesses: 3)
  expect robot.sense(1) == :used
  expect_report(robot, at(0, 1), heading: 0.0, probability: 0.75)
  expect is_near(robot.pair_probability(at(0, 1), each(0..3)), 0.25)
}

test "a reading raises each pair to the floor, so no heading is ruled out for good" {
  var robot = perfect_robot(Mat(3, 1, [1, 2, 2]))
  robot.place(at(0, 0), heading: 0.0)
  expect robot.sense(2) == :used
  expect is_near(robot.pair_probability(at(each(1, 2), 0), each(0..4)), 0.125)
}

test "readings on either side of a drive tell which way the robot faces" {
  var robot = perfect_robot(Mat(3, 1, [0, 1, 2]))
  _ = robot.sense(1)
  robot.drive(1.0)
  _ = robot.sense(0)
  expect_report(robot, at(0, 0), heading: 180.0)

  before = robot
  expect robot.sense(7) == :fits_nowhere
  expect robot.probabilities() == before.probabilities() and robot.likeliest() == before.likeliest()
}
