// Where a locator starts, and what placing the robot does.

import locator { Cell, HeadingLocator, Locator, Mat, OffMat, Pose }
import ./helpers { at, blank_mat, is_near, perfect_robot }

test "at first every cell is equally likely" {
  robot = Locator(Mat(4, 2, [1, 2, 3, 4, 5, 6, 7, 8]))
  expect robot.probabilities() == List.filled(8, F32(0.125))
  expect robot.probability(Cell { x: 3, y: 1 }) == 0.125
  expect robot.probability(Cell { x: 4, y: 0 }) is none
}

test "a robot can be placed on the mat, and not beside it" {
  var robot = Locator(Mat(3, 2, [1, 2, 3, 4, 5, 6]))
  robot.place(Cell { x: 1, y: 1 })
  expect robot.place(Cell { x: 3, y: 0 }) fails OffMat { .. }
  expect robot.probabilities() == [0.0, 0.0, 0.0, 0.0, 1.0, 0.0]
}

test "in bands, a robot that's placed is certain to be there" {
  var robot = Locator(blank_mat(51, 17))
  robot.move(1, 1)
  for y in 0..17 {
    for x in 0..51 {
      robot.place(Cell { x, y })
      spot = robot.likeliest()
      expect spot.cell == Cell { x, y } and spot.probability == 1.0
    }
  }
}

test "at first there are 36 guesses from 0, and every pair is equally likely" {
  robot = HeadingLocator(Mat(2, 2, [1, 2, 3, 4]))
  expect robot.guess_count() == 36 and robot.drift == 0.02
  for guess in 0..36 {
    expect robot.heading(guess) == F64(10 * guess)
    expect is_near(robot.pair_probability(at(1, 0), guess), 1.0 / 144.0)
  }

  expect robot.probabilities() == List.filled(4, F32(0.25))
  expect robot.likeliest() == Pose { cell: at(0, 0), probability: 0.25, heading: 0.0 }
}

test "placing with a heading spaces the guesses from it, and makes that pair certain" {
  var robot = perfect_robot()
  robot.turn(7.0)
  robot.place(at(2, 3), heading: -20.0)
  expect robot.likeliest() == Pose { cell: at(2, 3), probability: 1.0, heading: 340.0 }
  expect robot.heading(1) == 70.0
  expect robot.pair_probability(at(2, 3), 0) == 1.0 and robot.pair_probability(at(2, 3), 1) == 0.0
}

test "placing with no heading makes the cell certain, however many guesses share it" {
  for guesses in 1..=360 {
    var robot = perfect_robot(Mat(2, 1, [0, 0]), guesses)
    robot.turn(7.0)
    robot.place(at(1, 0))
    expect robot.likeliest() == Pose { cell: at(1, 0), probability: 1.0, heading: 0.0 }
    expect is_near(robot.pair_probability(at(1, 0), guesses - 1), 1.0 / F64(guesses))
  }
}

test "placing clears the carried travel and the distance rolled" {
  var robot = perfect_robot()
  robot.turn(90.0)
  robot.drive(0.9)
  robot.place(at(4, 4), heading: each(some(0.0), none))
  robot.drive(0.9)
  expect robot.probability(at(4, 4)) == 1.0
  robot.drive(0.1)
  expect robot.pair_probability(at(5, 4), 0) == robot.likeliest().probability
}
