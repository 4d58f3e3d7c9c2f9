// What a move does to the probabilities, for a locator without headings.

import locator { Cell, Locator, Noise }
import ./helpers { are_near, at, blank_mat, is_near }

test "a move shifts the grid right and down, and leaks into the four neighbors" {
  var robot = Locator(blank_mat(4, 3), Noise { slip: 0.2 })
  robot.place(Cell { x: 0, y: 0 })
  robot.move(2, 1)
  top: List<F64> = [0.0, 0.0, 0.05, 0.0]
  middle: List<F64> = [0.0, 0.05, 0.8, 0.05]
  expect are_near(robot.probabilities(), top + middle + top)
}

test "a robot that meets the rim slides along it" {
  var robot = Locator(blank_mat(3, 3), Noise { slip: 0.0 })
  robot.place(Cell { x: 2, y: 1 })
  robot.move(-1, -5)
  expect robot.probability(Cell { x: 1, y: 0 }) == 1.0
}

test "the longest move ends in a corner, which keeps what it leaks toward the rim" {
  var robot = Locator(blank_mat(2, 2), Noise { slip: 0.2 })
  robot.move(Int.max_value(), Int.min_value())
  expect are_near(robot.probabilities(), [0.05, 0.9, 0.0, 0.05])
}

test "the longest move gives the same answers on either side of the limits for bands" {
  (width, height) = each((48, 16), (49, 15), (49, 16))
  (slip, kept) = each((0.2, 0.9), (0.9375, 0.53125), (0.94, 0.53))
  var robot = Locator(blank_mat(width, height), Noise { slip })
  robot.move(Int.max_value(), Int.min_value())

  spot = robot.likeliest()
  expect spot.cell == at(width - 1, 0) and is_near(spot.probability, kept)
  expect is_near(robot.probability(at(width - 2, 0)), slip / 4.0)
  expect is_near(robot.probability(at(width - 1, 1)), slip / 4.0)
  expect robot.probabilities().count(probability => probability != 0.0) == 3
}
