test "at first every cell is equally likely" {
  robot = Locator(Mat(4, 2, [1, 2, 3, 4, 5, 6, 7, 8]))
  expect robot.probabilities() == List.filled(8, F32(0.125))
  expect robot.probability(Cell { x: 3, y: 1 }) == 0.125
  expect robot.probability(Cell { x: 4, y: 0 }) is none
}

test "a robot can be placed on the mat, and not beside it" {
  var robot = Locator(Mat(3, 2, [1, 2, 3, 4, 5, 6]))
  robot.place(Cell { x: 1, y: 1 })
  expect robot.place(Cell { x: 3, y: 0 }) fails OffMat { .. }
  expect robot.probabilities() == [0.0, 0.0, 0.0, 0.0, 1.0, 0.0]
}

fn is_near(robot: Locator, expected: [F32]) -> Bool {
  actual = robot.probabilities()
  actual.size == expected.size and every i, p in actual { (p - expected[i]).abs() <= 1e-6 }
}

test "a reading favors the cells of its color" {
  // This sensor is right 90% of the time, since half of its misreads are lucky.
  var robot = Locator(Mat(2, 2, [1, 2, 2, 2]), Noise { misread: 0.2 })
  expect robot.sense(1) == :used
  expect is_near(robot, [9.0 / 12.0, 1.0 / 12.0, 1.0 / 12.0, 1.0 / 12.0])
}

test "a color that's nowhere on the mat changes nothing" {
  var robot = Locator(Mat(2, 2, [1, 2, 2, 2]), Noise { misread: each(0.0, 0.2, 1.0) })
  _ = robot.sense(1)
  before = robot.probabilities()
  expect robot.sense(3) == :fits_nowhere
  expect robot.probabilities() == before
}

test "a perfect sensor that contradicts all that's known starts again from its reading" {
  var robot = Locator(Mat(3, 1, [1, 2, 2]), Noise { misread: 0.0 })
  robot.place(Cell { x: 0, y: 0 })
  expect robot.sense(2) == :used
  expect is_near(robot, [0.0, 0.5, 0.5])
}
