import ./tests/helpers { are_near, at, blank_mat, is_near }

test "at first every cell is equally likely" {
  robot = Locator(Mat(4, 2, [1, 2, 3, 4, 5, 6, 7, 8]))
  expect robot.probabilities() == List.filled(8, F32(0.125))
  expect robot.probability(Cell { x: 3, y: 1 }) == 0.125
  expect robot.probability(Cell { x: 4, y: 0 }) is none
}

test "a robot can be placed on the mat, and not beside it" {
  var robot = Locator(Mat(3, 2, [1, 2, 3, 4, 5, 6]))
  robot.place(Cell { x: 1, y: 1 })
  expect robot.place(Cell { x: 3, y: 0 }) fails OffMat { .. }
  expect robot.probabilities() == [0.0, 0.0, 0.0, 0.0, 1.0, 0.0]
}

test "a reading favors the cells of its color" {
  // This sensor is right 90% of the time, since half of its misreads are lucky.
  var robot = Locator(Mat(2, 2, [1, 2, 2, 2]), Noise { misread: 0.2 })
  expect robot.sense(1) == :used
  expect are_near(robot.probabilities(), [9.0 / 12.0, 1.0 / 12.0, 1.0 / 12.0, 1.0 / 12.0])
}

test "a color that's nowhere on the mat changes nothing" {
  var robot = Locator(Mat(2, 2, [1, 2, 2, 2]), Noise { misread: each(0.0, 0.2, 1.0) })
  _ = robot.sense(1)
  before = robot.probabilities()
  expect robot.sense(3) == :fits_nowhere
  expect robot.probabilities() == before
}

test "a perfect sensor that contradicts all that's known starts again from its reading" {
  var robot = Locator(Mat(3, 1, [1, 2, 2]), Noise { misread: 0.0 })
  robot.place(Cell { x: 0, y: 0 })
  expect robot.sense(2) == :used
  expect are_near(robot.probabilities(), [0.0, 0.5, 0.5])
}

test "a move shifts the grid right and down, and leaks into the four neighbors" {
  var robot = Locator(blank_mat(4, 3), Noise { slip: 0.2 })
  robot.place(Cell { x: 0, y: 0 })
  robot.move(2, 1)
  top: List<F64> = [0.0, 0.0, 0.05, 0.0]
  middle: List<F64> = [0.0, 0.05, 0.8, 0.05]
  expect are_near(robot.probabilities(), top + middle + top)
}

test "a robot that meets the rim slides along it" {
  var robot = Locator(blank_mat(3, 3), Noise { slip: 0.0 })
  robot.place(Cell { x: 2, y: 1 })
  robot.move(-1, -5)
  expect robot.probability(Cell { x: 1, y: 0 }) == 1.0
}

test "the longest move ends in a corner, which keeps what it leaks toward the rim" {
  var robot = Locator(blank_mat(2, 2), Noise { slip: 0.2 })
  robot.move(Int.max_value(), Int.min_value())
  expect are_near(robot.probabilities(), [0.05, 0.9, 0.0, 0.05])
}

test "the longest move gives the same answers on either side of the limits for bands" {
  (width, height) = each((48, 16), (49, 15), (49, 16))
  (slip, kept) = each((0.2, 0.9), (0.9375, 0.53125), (0.94, 0.53))
  var robot = Locator(blank_mat(width, height), Noise { slip })
  robot.move(Int.max_value(), Int.min_value())

  spot = robot.likeliest()
  expect spot.cell == at(width - 1, 0) and is_near(spot.probability, kept)
  expect is_near(robot.probability(at(width - 2, 0)), slip / 4.0)
  expect is_near(robot.probability(at(width - 1, 1)), slip / 4.0)
  expect robot.probabilities().count(probability => probability != 0.0) == 3
}

test "rounding doesn't build up over many moves with no reading" {
  var robot = Locator(blank_mat(3, 2), Noise { slip: 0.1 })
  for _ in 0..20_000 { robot.move(0, 0) }
  expect (robot.probabilities().sum(p => F64(p)) - 1.0).abs() <= 1e-6
}

test "a tie for the likeliest cell goes to the top, and then the left" {
  var robot = Locator(Mat(3, 2, [0, 1, 1, 1, 1, 0]), Noise { misread: 0.0 })
  _ = robot.sense(1)
  expect robot.likeliest() == Spot { cell: Cell { x: 1, y: 0 }, probability: 0.25 }
}

test "the likeliest cell is found wherever it is" {
  var robot = Locator(blank_mat(37, 30))
  for y in 0..30 {
    for x in 0..37 {
      robot.place(Cell { x, y })
      expect robot.likeliest() == Spot { cell: Cell { x, y }, probability: 1.0 }
    }
  }
}
