test "at first every cell is equally likely" {
  robot = Locator(Mat(4, 2, [1, 2, 3, 4, 5, 6, 7, 8]))
  expect robot.probabilities() == List.filled(8, F32(0.125))
  expect robot.probability(Cell { x: 3, y: 1 }) == 0.125
  expect robot.probability(Cell { x: 4, y: 0 }) is none
}

test "a robot can be placed on the mat, and not beside it" {
  var robot = Locator(Mat(3, 2, [1, 2, 3, 4, 5, 6]))
  robot.place(Cell { x: 1, y: 1 })
  expect robot.place(Cell { x: 3, y: 0 }) fails OffMat { .. }
  expect robot.probabilities() == [0.0, 0.0, 0.0, 0.0, 1.0, 0.0]
}
