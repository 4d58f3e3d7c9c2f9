import locator { Cell, HeadingLocator, Mat, Noise }

test "drift doesn't take a certain cell over 1" {
  mat = Mat(9, 9, List.filled(81, u8(0)))
  var robot = HeadingLocator(mat, Noise { slip: 0.0 }, guesses: 2, drift: 0.01)
  cell = Cell { x: 6, y: 4 }
  robot.drive(3.0)
  robot.confine(cell, cell)
  robot.drive(0.5)
  robot.drive(-0.5)

  pose = robot.likeliest()
  expect pose.cell == cell and pose.heading == 0.0
  expect 0.999999 <= pose.probability <= 1.0
  expect robot.probability(cell) == pose.probability
  expect robot.probabilities()[4 * 9 + 6] == pose.probability
}
