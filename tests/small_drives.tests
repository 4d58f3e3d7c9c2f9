import locator { Cell, HeadingLocator, Mat, Noise, Pose }

fn robot_at(x: Int) -> HeadingLocator {
  var robot = HeadingLocator(Mat(40, 9, List.filled(360, u8(0))), Noise { slip: 0.0 }, drift: 0.0)
  robot.place(Cell { x, y: 4 }, heading: 0.0)
  robot
}

fn certain_at(x: Int) -> Pose {
  Pose { cell: Cell { x, y: 4 }, probability: 1.0, heading: 0.0 }
}

test "10.2 cells in small drives take the robot 10 cells" {
  (start, drives, distance, end) = each(
    (4, 4080, 0.0025, 14),
    (4, 20_400, 0.0005, 14),
    (4, 25_500, 0.0004, 14),
    (20, 25_500, -0.0004, 10),
  )

  var robot = robot_at(start)
  for _ in 0..drives { robot.drive(distance) }
  expect robot.likeliest() == certain_at(end)
}

test "placing clears what was rounded off, and other calls keep it" {
  var robot = robot_at(0)
  robot.drive(0.0004)
  robot.place(Cell { x: 4, y: 4 }, heading: 0.0)
  robot.drive(0.9994)
  expect robot.likeliest() == certain_at(4)

  for _ in 0..10 { robot.drive(0.0) }
  robot.turn(360.0)
  expect robot.drive(1000.0004) fails :too_far
  expect robot.place(Cell { x: 40, y: 4 }) fails _
  expect robot.sense(0) == :used
  robot.confine(Cell { x: 1, y: 1 }, Cell { x: 8, y: 8 })
  expect robot.likeliest() == certain_at(4)

  robot.drive(0.0004)
  expect robot.likeliest() == certain_at(5)
}
