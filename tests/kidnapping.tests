import locator { Cell, Locator, Mat, Noise }
import random

// Drives from `start` to the right, with no slips or misreads, and returns where it stopped.
fn drive(edit robot: Locator, start: Cell, moves: Int) -> Cell {
  var cell = start
  for _ in 0..moves {
    cell.x += 1
    robot.move(1, 0)
    _ = robot.sense(robot.mat.color_at(cell) else panic("the drive stays on the mat"))
  }

  cell
}

test "a robot that's picked up and set down elsewhere is found again" {
  var rng = random.new(each(0..5))
  height = each(15, 20)  // One is kept in rows, and the other in bands.
  mat = Mat(100, height, List.filled_by(100 * height, _ => u8(rng.below(6))))
  var robot = Locator(mat, each(Noise {}, Noise { slip: 0.0, misread: 0.0 }))

  picked_up = drive(edit robot, Cell { x: 0, y: 2 }, moves: 90)
  expect robot.likeliest().cell == picked_up

  stopped = drive(edit robot, Cell { x: 5, y: height - 3 }, moves: 40)
  expect robot.likeliest().cell == stopped
}
