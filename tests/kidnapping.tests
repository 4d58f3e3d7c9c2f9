// A robot that's picked up and set down elsewhere is found again.

import locator { Cell, HeadingLocator, Locator, Mat, Noise }
import random

// Drives from `start` to the right, with no slips or misreads, and returns where it stopped.
fn drive(edit robot: Locator, start: Cell, moves: Int) -> Cell {
  var cell = start
  for _ in 0..moves {
    cell.x += 1
    robot.move(1, 0)
    _ = robot.sense(robot.mat.color_at(cell) else panic("the drive stays on the mat"))
  }

  cell
}

test "a robot that's picked up and set down elsewhere is found again" {
  var rng = random.new(each(0..5))
  height = each(15, 20)  // One is kept in rows, and the other in bands.
  mat = Mat(100, height, List.filled_by(100 * height, _ => u8(rng.below(6))))
  var robot = Locator(mat, each(Noise {}, Noise { slip: 0.0, misread: 0.0 }))

  picked_up = drive(edit robot, Cell { x: 0, y: 2 }, moves: 90)
  expect robot.likeliest().cell == picked_up

  stopped = drive(edit robot, Cell { x: 5, y: height - 3 }, moves: 40)
  expect robot.likeliest().cell == stopped
}

test "a robot that was sure of its heading is found again facing any way, even with no noise" {
  var rng = random.new(1)
  mat = Mat(48, 48, List.filled_by(48 * 48, _ => u8(rng.below(6))))
  (noise, drift) = each((Noise {}, 0.02), (Noise { slip: 0.0, misread: 0.0 }, 0.0))
  var robot = HeadingLocator(mat, noise, guesses: 4, drift: drift)
  robot.place(Cell { x: 20, y: 30 }, heading: 0.0)

  (x, y, dx, dy, heading) =
    each((2, 9, 1, 0, 0.0), (9, 2, 0, 1, 90.0), (45, 9, -1, 0, 180.0), (9, 45, 0, -1, 270.0))
  var cell = Cell { x, y }
  for _ in 0..40 {
    cell = Cell { x: cell.x + dx, y: cell.y + dy }
    robot.drive(1.0)
    _ = robot.sense(mat.color_at(cell) else panic("the drive stays on the mat"))
  }

  expect robot.likeliest().cell == cell and robot.likeliest().heading == heading
}
