// Which cell and heading are reported as the likeliest, and where a tie goes.

import locator { Cell, HeadingLocator, Locator, Mat, Noise, Pose, Spot }
import ./helpers { at, blank_mat, expect_report, perfect_robot }

test "a tie for the likeliest cell goes to the top, and then the left" {
  var robot = Locator(Mat(3, 2, [0, 1, 1, 1, 1, 0]), Noise { misread: 0.0 })
  _ = robot.sense(1)
  expect robot.likeliest() == Spot { cell: Cell { x: 1, y: 0 }, probability: 0.25 }
}

test "the likeliest cell is found wherever it is" {
  var robot = Locator(blank_mat(37, 30))
  for y in 0..30 {
    for x in 0..37 {
      robot.place(Cell { x, y })
      expect robot.likeliest() == Spot { cell: Cell { x, y }, probability: 1.0 }
    }
  }
}

test "in bands, cells that mirror each other tie, and the tie goes to the top left" {
  // The cells of color 1 are at the corners of a rectangle, and in different bands.
  mat = Mat(50, 30, List.filled_by(50 * 30, i => if i % 50 is 11 | 38 and i / 50 is 6 | 23 {
    u8(1)
  } else {
    0
  }))

  var robot = Locator(mat, Noise { slip: 0.3 })
  expect robot.likeliest().cell == Cell { x: 0, y: 0 }

  for _ in 0..5 {
    _ = robot.sense(1)
    robot.move(0, 0)
    spot = robot.likeliest()
    expect spot.cell == Cell { x: 11, y: 6 }
    expect robot.probability(Cell { x: 38, y: 23 }) == spot.probability
  }
}

// Column 21 is in two strips. Its cell and the one in column 32 are at the floor when they become
// the likeliest, and one of its copies has been raised by a last digit.
test "the spare copy of a cell that's in two strips doesn't make it the likeliest" {
  var colors = List.filled(49 * 40, u8(0))
  for (x, y) in [(10, 20), (21, 18), (32, 20)] { colors[y * 49 + x] = 1 }
  for (x, y) in [(21, 20), (32, 22)] { colors[y * 49 + x] = 2 }

  var robot = Locator(Mat(49, 40, colors), Noise { slip: each(0.06, 0.1, 0.3), misread: 0.0 })
  robot.place(Cell { x: 11, y: 20 })
  robot.move(-1, 0)
  _ = robot.sense(1)
  robot.move(0, 2)
  _ = robot.sense(2)
  expect robot.likeliest().probability == robot.probabilities().max()
}

test "a tie between headings goes to the smallest, whichever guess has it" {
  var robot = perfect_robot()
  robot.place(at(4, 4))
  robot.turn(200.0)
  expect_report(robot, at(4, 4), heading: 20.0)
}

// The search takes 1,024 cells at a time.
test "the likeliest cell is found at either end of a run" {
  var robot = perfect_robot(blank_mat(50, 50))
  index = each(0, 1023, 1024, 2047, 2048, 2499)
  robot.place(at(index % 50, index / 50))
  expect_report(robot, at(index % 50, index / 50), heading: 0.0)
  expect robot.probabilities().find(1.0) == index
}

test "cells that mirror each other tie, though their guesses are added up in another order" {
  var robot = HeadingLocator(blank_mat(21, 21), guesses: each(4, 8, 36))
  robot.place(at(10, 10))
  for _ in 0..8 {
    robot.drive(1.0)
    Pose { cell, probability, .. } = robot.likeliest()
    for mirrored in [at(20 - cell.x, cell.y), at(cell.x, 20 - cell.y), at(cell.y, cell.x)] {
      expect robot.probability(mirrored) == probability
      expect (cell.y, cell.x) <= (mirrored.y, mirrored.x)
    }
  }
}
