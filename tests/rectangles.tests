// What a rectangle does to the probabilities, and which ones are refused.

import locator { Cell, HeadingLocator, Locator, Mat, Noise, RectangleError, Spot }
import ./helpers { at, blank_mat, expect_report, is_near }

// The even columns have color 0, and the odd ones have 1.
fn striped_mat(width: Size, height: Size) -> Mat {
  Mat(width, height, List.filled_by(width * height, i => u8(i % width % 2)))
}

// A cell that's expected to have 0 has to have exactly that.
fn expect_grid(mat: Mat, grid: [F32], expected: fn(Int, Int) -> F64) {
  for i, actual in grid {
    probability = expected(i % mat.width, i / mat.width)
    expect (F64(actual) - probability).abs() <= 1e-6 * probability
  }
}

test "the cells inside share what the others lost" {
  var robot = Locator(blank_mat(4, 3))
  robot.confine(at(1, 1), at(2, 2))
  expect robot.probabilities() == [0.0, 0.0, 0.0, 0.0, 0.0, 0.25, 0.25, 0.0, 0.0, 0.25, 0.25, 0.0]
  expect robot.likeliest().cell == at(1, 1)

  robot.confine(at(2, 2), at(2, 2))
  expect robot.likeliest() == Spot { cell: at(2, 2), probability: 1.0 }
}

test "they keep their proportions, and a second call leaves them so" {
  var robot = Locator(striped_mat(4, 1), Noise { misread: 0.5 })
  _ = robot.sense(0)
  expect_grid(robot.mat, robot.probabilities(), (x, _) => [0.375, 0.125, 0.375, 0.125][x])

  for _ in 0..2 {
    robot.confine(at(1, 0), at(3, 0))
    expect_grid(robot.mat, robot.probabilities(), (x, _) => [0.0, 0.2, 0.6, 0.2][x])
    expect robot.likeliest().cell == at(2, 0)
  }
}

test "a rectangle may hang over the edge, and a later move may leave it" {
  (width, height) = each((9, 9), (50, 20))  // One is kept in rows, and the other in bands.
  var robot = Locator(blank_mat(width, height), Noise { slip: 0.2 })
  robot.place(at(4, 4))
  robot.move(0, 0)
  robot.confine(at(4, -3), at(20, 4))
  for (cell, share) in [(at(4, 4), 8.0 / 9.0), (at(4, 3), 1.0 / 18.0), (at(5, 4), 1.0 / 18.0)] {
    expect is_near(robot.probability(cell), share)
  }

  expect robot.probability(at(3, 4)) == 0.0 and robot.probability(at(4, 5)) == 0.0

  robot.move(-3, 0)
  spot = robot.likeliest()
  expect spot.cell == at(1, 4) and is_near(spot.probability, 43.0 / 60.0)
}

test "a reading that's waiting in bands counts, and only once" {
  var robot = Locator(striped_mat(70, 32), Noise { misread: 0.5 })
  _ = robot.sense(1)
  for _ in 0..2 {
    robot.confine(at(10, 5), at(13, 20))
    expect_grid(robot.mat, robot.probabilities(), (x, y) => {
      if 10 <= x <= 13 and 5 <= y <= 20 { [1.0, 3.0][x % 2] / 128.0 } else { 0.0 }
    })

    expect robot.likeliest().cell == at(11, 5)
  }
}

const refusals: [(Cell, Cell, RectangleError); 4] = [
  (at(5, 5), at(4, 8), :corners_swapped),
  (at(5, 5), at(8, 4), :corners_swapped),
  (at(9, 0), at(12, 8), :off_mat),
  (at(-4, -4), at(-1, 8), :off_mat),
]

const far = 1_000_000_000_000

test "a rectangle that's refused changes nothing, and nor does one that has the whole mat" {
  var robot = Locator(striped_mat(9, 9))
  robot.move(2, 1)
  _ = robot.sense(1)
  before = robot.probabilities()
  for (top_left, bottom_right, error) in refusals {
    expect robot.confine(top_left, bottom_right) fails refusal and refusal == error
    expect robot.probabilities() == before
  }

  robot.confine(at(-far, -far), at(far, far))
  expect robot.probabilities() == before
}

test "if no cell inside had any probability, they share equally" {
  (width, height) = each((9, 9), (50, 20))
  var robot = Locator(striped_mat(width, height), Noise { misread: 0.0 })
  if each(true, false) { robot.place(at(0, 0)) } else { _ = robot.sense(0) }

  robot.confine(at(3, 4), at(3, 8))
  expect_grid(robot.mat, robot.probabilities(), (x, y) => {
    if x == 3 and 4 <= y <= 8 { 0.2 } else { 0.0 }
  })

  expect robot.likeliest().cell == at(3, 4)
}

test "a cell inside that had no probability gets none, if another had some" {
  var robot = Locator(blank_mat(each(9, 50), 20))
  robot.place(at(3, 5))
  robot.confine(at(1, 1), at(6, 12))
  expect_grid(robot.mat, robot.probabilities(), (x, y) => if (x, y) == (3, 5) { 1.0 } else { 0.0 })
}

test "cells that are under the floor keep their proportions" {
  var robot = Locator(striped_mat(each(9, 50), 40), Noise { misread: 0.5 })
  robot.place(at(1, 0))
  _ = robot.sense(1)
  robot.confine(at(4, 30), at(5, 30))
  expect_grid(robot.mat, robot.probabilities(), (x, y) => {
    if 4 <= x <= 5 and y == 30 { [0.25, 0.75][x % 2] } else { 0.0 }
  })
}

test "the total inside may be too small for its reciprocal to fit in an F32" {
  var robot = Locator(striped_mat(each(9, 50), 20), Noise { misread: 1e-22 })
  robot.place(at(1, 0))
  _ = robot.sense(1)
  expect robot.probability(at(4, 10)) is some(p) and 0.0 < p < 1e-40

  robot.confine(at(4, 10), at(4, 11))
  expect_grid(robot.mat, robot.probabilities(), (x, y) => {
    if x == 4 and 10 <= y <= 11 { 0.5 } else { 0.0 }
  })
}

fn perfect_heading_robot() -> HeadingLocator {
  HeadingLocator(blank_mat(9, 9), Noise { slip: 0.0 }, guesses: 4, drift: 0.0)
}

test "with headings, the travel that's carried and the distance rolled stay as they were" {
  var robot = perfect_heading_robot()
  robot.place(at(4, 4))
  robot.drive(2.6)
  robot.confine(at(0, 4), at(4, 8))
  for cell in [at(2, 4), at(4, 6)] { expect robot.probability(cell) == 0.5 }
  for cell in [at(6, 4), at(4, 2)] { expect robot.probability(cell) == 0.0 }
  expect robot.likeliest().cell == at(2, 4) and robot.likeliest().heading == 180.0

  robot.drive(0.4)
  for cell in [at(1, 4), at(4, 7)] { expect robot.probability(cell) == 0.5 }
  expect robot.likeliest().cell == at(1, 4) and robot.likeliest().heading == 180.0
}

test "with headings, a rectangle that's refused or has the whole mat changes nothing" {
  var robot = HeadingLocator(striped_mat(9, 9), guesses: 5)
  robot.drive(1.3)
  _ = robot.sense(1)
  before = (robot.probabilities(), robot.likeliest())
  for (top_left, bottom_right, error) in refusals {
    expect robot.confine(top_left, bottom_right) fails refusal and refusal == error
    expect (robot.probabilities(), robot.likeliest()) == before
  }

  robot.confine(at(-far, -far), at(far, far))
  expect (robot.probabilities(), robot.likeliest()) == before
}

test "if no pair inside had any probability, the robot may be facing any way" {
  var robot = perfect_heading_robot()
  robot.place(at(0, 0), heading: 100.0)
  robot.confine(at(3, 4), at(4, 4))
  expect_grid(robot.mat, robot.probabilities(), (x, y) => {
    if 3 <= x <= 4 and y == 4 { 0.5 } else { 0.0 }
  })

  for guess in 0..4 { expect robot.pair_probability(at(4, 4), guess) == 0.125 }
  expect robot.likeliest().cell == at(3, 4) and robot.likeliest().heading == 10.0
}

test "a guess that had no probability gets none, if another had some inside" {
  var robot = perfect_heading_robot()
  robot.place(at(3, 4), heading: 100.0)
  robot.confine(at(3, 4), at(4, 4))
  expect robot.pair_probability(at(3, 4), 0) == 1.0 and robot.pair_probability(at(3, 4), 1) == 0.0
}

test "a rectangle that just misses a placed robot forgets its heading" {
  var robot = perfect_heading_robot()
  robot.place(at(4, 4), heading: 90.0)
  robot.drive(0.9)
  robot.confine(at(4, 5), at(4, 5))
  expect_report(robot, at(4, 5), heading: 0.0)

  robot.drive(0.1)
  for cell in [at(4, 4), at(3, 5), at(5, 5), at(4, 6)] {
    expect is_near(robot.probability(cell), 0.25)
  }

  expect_report(robot, at(4, 4), heading: 270.0, probability: 0.25)
}
