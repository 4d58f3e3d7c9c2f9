// Compares the plain version with mats that are large enough to be kept in bands, which is from 49
// by 16 cells.

import locator { Cell, Locator, Mat, Noise }
import ./calls { Call, random_calls }
import ./comparison { Comparison }
import ./helpers { blank_mat, expect_agreement }

type Width = Int where 49 <= it <= 100
type Height = Int where 16 <= it <= 36

test "any calls keep the rules, and give the plain version's grid" (
  width: Width,
  height: Height,
  noise: Noise,
  seed: u16,
  calls: [Call; 2],
) {
  set_time_limit(120s)
  expect_agreement(Comparison(width, height, noise, seed), calls[..] + random_calls(8, seed))
}

test "every number of strips that overlap" {
  width = each(49..=64)
  expect_agreement(
    Comparison(width, 24 + width % 8, Noise {}, seed: width),
    random_calls(30, width),
  )
}

test "moves just within a sweep's reach and just beyond it, between readings" {
  (width, dx) = each((64, 2), (64, 3), (250, 14), (250, 15), (90, 89), (600, 1))
  calls: List<Call> = [
    :sense(0),
    :move(i16(dx), 1),
    :sense(1),
    :move(i16(-dx), -1),
    :sense(2),
    :move(0, 0),
  ]
  expect_agreement(Comparison(width, 32, Noise {}, seed: 1), calls)
}

test "the rows that a move empties are raised before the next reading is applied" {
  dy = each(-47, -17, -9, -1, 1, 9, 17, 47)
  calls: List<Call> = [:move(1, i16(dy)), :sense(0), :move(0, 0), :sense(1), :move(0, i16(-dy))]
  expect_agreement(Comparison(50, 48, Noise {}, seed: 1), calls)
}

test "few colors and many" {
  color_count = each(1, 8, 9, 65, 256)
  both = Comparison(52, 25, Noise {}, seed: 4, color_count: color_count)
  expect_agreement(both, random_calls(20, color_count))
}

// A robot that's sure of itself and then contradicted shrinks the total of the weights as fast as
// anything can, and moves with a lot of slip grow it.
test "the extremes of noise" {
  set_time_limit(120s)

  noise = Noise { slip: each(0.0, 1e-30, 0.93, 1.0), misread: each(0.0, 1e-30, 1e-9, 1.0) }
  var calls: List<Call> = [:place(9, 12), :sense(0), :sense(1), :move(1, 0), :sense(2), :sense(3)]
  calls.grow_by(12, :move(0, 0))
  expect_agreement(Comparison(49, 25, noise, seed: 3), calls + random_calls(10, 5))
}

// Colors 1 and 2 have a cell each, so a perfect sensor that reports one of them where the robot
// can't be leaves only the floor of that cell. Color 0 has just enough cells to bring the total of
// the weights close to the least that isn't rescaled, so the next reading takes it to its lowest.
test "a perfect sensor keeps contradicting itself, with colors that only one cell has" {
  var colors = List.filled(49 * 29, u8(0))
  (colors[5 * 49 + 5], colors[20 * 49 + 40]) = (1, 2)

  var calls: List<Call> = [:place(5, 5)]
  for color in [each(u8(0), 2), 1, 2, 0, 1] { calls.extend([:sense(color), :move(0, 0)]) }
  noise = Noise { slip: 0.0, misread: each(0.0, 1e-30) }
  expect_agreement(Comparison.on(Mat(49, 29, colors), noise, color_count: 3), calls)
}

// In bands, a move would multiply the total of the weights by 1 / (1 - slip). The reading changes
// the total that those moves start from, most of all if no cell near the robot has its color.
test "wheels that nearly always slip don't make the weights overflow" {
  noise = Noise { slip: 1.0 - each(0.0625, 1e-3, 1e-6, 1e-9, 1e-11, 1e-15), misread: 0.0 }
  var calls: List<Call> = [:place(9, 12), :move(0, 0), :sense(u8(each(0..6)))]
  calls.grow_by(8, :move(0, 0))
  expect_agreement(Comparison(49, 16, noise, seed: 3, color_count: 6), calls)
}

test "cells that mirror each other tie, and the tie goes to the top left" {
  // The cells of color 1 are at the corners of a rectangle, and in different bands.
  mat = Mat(50, 30, List.filled_by(50 * 30, i => if i % 50 is 11 | 38 and i / 50 is 6 | 23 {
    u8(1)
  } else {
    0
  }))

  var robot = Locator(mat, Noise { slip: 0.3 })
  expect robot.likeliest().cell == Cell { x: 0, y: 0 }

  for _ in 0..5 {
    _ = robot.sense(1)
    robot.move(0, 0)
    spot = robot.likeliest()
    expect spot.cell == Cell { x: 11, y: 6 }
    expect robot.probability(Cell { x: 38, y: 23 }) == spot.probability
  }
}

// Column 21 is in two strips. Its cell and the one in column 32 are at the floor when they become
// the likeliest, and one of its copies has been raised by a last digit.
test "the spare copy of a cell that's in two strips doesn't make it the likeliest" {
  var colors = List.filled(49 * 40, u8(0))
  for (x, y) in [(10, 20), (21, 18), (32, 20)] { colors[y * 49 + x] = 1 }
  for (x, y) in [(21, 20), (32, 22)] { colors[y * 49 + x] = 2 }

  var robot = Locator(Mat(49, 40, colors), Noise { slip: each(0.06, 0.1, 0.3), misread: 0.0 })
  robot.place(Cell { x: 11, y: 20 })
  robot.move(-1, 0)
  _ = robot.sense(1)
  robot.move(0, 2)
  _ = robot.sense(2)
  expect robot.likeliest().probability == robot.probabilities().max()
}

test "a robot that's placed is certain to be there" {
  var robot = Locator(blank_mat(51, 17))
  robot.move(1, 1)
  for y in 0..17 {
    for x in 0..51 {
      robot.place(Cell { x, y })
      spot = robot.likeliest()
      expect spot.cell == Cell { x, y } and spot.probability == 1.0
    }
  }
}
