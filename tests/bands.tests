// Compares the plain version with mats that are large enough to be kept in bands, which is from 49
// by 16 cells.

import locator { Mat, Noise }
import ./calls { Call, random_calls }
import ./comparison { Comparison }
import ./helpers { expect_agreement }

type Width = Int where 49 <= it <= 100
type Height = Int where 16 <= it <= 36

test "any calls keep the rules, and give the plain version's grid" (
  width: Width,
  height: Height,
  noise: Noise,
  seed: u16,
  calls: [Call; 2],
) {
  set_time_limit(120s)
  expect_agreement(Comparison(width, height, noise, seed), calls[..] + random_calls(8, seed))
}

test "every number of strips that overlap" {
  width = each(49..=64)
  expect_agreement(
    Comparison(width, 24 + width % 8, Noise {}, seed: width),
    random_calls(30, width),
  )
}

test "moves just within a sweep's reach and just beyond it, between readings" {
  (width, dx) = each((64, 2), (64, 3), (250, 14), (250, 15), (90, 89), (600, 1))
  calls: List<Call> = [
    :sense(0),
    :move(i16(dx), 1),
    :sense(1),
    :move(i16(-dx), -1),
    :sense(2),
    :move(0, 0),
  ]
  expect_agreement(Comparison(width, 32, Noise {}, seed: 1), calls)
}

test "the rows that a move empties are raised before the next reading is applied" {
  dy = each(-47, -17, -9, -1, 1, 9, 17, 47)
  calls: List<Call> = [:move(1, i16(dy)), :sense(0), :move(0, 0), :sense(1), :move(0, i16(-dy))]
  expect_agreement(Comparison(50, 48, Noise {}, seed: 1), calls)
}

test "few colors and many" {
  color_count = each(1, 8, 9, 65, 256)
  both = Comparison(52, 25, Noise {}, seed: 4, color_count: color_count)
  expect_agreement(both, random_calls(20, color_count))
}

// A robot that's sure of itself and then contradicted shrinks the total of the weights as fast as
// anything can, and moves with a lot of slip grow it.
test "the extremes of noise" {
  set_time_limit(120s)

  noise = Noise { slip: each(0.0, 1e-30, 0.93, 1.0), misread: each(0.0, 1e-30, 1e-9, 1.0) }
  var calls: List<Call> = [:place(9, 12), :sense(0), :sense(1), :move(1, 0), :sense(2), :sense(3)]
  calls.grow_by(12, :move(0, 0))
  expect_agreement(Comparison(49, 25, noise, seed: 3), calls + random_calls(10, 5))
}

// Colors 1 and 2 have a cell each, so a perfect sensor that reports one of them where the robot
// can't be leaves only the floor of that cell. Color 0 has just enough cells to bring the total of
// the weights close to the least that isn't rescaled, so the next reading takes it to its lowest.
test "a perfect sensor keeps contradicting itself, with colors that only one cell has" {
  var colors = List.filled(49 * 29, u8(0))
  (colors[5 * 49 + 5], colors[20 * 49 + 40]) = (1, 2)

  var calls: List<Call> = [:place(5, 5)]
  for color in [each(u8(0), 2), 1, 2, 0, 1] { calls.extend([:sense(color), :move(0, 0)]) }
  noise = Noise { slip: 0.0, misread: each(0.0, 1e-30) }
  expect_agreement(Comparison.on(Mat(49, 29, colors), noise, color_count: 3), calls)
}

// In bands, a move would multiply the total of the weights by 1 / (1 - slip). The reading changes
// the total that those moves start from, most of all if no cell near the robot has its color.
test "wheels that nearly always slip don't make the weights overflow" {
  noise = Noise { slip: 1.0 - each(0.0625, 1e-3, 1e-6, 1e-9, 1e-11, 1e-15), misread: 0.0 }
  var calls: List<Call> = [:place(9, 12), :move(0, 0), :sense(u8(each(0..6)))]
  calls.grow_by(8, :move(0, 0))
  expect_agreement(Comparison(49, 16, noise, seed: 3, color_count: 6), calls)
}
