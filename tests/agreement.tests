// Both locators give what their plain versions do. Without headings, a mat is kept in bands from 49
// by 16 cells, and otherwise in rows.

import locator { Chance, Mat, Noise }
import ./calls { Call, HeadingCall, random_calls, random_heading_calls }
import ./comparison { Comparison }
import ./heading_comparison { HeadingComparison }
import ./helpers { expect_agreement }

type RowsWidth = Int where 1 <= it <= 80
type RowsHeight = Int where 1 <= it <= 7
type BandsWidth = Int where 49 <= it <= 100
type BandsHeight = Int where 16 <= it <= 36
type HeadingsWidth = Int where 1 <= it <= 12
type HeadingsHeight = Int where 1 <= it <= 6
type GuessCount = Int where 1 <= it <= 12

test "in rows, any calls keep the rules, and give the plain version's grid" (
  width: RowsWidth,
  height: RowsHeight,
  noise: Noise,
  seed: u8,
  calls: List<Call>,
) {
  expect_agreement(Comparison(width, height, noise, seed), calls)
}

// The vector loops take 32 cells, then 8, then 1, and carry their totals every 1,024.
test "in rows, every width that the vector loops treat differently" {
  width = each(1, 2, 7, 8, 9, 31, 32, 33, 40, 63, 64, 65, 1023, 1024, 1025, 2091)
  both = Comparison(width, each(1, 3), Noise {}, seed: width)
  expect_agreement(both, [
    :sense(0),
    :move(1, 0),
    :sense(4),
    :sense(1),
    :move(-2, 1),
    :place(5, 1),
    :sense(2),
  ])
}

test "in rows, every move on a small mat, including those that overshoot it" {
  both = Comparison(each(1, 2, 5), each(1, 2, 5), Noise { slip: 0.3 }, seed: 1)
  for dy in -6..=6 {
    for dx in -6..=6 {
      expect_agreement(both, [:sense(0), :sense(1), :move(i16(dx), i16(dy))])
    }
  }
}

test "in rows, long moves, whose pile at the rim is added up in vectors" {
  call: Call = :move(each(-1100, -45, 45, 1100), each(-2, 2))
  expect_agreement(Comparison(1200, 4, Noise {}, seed: 2), [:sense(0), call, :sense(1)])
}

test "in rows, the extremes of noise" {
  noise = Noise { slip: each(0.0, 1e-30, 1.0), misread: each(0.0, 1e-30, 1.0) }
  calls: List<Call> = [
    :sense(0),
    :sense(1),
    :move(1, 1),
    :place(0, 0),
    :move(0, 0),
    :sense(2),
    :sense(3),
  ]
  expect_agreement(Comparison(41, 4, noise, seed: 3), calls)
}

test "in bands, any calls keep the rules, and give the plain version's grid" (
  width: BandsWidth,
  height: BandsHeight,
  noise: Noise,
  seed: u16,
  calls: [Call; 2],
) {
  set_time_limit(120s)
  expect_agreement(Comparison(width, height, noise, seed), calls[..] + random_calls(8, seed))
}

test "in bands, every number of strips that overlap" {
  width = each(49..=64)
  expect_agreement(
    Comparison(width, 24 + width % 8, Noise {}, seed: width),
    random_calls(30, width),
  )
}

test "in bands, moves just within a sweep's reach and just beyond it, between readings" {
  (width, dx) = each((64, 2), (64, 3), (250, 14), (250, 15), (90, 89), (600, 1))
  calls: List<Call> = [
    :sense(0),
    :move(i16(dx), 1),
    :sense(1),
    :move(i16(-dx), -1),
    :sense(2),
    :move(0, 0),
  ]
  expect_agreement(Comparison(width, 32, Noise {}, seed: 1), calls)
}

test "in bands, the rows that a move empties are raised before the next reading is applied" {
  dy = each(-47, -17, -9, -1, 1, 9, 17, 47)
  calls: List<Call> = [:move(1, i16(dy)), :sense(0), :move(0, 0), :sense(1), :move(0, i16(-dy))]
  expect_agreement(Comparison(50, 48, Noise {}, seed: 1), calls)
}

test "in bands, few colors and many" {
  color_count = each(1, 8, 9, 65, 256)
  both = Comparison(52, 25, Noise {}, seed: 4, color_count: color_count)
  expect_agreement(both, random_calls(20, color_count))
}

// A robot that's sure of itself and then contradicted shrinks the total of the weights as fast as
// anything can, and moves with a lot of slip grow it.
test "in bands, the extremes of noise" {
  set_time_limit(120s)

  noise = Noise { slip: each(0.0, 1e-30, 0.93, 1.0), misread: each(0.0, 1e-30, 1e-9, 1.0) }
  var calls: List<Call> = [:place(9, 12), :sense(0), :sense(1), :move(1, 0), :sense(2), :sense(3)]
  calls.grow_by(12, :move(0, 0))
  expect_agreement(Comparison(49, 25, noise, seed: 3), calls + random_calls(10, 5))
}

// Colors 1 and 2 have a cell each, so a perfect sensor that reports one of them where the robot
// can't be leaves only the floor of that cell. Color 0 has just enough cells to bring the total of
// the weights close to the least that isn't rescaled, so the next reading takes it to its lowest.
test "in bands, a perfect sensor keeps contradicting itself, with colors that only one cell has" {
  var colors = List.filled(49 * 29, u8(0))
  (colors[5 * 49 + 5], colors[20 * 49 + 40]) = (1, 2)

  var calls: List<Call> = [:place(5, 5)]
  for color in [each(u8(0), 2), 1, 2, 0, 1] { calls.extend([:sense(color), :move(0, 0)]) }
  noise = Noise { slip: 0.0, misread: each(0.0, 1e-30) }
  expect_agreement(Comparison.on(Mat(49, 29, colors), noise, color_count: 3), calls)
}

// In bands, a move would multiply the total of the weights by 1 / (1 - slip). The reading changes
// the total that those moves start from, most of all if no cell near the robot has its color.
test "in bands, wheels that nearly always slip don't make the weights overflow" {
  noise = Noise { slip: 1.0 - each(0.0625, 1e-3, 1e-6, 1e-9, 1e-11, 1e-15), misread: 0.0 }
  var calls: List<Call> = [:place(9, 12), :move(0, 0), :sense(u8(each(0..6)))]
  calls.grow_by(8, :move(0, 0))
  expect_agreement(Comparison(49, 16, noise, seed: 3, color_count: 6), calls)
}

test "with headings, any calls keep the rules, and give the plain version's pairs" (
  width: HeadingsWidth,
  height: HeadingsHeight,
  guesses: GuessCount,
  noise: Noise,
  drift: Chance,
  seed: u16,
  calls: [HeadingCall; 2],
) {
  set_time_limit(120s)
  both = HeadingComparison(width, height, guesses, noise, drift, seed)
  expect_agreement(both, calls[..] + random_heading_calls(10, seed))
}

// Drift and the sums over guesses take 1,024 cells at a time.
test "with headings, mats on either side of a whole number of runs" {
  (width, height) = each((33, 31), (32, 32), (41, 25), (1, 1030), (2050, 1))
  expect_agreement(
    HeadingComparison(width, height, guesses: 3),
    random_heading_calls(12, seed: width),
  )
}

// Guesses 30 degrees off an axis reach exactly half a cell at every other step.
test "with headings, the default number of guesses, and the most" {
  calls: List<HeadingCall> = [:sense(0), :drive(3000), :sense(1), :place(2, 2, none), :drive(-2000)]
  expect_agreement(HeadingComparison(5, 4, guesses: each(36, 360)), calls)
}

test "with headings, the extremes of noise and drift" {
  noise = Noise { slip: each(0.0, 1e-30, 1.0), misread: each(0.0, 1e-30, 1.0) }
  both = HeadingComparison(9, 4, guesses: 5, noise: noise, drift: each(0.0, 1e-30, 1.0))
  calls: List<HeadingCall> = [
    :place(0, 0, 450),
    :sense(0),
    :sense(1),
    :drive(1000),
    :sense(2),
    :sense(3),
  ]
  expect_agreement(both, calls + random_heading_calls(10, seed: 3))
}
