// Gives rectangles between other calls. It compares both locators with their plain versions, and
// checks what has to hold straight after each rectangle.

import locator { Cell, Chance, Mat, Noise }
import random
import ./calls { random_calls_before_rectangle, random_heading_calls }
import ./corners { Corners }
import ./heading_comparison { HeadingComparison }
import ./comparison { Comparison }

type Width = Int where 1 <= it <= 70
type Height = Int where 1 <= it <= 24
type Side = Int where 1 <= it <= 9

// `once` is the grid after a rectangle that was accepted, and `twice` is after it was given again.
fn expect_confined(mat: Mat, corners: Corners, report: Cell, once: [F32], twice: [F32]) {
  (first, second) = corners.on(mat)
  expect first.x <= report.x <= second.x and first.y <= report.y <= second.y
  for i, probability in once {
    is_inside = first.x <= i % mat.width <= second.x and first.y <= i / mat.width <= second.y
    expect is_inside or probability == 0.0
    expect F64(twice[i] - probability).abs() <= 1e-6 * F64(probability) + 1e-44
  }
}

fn expect_agreement(take start: Comparison, seed: Int, rounds: Int) {
  var both = start, rng = random.new(seed)
  for _ in 0..rounds {
    for call in random_calls_before_rectangle(rng.below(4), edit rng) {
      both.apply(call)
      expect both.broken_rule() is none
    }

    corners = Corners.random(edit rng)
    both.apply(:confine(corners))
    expect both.broken_rule() is none

    var again = copy both.robot
    (first, second) = corners.on(again.mat)
    again.confine(first, second) catch _ { continue }
    (report, once) = (both.robot.likeliest().cell, both.robot.probabilities())
    expect_confined(again.mat, corners, report, once, again.probabilities())
  }
}

fn expect_heading_agreement(take start: HeadingComparison, seed: Int, rounds: Int) {
  var both = start, rng = random.new(seed)
  for _ in 0..rounds {
    for call in random_heading_calls(rng.below(4), seed: rng.below(1 << 32)) {
      both.apply(call)
      expect both.broken_rule() is none
    }

    corners = Corners.random(edit rng)
    both.apply(:confine(corners))
    expect both.broken_rule() is none

    var again = copy both.robot
    (first, second) = corners.on(again.mat)
    again.confine(first, second) catch _ { continue }
    (report, once) = (both.robot.likeliest().cell, both.robot.probabilities())
    expect_confined(again.mat, corners, report, once, again.probabilities())
  }
}

test "any rectangles keep the rules, and give the plain version's grid" (
  width: Width,
  height: Height,
  noise: Noise,
  seed: u16,
) {
  set_time_limit(120s)
  expect_agreement(Comparison(width, height, noise, seed), seed, rounds: 4)
}

test "in bands, with every number of strips that overlap" {
  set_time_limit(120s)
  width = each(49..=64)
  expect_agreement(Comparison(width, 24 + width % 8, Noise {}, seed: width), width, rounds: 12)
}

test "at the extremes of noise" {
  set_time_limit(120s)
  noise = Noise { slip: each(0.0, 1e-30, 1e-7, 0.93), misread: each(0.0, 1e-30, 1e-22, 1e-7) }
  expect_agreement(Comparison(each(13, 50), 17, noise, seed: 3), seed: 4, rounds: 12)
}

test "with headings, any rectangles keep the rules, and give the plain version's pairs" (
  width: Side,
  height: Side,
  guesses: Side,
  noise: Noise,
  drift: Chance,
  seed: u16,
) {
  set_time_limit(120s)
  expect_heading_agreement(
    HeadingComparison(width, height, guesses, noise, drift, seed),
    seed,
    rounds: 5,
  )
}

test "with headings, at the extremes of noise and drift" {
  set_time_limit(120s)
  noise = Noise { slip: each(0.0, 1e-30, 1e-7), misread: each(0.0, 1e-30, 1e-22, 1e-7) }
  both = HeadingComparison(11, 6, guesses: 3, noise: noise, drift: each(0.0, 1e-7, 0.02))
  expect_heading_agreement(both, seed: 4, rounds: 12)
}
