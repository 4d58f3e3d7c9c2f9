// Gives rectangles between other calls. It compares both locators with their plain versions, and
// checks what has to hold straight after each rectangle.

import locator { Cell, Chance, Mat, Noise }
import random
import ./calls { Call, HeadingCall, random_calls_before_rectangle, random_heading_calls }
import ./comparison { Comparison }
import ./corners { Corners }
import ./heading_comparison { HeadingComparison }
import ./side_by_side { SideBySide }

type Width = Int where 1 <= it <= 70
type Height = Int where 1 <= it <= 24
type Side = Int where 1 <= it <= 9

// `once` is the grid after a rectangle that was accepted, and `twice` is after it was given again.
fn expect_confined(mat: Mat, corners: Corners, report: Cell, once: [F32], twice: [F32]) {
  (first, second) = corners.on(mat)
  expect first.x <= report.x <= second.x and first.y <= report.y <= second.y
  for i, probability in once {
    is_inside = first.x <= i % mat.width <= second.x and first.y <= i / mat.width <= second.y
    expect is_inside or probability == 0.0
    expect F64(twice[i] - probability).abs() <= 1e-6 * F64(probability) + 1e-44
  }
}

// Each round is the calls that `draw` returns, and then a random rectangle.
fn expect_rectangles_to_hold<C: SideBySide + Copy>(
  take start: C,
  seed: Int,
  rounds: Int,
  draw: fn(edit random.Rng) -> List<C.Call>,
) {
  var both = start, rng = random.new(seed)
  for _ in 0..rounds {
    for call in draw(edit rng) {
      both.apply(call)
      expect both.broken_rule() is none
    }

    corners = Corners.random(edit rng)
    is_accepted = both.confine(corners)
    expect both.broken_rule() is none
    if not is_accepted { continue }

    var again = copy both
    expect again.confine(corners)
    (report, once) = both.report()
    expect_confined(both.mat(), corners, report, once, twice: again.report().1)
  }
}

fn locator_calls(edit rng: random.Rng) -> List<Call> {
  random_calls_before_rectangle(rng.below(4), edit rng)
}

fn heading_calls(edit rng: random.Rng) -> List<HeadingCall> {
  random_heading_calls(rng.below(4), seed: rng.below(1 << 32))
}

test "any rectangles keep the rules, and give the plain version's grid" (
  width: Width,
  height: Height,
  noise: Noise,
  seed: u16,
) {
  set_time_limit(120s)
  both = Comparison(width, height, noise, seed)
  expect_rectangles_to_hold(both, seed, rounds: 4, draw: locator_calls)
}

test "in bands, with every number of strips that overlap" {
  set_time_limit(120s)
  width = each(49..=64)
  both = Comparison(width, 24 + width % 8, Noise {}, seed: width)
  expect_rectangles_to_hold(both, width, rounds: 12, draw: locator_calls)
}

test "at the extremes of noise" {
  set_time_limit(120s)
  noise = Noise { slip: each(0.0, 1e-30, 1e-7, 0.93), misread: each(0.0, 1e-30, 1e-22, 1e-7) }
  both = Comparison(each(13, 50), 17, noise, seed: 3)
  expect_rectangles_to_hold(both, seed: 4, rounds: 12, draw: locator_calls)
}

test "with headings, any rectangles keep the rules, and give the plain version's pairs" (
  width: Side,
  height: Side,
  guesses: Side,
  noise: Noise,
  drift: Chance,
  seed: u16,
) {
  set_time_limit(120s)
  both = HeadingComparison(width, height, guesses, noise, drift, seed)
  expect_rectangles_to_hold(both, seed, rounds: 5, draw: heading_calls)
}

test "with headings, at the extremes of noise and drift" {
  set_time_limit(120s)
  noise = Noise { slip: each(0.0, 1e-30, 1e-7), misread: each(0.0, 1e-30, 1e-22, 1e-7) }
  both = HeadingComparison(11, 6, guesses: 3, noise: noise, drift: each(0.0, 1e-7, 0.02))
  expect_rectangles_to_hold(both, seed: 4, rounds: 12, draw: heading_calls)
}
