import locator { Chance, Noise }
import ./calls { HeadingCall, random_heading_calls }
import ./heading_comparison { HeadingComparison }
import ./helpers { expect_agreement }

type Width = Int where 1 <= it <= 12
type Height = Int where 1 <= it <= 6
type GuessCount = Int where 1 <= it <= 12

test "any calls keep the rules, and give the plain version's pairs" (
  width: Width,
  height: Height,
  guesses: GuessCount,
  noise: Noise,
  drift: Chance,
  seed: u16,
  calls: [HeadingCall; 2],
) {
  set_time_limit(120s)
  both = HeadingComparison(width, height, guesses, noise, drift, seed)
  expect_agreement(both, calls[..] + random_heading_calls(10, seed))
}

// Drift and the sums over guesses take 1,024 cells at a time.
test "mats on either side of a whole number of runs" {
  (width, height) = each((33, 31), (32, 32), (41, 25), (1, 1030), (2050, 1))
  expect_agreement(
    HeadingComparison(width, height, guesses: 3),
    random_heading_calls(12, seed: width),
  )
}

// Guesses 30 degrees off an axis reach exactly half a cell at every other step.
test "the default number of guesses, and the most" {
  calls: List<HeadingCall> = [:sense(0), :drive(3000), :sense(1), :place(2, 2, none), :drive(-2000)]
  expect_agreement(HeadingComparison(5, 4, guesses: each(36, 360)), calls)
}

test "the extremes of noise and drift" {
  noise = Noise { slip: each(0.0, 1e-30, 1.0), misread: each(0.0, 1e-30, 1.0) }
  both = HeadingComparison(9, 4, guesses: 5, noise: noise, drift: each(0.0, 1e-30, 1.0))
  calls: List<HeadingCall> = [
    :place(0, 0, 450),
    :sense(0),
    :sense(1),
    :drive(1000),
    :sense(2),
    :sense(3),
  ]
  expect_agreement(both, calls + random_heading_calls(10, seed: 3))
}
