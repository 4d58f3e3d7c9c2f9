// Only the first three readings count after a move or a step.

import locator { HeadingLocator, Locator, Mat, Noise, OffMat }
import random
import ./calls { Call, HeadingCall }
import ./comparison { Comparison }
import ./corners { Corners }
import ./heading_comparison { HeadingComparison }
import ./helpers { at, is_near }
import ./side_by_side { SideBySide }

const noise = Noise { slip: 0.0, misread: 0.5 }

test "a fourth reading is skipped until the next move, and a color off the mat isn't counted" {
  var robot = Locator(Mat(2, 1, [0, 1]), noise)
  expect [u8(0), 7, 0, 0].map(color => robot.sense(color)) == [:used, :fits_nowhere, :used, :used]
  expect is_near(robot.probability(at(0, 0)), 27.0 / 28.0)

  before = robot.probabilities()
  expect robot.place(at(2, 0)) fails OffMat { .. }
  expect robot.sense(1) == :skipped
  expect robot.sense(7) == :fits_nowhere
  expect robot.probabilities() == before

  robot.move(0, 0)
  expect robot.sense(1) == :used
  expect is_near(robot.probability(at(0, 0)), 0.9)
}

test "with headings, only a step or placing starts the count again" {
  var robot = HeadingLocator(Mat(1, 2, [0, 1]), noise, guesses: 1, drift: 0.0)
  for _ in 0..3 { expect robot.sense(0) == :used }
  expect is_near(robot.probability(at(0, 0)), 27.0 / 28.0)

  robot.drive(0.6)
  robot.turn(360.0)
  expect robot.place(at(5, 5)) fails OffMat { .. }
  expect robot.sense(1) == :skipped

  robot.drive(0.4)
  expect robot.sense(1) == :used
  expect is_near(robot.probability(at(0, 0)), 0.9)
  for _ in 0..2 { expect robot.sense(1) == :used }
  expect robot.probabilities().all(probability => is_near(probability, 0.5))

  robot.confine(at(0, 1), at(0, 1))
  expect robot.sense(1) == :skipped
  robot.place(at(0, 0))
  expect robot.sense(1) == :used
}

test "a drive of two steps lets only three readings count, and refused calls let no more" {
  var robot = HeadingLocator(Mat(1, 2, [0, 1]), noise, guesses: 1, drift: 0.0)
  robot.drive(-2.5)
  expect List.filled_by(4, _ => robot.sense(0)) == [:used, :used, :used, :skipped]

  expect robot.drive(F64.infinity()) fails :not_finite
  expect robot.turn(F64.nan()) fails :not_finite
  robot.drive(0.499)
  expect robot.sense(1) == :skipped

  robot.drive(0.001)
  expect robot.sense(1) == :used
  expect is_near(robot.probability(at(0, 0)), 0.9)
}

test "a copy of a locator carries on the count by itself" {
  var original = Locator(Mat(2, 1, [0, 1]), noise)
  for _ in 0..2 { expect original.sense(0) == :used }

  var copied = copy original
  expect List.filled_by(2, _ => copied.sense(0)) == [:used, :skipped]
  expect is_near(copied.probability(at(0, 0)), 27.0 / 28.0)
  expect is_near(original.probability(at(0, 0)), 0.9)

  expect List.filled_by(2, _ => original.sense(1)) == [:used, :skipped]
  expect is_near(original.probability(at(0, 0)), 0.75)
  expect is_near(copied.probability(at(0, 0)), 27.0 / 28.0)
}

test "among other calls, the same readings are skipped as in the plain version" (seed: u16) {
  set_time_limit(120s)
  (width, height) = each((5, 4), (49, 16))  // One is kept in rows, and the other in bands.
  var both = Comparison(width, height, Noise {}, seed), rng = random.new(seed)
  for _ in 0..24 {
    both.apply(match rng.below(12) {
      0 => Call.place(u16(rng.below(100)), u16(rng.below(100)))
      1 => Call.move(i16(rng.below(2)), i16(rng.below(2)))
      2 | 3 => Call.confine(Corners.random(edit rng))
      else => Call.sense(u8(rng.below(256)))
    })

    expect both.broken_rule() is none
  }
}

test "with headings, the same readings are skipped as in the plain version" (seed: u16) {
  set_time_limit(120s)
  var both = HeadingComparison(5, 4, guesses: 3, seed: seed), rng = random.new(seed)
  for _ in 0..40 {
    both.apply(match rng.below(20) {
      0 => HeadingCall.place(u16(rng.below(100)), u16(rng.below(100)), none)
      1..=3 => HeadingCall.drive(i16(rng.between(-600, 600)))
      4 | 5 => HeadingCall.turn(i16(rng.below(3600)))
      6 | 7 => HeadingCall.confine(Corners.random(edit rng))
      else => HeadingCall.sense(u8(rng.below(256)))
    })

    expect both.broken_rule() is none
  }
}
