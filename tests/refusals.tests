// What's refused, and that a refusal changes nothing and says why. A rectangle's refusals are in
// rectangles.tests.

import locator { HeadingError, HeadingLocator, Locator, Mat, OffMat }
import ./helpers { at, blank_mat, expect_report, perfect_robot }

fn message_of<E: Shown>(call: fn() fails E) -> Text? {
  call() catch refusal { return "{refusal}" }
  none
}

test "a refusal is printed as a sentence" {
  mat = Mat(2, 1, [0, 1])
  var robot = Locator(mat), with_headings = HeadingLocator(mat)
  expect message_of(() => robot.place(at(2, -1))) == "the cell at (2, -1) isn't on the mat"
  expect message_of(() => robot.confine(at(1, 0), at(0, 0)))
    == "a rectangle's second corner can't be left of its first, or above it"
  expect message_of(() => robot.confine(at(2, 0), at(3, 0)))
    == "none of the rectangle is on the mat"
  expect message_of(() => with_headings.drive(1001.0))
    == "a drive can't be of more than 1,000 cells"
}

test "there can be from 1 to 360 guesses" {
  expect HeadingLocator(blank_mat(9, 9), guesses: each(-1, 0, 361)) fails :wrong_guess_count
  expect HeadingLocator(blank_mat(9, 9), guesses: each(1, 360)) succeeds
}

test "there's no answer for a cell off the mat, or a guess that there isn't" {
  robot = perfect_robot()
  (cell, guess) = each((at(9, 0), 4), (at(0, -1), -1))
  expect robot.probability(cell) is none and robot.pair_probability(cell, 0) is none
  expect robot.heading(guess) is none and robot.pair_probability(at(0, 0), guess) is none
}

test "calls that are refused change nothing" {
  var robot = perfect_robot()
  robot.place(at(4, 4), heading: 0.0)
  robot.drive(0.6)

  not_finite = each(F64.nan(), F64.infinity(), -F64.infinity())
  expect robot.drive(each(1000.5, -1000.5, 1000.0004, 1e300)) fails :too_far
  expect robot.drive(not_finite) fails :not_finite
  expect robot.turn(not_finite) fails :not_finite
  expect robot.place(at(9, 0)) fails OffMat { .. }
  expect robot.place(at(9, 0), heading: not_finite) fails OffMat { .. }
  expect robot.place(at(0, 0), heading: not_finite) fails HeadingError.not_finite

  robot.drive(0.4)
  expect_report(robot, at(5, 4), heading: 0.0)
}
