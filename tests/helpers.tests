// What the tests of several rules share.

import locator { Cell, HeadingLocator, Mat, Noise }
import ./side_by_side { SideBySide, first_broken }

pub const perfect = Noise { slip: 0.0, misread: 0.0 }

pub fn at(x: Int, y: Int) -> Cell { Cell { x, y } }

pub fn blank_mat(width: Size, height: Size) -> Mat {
  Mat(width, height, List.filled(width * height, u8(0)))
}

pub fn perfect_robot(take mat: Mat = blank_mat(9, 9), guesses: Int = 4) -> HeadingLocator {
  HeadingLocator(mat, perfect, guesses, drift: 0.0)
}

// Whether there's a probability, and it's the expected one within rounding.
pub fn is_near(actual: F32?, expected: F64) -> Bool {
  actual is some(probability) and (F64(probability) - expected).abs() <= 1e-6
}

pub fn are_near(actual: [F32], expected: [F64]) -> Bool {
  actual.size == expected.size
    and every i, probability in actual { is_near(probability, expected[i]) }
}

pub fn expect_report(robot: HeadingLocator, cell: Cell, heading: F64, probability: F64 = 1.0) {
  pose = robot.likeliest()
  expect (pose.cell, pose.heading) == (cell, heading)
  expect is_near(pose.probability, probability)
}

pub fn expect_agreement<C: SideBySide>(take start: C, calls: [C.Call]) {
  expect first_broken(start, calls) is none
}
