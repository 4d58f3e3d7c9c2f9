import locator { Cell, HeadingError, HeadingLocator, Mat, Noise, OffMat, Pose }

const perfect = Noise { slip: 0.0, misread: 0.0 }

fn at(x: Int, y: Int) -> Cell { Cell { x, y } }

fn blank_mat() -> Mat { Mat(9, 9, List.filled(81, u8(0))) }

fn perfect_robot(take mat: Mat = blank_mat(), guesses: Int = 4) -> HeadingLocator {
  HeadingLocator(mat, perfect, guesses)
}

fn is_near(actual: F32?, expected: F64) -> Bool {
  actual is some(probability) and (F64(probability) - expected).abs() <= 1e-6
}

fn expect_report(robot: HeadingLocator, cell: Cell, heading: F64, probability: F64 = 1.0) {
  pose = robot.likeliest()
  expect (pose.cell, pose.heading) == (cell, heading)
  expect is_near(pose.probability, probability)
}

test "at first there are 36 guesses from 0, and every pair is equally likely" {
  robot = HeadingLocator(Mat(2, 2, [1, 2, 3, 4]))
  expect robot.guess_count() == 36
  for guess in 0..36 {
    expect robot.heading(guess) == F64(10 * guess)
    expect is_near(robot.pair_probability(at(1, 0), guess), 1.0 / 144.0)
  }

  expect robot.probabilities() == List.filled(4, F32(0.25))
  expect robot.likeliest() == Pose { cell: at(0, 0), probability: 0.25, heading: 0.0 }
}

test "there's no answer for a cell off the mat, or a guess that there isn't" {
  robot = perfect_robot()
  (cell, guess) = each((at(9, 0), 4), (at(0, -1), -1))
  expect robot.probability(cell) is none and robot.pair_probability(cell, 0) is none
  expect robot.heading(guess) is none and robot.pair_probability(at(0, 0), guess) is none
}

test "there can be from 1 to 360 guesses" {
  expect HeadingLocator(blank_mat(), guesses: each(-1, 0, 361)) fails :wrong_guess_count
  expect HeadingLocator(blank_mat(), guesses: each(1, 360)) succeeds
}

test "placing with a heading spaces the guesses from it, and makes that pair certain" {
  var robot = perfect_robot()
  robot.turn(7.0)
  robot.place(at(2, 3), heading: -20.0)
  expect robot.likeliest() == Pose { cell: at(2, 3), probability: 1.0, heading: 340.0 }
  expect robot.heading(1) == 70.0
  expect robot.pair_probability(at(2, 3), 0) == 1.0 and robot.pair_probability(at(2, 3), 1) == 0.0
}

test "placing with no heading makes the cell certain, however many guesses share it" {
  for guesses in 1..=360 {
    var robot = perfect_robot(Mat(2, 1, [0, 0]), guesses)
    robot.turn(7.0)
    robot.place(at(1, 0))
    expect robot.likeliest() == Pose { cell: at(1, 0), probability: 1.0, heading: 0.0 }
    expect is_near(robot.pair_probability(at(1, 0), guesses - 1), 1.0 / F64(guesses))
  }
}

test "a tie between headings goes to the smallest, whichever guess has it" {
  var robot = perfect_robot()
  robot.place(at(4, 4))
  robot.turn(200.0)
  expect_report(robot, at(4, 4), heading: 20.0)
}

test "a reading favors the cells of its color, for every guess" {
  var robot = HeadingLocator(Mat(2, 2, [2, 2, 1, 2]), Noise { misread: 0.2 }, guesses: 3)
  expect robot.sense(1) == :used
  expect_report(robot, at(0, 1), heading: 0.0, probability: 0.75)
  expect is_near(robot.pair_probability(at(0, 1), each(0..3)), 0.25)
}

test "a reading raises each pair to the floor, so no heading is ruled out for good" {
  var robot = perfect_robot(Mat(3, 1, [1, 2, 2]))
  robot.place(at(0, 0), heading: 0.0)
  expect robot.sense(2) == :used
  expect is_near(robot.pair_probability(at(each(1, 2), 0), each(0..4)), 0.125)
}

// The search takes 1,024 cells at a time.
test "the likeliest cell is found at either end of a run" {
  var robot = perfect_robot(Mat(50, 50, List.filled(2500, u8(0))))
  index = each(0, 1023, 1024, 2047, 2048, 2499)
  robot.place(at(index % 50, index / 50))
  expect_report(robot, at(index % 50, index / 50), heading: 0.0)
  expect robot.probabilities().find(1.0) == index
}
