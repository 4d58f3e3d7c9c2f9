// Every probability is from 0 to 1, and they add up to one.

import locator { Cell, Chance, HeadingLocator, Locator, Mat, Noise }
import random
import ./heading_comparison { HeadingComparison }
import ./helpers { blank_mat }

test "drift doesn't take a certain cell over 1" {
  mat = blank_mat(9, 9)
  var robot = HeadingLocator(mat, Noise { slip: 0.0 }, guesses: 2, drift: 0.01)
  cell = Cell { x: 6, y: 4 }
  robot.drive(3.0)
  robot.confine(cell, cell)
  robot.drive(0.5)
  robot.drive(-0.5)

  pose = robot.likeliest()
  expect pose.cell == cell and pose.heading == 0.0
  expect 0.999999 <= pose.probability <= 1.0
  expect robot.probability(cell) == pose.probability
  expect robot.probabilities()[4 * 9 + 6] == pose.probability
}

fn is_chance(probability: F32?) -> Bool { probability is some(p) and 0.0 <= p <= 1.0 }

// Rounding only shows when one cell has nearly everything. So most chances are 0 or tiny, and the
// calls keep putting the robot on one cell.
fn small_chance(edit rng: random.Rng) -> Chance {
  if rng.chance(0.4) { 0.0 } else { rng.float() * F64(0.1).powi(rng.below(12)) }
}

fn random_mat(width: Size, height: Size, edit rng: random.Rng) -> Mat {
  Mat(width, height, List.filled_by(width * height, _ => u8(rng.below(3))))
}

test "every cell and report of a nearly certain robot is from 0 to 1" (seed: u16) {
  set_time_limit(120s)
  (width, height) = each((5, 4), (49, 16))  // One is kept in rows, and the other in bands.
  var rng = random.new(seed)
  noise = Noise { slip: small_chance(edit rng), misread: small_chance(edit rng) }
  var robot = Locator(random_mat(width, height, edit rng), noise)
  for _ in 0..20 {
    cell = Cell { x: rng.below(width), y: rng.below(height) }
    match rng.below(10) {
      0 => robot.place(cell)
      1 => robot.confine(cell, cell)
      2 => robot.move(width, -height)
      3 | 4 => robot.move(rng.between(-1, 1), rng.between(-1, 1))
      else => { _ = robot.sense(u8(rng.below(3))) }
    }

    spot = robot.likeliest()
    expect is_chance(spot.probability) and is_chance(robot.probability(spot.cell))
    expect robot.probabilities().all(probability => is_chance(probability))
  }
}

test "with headings, so is every pair" (seed: u16) {
  set_time_limit(120s)
  var rng = random.new(seed)
  mat = random_mat(rng.between(1, 3), rng.between(1, 3), edit rng)
  noise = Noise { slip: small_chance(edit rng), misread: small_chance(edit rng) }
  var robot = HeadingLocator(mat, noise, rng.between(1, 4), drift: small_chance(edit rng))
  for _ in 0..20 {
    cell = Cell { x: rng.below(mat.width), y: rng.below(mat.height) }
    match rng.below(10) {
      0 => robot.place(cell, heading: 0.0)
      1 => robot.confine(cell, cell)
      2..=6 => robot.drive(F64(rng.between(-4, 4)) / 2.0)
      else => { _ = robot.sense(u8(rng.below(3))) }
    }

    pose = robot.likeliest()
    expect is_chance(pose.probability) and is_chance(robot.probability(pose.cell))
    expect robot.probabilities().all(probability => is_chance(probability))
    for guess in 0..robot.guess_count() {
      expect is_chance(robot.pair_probability(pose.cell, guess))
    }
  }
}

test "rounding doesn't build up over many moves with no reading" {
  var robot = Locator(blank_mat(3, 2), Noise { slip: 0.1 })
  for _ in 0..20_000 { robot.move(0, 0) }
  expect (robot.probabilities().sum(p => F64(p)) - 1.0).abs() <= 1e-6
}

test "the total stays at one over many steps with no reading" {
  var robot = HeadingComparison(3, 2, guesses: 5).robot
  for _ in 0..20 { robot.drive(1000.0) }
  expect (robot.probabilities().sum(p => F64(p)) - 1.0).abs() <= 1e-6
}
