// Compares the built package with the plain version, on the demo's size of mat and on far larger
// ones.

import locator { Noise }
import random
import ./calls { Call }
import ./comparison { Comparison }
import ./long_runs { compare, follow, steer }

fn main() {
  wander(256, 256, moves: 3000, reach: 2)
  wander(1000, 750, moves: 150, reach: 2)
  wander(2001, 2001, moves: 3, reach: 1500)
  wander(100_003, 16, moves: 10, reach: 14)
  wander(49, 40_000, moves: 5, reach: 30_000)
  wander(2_000_000, 1, moves: 3, reach: 30_000)
  wander(1, 2_000_000, moves: 3, reach: 30_000)
  circle(256, 256, moves: 2000)
  follow(256, 256, Noise {}, moves: 3000)
  follow(1000, 750, Noise {}, moves: 150)
  follow(100, 90, Noise { misread: 0.0 }, moves: 3000)
  follow(100, 90, Noise { slip: 0.9, misread: 0.5 }, moves: 3000)
  steer(256, 256, guesses: 36, calls: 20)
  steer(67, 45, guesses: 7, calls: 2000)
  steer(40, 30, guesses: 360, calls: 40)
  steer(100_003, 1, guesses: 4, calls: 20)
  steer(1, 100_003, guesses: 4, calls: 20)
}

// The readings are random, so they keep contradicting the grid and bringing unlikely cells to the
// top.
fn wander(width: Int, height: Int, moves: Int, reach: Int) {
  var calls = List<Call>(), rng = random.new(2)
  for _ in 0..moves {
    dx = i16(rng.below(2 * reach + 1) - reach)
    dy = i16(rng.below(2 * reach + 1) - reach)
    calls.extend([:move(dx, dy), :sense(u8(rng.below(5)))])
  }

  compare(Comparison(width, height, Noise {}, seed: 1), calls, "{moves} random moves and readings")
}

// With no readings, nothing is ever forgotten, so rounding errors build up. Those of the plain
// version in single precision reach 3e-5 here.
fn circle(width: Int, height: Int, moves: Int) {
  var calls = List.filled_by(moves, move => Call.move(i16(move % 5 - 2), i16(move % 3 - 1)))
  for reading in 0..moves {
    if reading % 3 == 0 { calls.push(:move(0, 0)) }  // So that no reading is skipped.
    calls.push(:sense(u8(reading % 4)))
  }

  both = Comparison(width, height, Noise {}, seed: 1, precision: :double)
  compare(both, calls, "{moves} moves, and then as many readings")
}
