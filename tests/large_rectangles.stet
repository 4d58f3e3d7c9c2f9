// Compares the built package's rectangles with the plain versions', on large mats and long runs.

import locator { Noise }
import ./long_runs { follow, steer }

fn main() {
  follow(256, 256, Noise {}, moves: 200, has_rectangles: true)
  follow(100, 90, Noise { slip: 0.0, misread: 0.0 }, moves: 1000, has_rectangles: true)
  follow(100, 90, Noise { slip: 0.9, misread: 0.5 }, moves: 1000, has_rectangles: true)
  for (width, height) in [
    (2001, 2001),
    (100_003, 16),
    (49, 40_000),
    (2_000_000, 1),
    (1, 2_000_000),
  ] {
    follow(width, height, Noise {}, moves: 2, has_rectangles: true)
  }

  steer(256, 256, guesses: 36, calls: 4, has_rectangles: true)
  steer(40, 30, guesses: 360, calls: 12, has_rectangles: true)
  steer(67, 45, guesses: 7, calls: 400, has_rectangles: true)
}
