// Compares the built package with the plain version, on the demo's size of mat and on far larger
// ones.

import locator { Noise }
import random
import ../tests/pair { Pair, Step }

type Broken { report: Text }

Broken is Shown {
  fn text(self) -> Text { @report }
}

fn main() {
  wander(256, 256, moves: 3000, reach: 2)
  wander(2001, 2001, moves: 3, reach: 1500)
  wander(2_000_000, 1, moves: 3, reach: 30_000)
  wander(1, 2_000_000, moves: 3, reach: 30_000)
}

// The readings are random, so they keep contradicting the grid and bringing unlikely cells to the
// top.
fn wander(width: Int, height: Int, moves: Int, reach: Int) {
  var pair = Pair(width, height, Noise {}, seed: 1), rng = random.new(2)
  for move in 1..=moves {
    dx = i16(rng.below(2 * reach + 1) - reach)
    dy = i16(rng.below(2 * reach + 1) - reach)
    steps: [Step; 2] = [:move(dx, dy), :sense(u8(rng.below(5)))]
    for step in steps {
      pair.apply(step)
      if pair.broken_rule() is some(rule) {
        fail Broken { report: "{width} by {height}, move {move}: {rule}" }
      }
    }
  }

  Console.print("{width} by {height}: the two agree for {moves} moves")
}
