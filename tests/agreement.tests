import locator { Noise }
import ./pair { Pair, Step }

type Width = Int where 1 <= it <= 80
type Height = Int where 1 <= it <= 7

fn expect_agreement(take pair: Pair, steps: [Step]) {
  var both = pair
  for step in steps {
    both.apply(step)
    expect both.broken_rule() is none
  }
}

test "any steps keep the rules, and give the plain version's grid" (
  width: Width,
  height: Height,
  noise: Noise,
  seed: u8,
  steps: List<Step>,
) {
  expect_agreement(Pair(width, height, noise, seed), steps)
}

// The vector loops take 32 cells, then 8, then 1, and carry their totals every 1,024.
test "rows of every length that the vector loops treat differently" {
  width = each(1, 2, 7, 8, 9, 31, 32, 33, 40, 63, 64, 65, 1023, 1024, 1025, 2091)
  pair = Pair(width, each(1, 3), Noise {}, seed: width)
  expect_agreement(pair, [:sense(0), :sense(4), :sense(1), :place(5, 1), :sense(2)])
}
