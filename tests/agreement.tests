import locator { Noise }
import ./calls { Call }
import ./comparison { Comparison }
import ./helpers { expect_agreement }

type Width = Int where 1 <= it <= 80
type Height = Int where 1 <= it <= 7

test "any calls keep the rules, and give the plain version's grid" (
  width: Width,
  height: Height,
  noise: Noise,
  seed: u8,
  calls: List<Call>,
) {
  expect_agreement(Comparison(width, height, noise, seed), calls)
}

// The vector loops take 32 cells, then 8, then 1, and carry their totals every 1,024.
test "rows of every length that the vector loops treat differently" {
  width = each(1, 2, 7, 8, 9, 31, 32, 33, 40, 63, 64, 65, 1023, 1024, 1025, 2091)
  both = Comparison(width, each(1, 3), Noise {}, seed: width)
  expect_agreement(both, [
    :sense(0),
    :move(1, 0),
    :sense(4),
    :sense(1),
    :move(-2, 1),
    :place(5, 1),
    :sense(2),
  ])
}

test "every move on a small mat, including those that overshoot it" {
  both = Comparison(each(1, 2, 5), each(1, 2, 5), Noise { slip: 0.3 }, seed: 1)
  for dy in -6..=6 {
    for dx in -6..=6 {
      expect_agreement(both, [:sense(0), :sense(1), :move(i16(dx), i16(dy))])
    }
  }
}

test "long moves, whose pile at the rim is added up in vectors" {
  call: Call = :move(each(-1100, -45, 45, 1100), each(-2, 2))
  expect_agreement(Comparison(1200, 4, Noise {}, seed: 2), [:sense(0), call, :sense(1)])
}

test "the extremes of noise" {
  noise = Noise { slip: each(0.0, 1e-30, 1.0), misread: each(0.0, 1e-30, 1.0) }
  calls: List<Call> = [
    :sense(0),
    :sense(1),
    :move(1, 1),
    :place(0, 0),
    :move(0, 0),
    :sense(2),
    :sense(3),
  ]
  expect_agreement(Comparison(41, 4, noise, seed: 3), calls)
}
