// Times a robot that's followed over a patchwork mat. Each round is a move, a reading and a call
// for the likeliest spot. Its arguments are the mat's width and height, and the number of rounds.

import locator { Locator, Noise }
import random
import ../demo/toy { Toy, patchwork }

fn main() -> u8 {
  numbers = Env.args().filter_map(arg => arg.to_int())
  [width, height, rounds] = numbers else {
    Log.line("usage: follow WIDTH HEIGHT ROUNDS")
    return 2
  }

  var rng = random.new(1)
  mat = patchwork(width, height, edit rng)
  var toy = Toy(mat, Noise {}, rng), robot = Locator(mat), exact = 0, predicted = 0.0

  start = Clock.monotonic()
  for _ in 0..rounds {
    (dx, dy) = toy.roll()
    robot.move(dx, dy)
    _ = robot.sense(toy.read_sensor())
    spot = robot.likeliest()

    if spot.cell == toy.cell { exact += 1 }
    predicted += F64(spot.probability)
  }

  micros = F64((Clock.monotonic() - start).micros()) / F64(rounds)
  Console.print(
    "{micros.to_fixed(2)} µs a round, right {exact} times of {predicted.to_fixed(1)} predicted"
  )
  0
}
