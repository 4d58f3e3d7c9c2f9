// Times each call of a locator that works out heading, while it follows a toy over a patchwork mat.
// Its arguments are the mat's width and height, the number of guesses, and the number of rounds.

import locator { Cell, HeadingLocator }
import random
import ../demo/toy { patchwork }
import ../demo/turning_toy { TurningToy }

fn main() -> u8 {
  numbers = Env.args().filter_map(arg => arg.to_int())
  [width, height, guesses, rounds] = numbers else {
    Log.line("usage: headings WIDTH HEIGHT GUESSES ROUNDS")
    return 2
  }

  var rng = random.new(1)
  mat = patchwork(width, height, edit rng, patch_size: 4)
  var toy = TurningToy(mat, rng), robot = HeadingLocator(mat, guesses: guesses), close = 0

  var times = [0s; 4]
  for _ in 0..rounds {
    times[0] += time(() => robot.turn(toy.roll()))
    times[1] += time(() => robot.drive(1.0))
    times[2] += time(() => { _ = robot.sense(toy.read_sensor()) })
    times[3] += time(() => { close += Int(toy.is_close_to(robot.likeliest())) })
  }

  for i, name in ["turn", "drive", "sense", "likeliest"] {
    micros = F64(times[i].micros()) / F64(rounds)
    Console.print("{name.pad_end(12)}{micros.to_fixed(1).pad_start(10)} µs")
  }

  Console.print("The report was close after {close} of {rounds} rounds.")

  // A large rectangle takes the longest, unless it has the whole mat.
  confining = time(() => robot.confine(Cell { x: width / 100, y: 0 }, Cell { x: width, y: height }))
  Console.print("confine took {confining.micros()} µs, and left {robot.likeliest()}")
  0
}

fn time<E>(call: fn() fails E) -> Duration fails E {
  start = Clock.monotonic()
  call()
  Clock.monotonic() - start
}
