// Times each call on a mat of 256 by 256 cells, beside the plain version.

import locator { Cell, Noise }
import ../tests/comparison { Comparison }
import ../tests/side_by_side { SideBySide }

const calls = 2000

fn main() {
  var both = Comparison(256, 256, Noise {}, seed: 1, precision: :double)
  time("move", i => both.robot.move(i % 5 - 2, i % 3 - 1))
  time("plain move", i => both.plain.move(i % 5 - 2, i % 3 - 1))

  // With no moves between them, all but three readings would be skipped.
  time("move and sense", i => {
    both.robot.move(i % 5 - 2, i % 3 - 1)
    _ = both.robot.sense(u8(i % 4))
  })

  time("plain move and sense", i => {
    both.plain.move(i % 5 - 2, i % 3 - 1)
    _ = both.plain.sense(u8(i % 4))
  })

  var spot = both.robot.likeliest()
  time("likeliest", _ => { spot = both.robot.likeliest() })

  // Using the answers keeps the compiler from dropping the work.
  Console.print("{spot}, and {both.broken_rule() else "the two versions agree"}")

  // A large rectangle takes the longest, unless it has the whole mat.
  time("confine", _ => both.robot.confine(Cell { x: 1, y: 1 }, Cell { x: 254, y: 254 }))
  Console.print("{both.robot.likeliest()}")
}

fn time<E>(name: Str, call: fn(Int) fails E) fails E {
  start = Clock.monotonic()
  for i in 0..calls { call(i) }
  micros = F64((Clock.monotonic() - start).micros()) / F64(calls)
  Console.print("{name.pad_end(20)}{micros.to_fixed(1).pad_start(8)} µs")
}
