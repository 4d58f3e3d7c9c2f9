// Checks the README's advice for a toy with perfect wheels and a perfect sensor, whose cell and
// heading are unknown. Over six mats, nine tenths of the last 300 of 600 reports have to be close.

import locator { HeadingLocator, Noise }
import random
import ../demo/toy { patchwork }
import ../demo/turning_toy { TurningToy }

const advised = Noise { slip: 0.01, misread: 0.0 }

fn main() -> u8 {
  var close = 0
  for seed in 1..=6 {
    var rng = random.new(seed)
    mat = patchwork(128, 128, edit rng, patch_size: 4)
    var robot = HeadingLocator(mat, advised, drift: 0.0), toy = TurningToy(mat, rng)
    for drive in 0..600 {
      robot.turn(toy.roll())
      robot.drive(1.0)
      _ = robot.sense(mat.color_at(toy.cell()) else panic("the toy keeps off the rim"))
      if drive >= 300 and toy.is_close_to(robot.likeliest()) { close += 1 }
    }
  }

  Console.print("{close} of 1800 reports were close")
  if close >= 1620 { 0 } else { 1 }
}
