// Checks that a toy whose heading is unknown is found, and is found again after it's picked up and
// set down elsewhere. Its argument is how many mats to try.

import locator { HeadingLocator }
import random
import ../demo/toy { patchwork }
import ../demo/turning_toy { TurningToy }

fn main() -> u8 {
  [mats] = Env.args().filter_map(arg => arg.to_int()) else {
    Log.line("usage: heading_kidnapping MATS")
    return 2
  }

  var status: u8 = 0
  for seed in 1..=mats {
    var rng = random.new(seed)
    var robot = HeadingLocator(patchwork(128, 128, edit rng, patch_size: 4))
    for stage in ["set down", "picked up"] {
      close = follow(edit robot, TurningToy(robot.mat, random.new(rng.below(1 << 32))))
      Console.print("mat {seed}, {stage}: {close} of the last 300 reports were close")
      if close < 270 { status = 1 }
    }
  }

  status
}

// Returns how many of the last 300 of 600 reports were close.
fn follow(edit robot: HeadingLocator, take toy: TurningToy) -> Int {
  var close = 0
  for drive in 0..600 {
    robot.turn(toy.roll())
    robot.drive(1.0)
    _ = robot.sense(toy.read_sensor())
    if drive >= 300 and toy.is_close_to(robot.likeliest()) { close += 1 }
  }

  close
}
