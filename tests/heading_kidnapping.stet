// Checks that a toy whose heading is unknown is found, and is found again after it's picked up and
// set down elsewhere. Its argument is how many mats to try.

import random
import ../demo/turning_toy { TurningToy }
import ./trial { Locators, pass_mark, reports_scored, stages, trial_mat }

fn main() -> u8 {
  [mats] = Env.args().filter_map(arg => arg.to_int()) else {
    Log.line("usage: heading_kidnapping MATS")
    return 2
  }

  var status: u8 = 0
  for seed in 1..=mats {
    var rng = random.new(seed)
    mat = trial_mat(edit rng)
    var locators = Locators(mat)
    for stage in stages {
      close = locators.run_trial(TurningToy(mat, random.new(rng.below(1 << 32)))).poses
      Console.print("mat {seed}, {stage}: {close} of the last {reports_scored} reports were close")
      if close < pass_mark { status = 1 }
    }
  }

  status
}
