// Checks the README's advice for a toy with perfect wheels and a perfect sensor, whose cell and
// heading are unknown. Over six mats, nine tenths of the trial's reports have to be close.

import locator { HeadingLocator, Noise }
import random
import ../demo/turning_toy { TurningToy }
import ./trial { Locators, pass_mark, reports_scored, trial_mat }

const advised = Noise { slip: 0.01, misread: 0.0 }
const mats = 6

fn main() -> u8 {
  var close = 0
  for seed in 1..=mats {
    var rng = random.new(seed)
    mat = trial_mat(edit rng)
    var locators = Locators(mat)
    locators.with_headings = HeadingLocator(mat, advised, drift: 0.0)
    close += locators.run_trial(TurningToy(mat, rng), sensor: :perfect).poses
  }

  Console.print("{close} of {mats * reports_scored} reports were close")
  if close >= mats * pass_mark { 0 } else { 1 }
}
