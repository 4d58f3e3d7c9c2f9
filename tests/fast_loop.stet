// Checks that both locators follow a toy that reads its sensor many times for each cell it rolls.

import locator { Cell, Mat }
import random
import ../demo/turning_toy { TurningToy, are_close }
import ./trial { Locators, pass_mark, reports_scored, stages, trial_mat }

// The least and the most readings a cell. Each mat gets a rate from each of these ranges.
const rates = [(1, 5), (6, 30), (31, 200)]
const mats = 6

// In every run, nine tenths of the reports have to be within 3 cells. As many are typically within
// 15 degrees too, but not in every run, even at one reading a cell. So that's asked of the six mats
// together, for each range of rates and each stage.
fn main() -> u8 {
  var status: u8 = 0, close_poses = Map<Text, Int>()
  for seed in 1..=mats {
    var rng = random.new(seed)
    mat = trial_mat(edit rng)
    Console.print("mat {seed}")
    if not follows_straight_run(mat) { status = 1 }
    for (least, most) in rates {
      rate = rng.between(least, most)
      var locators = Locators(mat)
      for stage in stages {
        toy = TurningToy(mat, random.new(rng.below(1 << 32)))
        tally = locators.run_trial(toy, readings_per_cell: rate)
        Console.print("  {rate} readings a cell, {stage}: {tally}")
        if min(tally.pose_cells, tally.spot_cells) < pass_mark { status = 1 }

        group = "{least} to {most} readings a cell, {stage}"
        close_poses.get_or_insert(group, 0) += tally.poses
      }
    }
  }

  for group, close in close_poses {
    Console.print("{group}: {close} of {mats * reports_scored} reports were close")
    if close < mats * pass_mark { status = 1 }
  }

  status
}

// The toy rolls from (10, 64) to (110, 64), and reads the true color 50 times a cell.
fn follows_straight_run(mat: Mat) -> Bool {
  var locators = Locators(mat)
  locators.with_headings.place(Cell { x: 10, y: 64 }, heading: 0.0)
  locators.without.place(Cell { x: 10, y: 64 })
  for i in 1..=5000 {
    locators.with_headings.drive(0.02)
    if i % 50 == 0 { locators.without.move(1, 0) }
    locators.sense(mat.colors[64 * mat.width + 10 + (i + 25) / 50])
  }

  (pose, spot) = (locators.with_headings.likeliest(), locators.without.likeliest())
  end = Cell { x: 110, y: 64 }
  Console.print("  a straight run ended with {pose} and {spot}")
  are_close(pose.cell, end) and are_close(spot.cell, end) and not 15.0 < pose.heading < 345.0
}
