// The trial of whether a toy is found. It's set down where the locators don't know, and rolls 600
// cells. The reports after each of the last 300 are scored.

import locator { Cell, Color, HeadingLocator, Locator, Mat }
import random
import ../demo/toy { patchwork }
import ../demo/turning_toy { TurningToy, are_close }

const cells_rolled = 600
pub const reports_scored = 300

// Nine tenths of those.
pub const pass_mark = 270

// A trial that's run twice on the same locators has the toy picked up and set down elsewhere.
pub const stages: List<Text> = ["set down", "picked up"]

// How many of the scored reports were on a cell that's close to the toy's, with headings and
// without, and how many of the first kind had a heading that's close too.
pub data Tally { pose_cells: Int = 0, spot_cells: Int = 0, poses: Int = 0 }

pub type Sensor = unreliable | perfect

// Both kinds of locator, which are told about the same toy.
pub data Locators { with_headings: HeadingLocator, without: Locator }

pub fn trial_mat(edit rng: random.Rng) -> Mat { patchwork(128, 128, edit rng, patch_size: 4) }

// Both have the default settings.
pub fn Locators.new(mat: Mat) -> Locators {
  Locators { with_headings: HeadingLocator(mat), without: Locator(mat) }
}

pub fn Locators.sense(edit self, color: Color) {
  _ = @with_headings.sense(color)
  _ = @without.sense(color)
}

pub fn Locators.run_trial(
  edit self,
  take toy: TurningToy,
  readings_per_cell: Int = 1,
  sensor: Sensor = :unreliable,
) -> Tally {
  distance = 1.0 / F64(readings_per_cell)
  var reported = toy.cell(), tally = Tally {}
  for cell in 0..cells_rolled {
    for _ in 0..readings_per_cell {
      @with_headings.turn(toy.roll(distance))
      @with_headings.drive(distance)

      (dx, dy) = (whole_cells(toy.x - F64(reported.x)), whole_cells(toy.y - F64(reported.y)))
      if (dx, dy) != (0, 0) { @without.move(dx, dy) }
      reported = Cell { x: reported.x + dx, y: reported.y + dy }

      @sense(match sensor {
        :unreliable => toy.read_sensor()
        :perfect => toy.true_color()
      })
    }

    if cell < cells_rolled - reports_scored { continue }
    pose = @with_headings.likeliest()
    tally.pose_cells += Int(are_close(pose.cell, toy.cell()))
    tally.spot_cells += Int(are_close(@without.likeliest().cell, toy.cell()))
    tally.poses += Int(toy.is_close_to(pose))
  }

  tally
}

fn whole_cells(travel: F64) -> Int { travel.to_int() else panic("the toy is on the mat") }
