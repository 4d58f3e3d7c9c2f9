// Checks that both locators follow a toy that reads its sensor many times for each cell it rolls.

import locator { Cell, HeadingLocator, Locator, Mat }
import random
import ../demo/toy { patchwork }
import ../demo/turning_toy { TurningToy }

// The least and the most readings a cell. Each mat gets a rate from each of these ranges.
const rates = [(1, 5), (6, 30), (31, 200)]
const stages: List<Text> = ["set down", "picked up"]

// How many of a run's last 300 reports were within 3 cells, with headings and without, and how many
// of the first kind were within 15 degrees too.
data Tally { near_poses: Int = 0, near_spots: Int = 0, close_poses: Int = 0 }

// In every run, nine tenths of the reports have to be within 3 cells. As many are typically within
// 15 degrees too, but not in every run, even at one reading a cell. So that's asked of the six mats
// together, for each range of rates and each stage.
fn main() -> u8 {
  var status: u8 = 0, close_poses = Map<Text, Int>()
  for seed in 1..=6 {
    var rng = random.new(seed)
    mat = patchwork(128, 128, edit rng, patch_size: 4)
    Console.print("mat {seed}")
    if not follows_straight_run(mat) { status = 1 }
    for (least, most) in rates {
      rate = rng.between(least, most)
      var with_headings = HeadingLocator(mat), without = Locator(mat)
      for stage in stages {
        toy = TurningToy(mat, random.new(rng.below(1 << 32)))
        tally = follow(toy, rate, edit with_headings, edit without)
        Console.print("  {rate} readings a cell, {stage}: {tally}")
        if min(tally.near_poses, tally.near_spots) < 270 { status = 1 }

        group = "{least} to {most} readings a cell, {stage}"
        close_poses.get_or_insert(group, 0) += tally.close_poses
      }
    }
  }

  for group, close in close_poses {
    Console.print("{group}: {close} of 1800 reports were close")
    if close < 1620 { status = 1 }
  }

  status
}

// The toy rolls from (10, 64) to (110, 64), and reads the true color 50 times a cell.
fn follows_straight_run(mat: Mat) -> Bool {
  var with_headings = HeadingLocator(mat), without = Locator(mat)
  with_headings.place(Cell { x: 10, y: 64 }, heading: 0.0)
  without.place(Cell { x: 10, y: 64 })
  for i in 1..=5000 {
    with_headings.drive(0.02)
    if i % 50 == 0 { without.move(1, 0) }

    color = mat.colors[64 * mat.width + 10 + (i + 25) / 50]
    _ = with_headings.sense(color)
    _ = without.sense(color)
  }

  (pose, spot, end) = (with_headings.likeliest(), without.likeliest(), Cell { x: 110, y: 64 })
  Console.print("  a straight run ended with {pose} and {spot}")
  is_near(pose.cell, end) and is_near(spot.cell, end) and not 15.0 < pose.heading < 345.0
}

// The toy turns and misreads for 600 cells. The locators aren't told where it was set down.
fn follow(
  take toy: TurningToy,
  readings_per_cell: Int,
  edit with_headings: HeadingLocator,
  edit without: Locator,
) -> Tally {
  distance = 1.0 / F64(readings_per_cell)
  var reported = toy.cell(), tally = Tally {}
  for cell in 0..600 {
    for _ in 0..readings_per_cell {
      with_headings.turn(toy.roll(distance))
      with_headings.drive(distance)

      (dx, dy) = (whole_cells(toy.x - F64(reported.x)), whole_cells(toy.y - F64(reported.y)))
      if (dx, dy) != (0, 0) { without.move(dx, dy) }
      reported = Cell { x: reported.x + dx, y: reported.y + dy }

      color = toy.read_sensor()
      _ = with_headings.sense(color)
      _ = without.sense(color)
    }

    if cell < 300 { continue }
    pose = with_headings.likeliest()
    tally.near_poses += Int(is_near(pose.cell, toy.cell()))
    tally.near_spots += Int(is_near(without.likeliest().cell, toy.cell()))
    tally.close_poses += Int(toy.is_close_to(pose))
  }

  tally
}

fn whole_cells(travel: F64) -> Int { travel.to_int() else panic("the toy is on the mat") }

fn is_near(a: Cell, b: Cell) -> Bool { (a.x - b.x).abs() <= 3 and (a.y - b.y).abs() <= 3 }
