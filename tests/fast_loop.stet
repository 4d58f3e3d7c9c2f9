// Checks that both locators follow a toy that reads its sensor many times for each cell it rolls.

import locator { Cell, HeadingLocator, Locator, Mat }
import random
import ../demo/toy { patchwork }
import ../demo/turning_toy { TurningToy }

fn main() -> u8 {
  var status: u8 = 0
  for seed in 1..=6 {
    var rng = random.new(seed)
    mat = patchwork(128, 128, edit rng, patch_size: 4)
    Console.print("mat {seed}")
    if not follows_straight_run(mat) { status = 1 }
    for (least, most) in [(1, 5), (6, 30), (31, 200)] {
      if not follows_wandering(mat, rng.between(least, most), edit rng) { status = 1 }
    }
  }

  status
}

// The toy rolls from (10, 64) to (110, 64), and reads the true color 50 times a cell.
fn follows_straight_run(mat: Mat) -> Bool {
  var with_headings = HeadingLocator(mat), without = Locator(mat)
  with_headings.place(Cell { x: 10, y: 64 }, heading: 0.0)
  without.place(Cell { x: 10, y: 64 })
  for i in 1..=5000 {
    with_headings.drive(0.02)
    if i % 50 == 0 { without.move(1, 0) }

    color = mat.colors[64 * mat.width + 10 + (i + 25) / 50]
    _ = with_headings.sense(color)
    _ = without.sense(color)
  }

  (pose, spot, end) = (with_headings.likeliest(), without.likeliest(), Cell { x: 110, y: 64 })
  Console.print("  a straight run ended with {pose} and {spot}")
  is_close(pose.cell, end) and is_close(spot.cell, end) and not 15.0 < pose.heading < 345.0
}

// The toy turns and misreads, and is set down twice without the locators being told. Each time,
// nine tenths of the last 300 of 600 reports have to be close, as for a toy that reads once a cell.
fn follows_wandering(mat: Mat, readings_per_cell: Int, edit rng: random.Rng) -> Bool {
  var with_headings = HeadingLocator(mat), without = Locator(mat), is_followed = true
  distance = 1.0 / F64(readings_per_cell)
  for stage in ["set down", "picked up"] {
    var toy = TurningToy(mat, random.new(rng.below(1 << 32)))
    var reported = toy.cell(), close_poses = 0, close_spots = 0
    for cell in 0..600 {
      for _ in 0..readings_per_cell {
        with_headings.turn(toy.roll(distance))
        with_headings.drive(distance)

        (dx, dy) = (whole_cells(toy.x - F64(reported.x)), whole_cells(toy.y - F64(reported.y)))
        if (dx, dy) != (0, 0) { without.move(dx, dy) }
        reported = Cell { x: reported.x + dx, y: reported.y + dy }

        color = toy.read_sensor()
        _ = with_headings.sense(color)
        _ = without.sense(color)
      }

      if cell < 300 { continue }
      close_poses += Int(toy.is_close_to(with_headings.likeliest()))
      close_spots += Int(is_close(without.likeliest().cell, toy.cell()))
    }

    counts = "{close_poses} close with headings, and {close_spots} without"
    Console.print("  {readings_per_cell} readings a cell, {stage}: {counts}")
    if min(close_poses, close_spots) < 270 { is_followed = false }
  }

  is_followed
}

fn whole_cells(travel: F64) -> Int { travel.to_int() else panic("the toy is on the mat") }

fn is_close(a: Cell, b: Cell) -> Bool { (a.x - b.x).abs() <= 3 and (a.y - b.y).abs() <= 3 }
