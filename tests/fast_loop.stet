// Checks that both locators follow a toy that reads its sensor many times for each cell it rolls.

import locator { Cell, HeadingLocator, Locator, Mat }
import random
import ../demo/toy { patchwork }

fn main() -> u8 {
  var status: u8 = 0
  for seed in 1..=6 {
    var rng = random.new(seed)
    mat = patchwork(128, 128, edit rng, patch_size: 4)
    Console.print("mat {seed}")
    if not follows_straight_run(mat) { status = 1 }
  }

  status
}

// The toy rolls from (10, 64) to (110, 64), and reads the true color 50 times a cell.
fn follows_straight_run(mat: Mat) -> Bool {
  var with_headings = HeadingLocator(mat), without = Locator(mat)
  with_headings.place(Cell { x: 10, y: 64 }, heading: 0.0)
  without.place(Cell { x: 10, y: 64 })
  for i in 1..=5000 {
    with_headings.drive(0.02)
    if i % 50 == 0 { without.move(1, 0) }

    color = mat.colors[64 * mat.width + 10 + (i + 25) / 50]
    _ = with_headings.sense(color)
    _ = without.sense(color)
  }

  (pose, spot, end) = (with_headings.likeliest(), without.likeliest(), Cell { x: 110, y: 64 })
  Console.print("  a straight run ended with {pose} and {spot}")
  is_close(pose.cell, end) and is_close(spot.cell, end) and not 15.0 < pose.heading < 345.0
}

fn is_close(a: Cell, b: Cell) -> Bool { (a.x - b.x).abs() <= 3 and (a.y - b.y).abs() <= 3 }
