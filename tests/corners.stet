// Makes up rectangles for the comparisons with the plain versions.

import locator { Cell, Mat }
import random

// Any four numbers stand for a rectangle, on a mat of any size.
pub data Corners { left: u32, top: u32, across: u32, down: u32 }

pub fn Corners.random(edit rng: random.Rng) -> Corners {
  Corners {
    left: u32(rng.below(1 << 32)),
    top: u32(rng.below(1 << 32)),
    across: u32(rng.below(1 << 32)),
    down: u32(rng.below(1 << 32)),
  }
}

// Many hang over an edge, and a few are off the mat or have their corners swapped.
pub fn Corners.on(self, mat: Mat) -> (Cell, Cell) {
  (columns, rows) = (mat.width + 2, mat.height + 2)
  (x, y) = (Int(@left) % columns - 1, Int(@top) % rows - 1)
  (Cell { x, y }, Cell { x: x + Int(@across) % columns - 1, y: y + Int(@down) % rows - 1 })
}

// With chances this close to 0 or 1, a probability can be too small for an F32 to keep its digits.
// That's within a comparison's allowance of 1e-24, until a rectangle of such cells magnifies it. So
// a plain version then starts a rectangle from the package's probabilities, and not from its own.
pub fn may_underflow(chances: [F64]) -> Bool {
  chances.any(chance => 0.0 < min(chance, 1.0 - chance) < 1e-7)
}
