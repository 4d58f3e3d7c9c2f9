// A made-up mat, and a toy that wanders over it with slipping wheels and an unreliable sensor.

import locator { Cell, Color, Mat, Noise }
import random

pub const color_count = 6
const chance_of_turning = 0.05

// Returns a patchwork of random colors.
pub fn patchwork(width: Size, height: Size, edit rng: random.Rng, patch_size: Size = 2) -> Mat {
  across = width.ceil_div(patch_size)
  patches = List.filled_by(across * height.ceil_div(patch_size), _ => u8(rng.below(color_count)))
  colors = List.filled_by(
    width * height,
    i => patches[i / width / patch_size * across + i % width / patch_size],
  )
  Mat(width, height, colors)
}

pub type Toy {
  mat: Mat,
  noise: Noise,
  rng: random.Rng,
  heading: (Int, Int),
  pub readonly cell: Cell,
}

// Sets the toy down on a random cell.
pub fn Toy.new(take mat: Mat, noise: Noise, take rng: random.Rng) -> Toy {
  cell = Cell { x: rng.below(mat.width), y: rng.below(mat.height) }
  Toy { mat, noise, rng, heading: (1, 0), cell }
}

// Makes one move, and returns how far the wheels say that it went.
pub fn Toy.roll(edit self) -> (Int, Int) {
  if @rng.chance(chance_of_turning) { @heading = (@rng.below(5) - 2, @rng.below(5) - 2) }
  @slide(@heading)
  if @rng.chance(@noise.slip) { @slide([(-1, 0), (1, 0), (0, -1), (0, 1)][@rng.below(4)]) }
  @heading
}

pub fn Toy.read_sensor(edit self) -> Color {
  if @rng.chance(@noise.misread) { return u8(@rng.below(color_count)) }
  @mat.color_at(@cell) else panic("the rim keeps the toy on the mat")
}

fn Toy.slide(edit self, offset: (Int, Int)) {
  @cell.x = (@cell.x + offset.0).clamp(0, @mat.width - 1)
  @cell.y = (@cell.y + offset.1).clamp(0, @mat.height - 1)
}
