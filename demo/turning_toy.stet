// A toy that knows how far it rolls and turns, but not which way it faces. It can be anywhere
// within a cell, and keeps off the rim.

import locator { Cell, Color, Mat, Pose }
import random
import ./toy { color_count }

const chance_of_turning = 0.05
const chance_of_misreading = 0.1

// It turns back when it's this many cells from the rim.
const clearance = 4.0

pub type TurningToy {
  mat: Mat,
  rng: random.Rng,
  pub readonly x: F64,
  pub readonly y: F64,
  pub readonly heading: F64,
}

// Sets the toy down on a random cell, facing any way.
pub fn TurningToy.new(take mat: Mat, take rng: random.Rng) -> TurningToy {
  require min(mat.width, mat.height) >= 16

  x = (clearance + rng.float() * (F64(mat.width - 1) - 2.0 * clearance)).round()
  y = (clearance + rng.float() * (F64(mat.height - 1) - 2.0 * clearance)).round()
  heading = 360.0 * rng.float()
  TurningToy { mat, rng, x, y, heading }
}

pub fn TurningToy.cell(self) -> Cell { Cell { x: nearest(@x), y: nearest(@y) } }

fn nearest(position: F64) -> Int {
  position.round().to_int() else panic("the toy is on the mat")
}

// Turns now and then, and drives this many cells. Returns the angle that it turned by.
pub fn TurningToy.roll(edit self, distance: F64 = 1.0) -> F64 {
  var degrees = if @rng.chance(chance_of_turning * distance) { @any_angle() } else { 0.0 }
  while not @is_clear(@ahead(degrees, distance)) { degrees = @any_angle() }

  (@x, @y) = @ahead(degrees, distance)
  @heading = (@heading + degrees).floor_mod(360.0)
  degrees
}

fn TurningToy.any_angle(edit self) -> F64 { 360.0 * @rng.float() - 180.0 }

fn TurningToy.ahead(self, degrees: F64, distance: F64) -> (F64, F64) {
  radians = (@heading + degrees).to_radians()
  (@x + distance * radians.cos(), @y + distance * radians.sin())
}

fn TurningToy.is_clear(self, position: (F64, F64)) -> Bool {
  clearance <= position.0 <= F64(@mat.width - 1) - clearance
    and clearance <= position.1 <= F64(@mat.height - 1) - clearance
}

pub fn TurningToy.read_sensor(edit self) -> Color {
  if @rng.chance(chance_of_misreading) { return u8(@rng.below(color_count)) }
  @true_color()
}

pub fn TurningToy.true_color(self) -> Color {
  @mat.color_at(@cell()) else panic("the toy keeps off the rim")
}

// Whether two cells are within 3 of each other on each axis.
pub fn are_close(a: Cell, b: Cell) -> Bool { (a.x - b.x).abs() <= 3 and (a.y - b.y).abs() <= 3 }

// Whether a report is close to the toy's cell, and within 15 degrees of its heading.
pub fn TurningToy.is_close_to(self, pose: Pose) -> Bool {
  angle = (pose.heading - @heading + 180.0).floor_mod(360.0) - 180.0
  are_close(pose.cell, @cell()) and angle.abs() <= 15.0
}
