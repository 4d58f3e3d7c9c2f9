// Works out where a toy robot is on a patterned playmat, from its moves and its sensor's readings.

pub module

must not panic

part heading_locator

import ./floats
import ./grid { Factors, Grid }
import ./guesses { Guesses, longest_drive, most_guesses, thousandths_of, thousandths_per_cell }
import ./mat as mats
import ./pair_grid { Drift, PairGrid }
import ./readings { ReadingCount }
import ./rectangle { Rectangle }

pub type Cell = mats.Cell
pub type Color = mats.Color
pub type Mat = mats.Mat
pub type MatError = mats.MatError
pub type Reading = readings.Reading
pub type RectangleError = rectangle.RectangleError

pub type Chance = F64 where 0.0 <= it <= 1.0

// How unreliable the robot is.
pub data Noise {
  // The chance that a move ends one cell left, right, above or below where the wheels say.
  slip: Chance = 0.1,
  // The chance that the sensor ignores the cell beneath it, and picks any of the mat's colors.
  misread: Chance = 0.1,
}

pub type Locator {
  pub readonly mat: Mat,
  pub readonly noise: Noise,
  grid: Grid,
  // It starts again when the robot is placed or moved.
  readings: ReadingCount,
}
  claim @grid.is_for(@mat)

pub data Spot { cell: Cell, probability: F32 }

pub data OffMat { cell: Cell }

OffMat is Shown {
  fn text(self) -> Text { "the cell at ({@cell.x}, {@cell.y}) isn't on the mat" }
}

// The robot starts out equally likely to be on any cell.
pub fn Locator.new(take mat: Mat, noise: Noise = Noise {}) -> Locator {
  claim result.readings.used == 0

  Locator { grid: Grid(mat, factors_of(noise, mat)), mat, noise, readings: ReadingCount() }
}

inline fn factors_of(noise: Noise, mat: Mat) -> Factors {
  miss = noise.misread / F64(mat.color_count())
  Factors {
    keep: F32(1.0 - noise.slip),
    leak: F32(noise.slip / 4.0),
    hit: F32(1.0 - noise.misread + miss),
    miss: F32(miss),
  }
}

// Says that the robot is known to be on this cell, as when it's set down on a starting square.
pub fn Locator.place(edit self, cell: Cell) fails OffMat {
  claim succeeds == (0 <= cell.x < @mat.width and 0 <= cell.y < @mat.height)
  claim if fails { identical(self, old self) }
  claim if succeeds {
    every y in 0..@mat.height {
      every x in 0..@mat.width {
        @probability(Cell { x, y }) == if x == cell.x and y == cell.y { F32(1) } else { F32(0) }
      }
    }
  }

  claim if succeeds { @readings.used == 0 }

  if not @mat.has_cell(cell) { fail OffMat { cell } }
  @grid.concentrate(cell)
  @readings.restart()
}

// Says that the robot is now in the rectangle between these corners, both included. It may hang
// over the mat's edge. The cells inside share all of the probability, in the proportions that they
// had, or equally if they had none.
pub fn Locator.confine(edit self, top_left: Cell, bottom_right: Cell) fails RectangleError {
  claim succeeds == rectangle.are_accepted(@mat, top_left, bottom_right)
  claim if fails { identical(self, old self) }
  claim if succeeds {
    every y in 0..@mat.height {
      every x in 0..@mat.width {
        rectangle.is_between(x, y, top_left, bottom_right) or @probability(Cell { x, y }) == F32(0)
      }
    }
  }

  claim if succeeds {
    area = Rectangle.on(@mat, top_left, bottom_right)
    if area.is_all_of(@mat) {
      identical(self, old self)
    } else {
      @grid.is_confined(old @grid, area)
    }
  }

  claim @readings == old @readings
  claim never allocates

  area = Rectangle.on(@mat, top_left, bottom_right)
  if not area.is_all_of(@mat) { @grid.confine(area) }
}

// Says that the wheels rolled dx cells to the right and dy cells down. Either may be negative. The
// mat has a rim, so a robot that reaches an edge stops there, and slides along it. Every move
// lets three more readings count, so only report one once there's a whole cell to report.
pub fn Locator.move(edit self, dx: Int, dy: Int) {
  claim if -@mat.width < dx < @mat.width and -@mat.height < dy < @mat.height {
    @grid.is_moved(old @grid, dx, dy)
  }

  claim @readings.used == 0
  claim never allocates

  // Once every cell has reached the rim, rolling farther changes nothing.
  across = dx.clamp(1 - @mat.width, @mat.width - 1)
  down = dy.clamp(1 - @mat.height, @mat.height - 1)
  @grid.move(across, down)
  @readings.restart()
}

// Reweights each cell by how likely the sensor is to report this color there. A color that the mat
// doesn't have says nothing about where the robot is, so it changes nothing. Of the others, only
// the first three count after the locator is made, placed or moved, and the rest are skipped.
pub fn Locator.sense(edit self, color: Color) -> Reading {
  claim (result == :fits_nowhere) == (not @mat.colors.has(color))
  claim (result == :used) == (@mat.colors.has(color) and old @readings.used < 3)
  claim if result == :used {
    @readings.used == old @readings.used + 1
  } else {
    identical(self, old self)
  }

  claim if result == :used { @grid.is_reweighted(old @grid, @mat, color) }
  claim never allocates

  reading = @readings.admit(@mat, color)
  if reading == :used { @grid.reweight(@mat, color) }
  reading
}

// Returns the likeliest cell. A tie goes to the top row, and then to the left.
pub fn Locator.likeliest(self) -> Spot {
  claim 0 <= result.cell.x < @mat.width and 0 <= result.cell.y < @mat.height
  claim @probability(result.cell) is some(p) and identical(result.probability, p)
  claim if @mat.width < 49 or @mat.height < 16 or @grid.bounds_cover_cells() {
    every y in 0..@mat.height {
      every x in 0..@mat.width {
        is_earlier = y < result.cell.y or (y == result.cell.y and x < result.cell.x)
        @probability(Cell { x, y }) is some(other)
          and not other > result.probability
          and not (other == result.probability and is_earlier)
      }
    }
  }

  claim never allocates

  cell = @grid.likeliest()
  Spot { cell, probability: @grid.probability(cell) }
}

// Returns the probability that the robot is on this cell, or none if the cell is off the mat.
pub fn Locator.probability(self, cell: Cell) -> F32? {
  claim (result is not none) == (0 <= cell.x < @mat.width and 0 <= cell.y < @mat.height)
  claim if result is some(probability) { not probability < 0.0 }

  if @mat.has_cell(cell) { @grid.probability(cell) } else { none }
}

// Returns a copy of every cell's probability, in the same order as the mat's colors.
pub fn Locator.probabilities(self) -> List<F32> {
  claim result.size == @mat.width * @mat.height
  claim every y in 0..@mat.height {
    every x in 0..@mat.width {
      @probability(Cell { x, y }) is some(p) and identical(result[y * @mat.width + x], p)
    }
  }

  @grid.probabilities()
}
