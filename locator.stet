// Works out where a toy robot is on a patterned playmat, from its moves and its sensor's readings.

pub module

import ./grid { Grid }
import ./mat as mats

pub type Cell = mats.Cell
pub type Color = mats.Color
pub type Mat = mats.Mat
pub type MatError = mats.MatError

pub type Locator { pub readonly mat: Mat, grid: Grid }

pub data OffMat { cell: Cell }

OffMat is Shown {
  fn text(self) -> Text { "the cell at ({@cell.x}, {@cell.y}) isn't on the mat" }
}

// The robot starts out equally likely to be on any cell.
pub fn Locator.new(take mat: Mat) -> Locator { Locator { grid: Grid(mat.width, mat.height), mat } }

// Says that the robot is known to be on this cell, as when it's set down on a starting square.
pub fn Locator.place(edit self, cell: Cell) fails OffMat {
  claim succeeds == (0 <= cell.x < @mat.width and 0 <= cell.y < @mat.height)
  claim if fails { identical(self, old self) }

  @grid.concentrate(@mat.index_of(cell) else fail OffMat { cell })
}

// Returns the probability that the robot is on this cell, or none if the cell is off the mat.
pub fn Locator.probability(self, cell: Cell) -> F32? { @grid.probability(try @mat.index_of(cell)) }

// Returns a copy of every cell's probability, in the same order as the mat's colors.
pub fn Locator.probabilities(self) -> List<F32> { @grid.probabilities() }
