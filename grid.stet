// A probability for each cell of a mat, and the calls that change it.

import ./band_grid { BandGrid }
import ./mat { Cell, Color, Mat }
import ./rectangle { Rectangle, Sharing }
import ./row_grid { RowGrid }
import ./floats { Factor, beats }

// In a move, a cell keeps the share `keep` and gives `leak` to each of its four neighbors. A
// reading multiplies it by `hit` if it has that color, or else by `miss`.
pub data Factors { keep: Factor, leak: Factor, hit: Factor, miss: Factor }

pub type Grid {
  pub readonly width: Size,
  pub readonly height: Size,
  factors: Factors,
  cells: Cells,
} where width > 0 and height > 0
  claim match @cells {
    :rows(grid) => grid.layer.width == @width and grid.layer.height == @height
    :bands(grid) =>
      grid.width == @width and grid.height == @height and @width > 48 and @height >= 16
  }

type Cells = rows(RowGrid) | bands(BandGrid)

// Bands are several times faster, but on a small or thin mat they'd be mostly padding. From this
// width a strip has four cells, which lets a sweep shift by two, and this height fills two bands.
const least_banded_width = 49
const least_banded_height = 16

// Bands measure the leak against what a cell keeps, so it has to keep something. At this slip a
// move multiplies the total of their weights by 16, which they have room for.
const greatest_banded_slip: F32 = 15.0 / 16.0

fn suits_bands(mat: Mat, factors: Factors) -> Bool {
  mat.width >= least_banded_width
    and mat.height >= least_banded_height
    and factors.keep >= 1.0 - greatest_banded_slip
}

pub spec fn Grid.is_for(self, mat: Mat) -> Bool {
  @width == mat.width and @height == mat.height and if @cells is :bands(grid) { grid.is_for(mat) }
}

// Every cell starts out equally likely.
pub fn Grid.new(mat: Mat, factors: Factors) -> Grid {
  proved require factors.hit > 0.0
  claim result.is_for(mat)

  cells: Cells = if suits_bands(mat, factors) {
    :bands(BandGrid(mat, leak: factors.leak / factors.keep, ratio: factors.miss / factors.hit))
  } else {
    :rows(RowGrid(mat.width, mat.height))
  }

  Grid { width: mat.width, height: mat.height, factors, cells }
}

pub fn Grid.probability(self, cell: Cell) -> F32 {
  require 0 <= cell.x < @width, 0 <= cell.y < @height
  claim not result < 0.0

  match @cells {
    :rows(grid) => grid.probability(cell.y * @width + cell.x)
    :bands(grid) => grid.probability(cell)
  }
}

pub fn Grid.probabilities(self) -> List<F32> {
  claim result.size == @width * @height
  claim every y in 0..@height {
    every x in 0..@width {
      identical(result[y * @width + x], @probability(Cell { x, y }))
    }
  }

  match @cells {
    :rows(grid) => grid.probabilities()
    :bands(grid) => grid.probabilities()
  }
}

// What the search for the likeliest cell takes on trust. Only bands have bounds.
pub spec fn Grid.bounds_cover_cells(self) -> Bool {
  if @cells is :bands(grid) { grid.bounds_cover_cells() }
}

// Returns the first cell that has the highest probability.
pub fn Grid.likeliest(self) -> Cell {
  claim 0 <= result.x < @width and 0 <= result.y < @height
  claim if @bounds_cover_cells() {
    every y in 0..@height {
      every x in 0..@width {
        is_earlier = y < result.y or (y == result.y and x < result.x)
        not beats(@probability(Cell { x, y }), @probability(result), is_earlier)
      }
    }
  }

  match @cells {
    :rows(grid) => {
      index = grid.likeliest()
      Cell { x: index % @width, y: index / @width }
    }
    :bands(grid) => grid.likeliest()
  }
}

// Gives all of the probability to one cell.
pub fn Grid.concentrate(edit self, cell: Cell) {
  require 0 <= cell.x < @width, 0 <= cell.y < @height
  claim every y in 0..@height {
    every x in 0..@width {
      @probability(Cell { x, y }) == if x == cell.x and y == cell.y { 1.0 } else { 0.0 }
    }
  }

  match edit @cells {
    :rows(grid) => grid.concentrate(cell.y * @width + cell.x)
    :bands(grid) => grid.concentrate(cell)
  }
}

// Whether each cell's weight is what a rectangle should make of the probability that it had before.
pub spec fn Grid.is_confined(self, before: Grid, area: Rectangle) -> Bool {
  any sharing: Sharing {
    match @cells {
      :rows(grid) => before.cells is :rows(earlier) and grid.is_confined(earlier, area, sharing)
      :bands(grid) => before.cells is :bands(earlier) and grid.is_confined(earlier, area, sharing)
    }
  }
}

// Gives all of the probability to the cells in a rectangle.
pub fn Grid.confine(edit self, area: Rectangle) {
  require area.fits(@width, @height)
  claim @is_confined(old self, area)
  claim every y in 0..@height {
    every x in 0..@width { area.has(x, y) or @probability(Cell { x, y }) == 0.0 }
  }

  match edit @cells {
    :rows(grid) => grid.confine(area)
    :bands(grid) => grid.confine(area)
  }
}

// Whether each cell's weight is what a reading should make of the one that it had before.
pub spec fn Grid.is_reweighted(self, before: Grid, mat: Mat, color: Color) -> Bool {
  Factors { hit, miss, .. } = before.factors
  match @cells {
    :rows(grid) =>
      before.cells is :rows(earlier) and grid.is_reweighted(earlier, mat.colors, color, hit, miss)
    :bands(grid) => before.cells is :bands(earlier) and grid.is_reweighted(earlier, mat, color)
  }
}

// Reweights the grid by a reading.
pub fn Grid.reweight(edit self, mat: Mat, color: Color) {
  proved require @is_for(mat), mat.has_color(color)
  claim @is_for(mat) and @is_reweighted(old self, mat, color)

  Factors { hit, miss, .. } = @factors
  match edit @cells {
    :rows(grid) => grid.reweight(mat.colors, color, hit, miss)
    :bands(grid) => grid.reweight(color)
  }
}

// Whether each cell's weight is what a move should make of those that were there before.
pub spec fn Grid.is_moved(self, before: Grid, dx: Int, dy: Int) -> Bool {
  Factors { keep, leak, .. } = before.factors
  match @cells {
    :rows(grid) => before.cells is :rows(earlier) and grid.is_moved(earlier, dx, dy, keep, leak)
    :bands(grid) => before.cells is :bands(earlier) and grid.is_moved(earlier, dx, dy)
  }
}

// Shifts the grid, and then leaks each cell into its neighbors.
pub fn Grid.move(edit self, dx: Int, dy: Int) {
  require -@width < dx < @width, -@height < dy < @height
  claim @is_moved(old self, dx, dy)

  Factors { keep, leak, .. } = @factors
  match edit @cells {
    :rows(grid) => grid.move(dx, dy, keep, leak)
    :bands(grid) => grid.move(dx, dy)
  }
}
