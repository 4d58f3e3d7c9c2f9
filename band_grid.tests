// Checks what the grid believes about its own weights. A wrong belief seldom shows in the
// probabilities straight away, since it's mostly about cells that hardly count.

import random

// The beliefs are worked out in another order than the weights, so they round differently.
const rounding = 2e-6

fn BandGrid.stored(self, y: Int, lane: Lane, at: Size) -> F32 {
  band = @bands.holding(y)
  @bands.stacks_of(band)[at][y - band.top][lane]
}

// Adds up a row a cell at a time. `color` is that of the last reading.
fn BandGrid.plain_row_total(self, mat: Mat, color: Color, y: Int) -> F64 {
  var total = 0.0
  for x in 0..mat.width {
    (lane, at) = @bands.layout.find(x)
    var weight = F64(@stored(y, lane, at))
    if @reading is some(reading) {
      weight = max(weight, F64(reading.floor))
      if mat.color_at(Cell { x, y }) != color { weight *= F64(reading.ratio) }
    }

    total += weight
  }

  total
}

fn BandGrid.expect_bounds_and_total(self, mat: Mat, color: Color) {
  var weights = List.filled(@bands.count, 0.0)
  for y in 0..mat.height {
    weights[@bands.holding(y).slot] += @plain_row_total(mat, color, y)
  }

  for slot, weight in weights { expect weight <= @bounds[slot] * (1.0 + rounding) }
  expect (weights.sum() - @total).abs() <= @total * rounding
  expect @bounds_cover_cells()
}

fn BandGrid.expect_only_faint_cells_under_floor(self) {
  floor = F64(@reading?.floor else @floor()) * (1.0 - rounding)
  for y in 0..@bands.height {
    is_faint_row = y < @faint.top_rows or y >= @bands.height - @faint.bottom_rows
    for at in 0..@bands.layout.length {
      least = if is_faint_row or @faint.start <= at < @faint.end { 0.0 } else { floor }
      for lane in 0..lanes { expect F64(@stored(y, lane, at)) >= least }
    }
  }
}

fn BandGrid.expect_overlaps_to_agree(self) {
  layout = @bands.layout
  for lane in 0..lanes - 1 {
    if layout.starts[lane] + layout.length == layout.starts[lane + 1] { continue }
    for y in 0..@bands.height {
      (spare, weight) = (F64(@stored(y, lane, layout.length - 1)), F64(@stored(y, lane + 1, 0)))
      expect (spare - weight).abs() <= weight * rounding
    }
  }
}

// Follows a robot, so that most bands fade and are left out of the totals. Now and then it jumps,
// is placed, is confined to a rectangle that it may not be in, misreads, or takes no reading or
// two.
fn expect_true_beliefs(width: Size, height: Size, leak: F32, ratio: F32, seed: Int, calls: Size) {
  var rng = random.new(seed)
  mat = Mat(width, height, List.filled_by(width * height, _ => u8(rng.below(6))))
  var grid = BandGrid(mat, leak, ratio), color: Color = 0
  var cell = Cell { x: width / 2, y: height / 2 }
  for _ in 0..calls {
    choice = rng.below(22)
    match choice {
      0 => {
        cell = Cell { x: rng.below(width), y: rng.below(height) }
        grid.concentrate(cell)
      }
      1..=9 => {
        reach = if choice == 1 { 15 } else { 2 }
        (dx, dy) = (rng.below(2 * reach + 1) - reach, rng.below(2 * reach + 1) - reach)
        cell = Cell { x: (cell.x + dx).clamp(0, width - 1), y: (cell.y + dy).clamp(0, height - 1) }
        grid.move(dx, dy)
      }
      20 | 21 => {
        (left, top) = (rng.below(width), rng.below(height))
        (right, bottom) = (left + 1 + rng.below(width - left), top + 1 + rng.below(height - top))
        grid.confine(Rectangle { left, top, right, bottom })
      }
      else => {
        color = mat.colors[if choice == 10 { rng.below(width) } else { cell.y * width + cell.x }]
        grid.reweight(color)
      }
    }

    grid.expect_bounds_and_total(mat, color)
    grid.expect_only_faint_cells_under_floor()
    grid.expect_overlaps_to_agree()
  }
}

type Width = Int where 49 <= it <= 100
type Height = Int where 16 <= it <= 70
type Leak = F32 where 0.0 <= it <= 3.75
type Ratio = F32 where 0.0 <= it <= 1.0

test "bounds cover their bands, and only faint cells are under the floor" (
  width: Width,
  height: Height,
  leak: Leak,
  ratio: Ratio,
  seed: u16,
) {
  set_time_limit(120s)
  expect_true_beliefs(width, height, leak, ratio, seed, calls: 16)
}

test "the same holds on long runs, at the extremes of noise" {
  set_time_limit(120s)
  (leak, ratio) = (each(F32(0), 0.03, 3.75), each(F32(0), 1e-30, 1e-9, 0.02, 1.0))
  expect_true_beliefs(53, 61, leak, ratio, seed: 1, calls: 120)
}

test "settling adds what it raises to the bounds" {
  mat = Mat(49, 40, List.filled(49 * 40, u8(0)))
  var grid = BandGrid(mat, leak: 0.03, ratio: 0.02)
  grid.concentrate(Cell { x: 5, y: 5 })
  grid.settle()
  grid.expect_bounds_and_total(mat, 0)
  grid.expect_only_faint_cells_under_floor()
}
