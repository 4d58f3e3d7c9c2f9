// The plain version, which works a cell at a time and shares no code with the package.

import locator { Reading }

// In single precision it rounds each result to an F32. A flat stretch of the grid is then rounded
// the same way at every move, which can add up to 1e-5 of a cell's size in under a thousand moves.
// Double precision shows what the answer should be.
pub type Precision = single | double

pub data PlainLocator {
  width: Int,
  height: Int,
  colors: List<u8>,
  slip: F64,
  misread: F64,
  precision: Precision,
  cells: List<F64>,
  readings_here: Int = 0,
}

pub fn PlainLocator.new(
  width: Int,
  height: Int,
  colors: [u8],
  slip: F64,
  misread: F64,
  precision: Precision,
) -> PlainLocator {
  var plain = PlainLocator {
    width,
    height,
    colors,
    slip,
    misread,
    precision,
    cells: List.filled(colors.size, 1.0),
  }

  plain.normalize()
  plain
}

pub fn PlainLocator.place(edit self, x: Int, y: Int) {
  @readings_here = 0
  @cells = List.filled_by(@cells.size, i => if i == y * @width + x { 1.0 } else { 0.0 })
}

// Returns false if the rectangle has none of the mat's cells.
pub fn PlainLocator.confine(edit self, left: Int, top: Int, right: Int, bottom: Int) -> Bool {
  is_inside = List.filled_by(@cells.size, i => {
    left <= i % @width <= right and top <= i / @width <= bottom
  })

  if not is_inside.has(true) { return false }

  var kept = List.filled_by(@cells.size, i => if is_inside[i] { @cells[i] } else { 0.0 })
  if kept.sum() == 0.0 {
    kept = is_inside.map(it => if it { 1.0 } else { 0.0 })
  }

  total = kept.sum()
  @cells = kept.map(probability => @round(probability / total))
  true
}

pub fn PlainLocator.move(edit self, dx: Int, dy: Int) {
  @readings_here = 0
  @rule_nothing_out()

  var arrived = List.filled(@cells.size, 0.0)
  for y in 0..@height {
    for x in 0..@width { arrived[@nearest(x + dx, y + dy)] += @cells[y * @width + x] }
  }

  shifted = arrived.map(probability => @round(probability))
  for y in 0..@height {
    for x in 0..@width {
      beside = @round(shifted[@nearest(x - 1, y)] + shifted[@nearest(x + 1, y)])
      above_and_below = @round(shifted[@nearest(x, y - 1)] + shifted[@nearest(x, y + 1)])
      kept = @times(1.0 - @slip, shifted[y * @width + x])
      @cells[y * @width + x] = @round(kept + @times(@slip / 4.0, beside + above_and_below))
    }
  }

  @normalize()
}

// The rim stops a robot at the nearest cell that's on the mat.
fn PlainLocator.nearest(self, x: Int, y: Int) -> Int {
  y.clamp(0, @height - 1) * @width + x.clamp(0, @width - 1)
}

pub fn PlainLocator.sense(edit self, color: u8) -> Reading {
  if not @colors.has(color) { return :fits_nowhere }

  @readings_here += 1
  if @readings_here > 3 { return :skipped }

  var is_on_mat = [false; 256]
  for each_color in @colors { is_on_mat[each_color] = true }
  by_luck = @misread / F64(is_on_mat.count(it => it))

  @rule_nothing_out()
  for i in 0..@cells.size {
    chance = if @colors[i] == color { 1.0 - @misread + by_luck } else { by_luck }
    @cells[i] = @times(@cells[i], chance)
  }

  @normalize()
  :used
}

fn PlainLocator.rule_nothing_out(edit self) {
  least = @round(1e-20)
  for edit cell in @cells { cell = max(cell, least) }
}

fn PlainLocator.normalize(edit self) {
  var total = 0.0
  for cell in @cells { total += cell }
  for i in 0..@cells.size { @cells[i] = @times(@cells[i], 1.0 / total) }
}

fn PlainLocator.times(self, a: F64, b: F64) -> F64 { @round(@round(a) * @round(b)) }

fn PlainLocator.round(self, number: F64) -> F64 {
  match @precision {
    :single => F64(F32(number))
    :double => number
  }
}
