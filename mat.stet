// The pattern that's printed on a playmat.

// A color is any number that the robot's program gives it.
pub type Color = u8

// Columns count from 0 at the left, and rows from 0 at the top.
pub data Cell { x: Int, y: Int }

// No list can hold more colors than this.
pub const most_cells = 1 << 48

pub type Mat {
  pub readonly width: Size,
  pub readonly height: Size,
  // One color for each cell, a row at a time from the top.
  pub readonly colors: List<Color>,
  palette: Set<Color>,
} where width > 0 and height > 0 and colors.size == width * height
  claim every color: Color { @palette.has(color) == @colors.has(color) }

pub type MatError = no_cells | wrong_color_count

MatError is Shown {
  fn text(self) -> Text {
    match self {
      :no_cells => "a mat needs at least one row and one column"
      :wrong_color_count => "a mat needs exactly one color for each cell"
    }
  }
}

// The colors go a row at a time, from the top left.
pub fn Mat.new(width: Int, height: Int, colors: [Color]) -> Mat fails MatError {
  claim succeeds == (width > 0 and height > 0 and colors.size == width * height)
  claim if succeeds {
    result.width == width and result.height == height and result.colors == colors
  }

  if width <= 0 or height <= 0 { fail :no_cells }
  if width.checked_mul(height) != colors.size { fail :wrong_color_count }
  Mat { width, height, colors, palette: palette_of(colors) }
}

// Only a color's first cell is looked up in the set, which is many times as fast as `Set.of`.
fn palette_of(colors: [Color]) -> Set<Color> {
  claim every color: Color { result.has(color) == colors.has(color) }

  var palette = Set<Color>(), is_known = [false; 256]
  for color in colors {
    invariant every other: Color { not is_known[other] or palette.has(other) }

    if is_known[color] { continue }
    is_known[color] = true
    _ = palette.add(color)
  }

  palette
}

pub fn Mat.has_cell(self, cell: Cell) -> Bool { 0 <= cell.x < @width and 0 <= cell.y < @height }

pub fn Mat.has_color(self, color: Color) -> Bool { @palette.has(color) }

// Returns how many different colors the mat has.
pub fn Mat.color_count(self) -> Size {
  claim result > 0

  prove @palette.has(@colors[0])
  @palette.size
}

// Returns where a cell is in a list that goes a row at a time, or none if it's off the mat.
pub fn Mat.index_of(self, cell: Cell) -> Size? {
  if @has_cell(cell) { cell.y * @width + cell.x } else { none }
}

// Returns none if the cell is off the mat.
pub fn Mat.color_at(self, cell: Cell) -> Color? { @colors[try @index_of(cell)] }
