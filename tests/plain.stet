// The plain version, which works a cell at a time and shares no code with the package.

pub data PlainLocator {
  width: Int,
  height: Int,
  colors: List<u8>,
  slip: F64,
  misread: F64,
  cells: List<F32>,
}

pub fn PlainLocator.new(
  width: Int,
  height: Int,
  colors: [u8],
  slip: F64,
  misread: F64,
) -> PlainLocator {
  var plain = PlainLocator {
    width,
    height,
    colors,
    slip,
    misread,
    cells: List.filled(colors.size, F32(1)),
  }

  plain.normalize()
  plain
}

pub fn PlainLocator.place(edit self, x: Int, y: Int) {
  @cells = List.filled_by(@cells.size, i => if i == y * @width + x { F32(1) } else { F32(0) })
}

pub fn PlainLocator.move(edit self, dx: Int, dy: Int) {
  @rule_nothing_out()

  var arrived = List.filled(@cells.size, 0.0)
  for y in 0..@height {
    for x in 0..@width {
      arrived[@nearest(x + dx, y + dy)] += F64(@cells[y * @width + x])
    }
  }

  shifted = arrived.map(probability => F32(probability))
  for y in 0..@height {
    for x in 0..@width {
      beside = shifted[@nearest(x - 1, y)] + shifted[@nearest(x + 1, y)]
      above_and_below = shifted[@nearest(x, y - 1)] + shifted[@nearest(x, y + 1)]
      kept = F32(1.0 - @slip) * shifted[y * @width + x]
      @cells[y * @width + x] = kept + F32(@slip / 4.0) * (beside + above_and_below)
    }
  }

  @normalize()
}

// The rim stops a robot at the nearest cell that's on the mat.
fn PlainLocator.nearest(self, x: Int, y: Int) -> Int {
  y.clamp(0, @height - 1) * @width + x.clamp(0, @width - 1)
}

pub fn PlainLocator.sense(edit self, color: u8) {
  if not @colors.has(color) { return }

  var is_on_mat = [false; 256]
  for each_color in @colors { is_on_mat[each_color] = true }
  by_luck = @misread / F64(is_on_mat.count(it => it))

  @rule_nothing_out()
  for i in 0..@cells.size {
    @cells[i] *= F32(if @colors[i] == color { 1.0 - @misread + by_luck } else { by_luck })
  }

  @normalize()
}

fn PlainLocator.rule_nothing_out(edit self) {
  for edit cell in @cells { cell = max(cell, 1e-20) }
}

fn PlainLocator.normalize(edit self) {
  var total = 0.0
  for cell in @cells { total += F64(cell) }
  for edit cell in @cells { cell *= F32(1.0 / total) }
}
