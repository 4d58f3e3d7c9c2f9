// The plain version, which works a cell at a time and shares no code with the package.

pub data PlainLocator { width: Int, height: Int, colors: List<u8>, misread: F64, cells: List<F32> }

pub fn PlainLocator.new(width: Int, height: Int, colors: [u8], misread: F64) -> PlainLocator {
  var plain = PlainLocator {
    width,
    height,
    colors,
    misread,
    cells: List.filled(colors.size, F32(1)),
  }

  plain.normalize()
  plain
}

pub fn PlainLocator.place(edit self, x: Int, y: Int) {
  @cells = List.filled_by(@cells.size, i => if i == y * @width + x { F32(1) } else { F32(0) })
}

pub fn PlainLocator.sense(edit self, color: u8) {
  if not @colors.has(color) { return }

  var is_on_mat = [false; 256]
  for each_color in @colors { is_on_mat[each_color] = true }
  by_luck = @misread / F64(is_on_mat.count(it => it))

  @rule_nothing_out()
  for i in 0..@cells.size {
    @cells[i] *= F32(if @colors[i] == color { 1.0 - @misread + by_luck } else { by_luck })
  }

  @normalize()
}

fn PlainLocator.rule_nothing_out(edit self) {
  for edit cell in @cells { cell = max(cell, 1e-20) }
}

fn PlainLocator.normalize(edit self) {
  var total = 0.0
  for cell in @cells { total += F64(cell) }
  for edit cell in @cells { cell *= F32(1.0 / total) }
}
