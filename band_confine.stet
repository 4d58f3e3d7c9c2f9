// Confines a banded grid to a rectangle. It goes a row at a time, so both copies of a cell that's
// in two strips get the same weight.

part of band_grid

// Gives all of the probability to the cells in a rectangle.
pub simd fn BandGrid.confine(edit self, area: Rectangle) {
  require area.fits(@width, @height)

  // The bounds are no help here, since the rectangle may only have bands that the total leaves out.
  var total = 0.0
  for y in area.top..area.bottom {
    @load_line(y)
    total += area.total_in(@line, @scale())
  }

  sharing = Sharing(total, area.cell_count(), whole: usual_total)
  @bounds.fill(0.0)
  for y in 0..@height {
    @load_line(y)
    area.confine(y, edit @line, @scale(), sharing)
    @bands.write_row(y, @line)
    @bounds[@bands.holding(y).slot] += area.total_in(@line, 1.0)
  }

  @reading = none
  @total = usual_total
  @faint = Faint { end: @bands.layout.length }
}

// Puts row y's weights in the scratch line, with the reading applied.
inline fn BandGrid.load_line(edit self, y: Int) {
  require 0 <= y < @height

  (reading, stride) = (@reading else no_reading, @misses.planes.stride)
  misses = @misses.from_row(y)
  @bands.read_row(y, edit @line, (at, weights) => reading.of(weights, misses[at * stride]))
}
