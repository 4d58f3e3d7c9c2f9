// Confines a banded grid to a rectangle. It goes a row at a time, so both copies of a cell that's
// in two strips get the same weight.

part of band_grid

// Whether each cell's weight is what a rectangle should make of the probability that it had before.
pub spec fn BandGrid.is_confined(
  self,
  before: BandGrid,
  area: Rectangle,
  sharing: Sharing,
) -> Bool {
  @reading is none
    and identical(@total, usual_total)
    and before.has_shares(@bands, area, sharing, @height)
}

// The same for the rows above `end`.
spec fn BandGrid.has_shares(
  self,
  after: Bands,
  area: Rectangle,
  sharing: Sharing,
  end: Int,
) -> Bool {
  require end <= @height

  after.layout == @bands.layout and after.height == @height and every y in 0..end {
    every x in 0..@width {
      (lane, at) = @bands.layout.find(x)
      identical(after.vector(y, at)[lane], area.weight(x, y, @scaled(y, lane, at), sharing))
    }
  }
}

// Gives all of the probability to the cells in a rectangle.
pub simd fn BandGrid.confine(edit self, area: Rectangle) {
  require area.fits(@width, @height)
  claim any sharing: Sharing { @is_confined(old self, area, sharing) }
  claim every y in 0..@height {
    every x in 0..@width { area.has(x, y) or @probability(Cell { x, y }) == 0.0 }
  }

  // The bounds are no help here, since the rectangle may only have bands that the total leaves out.
  var total = 0.0
  for y in area.top..area.bottom {
    @load_line(y)
    total += area.total_in(@line, @scale())
  }

  sharing = Sharing(total, area.cell_count(), whole: usual_total)
  @bounds.fill(0.0)
  for y in 0..@height {
    invariant (old self).has_shares(@bands, area, sharing, y)
    invariant every below in y..@height {
      every at in 0..@bands.layout.length {
        identical(@bands.vector(below, at), (old self).bands.vector(below, at))
      }
    }

    @load_line(y)
    area.confine(y, edit @line, @scale(), sharing)
    @bands.write_row(y, @line)
    @bounds[@bands.holding(y).slot] += area.total_in(@line, 1.0)
  }

  @reading = none
  @total = usual_total
  @faint = Faint { end: @bands.layout.length }

  prove F32(0) * @scale() == 0.0
  prove every y in 0..@height {
    every x in 0..@width {
      (lane, at) = @bands.layout.find(x)
      area.has(x, y) or identical(@weight(y, lane, at), 0.0)
    }
  }
}

// Puts row y's weights in the scratch line, with the reading applied.
inline fn BandGrid.load_line(edit self, y: Int) {
  require 0 <= y < @height
  claim every x in 0..@width {
    (lane, at) = @bands.layout.find(x)
    identical(@line[x], @weight(y, lane, at))
  }

  (reading, stride) = (@reading else no_reading, @misses.planes.stride)
  misses = @misses.from_row(y)
  @bands.read_row(y, edit @line, (at, weights) => reading.of(weights, misses[at * stride]))
}
