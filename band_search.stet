// The search for a banded grid's likeliest cell. It finds the best band, then the best strip of a
// row in that, and then the cell.
//
// Each stage looks for what's "not less" than the peak. That's the same as "equal", but it would
// still find a cell on the mat if the grid had a NaN.

part of band_grid

// A band's highest probability, and the first row and strip that have it.
data Peak { probability: F32, y: Int, lane: Lane }

// The least bound that a band can have, if one of its cells has this probability. It leaves room
// for rounding.
inline fn least_bound(probability: F32, total: F64) -> F64 { 0.999 * F64(probability) * total }

// What the search takes on trust, in order to skip bands. Only claims and tests call this.
pub fn BandGrid.bounds_cover_cells(self) -> Bool {
  @total > 0.0 and every y in 0..@height {
    every lane in 0..lanes {
      every at in 0..@bands.layout.length {
        not @bounds[@bands.holding(y).slot] < least_bound(@probability_at(y, lane, at), @total)
      }
    }
  }
}

// Returns the first cell that has the highest probability.
pub simd fn BandGrid.likeliest(self) -> Cell {
  claim 0 <= result.x < @width and 0 <= result.y < @height
  claim if @bounds_cover_cells() {
    every y in 0..@height {
      every x in 0..@width {
        is_earlier = y < result.y or (y == result.y and x < result.x)
        not beats(@probability(Cell { x, y }), @probability(result), is_earlier)
      }
    }
  }

  best = @highest_peak()
  for at in 0..@bands.layout.length {
    invariant every before in 0..at { @scaled(best.y, best.lane, before) < best.probability }

    if not @probability_at(best.y, best.lane, at) < best.probability {
      prove not @bands.layout.is_spare(best.lane, at)
      proof @bands.layout.are_in_order()
      prove @bands.layout.find(@bands.layout.starts[best.lane] + at) == (best.lane, at)
      return Cell { x: @bands.layout.starts[best.lane] + at, y: best.y }
    }
  }

  never
}

inline fn BandGrid.highest_peak(self) -> Peak {
  claim @reaches(result)
  claim if @bounds_cover_cells() { @is_unbeaten(result, 0, @height) }

  var heaviest = @bands.holding(0)
  for band in @bands.covering(0, @height) {
    if @bounds[band.slot] > @bounds[heaviest.slot] { heaviest = band }
  }

  // No cell outweighs its band, so the heaviest band's peak rules out most of the others.
  first = @peak_of(heaviest)
  least = least_bound(first.probability, @total)
  var best = first
  for band in @bands.covering(0, @height) {
    invariant @reaches(best) and best.probability >= first.probability
    invariant best.y < _rest.band.top or best.y == first.y
    invariant @is_unbeaten(best, heaviest.top, heaviest.top + band_height)
    invariant if @bounds_cover_cells() { @is_unbeaten(best, 0, _rest.band.top) }

    if @bounds[band.slot] < least or band.top == heaviest.top {
      proof @light_band_loses(band, first.probability, best)
      continue
    }

    peak = @peak_of(band)
    prove peak.y != best.y
    is_tie_above = peak.probability == best.probability and peak.y < best.y
    if peak.probability > best.probability or is_tie_above { best = peak }
  }

  best
}

inline fn BandGrid.peak_of(self, band: Band) -> Peak {
  require band.slot < @bands.count, -band_height < band.top < @height
  proved require @bands.has(band)
  claim band.top <= result.y < band.top + band_height and @reaches(result)
  claim @is_unbeaten(result, band.top, band.top + band_height)

  (weights, scale) = (@heaviest_cells(band), @scale())
  var peaks: Stack = [zero; band_height]
  for j in 0..band_height {
    invariant every i in 0..j {
      every lane in 0..lanes {
        identical(
          peaks[i][lane],
          if @bands.is_on_mat(band.top + i) { weights[i][lane] * scale } else { -1.0 },
        )
      }
    }

    peaks[j] = if @bands.is_on_mat(band.top + j) {
      times(weights[j], scale)
    } else {
      [F32(-1); lanes]
    }
  }

  prove every j in 0..band_height {
    every lane in 0..lanes {
      if @bands.is_on_mat(band.top + j) { @is_strip_peak(peaks[j][lane], band.top + j, lane) }
    }
  } by {
    @scaling_keeps_peak(weights[j][lane], band.top + j, lane)
  }

  prove not peaks[max(-band.top, 0)][0] < 0.0

  (probability, row, lane) = first_highest(peaks)
  prove every y in max(band.top, 0)..min(band.top + band_height, @height) {
    every k in 0..lanes { @is_strip_peak(peaks[y - band.top][k], y, k) }
  }

  Peak { probability, y: band.top + row, lane }
}

// Returns the greatest weight in each strip of each of the band's rows.
inline fn BandGrid.heaviest_cells(self, band: Band) -> Stack {
  require band.slot < @bands.count, -band_height < band.top < @height
  proved require @bands.has(band)
  claim every j in 0..band_height { @are_heaviest(result[j], band.top + j, @bands.layout.length) }

  (stacks, misses) = (@bands.stacks_of(band), @misses.from_row(band.top))
  last = stacks.size - 1
  var peaks: Stack = [zero; band_height]
  for at in 0..last { @raise_peaks(band, stacks, misses, at, 0, edit peaks) }

  // The last stack has the spare copies, which don't count.
  @raise_peaks(band, stacks, misses, last, @bands.layout.overlaps, edit peaks)
  peaks
}

inline fn BandGrid.raise_peaks(
  self,
  band: Band,
  stacks: [Stack],
  misses: [Mask],
  at: Size,
  spares: Mask,
  edit peaks: Stack,
) {
  proved require @bands.has(band), -band_height < band.top < @height, at < stacks.size
  proved require identical(stacks, @bands.stacks_of(band)), misses == @misses.from_row(band.top)
  proved require every lane in 0..lanes {
    strips.has(spares, lane) == @bands.layout.is_spare(lane, at)
  }

  proved require every j in 0..band_height { @are_heaviest(peaks[j], band.top + j, at) }
  claim every j in 0..band_height { @are_heaviest(peaks[j], band.top + j, at + 1) }

  reading = @reading else no_reading
  masks = misses[at * @misses.planes.stride..][..band_height]
  for j in 0..band_height {
    weights = choose(spares, zero, reading.of(stacks[at][j], masks[j]))
    prove if @bands.is_on_mat(band.top + j) {
      identical(stacks[at][j], @bands.vector(band.top + j, at))
        and masks[j] == @misses.mask(band.top + j, at)
    }

    proof @one_more_stack(peaks[j], weights, band.top + j, at)
    peaks[j] = larger(weights, peaks[j])
  }
}

// Returns the highest number, and the first row and lane that have it.
inline fn first_highest(stack: Stack) -> (F32, Size, Lane) {
  proved require any j in 0..band_height { not stack[j][0] < 0.0 }
  claim result.0 >= 0.0 and result.1 < band_height and not stack[result.1][result.2] < result.0
  claim every j in 0..band_height {
    every k in 0..lanes {
      is_earlier = j < result.1 or (j == result.1 and k < result.2)
      if is_earlier { stack[j][k] < result.0 } else { not stack[j][k] > result.0 }
    }
  }

  var highest = zero
  for j in 0..band_height {
    invariant every k in 0..lanes {
      highest[k] >= 0.0 and every i in 0..j { not stack[i][k] > highest[k] }
    }

    invariant every k in 0..lanes {
      highest[k] == 0.0 or any i in 0..j { stack[i][k] == highest[k] }
    }

    highest = larger(stack[j], highest)
  }

  peak = vectors.peak(highest)
  for j in 0..band_height {
    invariant every i in 0..j {
      every k in 0..lanes { stack[i][k] < peak }
    }

    if vectors.first_not_less(stack[j], peak) is some(lane) { return (peak, j, lane) }
  }

  never
}
