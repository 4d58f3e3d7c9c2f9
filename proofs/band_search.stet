// What each stage of the search for the likeliest cell has found, and why it follows.

part of band_grid

// Whether each lane has the greatest weight in the first `end` places of its strip of row y.
spec fn BandGrid.are_heaviest(self, peaks: Vector, y: Int, end: Int) -> Bool {
  require end <= @bands.layout.length

  if 0 <= y < @height {
    every lane in 0..lanes { @is_heaviest(peaks[lane], y, lane, end) }
  }
}

spec fn BandGrid.is_heaviest(self, peak: F32, y: Int, lane: Lane, end: Int) -> Bool {
  require 0 <= y < @height, end <= @bands.layout.length

  peak >= 0.0
    and (every at in 0..end {
      @bands.layout.is_spare(lane, at) or not @weight(y, lane, at) > peak
    })
    and (peak == 0.0 or any at in 0..end {
      not @bands.layout.is_spare(lane, at) and @weight(y, lane, at) == peak
    })
}

// Whether this is the highest probability in a strip. If it's a NaN, as it would be after an
// overflow, then the strip has nothing over 0.
spec fn BandGrid.is_strip_peak(self, peak: F32, y: Int, lane: Lane) -> Bool {
  require 0 <= y < @height

  layout = @bands.layout
  most = if peak >= 0.0 { peak } else { 0.0 }
  not peak < 0.0
    and (every at in 0..layout.length {
      layout.is_spare(lane, at) or not @scaled(y, lane, at) > most
    })
    and any at in 0..layout.length {
      not layout.is_spare(lane, at)
        and (@scaled(y, lane, at) == peak or @scaled(y, lane, at).is_nan())
    }
}

// Whether the peak's strip is on the mat, and has a cell that's that likely.
spec fn BandGrid.reaches(self, peak: Peak) -> Bool {
  peak.probability >= 0.0 and 0 <= peak.y < @height and any at in 0..@bands.layout.length {
    not @bands.layout.is_spare(peak.lane, at)
      and not @scaled(peak.y, peak.lane, at) < peak.probability
  }
}

// Whether no cell in the rows from `start` up to `end` beats the peak.
spec fn BandGrid.is_unbeaten(self, peak: Peak, start: Int, end: Int) -> Bool {
  every y in max(start, 0)..min(end, @height) {
    every lane in 0..lanes {
      every at in 0..@bands.layout.length {
        is_earlier = y < peak.y or (y == peak.y and lane < peak.lane)
        @bands.layout.is_spare(lane, at)
          or not beats(@scaled(y, lane, at), peak.probability, is_earlier)
      }
    }
  }
}

proof fn BandGrid.one_more_stack(self, peaks: Vector, weights: Vector, y: Int, at: Int) {
  require 0 <= at < @bands.layout.length, @are_heaviest(peaks, y, at)
  require if 0 <= y < @height {
    every lane in 0..lanes {
      identical(
        weights[lane],
        if @bands.layout.is_spare(lane, at) { 0.0 } else { @weight(y, lane, at) },
      )
    }
  }

  claim @are_heaviest(larger(weights, peaks), y, at + 1)
}

proof fn BandGrid.scaling_keeps_peak(self, peak: F32, y: Int, lane: Lane) {
  require 0 <= y < @height, @is_heaviest(peak, y, lane, @bands.layout.length)
  claim @is_strip_peak(peak * @scale(), y, lane)

  prove not @bands.layout.is_spare(lane, 0) and not @weight(y, lane, 0) > peak
  prove every at in 0..@bands.layout.length {
    if not @weight(y, lane, at) > peak {
      not @scaled(y, lane, at) > if peak * @scale() >= 0.0 { peak * @scale() } else { 0.0 }
    }
  } by {
    floats.scaling_keeps_order(@weight(y, lane, at), peak, @scale())
  }
}

proof fn BandGrid.light_band_loses(self, band: Band, probability: F32, best: Peak) {
  require @bands.has(band), best.probability >= probability >= 0.0
  claim if @bounds_cover_cells() and @bounds[band.slot] < least_bound(probability, @total) {
    @is_unbeaten(best, band.top, band.top + band_height)
  }

  @bands.holds_its_rows(band)
  prove every likelier: F32 {
    if likelier >= probability
        and @total > 0.0
        and @bounds[band.slot] < least_bound(probability, @total) {
      @bounds[band.slot] < least_bound(likelier, @total)
    }
  }
}
