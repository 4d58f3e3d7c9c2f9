// What a sweep should do, a cell at a time.

part of sweep

// What a sweep is given.
pub spec data Pass {
  layout: Strips,
  band: List<Stack>,
  carried: List<[Vector; 2]>,
  misses: List<Mask>,
  stride: Size,
  prior: Prior,
  leak: F32,
  dx: Int,
  is_downward: Bool,
}

pub spec fn Pass.sizes_fit(self) -> Bool {
  length = @layout.length
  @band.size == length
    and @carried.size == length + 2
    and 2 - length <= @dx <= length - 2
    and @misses.size >= (length - 1) * @stride + band_height
}

// The band's row that's swept after j others.
pub spec fn Pass.row(self, j: Int) -> Int {
  if @is_downward { j } else { band_height - 1 - j }
}

pub spec fn Pass.priors(self, j: Int, at: Int) -> Vector {
  opaque

  require @sizes_fit(), 0 <= j < band_height, 0 <= at < @layout.length

  @prior.of(@band[at][@row(j)], @misses[at * @stride + @row(j)])
}

// What the shift brings to a place. Rows 0 and 1 were carried over, and the band's come after them.
pub spec fn Pass.shifted(self, i: Int, lane: Lane, at: Int) -> F32 {
  require @sizes_fit(), 0 <= i < band_height + 2, -1 <= at <= @layout.length

  if i < 2 {
    return @carried[if @dx <= 0 { at + 1 } else { @layout.length - at }][i][lane]
  }

  (strip, place) = @layout.find_near(lane, at - @dx) else return 0.0
  @priors(i - 2, place)[strip]
}

// This leaves out the cells that get a share of what piles up at the rim.
pub spec fn Pass.is_swept(self, stack: Stack, at: Int) -> Bool {
  require @sizes_fit(), 0 <= at < @layout.length

  every j in 0..band_height {
    every lane in 0..lanes {
      beside = both(@shifted(j + 1, lane, at - 1), @shifted(j + 1, lane, at + 1))
      neighbors = beside + both(@shifted(j, lane, at), @shifted(j + 2, lane, at))
      @layout.is_at_rim(lane, at - 1)
        or @layout.is_at_rim(lane, at + 1)
        or identical(stack[@row(j)][lane], neighbors.mul_add(@leak, @shifted(j + 1, lane, at)))
    }
  }
}

// Whether the band has been swept, and its last two rows are ready for the next one.
pub spec fn Pass.is_done(self, band: [Stack], carried: [[Vector; 2]]) -> Bool {
  length = @layout.length
  @sizes_fit()
    and band.size == length
    and carried.size == length + 2
    and (every at in 0..length { @is_swept(band[at], at) })
    and every at in -1..length + 1 {
      every i in 0..2 {
        every lane in 0..lanes {
          weight = carried[if @dx <= 0 { at + 1 } else { length - at }][i][lane]
          @layout.is_at_rim(lane, at) or identical(weight, @shifted(band_height + i, lane, at))
        }
      }
    }
}
