// What a sweep knows partway along a band. Places are counted from the front here.

part of sweep

spec fn Course.fits(self, layout: Strips, is_leftward: Bool) -> Bool {
  direction = if is_leftward { 1 } else { -1 }
  @direction == direction
    and @first == (if is_leftward { 0 } else { layout.length - 1 })
    and every lane in 0..lanes {
      is_last = not 0 <= lane + direction < lanes
      strips.has(@back_lane, lane) == is_last
        and strips.has(@front_lane, lane) == (not 0 <= lane - direction < lanes)
        and (is_last or are_linked(@from_next, @from_previous, layout, lane, lane + direction))
        and (@has_overlaps or not strips.has(layout.overlaps, lane))
    }
}

spec fn are_linked(
  from_next: [u32; lanes],
  from_previous: [u32; lanes],
  layout: Strips,
  lane: Lane,
  next: Lane,
) -> Bool {
  skip = if strips.has(layout.overlaps, min(lane, next)) { lanes } else { 0 }
  from_next[lane] == next + skip and from_previous[next] == lane + skip
}

// Whether the job is the one that its pass describes.
spec fn Job.fits_pass(self) -> Bool {
  @pass.sizes_fit()
    and @course.fits(@pass.layout, @pass.dx <= 0)
    and @distance == @pass.dx.abs()
    and @misses == @pass.misses
    and @stride == @pass.stride
    and identical(@prior, @pass.prior)
    and identical(@leak, @pass.leak)
    and @pass.is_downward == (first_row == 0)
}

// Whether these are the priors of the first few stacks.
spec fn Job.has_front(self, front: [Stack]) -> Bool {
  front.size == @distance + 2 and every n in 0..@distance + 1 + Int(@course.has_overlaps) {
    @pass.has_priors(front[n], n, band_height)
  }
}

// The stack that's n places from the front.
spec fn Pass.place(self, n: Int) -> Int {
  if @dx <= 0 { n } else { @layout.length - 1 - n }
}

// Whether the first few rows of the stack are the priors at n places from the front.
spec fn Pass.has_priors(self, stack: Stack, n: Int, rows: Int) -> Bool {
  @sizes_fit()
    and 0 <= n < @layout.length
    and rows <= band_height
    and every j in 0..rows { identical(stack[j], @priors(j, @place(n))) }
}

// Whether these rows of the column are the shifted ones at n places from the front.
spec fn Pass.has_rows(self, column: Column, n: Int, start: Int, end: Int) -> Bool {
  0 <= start and end <= band_height + 2 and every i in start..end { @is_row(column[i], i, n) }
}

spec fn Pass.is_row(self, weights: Vector, i: Int, n: Int) -> Bool {
  require 0 <= i < band_height + 2

  @sizes_fit() and -1 <= n <= @layout.length and every lane in 0..lanes {
    @layout.is_at_rim(lane, @place(n)) or identical(weights[lane], @shifted(i, lane, @place(n)))
  }
}

// Whether the first n stacks have been swept, and the sweep is ready for the next.
spec fn Pass.has_reached(
  self,
  n: Int,
  band: [Stack],
  carried: [[Vector; 2]],
  columns: Columns,
) -> Bool {
  length = @layout.length
  @sizes_fit()
    and 0 <= n <= length
    and band.size == length
    and carried.size == length + 2
    and @has_rows(columns.behind, n - 1, 1, band_height + 1)
    and @has_rows(columns.here, n, 0, band_height + 2)
    and (every at in 0..length {
      if @place(at) < n { @is_swept(band[at], at) } else { identical(band[at], @band[at]) }
    })
    and every slot in 0..length + 2 {
      if slot < n + 2 {
        every i in 0..2 { @is_row(carried[slot][i], band_height + i, slot - 1) }
      } else {
        identical(carried[slot], @carried[slot])
      }
    }
}

proof fn Pass.comes_from_own_strip(self, j: Int, n: Int) {
  require @sizes_fit(), 0 <= j < band_height, -1 <= n, 0 <= n + @dx.abs() < @layout.length
  claim @is_row(@priors(j, @place(n + @dx.abs())), j + 2, n)
}

proof fn Pass.columns_make_stack(
  self,
  stack: Stack,
  n: Int,
  behind: Column,
  here: Column,
  ahead: Column,
) {
  require @sizes_fit(), 0 <= n < @layout.length, @has_rows(here, n, 0, band_height + 2)
  require @has_rows(behind, n - 1, 1, band_height + 1), @has_rows(ahead, n + 1, 1, band_height + 1)
  require every j in 0..band_height {
    identical(
      stack[@row(j)],
      leaked(behind[j + 1], ahead[j + 1], here[j], here[j + 2], here[j + 1], @leak),
    )
  }

  claim @is_swept(stack, @place(n)) by { cases @dx <= 0 }
}

proof fn Pass.comes_from_previous_strip(self, course: Course, j: Int, edge: Vector) {
  require @sizes_fit(), 0 <= j < band_height, @dx == 0, course.fits(@layout, true)
  claim @is_row(
    choose(
      course.front_lane,
      edge,
      shuffle(@priors(j, @layout.length - 1), @priors(j, @layout.length - 2), course.from_previous),
    ),
    j + 2,
    -1,
  )
}

proof fn Pass.comes_from_next_strip(
  self,
  course: Course,
  near: Stack,
  far: Stack,
  n: Int,
  edge: Column,
) {
  require @sizes_fit(),
    course.fits(@layout, @dx <= 0),
    0 <= n <= @dx.abs(),
    @has_priors(near, n, band_height)
  require if course.has_overlaps { @has_priors(far, n + 1, band_height) }
  require n == @dx.abs() or every weights in edge { identical(weights, zero) }
  claim every j in 0..band_height {
    @is_row(
      choose(course.back_lane, edge[j + 2], shuffle(near[j], far[j], course.from_next)),
      j + 2,
      @layout.length - @dx.abs() + n,
    )
  }
}
