// What a move knows partway through. Unless it says otherwise, `self` here is the grid as it was
// when its rows had been shifted down, and no band had been swept.

part of band_grid

spec fn BandGrid.direction(self) -> Int {
  if @is_downward { 1 } else { -1 }
}

// Whether the two have the same reading, floor and so on, whatever their weights are.
spec fn BandGrid.is_like(self, other: BandGrid) -> Bool {
  @height == other.height
    and @bands.layout == other.bands.layout
    and @faint == other.faint
    and @is_downward == other.is_downward
    and identical(@reading, other.reading)
    and identical(@total, other.total)
    and identical(@misses, other.misses)
    and identical(@sweeper.leak, other.sweeper.leak)
    and @sweeper.reach == other.sweeper.reach
}

// Here `self` is the grid before the move, and the rows from `end` on haven't been reached.
spec fn BandGrid.has_ends_settled(self, after: Bands, plan: MovePlan, end: Int) -> Bool {
  after.only_changes_rows(@bands, 0, end) and every y in 0..min(end, @height) {
    every at in 0..@bands.layout.length {
      identical(
        after.vector(y, at),
        if plan.settles(@bands.holding(y).top) { @priors(y, at) } else { @bands.vector(y, at) },
      )
    }
  }
}

spec fn BandGrid.prior_to_sweep(self, plan: MovePlan, y: Int, lane: Lane, at: Int) -> F32 {
  require @can_sweep(plan), 0 <= y < @height, 0 <= at < @bands.layout.length

  (stored, reading) = (@bands.vector(y, at)[lane], @reading else no_reading)
  if plan.settles(@bands.holding(y).top - plan.dy) { return raised(stored, 0.0) }

  weight = if @faint.start <= at < @faint.end { raised(stored, reading.floor) } else { stored }
  is_miss = strips.has(@misses.mask(y - plan.dy, at), lane)
  raised(if is_miss { weight * reading.ratio } else { weight }, @floor())
}

spec fn BandGrid.shifted_across(self, plan: MovePlan, y: Int, lane: Lane, at: Int) -> F32 {
  opaque

  require @can_sweep(plan), 0 <= y < @height, -1 <= at <= @bands.layout.length

  (strip, place) = @bands.layout.find_near(lane, at - plan.dx) else return 0.0
  @prior_to_sweep(plan, y, strip, place)
}

spec fn BandGrid.is_swept(self, weights: Vector, plan: MovePlan, y: Int, at: Int) -> Bool {
  require @can_sweep(plan), 1 <= y < @height - 1, 0 <= at < @bands.layout.length

  every lane in 0..lanes {
    beside = both(@shifted_across(plan, y, lane, at - 1), @shifted_across(plan, y, lane, at + 1))
    neighbors =
      beside + both(@shifted_across(plan, y - 1, lane, at), @shifted_across(plan, y + 1, lane, at))
    @bands.layout.is_at_rim(lane, at - 1)
      or @bands.layout.is_at_rim(lane, at + 1)
      or identical(
        weights[lane],
        neighbors.mul_add(@sweeper.leak, @shifted_across(plan, y, lane, at)),
      )
  }
}

// Whether row y has been swept, and is now kept as row `kept_as`.
spec fn BandGrid.has_swept_row(self, after: Bands, plan: MovePlan, y: Int, kept_as: Int) -> Bool {
  @can_sweep(plan)
    and 1 <= y < @height - 1
    and 0 <= kept_as < after.height
    and after.layout == @bands.layout
    and every at in 0..@bands.layout.length { @is_swept(after.vector(kept_as, at), plan, y, at) }
}

// Whether the bands before the one that starts at row `top` have been swept, and no others.
spec fn BandGrid.has_reached(self, after: Bands, plan: MovePlan, top: Int) -> Bool {
  (start, end) = if @is_downward { (0, top) } else { (top + band_height, @height) }
  after.only_changes_rows(@bands, start, end) and every y in 1..@height - 1 {
    if start <= y + @direction() < end { @has_swept_row(after, plan, y, y + @direction()) }
  }
}

// The row of the mat that's row i of a pass over the band that starts at row `top`.
spec fn BandGrid.row_of_pass(self, top: Int, i: Int) -> Int {
  if @is_downward { top + i - 2 } else { top + band_height + 1 - i }
}

// Whether the two rows before the band that starts at row `top` have been carried over.
spec fn BandGrid.has_carried(self, carried: [[Vector; 2]], plan: MovePlan, top: Int) -> Bool {
  length = @bands.layout.length
  @can_sweep(plan) and carried.size == length + 2 and every at in -1..length + 1 {
    every i in 0..2 {
      every lane in 0..lanes {
        (y, slot) = (@row_of_pass(top, i), if plan.dx <= 0 { at + 1 } else { length - at })
        if 0 <= y < @height and not @bands.layout.is_at_rim(lane, at) {
          identical(carried[slot][i][lane], @shifted_across(plan, y, lane, at))
        }
      }
    }
  }
}

proof fn BandGrid.pass_sweeps_band(
  self,
  plan: MovePlan,
  top: Int,
  pass: Pass,
  stacks: [Stack],
  carried: [[Vector; 2]],
) {
  require pass.is_done(stacks, carried), @has_carried(pass.carried, plan, top)
  require pass.layout == @bands.layout,
    pass.dx == plan.dx,
    pass.is_downward == @is_downward,
    identical(pass.leak, @sweeper.leak)
  require every j in 0..band_height {
    every at in 0..@bands.layout.length {
      every lane in 0..lanes {
        y = top + pass.row(j)
        if 0 <= y < @height {
          identical(pass.priors(j, at)[lane], @prior_to_sweep(plan, y, lane, at))
        }
      }
    }
  }

  claim @has_carried(carried, plan, top + @direction() * band_height)
  claim every y in top..top + band_height {
    every at in 0..@bands.layout.length {
      if 1 <= y - @direction() < @height - 1 {
        @is_swept(stacks[at][y - top], plan, y - @direction(), at)
      }
    }
  }

  prove every i in 0..band_height + 2 {
    every at in -1..@bands.layout.length + 1 {
      every lane in 0..lanes {
        if 0 <= @row_of_pass(top, i) < @height and not @bands.layout.is_at_rim(lane, at) {
          identical(
            pass.shifted(i, lane, at),
            @shifted_across(plan, @row_of_pass(top, i), lane, at),
          )
        }
      }
    }
  } by {
    unfold @shifted_across(plan, @row_of_pass(top, i), lane, at)
  }

  prove every j in 0..band_height {
    every at in 0..@bands.layout.length {
      if 1 <= @row_of_pass(top, j + 1) < @height - 1 {
        @is_swept(stacks[at][pass.row(j)], plan, @row_of_pass(top, j + 1), at)
      }
    }
  } by {
    cases @is_downward
  }

  prove every y in top..top + band_height {
    pass.row(pass.row(y - top)) == y - top
      and @row_of_pass(top, pass.row(y - top) + 1) == y - @direction()
  }
}

// Here `self` is the grid before the move, and the others are what each stage made of it.
proof fn BandGrid.stages_make_move(
  self,
  plan: MovePlan,
  settled: BandGrid,
  shifted: BandGrid,
  after: Bands,
) {
  require @can_sweep(plan), shifted.is_like(self), @has_ends_settled(settled.bands, plan, @height)
  require after.layout == @bands.layout, after.height == @height
  require shifted.bands.is_shifted_down(settled.bands, plan.dy)
  require every y in 1..@height - 1 { shifted.has_swept_row(after, plan, y, y) }
  claim @moves_to(after, plan)

  prove every y in 1..@height - 1 {
    every at in 0..@bands.layout.length {
      every lane in 0..lanes {
        if 0 <= y - plan.dy < @height {
          identical(
            shifted.prior_to_sweep(plan, y, lane, at),
            @prior_to_move(plan, y - plan.dy, lane, at),
          )
        }
      }
    }
  }

  prove every y in 1..@height - 1 {
    every at in -1..@bands.layout.length + 1 {
      every lane in 0..lanes {
        identical(shifted.shifted_across(plan, y, lane, at), @shifted(plan, y, lane, at))
      }
    }
  } by {
    unfold shifted.shifted_across(plan, y, lane, at)
  }

  prove every x in 2..@width - 2 {
    (lane, at) = @bands.layout.find(x)
    not @bands.layout.is_at_rim(lane, at - 1) and not @bands.layout.is_at_rim(lane, at + 1)
  }
}
