// A banded grid's move, which also multiplies in the reading that's waiting.

part of band_grid

// What a move leaves to its sweep, which shifts the grid by dx and dy. The only bands that still
// need the reading and the floor are those that were wholly from row `start` up to `end` before the
// move.
data MovePlan { dx: Int, dy: Int, start: Size, end: Size }

inline fn MovePlan.settles(self, old_top: Int) -> Bool {
  old_top < @start or old_top > @end - band_height
}

// Rows are piled up and emptied at the top and bottom. That has to come after their reading and
// their floor, so those bands are settled first, and the sweep only does the rest.
inline fn BandGrid.plan_short_move(self, dx: Int, dy: Int) -> MovePlan {
  require -@height < dy < @height

  start = max(max(@faint.top_rows, 1 - dy), 1)
  end = @height - max(max(@faint.bottom_rows, 1 + dy), 1)
  MovePlan { dx, dy, start, end }
}

// Shifts the grid, and then leaks each cell into its four neighbors. What would leave the mat stays
// at its edge.
pub simd fn BandGrid.move(edit self, dx: Int, dy: Int) {
  require -@width < dx < @width, -@height < dy < @height
  claim @is_moved(old self, dx, dy)

  is_long = dx.abs() > @sweeper.reach
  if is_long or not least_total <= @total <= greatest_total { @settle() }

  spec before = self
  plan = if is_long { MovePlan { dx: 0, dy, start: 0, end: 0 } } else { @plan_short_move(dx, dy) }
  if is_long { @shift_far(dx) } else { @settle_ends(plan) }

  spec settled = self
  @bands.shift_down(dy)
  spec shifted = self
  @sweep(plan)
  proof if not is_long { before.stages_make_move(plan, settled, shifted, @bands) }

  length = @bands.layout.length
  stacks = if dx == 0 { 0 } else if is_long { length } else { dx.abs() + 1 }
  @faint = Faint {
    start: if dx > 0 { 0 } else { length - stacks },
    end: if dx > 0 { stacks } else { length },
    top_rows: if dy > 0 { dy + 1 } else { 0 },
    bottom_rows: if dy < 0 { 1 - dy } else { 0 },
  }
}

inline fn BandGrid.settle_ends(edit self, plan: MovePlan) {
  claim (old self).has_ends_settled(@bands, plan, @height)

  for band in @bands.covering(0, @height) {
    invariant (old self).has_ends_settled(@bands, plan, _rest.band.top)

    proof @bands.holds_its_rows(band)
    if plan.settles(band.top) { @settle_band(band, weights => weights) }
  }
}

// Sweeps every band, once the rows have been shifted down.
inline fn BandGrid.sweep(edit self, plan: MovePlan) {
  proved require @can_sweep(plan)
  claim @reading is none
  claim every y in 1..@height - 1 { (old self).has_swept_row(@bands, plan, y, y) }

  (first, last) = (@bands.holding(-1), @bands.holding(@height))
  (direction, count) = (if @is_downward { 1 } else { -1 }, (last.top - first.top) / band_height + 1)

  // A band's new weight comes from itself and the band before. It's only added up if those may have
  // enough to matter, or are at the rim, where rows pile up.
  (negligible, most_raised) = (@negligible(), @most_raised())
  var total = 0.0, band = if @is_downward { first } else { last }, bound_before = F64.infinity()
  for _done in 0..count {
    invariant band.top
      == if @is_downward { first.top + _done * band_height } else { last.top - _done * band_height }

    // The bands before this one are finished, and their last two rows have been carried over.
    invariant (old self).has_reached(@bands, plan, band.top)
      and (old self).has_carried(@sweeper.carried, plan, band.top)

    @sweep_band(band, plan, proof_only(old self))

    is_settled = plan.settles(band.top - plan.dy)
    old_bound = if is_settled { F64.infinity() } else { @bounds[band.slot] + most_raised }
    var bound = @growth * (old_bound + bound_before)
    if bound >= negligible {
      // The sweep has put each row one place further on.
      bound = @bands.total_of(Band { ..band, top: band.top - direction }, (_, stack) => stack)
      total += bound
    }

    (@bounds[band.slot], bound_before) = (bound, old_bound)
    band = band.beside(direction, @bands.count)
  }

  prove every y in 1..@height - 1 { (old self).has_swept_row(@bands, plan, y, y + direction) }
  @bands.renumber(-direction)
  @is_downward = not @is_downward
  @reading = none
  @total = total
}

// `before` is the grid as it was before any band was swept.
inline fn BandGrid.sweep_band(edit self, band: Band, plan: MovePlan, before: ProofOnly<BandGrid>) {
  proved require @bands.has(band), -band_height <= band.top <= @height, before.can_sweep(plan)
  proved require @is_like(before), before.has_reached(@bands, plan, band.top)
  proved require before.has_carried(@sweeper.carried, plan, band.top)
  claim before.has_reached(@bands, plan, band.top + before.direction() * band_height)
  claim before.has_carried(@sweeper.carried, plan, band.top + before.direction() * band_height)

  proof @bands.stacks_hold_rows(band)
  proof @bands.holds_its_rows(band)
  old_top = band.top - plan.dy
  var prior = no_prior, first_mask = 0
  if not plan.settles(old_top) {
    reading = @reading else no_reading
    (prior, first_mask) = (Prior { ratio: reading.ratio, floor: @floor() }, old_top)
    raise_faint(edit @bands.stacks_of(band), @faint, reading.floor)
  }

  misses = @misses.from_row(first_mask)
  spec pass = @sweeper.pass(@bands.stacks_of(band), misses, prior, plan.dx, @is_downward)
  prove every j in 0..band_height {
    every at in 0..@bands.layout.length {
      every lane in 0..lanes {
        y = band.top + pass.row(j)
        if 0 <= y < @height {
          identical(pass.priors(j, at)[lane], before.prior_to_sweep(plan, y, lane, at))
        }
      }
    }
  } by {
    floats.one_changes_nothing(pass.band[at][pass.row(j)][lane])
  }

  @sweeper.sweep(edit @bands.stacks_of(band), misses, prior, plan.dx, @is_downward)

  prove @bands.only_changes_rows(old @bands, band.top, band.top + band_height)
  proof before.pass_sweeps_band(plan, band.top, pass, @bands.stacks_of(band), @sweeper.carried)
  prove every y in max(band.top, 0)..min(band.top + band_height, @height) {
    if 1 <= y - before.direction() < @height - 1 {
      before.has_swept_row(@bands, plan, y - before.direction(), y)
    }
  }
}

inline fn raise_faint(edit stacks: [Stack], faint: Faint, floor: F32) {
  proved require faint.start <= faint.end <= stacks.size
  claim every at in 0..stacks.size {
    every j in 0..band_height {
      weights = (old stacks)[at][j]
      identical(
        stacks[at][j],
        if faint.start <= at < faint.end { at_least(weights, floor) } else { weights },
      )
    }
  }

  bands.rewrite_stacks(
    edit stacks[faint.start..faint.end],
    (_, _, weights) => at_least(weights, floor),
  )
}

// Shifts settled weights sideways a row at a time, for a move that's beyond a sweep's reach.
simd fn BandGrid.shift_far(edit self, dx: Int) {
  require -@width < dx < @width

  edit line = @line[..]
  (last, distance) = (@width - 1, dx.abs())
  for y in 0..@height {
    @bands.read_row(y, edit line, (_, weights) => weights)
    if dx > 0 {
      pile = rows.sum_of(edit line[last - distance..@width])
      line.copy_items(0, distance, last - distance)
      line[..distance].fill(0.0)
      line[last] = F32(pile)
    } else {
      pile = rows.sum_of(edit line[..distance + 1])
      line.copy_items(distance + 1, 1, last - distance)
      line[@width - distance..@width].fill(0.0)
      line[0] = F32(pile)
    }

    @bands.write_row(y, line)
  }
}
