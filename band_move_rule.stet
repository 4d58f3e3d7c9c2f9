// What a move should do to a banded grid, a cell at a time.

part of band_grid

// This is for a short move that doesn't have to put the total back first. It leaves out the two
// cells nearest each edge, which get a share of what piles up there.
pub spec fn BandGrid.is_moved(self, before: BandGrid, dx: Int, dy: Int) -> Bool {
  is_usual = dx.abs() <= before.sweeper.reach and least_total <= before.total <= greatest_total
  @reading is none
    and dy.abs() < before.height
    and if is_usual { before.moves_to(@bands, before.plan_short_move(dx, dy)) }
}

spec fn BandGrid.can_sweep(self, plan: MovePlan) -> Bool {
  -@sweeper.reach <= plan.dx <= @sweeper.reach
    and -@height < plan.dy < @height
    and plan.end <= @height
}

spec fn BandGrid.moves_to(self, after: Bands, plan: MovePlan) -> Bool {
  @can_sweep(plan)
    and after.layout == @bands.layout
    and after.height == @height
    and every y in 2..@height - 2 {
      every x in 2..@width - 2 {
        (lane, at) = @bands.layout.find(x)
        identical(after.vector(y, at)[lane], @moved(plan, y, lane, at))
      }
    }
}

spec fn BandGrid.moved(self, plan: MovePlan, y: Int, lane: Lane, at: Int) -> F32 {
  require @can_sweep(plan), 0 <= at < @bands.layout.length

  beside = both(@shifted(plan, y, lane, at - 1), @shifted(plan, y, lane, at + 1))
  above_and_below = both(@shifted(plan, y - 1, lane, at), @shifted(plan, y + 1, lane, at))
  (beside + above_and_below).mul_add(@sweeper.leak, @shifted(plan, y, lane, at))
}

// What the shift brings to a place that isn't at the rim.
spec fn BandGrid.shifted(self, plan: MovePlan, y: Int, lane: Lane, at: Int) -> F32 {
  require @can_sweep(plan), -1 <= at <= @bands.layout.length

  (strip, place) = @bands.layout.find_near(lane, at - plan.dx) else return 0.0
  if 0 <= y - plan.dy < @height { @prior_to_move(plan, y - plan.dy, strip, place) } else { 0.0 }
}

// The weight that a move starts from. It's the same as a reading would start from, except that a
// cell which isn't marked faint may not be raised to the floor of the reading that's waiting.
spec fn BandGrid.prior_to_move(self, plan: MovePlan, y: Int, lane: Lane, at: Int) -> F32 {
  require 0 <= y < @height, 0 <= at < @bands.layout.length
  claim if @floor() > 0.0 and @bands.vector(y, at)[lane] > (@reading else no_reading).floor {
    identical(result, raised(@weight(y, lane, at), @floor()))
  }

  prior = raised(@weight(y, lane, at), @floor())
  if plan.settles(@bands.holding(y).top) { return raised(prior, 0.0) }
  if @faint.start <= at < @faint.end { return prior }

  (weight, is_miss) = (@bands.vector(y, at)[lane], strips.has(@misses.mask(y, at), lane))
  raised(if is_miss { weight * (@reading else no_reading).ratio } else { weight }, @floor())
}
