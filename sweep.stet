// The hot loop. In one pass over a band of eight rows, it reweights them by the last reading,
// shifts them sideways, and leaks each cell into its neighbors. It works in place, and each cell is
// loaded once and stored once.

part sweep_rule, proofs/sweep

import ./floats { both }
import ./strips { Lane, Mask, Strips, lanes }
import ./vectors { Vector, add, at_least, choose, shuffle, times, times_plus, zero }

pub const band_height = 8

type Row = Int where 0 <= it < band_height

// The rows that a sweep starts each band from, going down the mat and going up it.
const top_row = 0
const bottom_row = band_height - 1

// The vectors that a band's rows have at one place along their strips. A band is a list of these.
pub type Stack = [Vector; band_height]

// The longest shift that a sweep can make. What it piles up at the rim is added in F32s.
const longest_shift = 14

// What's done to a weight before it moves: it's multiplied by `ratio` if the reading missed its
// cell, and then raised to `floor`. A grid's `WaitingReading` goes in the other order, since its
// floor is an earlier one: the reading's, which comes before this ratio.
pub data Prior { ratio: F32, floor: F32 }

pub inline fn Prior.of(self, weights: Vector, misses: Mask) -> Vector {
  at_least(choose(misses, times(weights, @ratio), weights), @floor)
}

// The range spares the hot loop a test for overflow.
type Direction = Int where -1 <= it <= 1

// One way along the rows. A sweep starts at the rim that the robot is heading for, which is called
// the front, so that it reads each stack before it overwrites it.
type Course {
  // The stack at the front, and what to add to get the next one.
  first: Size,
  direction: Direction,
  front_lane: Mask,
  back_lane: Mask,
  has_overlaps: Bool,
  // For a shuffle of two stacks in a row, which gives each lane what comes after its strip.
  from_next: [u32; lanes],
  // The same for what comes before its strip, given the last two stacks.
  from_previous: [u32; lanes],
}

fn Course.new(layout: Strips, is_leftward: Bool) -> Course {
  claim result.fits(layout, is_leftward)

  direction = if is_leftward { 1 } else { -1 }

  // These are the strips whose last cell, going this way, is also the next one's first.
  repeats = if is_leftward { layout.overlaps } else { layout.overlaps << 1 }

  var from_next = [u32(0); lanes], from_previous = [u32(0); lanes]
  for lane in 0..lanes {
    invariant every done in 0..lane {
      if 0 <= done + direction < lanes {
        are_linked(from_next, from_previous, layout, done, done + direction)
      }
    }

    next = lane + direction
    if not 0 <= next < lanes { continue }

    skip = if strips.has(repeats, lane) { lanes } else { 0 }
    from_next[lane] = u32(next + skip)
    from_previous[next] = u32(lane + skip)
  }

  (left, right) = (Mask(1), Mask(1) << (lanes - 1))
  Course {
    first: if is_leftward { 0 } else { layout.length - 1 },
    direction,
    front_lane: if is_leftward { left } else { right },
    back_lane: if is_leftward { right } else { left },
    has_overlaps: repeats != 0,
    from_next,
    from_previous,
  }
}

pub type Sweeper {
  pub readonly layout: ProofOnly<Strips>,
  // How many stacks a band has.
  pub readonly length: Size,
  // The longest shift that it can make on these strips.
  pub readonly reach: Size,
  // What a cell gets from each neighbor, for each part of its own that it keeps.
  pub readonly leak: F32,
  // The distance from one stack's masks to the next's.
  pub readonly stride: Size,
  leftward: Course,
  rightward: Course,
  // The last two rows of the band before, already shifted, with an extra vector at each end.
  pub readonly carried: List<[Vector; 2]>,
  // The first few stacks of this band, which the shift takes round to the ends of other strips.
  front: List<Stack>,
}
  where reach <= longest_shift
    and reach + 2 <= length
    and carried.size == length + 2
    and front.size == reach + 2
  claim @length == @layout.length
  claim @leftward.fits(@layout, true) and @rightward.fits(@layout, false)

pub fn Sweeper.new(layout: Strips, stride: Size, leak: F32) -> Sweeper {
  claim result.length == layout.length and result.stride == stride and result.layout == layout

  reach = min(layout.length - 2, longest_shift)
  Sweeper {
    layout: proof_only(layout),
    length: layout.length,
    reach,
    leak,
    stride,
    leftward: Course(layout, is_leftward: true),
    rightward: Course(layout, is_leftward: false),
    carried: List.filled(layout.length + 2, [zero; 2]),
    front: List.filled(reach + 2, [zero; band_height]),
  }
}

pub spec fn Sweeper.pass(
  self,
  band: [Stack],
  misses: [Mask],
  prior: Prior,
  dx: Int,
  is_downward: Bool,
) -> Pass {
  require -@reach <= dx <= @reach, band.size == @length
  require misses.size >= (@length - 1) * @stride + band_height

  Pass {
    layout: @layout,
    band,
    carried: @carried,
    misses,
    stride: @stride,
    prior,
    leak: @leak,
    dx,
    is_downward,
  }
}

// Sweeps the next band down the mat, or up it.
//
// A row can't be finished until the one after it has been read. So each row is written one place
// further on: the band starts with the last row of the band before, and its own last row is left
// for the next call.
pub fn Sweeper.sweep(
  edit self,
  edit band: [Stack],
  misses: [Mask],
  prior: Prior,
  dx: Int,
  is_downward: Bool,
) {
  require -@reach <= dx <= @reach, band.size == @length
  proved require misses.size >= (@length - 1) * @stride + band_height
  claim (old self).pass(old band, misses, prior, dx, is_downward).is_done(band, @carried)

  if is_downward {
    @sweep_from<top_row>(edit band, misses, prior, dx)
  } else {
    @sweep_from<bottom_row>(edit band, misses, prior, dx)
  }
}

// The two rows that were carried over, and then a stack's rows in the order that they're swept.
type Column = [Vector; band_height + 2]

// The shifted weights at the place that's to be written next, and at the one before it.
type Columns { behind: Column, here: Column }

// What stays the same all the way along one band. Row j in the order of the sweep is the band's row
// `j ^ first_row`, which counts back from the bottom row because all of that row's bits are set.
// It's a constant so that each way gets its own code, which can keep the rows in registers.
type Job<first_row> {
  course: read Course,
  distance: Size,
  misses: [Mask],
  stride: Size,
  prior: Prior,
  leak: F32,
  pass: ProofOnly<Pass>,
}

// The stages have to stay inline, so that they're one function, with this one's vector
// instructions. With AVX-512, the columns then stay in registers from the first stage to the last.
simd fn Sweeper.sweep_from<first_row>(
  edit self,
  edit band: [Stack],
  misses: [Mask],
  prior: Prior,
  dx: Int,
) {
  require -@reach <= dx <= @reach, band.size == @length
  proved require misses.size >= (@length - 1) * @stride + band_height
  claim (old self).pass(old band, misses, prior, dx, first_row == 0).is_done(band, @carried)

  job = Job<first_row> {
    course: if dx <= 0 { @leftward } else { @rightward },
    distance: dx.abs(),
    misses,
    stride: @stride,
    prior,
    leak: @leak,
    pass: proof_only(@pass(band, misses, prior, dx, first_row == 0)),
  }

  edit carried = @carried[..]
  edit front = @front[..job.distance + 2]
  job.load_front(band, edit front)

  var columns = Columns { behind: [zero; band_height + 2], here: [zero; band_height + 2] }
  job.pile_up(front, edit columns.here)
  job.look_behind(band, front, columns.here, edit columns.behind)
  carry(edit carried[0], edit columns.behind)
  carry(edit carried[1], edit columns.here)

  job.spread_own_strips(edit band, edit carried, edit columns)
  job.spread_next_strips(front, edit band, edit carried, edit columns)
  job.spread_back_edge(front, edit band, edit carried, edit columns)
}

// Returns the stack that's n places from the front.
inline fn Job.place(self, n: Int) -> Int {
  proved require @fits_pass(), 0 <= n < @pass.layout.length
  claim result == @pass.place(n)

  @course.first + n * @course.direction
}

// Keeps the priors of the first few stacks, which are needed after those have been overwritten.
inline fn Job.load_front(self, band: [Stack], edit front: [Stack]) {
  proved require @fits_pass(), identical(band, @pass.band), front.size == @distance + 2
  claim @has_front(front)

  // The last of these is only used by strips that overlap.
  for n in 0..@distance + 1 + Int(@course.has_overlaps) {
    @load_priors(band, @place(n), edit front[n])
  }
}

inline fn Job.load_priors(self, band: [Stack], at: Int, edit stack: Stack) {
  proved require @fits_pass(), identical(band, @pass.band), 0 <= at < band.size
  claim @pass.has_priors(stack, @pass.place(at), band_height)

  masks = @misses[at * @stride..][..band_height]
  for j in 0..band_height {
    invariant @pass.has_priors(stack, @pass.place(at), j)

    prove j ^ first_row == @pass.row(j)
    stack[j] = @prior.of(band[at][j ^ first_row], masks[j ^ first_row])
  }
}

// Makes the first column. What would pass the rim stays on the last cell before it.
inline fn Job.pile_up(self, front: [Stack], edit here: Column) {
  proved require @fits_pass(), @has_front(front)
  claim @pass.has_rows(here, 0, 2, band_height + 2)

  for j in 0..band_height { here[j + 2] = front[@distance][j] }

  for n in 0..@distance {
    for j in 0..band_height {
      here[j + 2] = choose(@course.front_lane, add(here[j + 2], front[n][j]), here[j + 2])
    }
  }
}

// Makes the column before the first, from the ends of the previous strips. An edge cell stands in
// for its missing neighbor, and so gets its own leak back.
inline fn Job.look_behind(self, band: [Stack], front: [Stack], here: Column, edit behind: Column) {
  proved require @fits_pass(), identical(band, @pass.band), @has_front(front)
  claim @pass.has_rows(behind, -1, 2, band_height + 2)

  Course { front_lane, from_previous, .. } = @course
  if @distance > 0 {
    for j in 0..band_height {
      behind[j + 2] = choose(front_lane, here[j + 2], front[@distance - 1][j])
    }

    return
  }

  (last, other) = (@place(band.size - 1), @place(band.size - 2))
  last_masks = @misses[last * @stride..][..band_height]
  other_masks = @misses[other * @stride..][..band_height]
  prove every j in 0..band_height { j ^ first_row == @pass.row(j) }
  for j in 0..band_height {
    row = j ^ first_row
    ends = @prior.of(band[last][row], last_masks[row])
    next_to_ends = @prior.of(band[other][row], other_masks[row])
    proof @pass.comes_from_previous_strip(@course, j, here[j + 2])
    behind[j + 2] = choose(front_lane, here[j + 2], shuffle(ends, next_to_ends, from_previous))
  }
}

// Most cells come from further along their own strip. Nearly all of the time is spent here.
inline fn Job.spread_own_strips(
  self,
  edit band: [Stack],
  edit carried: [[Vector; 2]],
  edit columns: Columns,
) {
  proved require @fits_pass(), @pass.has_reached(0, band, carried, columns)
  claim @pass.has_reached(band.size - @distance - 1, band, carried, columns)

  prove every j in 0..band_height { j ^ first_row == @pass.row(j) }
  for n in 0..band.size - @distance - 1 {
    invariant @pass.has_reached(n, band, carried, columns)

    from = @place(n + @distance + 1)
    masks = masks_from(@misses, from * @stride)
    prove every j in 0..band_height {
      @pass.is_row(@prior.of(band[from][j ^ first_row], masks[j ^ first_row]), j + 2, n + 1)
    } by {
      @pass.comes_from_own_strip(j, n + 1)
    }

    @spread(edit band, edit carried, edit columns, n, from, (weights, j) => {
      @prior.of(weights, masks[j ^ first_row])
    })
  }
}

inline fn masks_from(misses: [Mask], start: Int) -> [Mask; band_height] {
  proved require 0 <= start <= misses.size - band_height
  claim every j in 0..band_height { result[j] == misses[start + j] }

  var masks = [Mask(0); band_height]
  for j, mask in misses[start..][..band_height] { masks[j] = mask }
  masks
}

// The rest come from the start of the next strip, and the last strip gets zeros.
inline fn Job.spread_next_strips(
  self,
  front: [Stack],
  edit band: [Stack],
  edit carried: [[Vector; 2]],
  edit columns: Columns,
) {
  proved require @fits_pass(), @has_front(front)
  proved require @pass.has_reached(band.size - @distance - 1, band, carried, columns)
  claim @pass.has_reached(band.size - 1, band, carried, columns)

  Course { first, back_lane, from_next, .. } = @course
  start = band.size - @distance - 1
  for n in 0..@distance {
    near = front[n]
    far = front[n + 1]
    proof @pass.comes_from_next_strip(@course, near, far, n, [zero; band_height + 2])
    @spread(edit band, edit carried, edit columns, start + n, first, (_, j) => {
      choose(back_lane, zero, shuffle(near[j], far[j], from_next))
    })
  }
}

// The last stack has the back edge, which also stands in for its missing neighbor.
inline fn Job.spread_back_edge(
  self,
  front: [Stack],
  edit band: [Stack],
  edit carried: [[Vector; 2]],
  edit columns: Columns,
) {
  proved require @fits_pass(), @has_front(front)
  proved require @pass.has_reached(band.size - 1, band, carried, columns)
  claim @pass.has_reached(band.size, band, carried, columns)

  Course { first, back_lane, from_next, .. } = @course
  edge = columns.here
  near = front[@distance]
  far = front[@distance + 1]
  proof @pass.comes_from_next_strip(@course, near, far, @distance, edge)
  @spread(edit band, edit carried, edit columns, band.size - 1, first, (_, j) => {
    choose(back_lane, edge[j + 2], shuffle(near[j], far[j], from_next))
  })
}

// Writes the stack that's n places from the front. It's the rows of `here`, apart from its first
// and last, with what each gets from its four neighbors. Then it goes on to the column ahead, whose
// new rows come from `row_ahead`, which is offered those of stack `from`.
//
// Loading, leaking and going on have to stay in one loop, a row at a time. Without AVX-512 the
// columns are in memory, and slow to copy.
inline fn Job.spread(
  self,
  edit band: [Stack],
  edit carried: [[Vector; 2]],
  edit columns: Columns,
  n: Size,
  from: Int,
  row_ahead: pure fn(Vector, Row) -> Vector,
) {
  proved require @fits_pass(), @pass.has_reached(n, band, carried, columns)
  proved require n < band.size, 0 <= from < band.size, from != @pass.place(n)
  proved require every j in 0..band_height {
    @pass.is_row(row_ahead(band[from][@pass.row(j)], j), j + 2, n + 1)
  }

  claim @pass.has_reached(n + 1, band, carried, columns)

  to = @place(n)
  edit behind = columns.behind
  edit here = columns.here
  prove every j in 0..band_height { j ^ first_row == @pass.row(j) }
  var above = here[0]
  for j in 0..band_height {
    invariant every at in 0..band.size { at == to or identical(band[at], (old band)[at]) }
    invariant identical(above, (old columns.here)[j]) and @pass.has_rows(here, n + 1, 1, j + 1)

    invariant every i in 1..j + 1 { identical(behind[i], (old columns.here)[i]) }

    ahead = if j == 0 {
      carried[n + 2][1]
    } else {
      row_ahead(band[from][(j - 1) ^ first_row], j - 1)
    }

    middle = here[j + 1]
    band[to][j ^ first_row] = leaked(behind[j + 1], ahead, above, here[j + 2], middle, @leak)
    (above, behind[j + 1], here[j + 1]) = (middle, middle, ahead)
  }

  proof @pass.columns_make_stack(band[to], n, old columns.behind, old columns.here, here)
  here[band_height + 1] = row_ahead(band[from][(band_height - 1) ^ first_row], band_height - 1)
  prove @pass.has_rows(here, n + 1, 1, band_height + 2)
  carry(edit carried[n + 2], edit here)
}

// Gives a column its first two rows from the band before, and keeps its last two for the next.
inline fn carry(edit carried: [Vector; 2], edit column: Column) {
  claim every j in 0..2 { identical(carried[j], column[band_height + j]) }
  claim every j in 0..band_height + 2 {
    identical(column[j], if j < 2 { (old carried)[j] } else { (old column)[j] })
  }

  for j in 0..2 {
    column[j] = carried[j]
    carried[j] = column[band_height + j]
  }
}

// Adding opposite neighbors first gives mirror images the same rounding, so ties stay ties.
inline fn leaked(
  behind: Vector,
  ahead: Vector,
  above: Vector,
  below: Vector,
  middle: Vector,
  leak: F32,
) -> Vector {
  claim every k in 0..lanes {
    identical(
      result[k],
      (both(behind[k], ahead[k]) + both(above[k], below[k])).mul_add(leak, middle[k]),
    )
  }

  times_plus(add(add(behind, ahead), add(above, below)), leak, middle)
}
