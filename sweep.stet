// The hot loop. In one pass over a band of eight rows, it reweights them by the last reading,
// shifts them sideways, and leaks each cell into its neighbors. It works in place, and each cell is
// loaded once and stored once.

import ./strips { Mask, Strips, lanes }
import ./vectors { Vector, add, at_least, choose, shuffle, times, times_plus, zero }

pub const band_height = 8

// The vectors that a band's rows have at one place along their strips. A band is a list of these.
pub type Stack = [Vector; band_height]

// The longest shift that a sweep can make. What it piles up at the rim is added in F32s.
const longest_shift = 14

// What's done to a weight before it moves: it's multiplied by `ratio` if the reading missed its
// cell, and then raised to `floor`.
pub data Prior { ratio: F32, floor: F32 }

pub inline fn Prior.of(self, weights: Vector, misses: Mask) -> Vector {
  at_least(choose(misses, times(weights, @ratio), weights), @floor)
}

// One way along the rows. A sweep starts at the rim that the robot is heading for, which is called
// the front, so that it reads each stack before it overwrites it.
type Course {
  // The stack at the front, and what to add to get the next one.
  first: Size,
  step: Int,
  front_lane: Mask,
  back_lane: Mask,
  has_overlaps: Bool,
  // For a shuffle of two stacks in a row, which gives each lane what comes after its strip.
  from_next: [u32; lanes],
  // The same for what comes before its strip, given the last two stacks.
  from_previous: [u32; lanes],
}

fn Course.new(layout: Strips, is_leftward: Bool) -> Course {
  claim result.step == if is_leftward { 1 } else { -1 }
  claim result.first == if is_leftward { 0 } else { layout.length - 1 }

  step = if is_leftward { 1 } else { -1 }

  // These are the strips whose last cell, going this way, is also the next one's first.
  repeats = if is_leftward { layout.overlaps } else { layout.overlaps << 1 }

  var from_next = [u32(0); lanes], from_previous = [u32(0); lanes]
  for lane in 0..lanes {
    next = lane + step
    if not 0 <= next < lanes { continue }

    skip = if strips.has(repeats, lane) { lanes } else { 0 }
    from_next[lane] = u32(next + skip)
    from_previous[next] = u32(lane + skip)
  }

  (left, right) = (Mask(1), Mask(1) << (lanes - 1))
  Course {
    first: if is_leftward { 0 } else { layout.length - 1 },
    step,
    front_lane: if is_leftward { left } else { right },
    back_lane: if is_leftward { right } else { left },
    has_overlaps: repeats != 0,
    from_next,
    from_previous,
  }
}

pub type Sweeper {
  // How many stacks a band has.
  pub readonly length: Size,
  // The longest shift that it can make on these strips.
  pub readonly reach: Size,
  // What a cell gets from each neighbor, for each part of its own that it keeps.
  leak: F32,
  // The distance from one stack's masks to the next's.
  pub readonly stride: Size,
  leftward: Course,
  rightward: Course,
  // The last two rows of the band before, already shifted, with an extra vector at each end.
  carried: List<[Vector; 2]>,
  // The first few stacks of this band, which the shift takes round to the ends of other strips.
  front: List<Stack>,
}
  where reach <= longest_shift
    and reach + 2 <= length
    and carried.size == length + 2
    and front.size == reach + 2
  claim @leftward.first == 0 and @leftward.step == 1
  claim @rightward.first == @length - 1 and @rightward.step == -1

pub fn Sweeper.new(layout: Strips, stride: Size, leak: F32) -> Sweeper {
  claim result.length == layout.length and result.stride == stride

  reach = min(layout.length - 2, longest_shift)
  Sweeper {
    length: layout.length,
    reach,
    leak,
    stride,
    leftward: Course(layout, is_leftward: true),
    rightward: Course(layout, is_leftward: false),
    carried: List.filled(layout.length + 2, [zero; 2]),
    front: List.filled(reach + 2, [zero; band_height]),
  }
}

// Sweeps the next band down the mat, or up it.
//
// A row can't be finished until the one after it has been read. So each row is written one place
// further on: the band starts with the last row of the band before, and its own last row is left
// for the next call.
pub fn Sweeper.sweep(
  edit self,
  edit band: [Stack],
  misses: [Mask],
  prior: Prior,
  dx: Int,
  is_downward: Bool,
) {
  require -@reach <= dx <= @reach, band.size == @length
  proved require misses.size >= (@length - 1) * @stride + band_height

  if is_downward {
    @sweep_from<0>(edit band, misses, prior, dx)
  } else {
    @sweep_from<7>(edit band, misses, prior, dx)
  }
}

// The two rows that were carried over, and then a stack's rows in the order that they're swept.
type Column = [Vector; band_height + 2]

// Row j in the order of the sweep is the band's row `j ^ first_row`.
simd fn Sweeper.sweep_from<first_row>(
  edit self,
  edit band: [Stack],
  misses: [Mask],
  prior: Prior,
  dx: Int,
) {
  require -@reach <= dx <= @reach, band.size == @length
  proved require misses.size >= (@length - 1) * @stride + band_height

  course = if dx <= 0 { @leftward } else { @rightward }
  Course { first, step, front_lane, back_lane, has_overlaps, from_next, from_previous } = course
  (distance, leak, stride) = (dx.abs(), @leak, @stride)
  edit carried = @carried[..]
  edit front = @front[..distance + 2]

  // The last of these is only used by strips that overlap.
  for n in 0..distance + 1 + Int(has_overlaps) {
    at = first + n * step
    masks = misses[at * stride..][..band_height]
    for j in 0..band_height {
      front[n][j] = prior.of(band[at][j ^ first_row], masks[j ^ first_row])
    }
  }

  // What would pass the rim stays on the last cell before it.
  var here: Column = [zero; band_height + 2], behind: Column = [zero; band_height + 2]
  for j in 0..band_height { here[j + 2] = front[distance][j] }
  for n in 0..distance {
    for j in 0..band_height {
      here[j + 2] = choose(front_lane, add(here[j + 2], front[n][j]), here[j + 2])
    }
  }

  // An edge cell stands in for its missing neighbor, and so gets its own leak back.
  if distance > 0 {
    for j in 0..band_height {
      behind[j + 2] = choose(front_lane, here[j + 2], front[distance - 1][j])
    }
  } else {
    last = first + (band.size - 1) * step
    last_masks = misses[last * stride..][..band_height]
    other_masks = misses[(last - step) * stride..][..band_height]
    for j in 0..band_height {
      row = j ^ first_row
      ends = shuffle(
        prior.of(band[last][row], last_masks[row]),
        prior.of(band[last - step][row], other_masks[row]),
        from_previous,
      )
      behind[j + 2] = choose(front_lane, here[j + 2], ends)
    }
  }

  carry(edit carried[0], edit behind)
  carry(edit carried[1], edit here)

  // Most cells come from further along their own strip.
  straight = band.size - distance - 1
  var to = first, from = first + (distance + 1) * step, masks_at = from * stride
  for n in 0..straight {
    invariant to == first + n * step and from == to + (distance + 1) * step
    invariant masks_at == from * stride

    masks = misses[masks_at..][..band_height]
    spread<first_row>(
      edit band,
      to,
      edit behind,
      edit here,
      edit carried[n + 2],
      leak,
      (stacks, j) => { prior.of(stacks[from][j ^ first_row], masks[j ^ first_row]) },
    )
    (to, from, masks_at) = (to + step, from + step, masks_at + step * stride)
  }

  // The rest come from the start of the next strip, and the last strip gets zeros.
  for n in 0..distance {
    invariant to == first + (straight + n) * step

    spread<first_row>(
      edit band,
      to,
      edit behind,
      edit here,
      edit carried[straight + n + 2],
      leak,
      (_, j) => {
        choose(back_lane, zero, shuffle(front[n][j], front[n + 1][j], from_next))
      },
    )
    to += step
  }

  // The back edge too stands in for its missing neighbor.
  edge = here
  spread<first_row>(
    edit band,
    to,
    edit behind,
    edit here,
    edit carried[band.size + 1],
    leak,
    (_, j) => {
      choose(back_lane, edge[j + 2], shuffle(front[distance][j], front[distance + 1][j], from_next))
    },
  )
}

// Gives a column its first two rows from the band before, and keeps its last two for the next.
inline fn carry(edit carried: [Vector; 2], edit column: Column) {
  for j in 0..2 {
    column[j] = carried[j]
    carried[j] = column[band_height + j]
  }
}

// Writes stack `to`, which is the rows of `here`, apart from its first and last, with what each
// gets from its four neighbors. Then it steps to the column ahead, whose new rows come from
// `row_ahead`. The columns are changed a row at a time, since without AVX-512 they're in memory,
// and slow to copy.
inline fn spread<first_row>(
  edit band: [Stack],
  to: Int,
  edit behind: Column,
  edit here: Column,
  edit carried: [Vector; 2],
  leak: F32,
  row_ahead: fn([Stack], Int) -> Vector,
) {
  var above = here[0]
  for j in 0..band_height {
    ahead = if j == 0 { carried[1] } else { row_ahead(band, j - 1) }
    middle = here[j + 1]

    // Adding opposite neighbors first gives mirror images the same rounding, so ties stay ties.
    neighbors = add(add(behind[j + 1], ahead), add(above, here[j + 2]))
    band[to][j ^ first_row] = times_plus(neighbors, leak, middle)
    (above, behind[j + 1], here[j + 1]) = (middle, middle, ahead)
  }

  here[band_height + 1] = row_ahead(band, band_height - 1)
  carry(edit carried, edit here)
}
