// Guesses at which way the robot faces, and the counting of the distance that it drives.
//
// A drive is rounded to whole thousandths of a cell, which are then rolled. Rolling adds to each
// guess's travel along its own heading. Whenever another whole cell has been rolled, there's a
// step, which shifts each guess by the whole cells of its travel and carries the rest.

pub const most_guesses = 360

// In cells, forward or backward.
pub const longest_drive = 1000.0

pub const thousandths_per_cell = 1000

// What's rounded off a distance to make it whole thousandths, as a share of one of them.
pub type RoundedOff = F64 where -0.5 <= it <= 0.5

// Travel is counted in whole units, so that it adds up to exactly the same however a drive is
// split.
const units_per_thousandth = 1 << 40
const units_per_cell = thousandths_per_cell * units_per_thousandth

// How many units a guess travels along one axis for each thousandth that's rolled.
type Rate = Int where -units_per_thousandth <= it <= units_per_thousandth

// The cells that a step shifts a guess by, along one axis. It leaves at most half a cell of travel,
// and the next step comes after at most one more.
pub type AxisShift = Int where -1 <= it <= 1

type Axis { rate: Rate = 0, travel: Int = 0 }

type Guess { right: Axis = Axis {}, down: Axis = Axis {} }

pub type Guesses {
  pub readonly count: Size,
  // The heading of guess 0. It keeps its sign, so that turning back gives exactly 0 again.
  first: F64,
  // What the drives since the last restart add up to, less what they've counted as.
  pub readonly rounded_off: RoundedOff,
  // The thousandths that have been rolled since the last step, forward or backward.
  pub readonly rolled: Size,
  all: List<Guess>,
} where 1 <= count <= most_guesses and all.size == count and rolled <= thousandths_per_cell
  claim every guess in @all {
    guess.right.is_within(@rolled) and guess.down.is_within(@rolled)
  }

// Whether the travel is at most half a cell, plus what these thousandths could have added.
spec fn Axis.is_within(self, rolled: Int) -> Bool {
  @travel.abs() <= units_per_cell / 2 + rolled * units_per_thousandth
}

// The guesses start evenly spaced from 0.
pub fn Guesses.new(count: Size) -> Guesses {
  require 1 <= count <= most_guesses
  claim result.count == count and result.rolled == 0 and result.rounded_off == 0.0

  var guesses = Guesses {
    count,
    first: 0.0,
    rounded_off: 0.0,
    rolled: 0,
    all: List.filled(count, Guess {}),
  }

  guesses.aim()
  guesses
}

// Returns degrees clockwise from the right.
pub fn Guesses.heading(self, guess: Size) -> F64 {
  require guess < @count

  (@first + F64(360 * guess) / F64(@count)).floor_mod(360.0)
}

// Spaces the guesses from this heading, and forgets how far the robot has gone.
pub fn Guesses.restart(edit self, heading: F64) {
  claim @rolled == 0 and every guess in @all { guess.right.travel == 0 and guess.down.travel == 0 }
  claim @rounded_off == 0.0

  @all.fill(Guess {})
  @rounded_off = 0.0
  @rolled = 0
  @first = 0.0
  @turn(heading)
}

pub fn Guesses.turn(edit self, degrees: F64) {
  claim @has_travel_of(old self)

  // Whole circles are dropped first, or a huge angle would swamp the heading that it's added to.
  @first = without_circles(@first + without_circles(degrees))
  @aim()
}

fn without_circles(degrees: F64) -> F64 { degrees.abs().floor_mod(360.0).copysign(degrees) }

spec fn Guesses.has_travel_of(self, other: Guesses) -> Bool {
  @count == other.count and @rolled == other.rolled and every i, guess in @all {
    guess.right.travel == other.all[i].right.travel
      and guess.down.travel == other.all[i].down.travel
  }
}

fn Guesses.aim(edit self) {
  claim @has_travel_of(old self)

  for guess in 0..@count {
    radians = @heading(guess).to_radians()
    @all[guess].right.rate = rate_of(radians.cos())
    @all[guess].down.rate = rate_of(radians.sin())
  }
}

// A sine or a cosine is from -1 to 1, so nothing is ever clamped.
fn rate_of(sine: F64) -> Rate {
  units = (sine * F64(units_per_thousandth)).round()
  units.to_int_clamped(-units_per_thousandth, units_per_thousandth)
}

// Returns the thousandths that a drive of this many cells counts as, which have yet to be rolled.
// What's rounded off is kept for the next.
pub fn Guesses.round_drive(edit self, distance: F64) -> Int {
  proved require distance.abs() <= longest_drive

  (thousandths, rounded_off) = thousandths_of(distance, @rounded_off)
  @rounded_off = rounded_off
  thousandths
}

// Returns the thousandths that a drive counts as, given what was rounded off those before it, and
// what's rounded off for the next.
pub fn thousandths_of(distance: F64, rounded_off: RoundedOff) -> (Int, RoundedOff) {
  proved require distance.abs() <= longest_drive

  (thousandths, still_rounded_off) = round_with(distance * F64(thousandths_per_cell), rounded_off)
  (thousandths.to_int() else never, still_rounded_off)
}

// Returns the whole number that's nearest to the sum of the two, and what's rounded off that.
fn round_with(exact: F64, rounded_off: RoundedOff) -> (F64, RoundedOff) {
  proved require -2e6 <= exact <= 2e6

  // Nothing is lost or invented, apart from an F64's own rounding.
  claim ((result.0 - exact) + (result.1 - rounded_off)).abs() <= 1e-14 * (exact.abs() + 1.0)

  // A drive never counts in the other direction.
  claim (exact > 0.0 or result.0 <= 0.0) and (exact < 0.0 or result.0 >= 0.0)

  // An F64 can't hold most whole thousandths, so 1.001 cells come to 1000.9999999999999. That
  // mustn't tip a half that was rounded off earlier.
  nearest = exact.round()
  if (exact - nearest).abs() <= 1e-15 * nearest.abs() { return (nearest, rounded_off) }

  // Exactly a half is kept. Rounding it would leave a half of the other sign, and the least drives
  // would then roll back and forth.
  rest = rounded_off + (exact - nearest)
  if rest > 0.5 { return (nearest + 1.0, rest - 1.0) }
  if rest < -0.5 { return (nearest - 1.0, rest + 1.0) }
  (nearest, rest)
}

// Returns how many more thousandths can be rolled before the next step.
pub fn Guesses.until_step(self) -> Size { thousandths_per_cell - @rolled }

spec fn Axis.is_rolled(self, before: Axis, thousandths: Int) -> Bool {
  @rate == before.rate and @travel == before.travel + thousandths * before.rate
}

// Carries each guess along its heading, or backward if the distance is negative.
pub fn Guesses.roll(edit self, thousandths: Int) {
  require -@until_step() <= thousandths <= @until_step()
  claim @rolled == old @rolled + thousandths.abs()
  claim every i, guess in @all {
    before = (old @all)[i]
    guess.right.is_rolled(before.right, thousandths)
      and guess.down.is_rolled(before.down, thousandths)
  }

  for edit guess in @all {
    guess.right.travel += thousandths * guess.right.rate
    guess.down.travel += thousandths * guess.down.rate
  }

  @rolled += thousandths.abs()
}

// Between steps, rolling in two parts gives exactly what rolling once does.
pub fn Guesses.parts_add_up(self, first: Int, second: Int) -> ProofOnly<Bool> {
  proved require first * second >= 0, -@until_step() <= first + second <= @until_step()
  claim result

  var whole = copy self, split = copy self
  whole.roll(first + second)
  split.roll(first)
  split.roll(second)
  proof_only(identical(split, whole))
}

// Returns a guess's travel right and down, to the nearest whole cell.
pub fn Guesses.shift(self, guess: Size) -> (AxisShift, AxisShift) {
  require guess < @count

  (@all[guess].right.shift(), @all[guess].down.shift())
}

// Exactly half a cell's units go toward 0. Otherwise they'd leave a half of the other sign, and a
// guess that then ran along the other axis would swing from side to side. The rates are rounded, so
// travel that should come to a half may be just over or under, and go either way.
fn Axis.shift(self) -> AxisShift {
  if @travel > units_per_cell / 2 { 1 } else if @travel < -units_per_cell / 2 { -1 } else { 0 }
}

// Whether the shift was the nearest whole cell, and no travel was lost.
spec fn Axis.is_remainder(self, before: Axis) -> Bool {
  @rate == before.rate
    and @is_within(0)
    and @travel + before.shift() * units_per_cell == before.travel
}

// Takes each guess's shift out of its travel, and starts counting toward the next step.
pub fn Guesses.end_step(edit self) {
  claim @rolled == 0 and every i, guess in @all {
    before = (old @all)[i]
    guess.right.is_remainder(before.right) and guess.down.is_remainder(before.down)
  }

  for edit guess in @all {
    guess.right.travel -= guess.right.shift() * units_per_cell
    guess.down.travel -= guess.down.shift() * units_per_cell
  }

  @rolled = 0
}
