// Guesses at which way the robot faces, and how far each says that it has gone since the last step.

pub const most_guesses = 360

// Distances are whole thousandths of a cell, and there's a step for each cell that's rolled.
pub const thousandths_per_cell = 1000

// Travel is counted in whole units, so that it adds up to exactly the same however a drive is
// split.
const units_per_thousandth = 1 << 40
const units_per_cell = thousandths_per_cell * units_per_thousandth

// How many units a guess travels along one axis for each thousandth that's rolled.
type Rate = Int where -units_per_thousandth <= it <= units_per_thousandth

// A step leaves at most half a cell, and the next comes after at most one more.
pub type Shift = Int where -1 <= it <= 1

type Axis { rate: Rate = 0, travel: Int = 0 }

type Guess { right: Axis = Axis {}, down: Axis = Axis {} }

pub type Guesses {
  pub readonly count: Size,
  // The heading of guess 0. It keeps its sign, so that turning back gives exactly 0 again.
  first: F64,
  // The thousandths that have been rolled since the last step, forward or backward.
  pub readonly rolled: Size,
  all: List<Guess>,
} where 1 <= count <= most_guesses and all.size == count and rolled <= thousandths_per_cell

// The guesses start evenly spaced from 0.
pub fn Guesses.new(count: Size) -> Guesses {
  require 1 <= count <= most_guesses

  var guesses = Guesses { count, first: 0.0, rolled: 0, all: List.filled(count, Guess {}) }
  guesses.aim()
  guesses
}

// Returns degrees clockwise from the right.
pub fn Guesses.heading(self, guess: Size) -> F64 {
  require guess < @count

  (@first + F64(360 * guess) / F64(@count)).floor_mod(360.0)
}

// Spaces the guesses from this heading, and forgets how far the robot has gone.
pub fn Guesses.restart(edit self, heading: F64) {
  @all.fill(Guess {})
  @rolled = 0
  @first = 0.0
  @turn(heading)
}

pub fn Guesses.turn(edit self, degrees: F64) {
  // Whole circles are dropped first, or a huge angle would swamp the heading that it's added to.
  @first = without_circles(@first + without_circles(degrees))
  @aim()
}

fn without_circles(degrees: F64) -> F64 { degrees.abs().floor_mod(360.0).copysign(degrees) }

fn Guesses.aim(edit self) {
  for guess in 0..@count {
    radians = @heading(guess).to_radians()
    @all[guess].right.rate = rate_of(radians.cos())
    @all[guess].down.rate = rate_of(radians.sin())
  }
}

// A sine or a cosine is from -1 to 1, so nothing is ever clamped.
fn rate_of(sine: F64) -> Rate {
  units = (sine * F64(units_per_thousandth)).round()
  units.to_int_clamped(-units_per_thousandth, units_per_thousandth)
}

// Returns how many more thousandths can be rolled before the next step.
pub fn Guesses.until_step(self) -> Size { thousandths_per_cell - @rolled }

// Carries each guess along its heading, or backward if the distance is negative.
pub fn Guesses.roll(edit self, thousandths: Int) {
  require -@until_step() <= thousandths <= @until_step()

  for edit guess in @all {
    guess.right.travel += thousandths * guess.right.rate
    guess.down.travel += thousandths * guess.down.rate
  }

  @rolled += thousandths.abs()
}

// Returns a guess's travel right and down, to the nearest whole cell.
pub fn Guesses.shift(self, guess: Size) -> (Shift, Shift) {
  require guess < @count

  (@all[guess].right.shift(), @all[guess].down.shift())
}

// A half goes toward 0. Otherwise it would leave a half of the other sign, and a guess that then
// ran along the other axis would swing from side to side.
fn Axis.shift(self) -> Shift {
  if @travel > units_per_cell / 2 { 1 } else if @travel < -units_per_cell / 2 { -1 } else { 0 }
}

// Takes each guess's shift out of its travel, and starts counting toward the next step.
pub fn Guesses.end_step(edit self) {
  for edit guess in @all {
    guess.right.travel -= guess.right.shift() * units_per_cell
    guess.down.travel -= guess.down.shift() * units_per_cell
  }

  @rolled = 0
}
