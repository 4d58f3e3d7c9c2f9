fn Guesses.headings(self) -> List<F64> { List.filled_by(@count, guess => @heading(guess)) }

// Rolls on to the next step, and returns the first guess's shift.
fn Guesses.next_shift(edit self) -> (AxisShift, AxisShift) {
  @roll(@until_step())
  shift = @shift(0)
  @end_step()
  shift
}

test "the guesses are evenly spaced, and turn together" {
  var guesses = Guesses(4)
  expect guesses.headings() == [0.0, 90.0, 180.0, 270.0]
  guesses.turn(100.5)
  expect guesses.headings() == [100.5, 190.5, 280.5, 10.5]
  guesses.turn(-830.5)
  expect guesses.headings() == [350.0, 80.0, 170.0, 260.0]
  guesses.restart(-45.0)
  expect guesses.headings() == [315.0, 45.0, 135.0, 225.0]
}

test "a huge turn is as exact as a small one" {
  var guesses = Guesses(1)
  guesses.turn(0.25)
  guesses.turn(1e22)  // This is 280 more than a whole number of circles.
  expect guesses.heading(0) == 280.25
}

test "turning back gives a heading of exactly 0" (degrees: F64) {
  if not degrees.is_finite() { return }

  var guesses = Guesses(1)
  guesses.turn(degrees)
  guesses.turn(-degrees)
  expect guesses.heading(0).bits() == 0
}

test "a heading is never 360, or a negative zero" {
  var guesses = Guesses(1)
  guesses.restart(each(-1e-20, -0.0, 360.0, -360.0))
  expect guesses.heading(0).bits() == 0
}

test "a drive of half a thousandth leaves a half rounded off" {
  (distance, thousandths, rounded_off) = each((0.0005, 1, -0.5), (-0.0005, -1, 0.5))
  var guesses = Guesses(1)
  expect guesses.round_drive(distance) == thousandths and guesses.rounded_off == rounded_off
}

test "whole thousandths count as exactly that, even while a half has been rounded off" {
  rounded_off = each(-0.5, 0.5)
  for whole in -1_000_000..=1_000_000 {
    expect thousandths_of(F64(whole) / 1000.0, rounded_off) == (whole, rounded_off)
    expect thousandths_of(F64(whole) * 0.001, rounded_off) == (whole, rounded_off)
  }
}

test "the least drives don't roll a half back and forth" {
  rounded_off = each(-0.5, 0.5)
  expect thousandths_of(each(-1e-300, 1e-300), rounded_off) == (0, rounded_off)
}

test "a guess keeps the travel that a step leaves over" {
  var guesses = Guesses(1)
  guesses.turn(20.0)
  shifts = List.filled_by(5, _ => guesses.next_shift())
  expect shifts == [(1, 0), (1, 1), (1, 0), (1, 0), (1, 1)]
}

test "rolling backward undoes travel, but still counts toward the step" {
  var guesses = Guesses(1)
  guesses.roll(300)
  guesses.roll(-300)
  expect guesses.until_step() == 400
  expect guesses.next_shift() == (0, 0)
}

test "half a cell of travel doesn't swing a guess from side to side" {
  var guesses = Guesses(1)
  guesses.roll(each(-500, 500))
  guesses.turn(90.0)
  expect List.filled_by(4, _ => guesses.next_shift()) == [(0, 0), (0, 1), (0, 1), (0, 1)]
}

type Count = Int where 1 <= it <= most_guesses

test "every heading is at least 0 and under 360, after any turns" (count: Count, turns: [F64; 4]) {
  var guesses = Guesses(count)
  for degrees in turns {
    if degrees.is_finite() { guesses.turn(degrees) }
    expect guesses.headings().all(heading => 0.0 <= heading < 360.0)
  }
}
