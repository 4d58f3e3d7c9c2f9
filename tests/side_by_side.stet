// Checks either locator against its plain version, for the tests and for the built programs.

import locator { Cell, HeadingError, Mat, OffMat, RectangleError }
import ./corners { Corners }

// A locator beside its plain version.
pub trait SideBySide {
  type Call

  mat(self) -> read Mat

  // Makes a call of both versions.
  apply(edit self, call: Self.Call) fails OffMat | HeadingError | RectangleError

  // Gives both versions a rectangle, and returns whether the package accepted it.
  confine(edit self, corners: Corners) -> Bool fails RectangleError

  // Returns the package's likeliest cell, and every cell's probability.
  report(self) -> (Cell, List<F32>)

  // Says which rule is broken, if any.
  broken_rule(self) -> Text?
}

pub data Broken { width: Int, height: Int, calls_made: Int, rule: Text }

Broken is Shown {
  fn text(self) -> Text { "{@width} by {@height}, after {@calls_made} calls: {@rule}" }
}

// Makes the calls, and returns the first rule that's broken at the start or after any of them.
pub fn first_broken<C: SideBySide>(take start: C, calls: [C.Call]) -> Broken? {
  var both = take start
  for calls_made in 0..=calls.size {
    if calls_made > 0 { both.apply(calls[calls_made - 1]) }
    if both.broken_rule() is some(rule) {
      return Broken { width: both.mat().width, height: both.mat().height, calls_made, rule }
    }
  }

  none
}
