// A call that's refused says why.

import locator { HeadingLocator, Locator, Mat }
import ./helpers { at }

fn message_of<E: Shown>(call: fn() fails E) -> Text? {
  call() catch refusal { return "{refusal}" }
  none
}

test "a refusal is printed as a sentence" {
  mat = Mat(2, 1, [0, 1])
  var robot = Locator(mat), with_headings = HeadingLocator(mat)
  expect message_of(() => robot.place(at(2, -1))) == "the cell at (2, -1) isn't on the mat"
  expect message_of(() => robot.confine(at(1, 0), at(0, 0)))
    == "a rectangle's second corner can't be left of its first, or above it"
  expect message_of(() => robot.confine(at(2, 0), at(3, 0)))
    == "none of the rectangle is on the mat"
  expect message_of(() => with_headings.drive(1001.0))
    == "a drive can't be of more than 1,000 cells"
}
