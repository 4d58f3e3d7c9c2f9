# locator

This package helps a toy robot work out where it is on a patterned playmat. Your program tells it how the
wheels moved and which color the sensor sees, and it says which cell the toy is most likely on. It allows
for wheels that slip and a sensor that misreads, and it finds the toy again after a child picks it up.

## Which locator suits your toy
- Use a **`Locator`** if the toy knows how many cells it moved right and down the mat.
- Use a **`HeadingLocator`** if it only knows how far it rolled and turned. This one also works out which
  way the toy faces. It's a few hundred times slower on a large mat, and takes more memory.

## Following a toy
Make a program, and add the package to it.

    stet new my_toy tool empty
    cd my_toy
    stet add PATH/TO/THIS/FOLDER toys/locator

Put either example in src/main.stet, and run it with `stet run`. The first uses a `Locator`.

```stet
import toys/locator { Locator, Mat, Noise }

fn main() {
  // A color is any number from 0 to 255. They go a row at a time, from the top left.
  mat = Mat(4, 3, [0, 1, 0, 2,
                   1, 2, 2, 0,
                   0, 0, 1, 1])
  var robot = Locator(mat, Noise { slip: 0.1, misread: 0.1 })

  _ = robot.sense(1)  // This is the color where it was set down.
  for (dx, dy, color) in [(1, 0, 2), (1, 0, 2), (0, 1, 1)] {
    robot.move(dx, dy)
    if robot.sense(u8(color)) == :fits_nowhere { Console.print("that color isn't on the mat") }
  }

  spot = robot.likeliest()
  Console.print("({spot.cell.x}, {spot.cell.y}), with probability {spot.probability.to_fixed(2)}")
}
```

This prints `(2, 2), with probability 0.95`.

A `HeadingLocator` keeps several guesses at which way the toy faces. Headings are degrees clockwise, so 0
is right and 90 is down.

```stet
import toys/locator { Cell, HeadingLocator, Mat, Noise }

fn main() {
  mat = Mat(4, 3, [0, 1, 0, 2,
                   1, 2, 2, 0,
                   0, 0, 1, 1])
  var robot = HeadingLocator(mat, Noise { slip: 0.1, misread: 0.1 }, guesses: 36, drift: 0.02)
  robot.place(Cell { x: 0, y: 1 })  // It's on the starting square, and could be facing any way.

  for (degrees, distance, color) in [(0.0, 1.0, 2), (0.0, 1.0, 2), (90.0, 1.0, 1), (-90.0, 1.0, 1)] {
    robot.turn(degrees)
    robot.drive(distance)
    _ = robot.sense(u8(color))
  }

  pose = robot.likeliest()
  chance = pose.probability.to_fixed(2)
  Console.print("({pose.cell.x}, {pose.cell.y}) facing {pose.heading}, with probability {chance}")
}
```

This prints `(3, 2) facing 0, with probability 0.92`.

To watch both locators on a mat of 256 by 256 cells, run the demo from this folder. It follows one toy for
5,000 moves and another for 500 drives, in about two seconds.

    stet build demo/main.stet -o tmp/demo && tmp/demo

## How not to lose your toy
- **Only three readings count in each spot.** Later ones change nothing, and `sense` returns `:skipped`,
  so you can read as often as you like. The count starts again when the toy is placed, makes a move, or
  has driven another whole cell.
- **Report a move only once there's a whole cell to report,** and carry any fraction over to the next. A
  fast loop that calls `move(0, 0)` in between adds slip and lets three more readings count each time,
  which can lose the toy. With headings, you can call `drive` as often as you like.
- **With headings, use a `slip` of at least 0.01, and 36 guesses or more.** Even perfect wheels stray from
  the nearest guess's whole cells, and only slip allows for that. So for a perfect toy, use a `slip` of
  0.01, and a `misread` and `drift` of 0. A few guesses can't follow a toy that faces between them.
- **Use a `misread` of 0 only if the sensor is never wrong.** With 0, one wrong reading makes the locator
  forget where the toy was, and `sense` still returns `:used`.
- **Leave a cell to spare around a rectangle that you give to `confine`.** The locator keeps a placed toy on
  its cell until it has driven a whole one, though it may have rolled into the next. A rectangle that just
  misses that cell makes the locator forget the toy's heading.

## The calls
`Mat(width, height, colors)` makes a mat, and fails unless there are cells and one color for each. A new
locator takes every cell and heading to be equally likely. You may leave out all of its arguments but the
mat, and the examples show the defaults. Both locators have these calls.

| Call | What it does |
|-|-|
| `sense(color)` | Takes a reading, and returns `:used` or `:skipped`. A color that isn't on the mat always gets `:fits_nowhere`, changes nothing, and isn't one of the three. |
| `likeliest()` | Returns the likeliest cell and its probability. A tie goes to the top, then the left. With headings, it also returns the likeliest heading on that cell, or the smallest of any that tie. |
| `probability(cell)` | Returns one cell's probability, or none if it's off the mat. |
| `probabilities()` | Returns every cell's probability, in the same order as the colors. |
| `place(cell)` | Says that the toy is known to be on that cell. |
| `confine(top_left, bottom_right)` | Says that the toy is now in that rectangle, as when a beacon sees it. Both corners are included, and it may hang over the mat's edge. The cells inside share all of the probability, in the proportions that they had, or equally if they had none. |

A `Locator` also has `move(dx, dy)`, which says that the toy went that many cells right and down. A
`HeadingLocator` has these in its place.

| Call | What it does |
|-|-|
| `turn(degrees)` | Says that the toy turned clockwise, or the other way if it's negative. |
| `drive(distance)` | Says that it rolled this many cells, or backward if it's negative. That's counted in thousandths, and what's rounded off counts toward the next drive. |
| `place(cell, heading)` | Says that its heading is known too. |
| `guess_count()`, `heading(guess)` | Return the number of guesses, and the heading of one, or none if there's no such guess. They're evenly spaced, and numbered clockwise from 0. |
| `pair_probability(cell, guess)` | Returns the probability of a *pair*, which is a cell and a guess together, or none if there's no such pair. |

A call that's refused changes nothing, and fails with one of these.
- `OffMat` means that the toy was placed on a cell that isn't on the mat.
- A `RectangleError` is `:corners_swapped` if the second corner is left of the first or above it, or
  `:off_mat` if none of the rectangle is on the mat.
- A `HeadingError` is `:wrong_guess_count` unless there are from 1 to 360 guesses, `:not_finite` for a
  distance or an angle that's infinite or a NaN, or `:too_far` for a drive of over 1,000 cells.

## What it assumes about the toy
- The mat has a rim. A toy that reaches it stops, and slides along it.
- With the chance `slip`, a move ends one cell left, right, above or below where the wheels say. That's
  once for each call of `move`, however long or short the move is.
- With the chance `misread`, the sensor ignores the cell and reports any of the mat's colors.
- With headings, there's a *step* whenever the distance rolled, forward or backward, reaches another whole
  cell. A step is a move for each guess, by the whole cells that are nearest to its own travel. Then, with
  the chance `drift`, the toy changes to a neighboring guess, half to each side.
- The toy could have been picked up at any time. So each move, step or reading that's used first raises
  every cell or pair to a *floor* of 1e-20. A toy that's set down elsewhere is typically found again
  within a few dozen moves.

Each chance has to be from 0 to 1. That's checked where your program makes a `Noise` or passes a `drift`,
and one that's out of range at run time panics there. NOTES.md has the finer rules.

## Speed
On 256 by 256 cells, a move, a reading and a report take 10 to 30 µs together. With 36 heading guesses,
they take 3 to 4 ms, and the program needs 10 MB. The package uses vector instructions on one core.
bench/README.md has more times, and says which settings are slow.

## What's proved, and what's only tested
A locator keeps a weight for each cell or pair, and divides it by a total to give a probability. A
`Locator` keeps its weights in a faster form, called *bands*, if its mat is at least 49 by 16 cells and
its `slip` is at most 15/16. Less is proved of that form.

### Proved, for every mat and any calls
These hold for both locators.
- Nothing in the package panics, unless it runs out of memory. `move`, `turn`, `drive`, `sense`, `confine`
  and `likeliest` never allocate any.
- A mat, a cell, a rectangle, a number of guesses, a distance or an angle is refused exactly as described
  above, and then nothing changes.
- A reading fits nowhere exactly when no cell has its color. Any other is used if it's one of the first
  three since the locator was made, was placed, moved or reached a step, and is otherwise skipped. No other
  call starts the count again, and a reading that isn't used changes nothing.
- After `place`, that cell's probability is 1, and every other's is 0.
- After `confine`, every cell and pair outside the rectangle has exactly 0. A rectangle that has the whole
  mat changes nothing.
- The reported cell is on the mat, and the report, `probability` and `probabilities` all give a cell the
  same probability.
- No probability is negative. With bands, a negative weight would be read as 0, and it's only tested that
  there are none.

These also hold for a `HeadingLocator`.
- No probability is over 1. Rounding can take a cell just past that, and it's then given as 1.
- The reported heading is the likeliest on the reported cell, and the smallest of any that tie.
- After `place` with a heading, guess 0 is certain on that cell.
- Turning changes no probability. Nor does a drive whose rounded distance stops short of the next step.
- A rectangle changes no heading, no guess's travel and no distance rolled.

### Proved up to a point
- **No cell is likelier than the reported one,** and a tie goes to the top, then the left. That's proved
  with headings, and without them for mats under 49 cells wide or under 16 high. With bands, the search
  skips rows that it has recorded as too unlikely, and it's only tested that those records are right.
- **A reading that's used** raises each cell or pair to the floor, and multiplies it by the factor for its
  color. With bands, it's only tested that the floor is 1e-20, here and in a move.
- **A move or a step** leaves each cell a share of what the shift brings to it, and gives it a share from
  each of its four neighbors. A step's drift is proved for every cell, but the rim is only tested: the
  proof of a move leaves out the two rows or columns along each edge, and any move as long as the mat.
  With bands, it also leaves out a sideways move of over 14 cells (fewer on a mat under 241 wide), and the
  occasional move that first rescales the weights. It's only tested there that the last reading's floor
  reaches every cell that needs it, and that a cell which is stored twice has two copies that agree.
- **The cells inside a rectangle** are either all divided by one number, or all made equal. It's only
  tested that the right one of those happens, and that they end up with all of the probability.
- **What's rounded off a drive isn't lost.** Rounding leaves at most half a thousandth, and loses and
  invents nothing, apart from an F64's own rounding. Placing clears that remainder, and turns, readings,
  rectangles and refused calls keep it. It's only tested that the rounding is given the right distance and
  remainder, that its answer is what counts, and that whole thousandths count exactly.
- **No travel is lost.** A step shifts each guess by the nearest whole cell, and it keeps the exact
  remainder. Between steps, rolling whole thousandths one way in two parts leaves what rolling once does.
  These, and the rule for a step, are proved of the pieces that `drive` is built from. It's only tested
  that `drive` takes its steps and rolls the right way, and that `turn` keeps the travel.

### Only tested
- The probabilities add up to one, within 2e-6. None is a NaN, and none of a `Locator`'s is over 1.
- The shares and factors are the right ones for `slip`, `misread` and `drift`.
- A call that's refused fails with the right error.
- Each cell or pair matches a plain cell-by-cell version, within 1e-5 of its own size plus 1e-24. That's
  tried on generated calls and rectangles, with up to 360 guesses, and without headings on mats of up to
  four million cells. NOTES.md has two exceptions: very long runs with no reading, and rectangles when a
  chance is within 1e-7 of 0 or 1.
- The reported cell is inside a rectangle that was just given, and giving it again changes no cell by more
  than 1e-6 of its size plus 1e-44.
- The headings are right, each is at least 0 and under 360, and each guess travels along its own.
- A drive in one direction gives exactly the same answers however it's split into whole thousandths. After
  drives of any size, either way, the toy has gone within half a thousandth of their sum.
- A toy is followed, at 1 to 200 readings a cell, and is found again after it's picked up. In trials of 600
  cells on mats of 128 by 128, nine tenths of the last 300 reports are within 3 cells. As many are
  typically within 15 degrees too, but about one run in a hundred falls short of that. A perfect toy with
  the settings that are advised for it meets both limits over six trials together.
- A `Locator`'s report is right about as often as its probability says.
- The arithmetic is in vector instructions for AVX-512, AVX2 and SSE. Those for arm64 aren't counted. The
  large comparisons run both with AVX-512 and without, but use SSE only on a processor without AVX2.

To check all of this, run `stet prove --thorough`, and then `stet test --thorough --scripts`.
