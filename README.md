# locator

A package that helps a toy robot work out where it is on a patterned playmat, from its movements and
the colors that its sensor sees. It keeps a probability for every cell. Each move shifts the grid and
leaks a little into neighboring cells for wheel slip, and each reading reweights it. All three steps
use vector instructions along whole rows.

There are two kinds. A `Locator` is for a robot that knows how far it moved right and down. A
`HeadingLocator` is for one that only knows how far it rolled and turned (see Working out the heading).

## Using it
Add it to your program with `stet add PATH/TO/THIS/FOLDER toys/locator`.

```stet
import toys/locator { Locator, Mat, Noise }

fn main() {
  // A color is any number from 0 to 255. They go a row at a time, from the top left.
  mat = Mat(4, 3, [0, 1, 0, 2,
                   1, 2, 2, 0,
                   0, 0, 1, 1])
  var robot = Locator(mat, Noise { slip: 0.1, misread: 0.1 })

  for (dx, dy, color) in [(0, 0, 1), (1, 0, 2), (1, 0, 2), (0, 1, 1)] {
    robot.move(dx, dy)
    if robot.sense(u8(color)) == :fits_nowhere { Console.print("that color isn't on the mat") }
  }

  spot = robot.likeliest()
  Console.print("({spot.cell.x}, {spot.cell.y}), with probability {spot.probability.to_fixed(2)}")
}
```

This prints `(2, 2), with probability 0.95`.

| Call | What it does |
|-|-|
| `Mat(width, height, colors)` | Makes a mat. It fails unless there are cells, and one color for each. |
| `Locator(mat, noise)` | Starts with every cell equally likely. `noise` may be left out. |
| `move(dx, dy)` | Shifts by whole cells, right and down, and then allows for slip. |
| `sense(color)` | Reweights by a reading, and returns `:used`, `:fits_nowhere` or `:skipped` (see The model). |
| `likeliest()` | Returns the likeliest cell and its probability. A tie goes to the top, then the left. |
| `probability(cell)` | Returns one cell's probability, or none if it's off the mat. |
| `probabilities()` | Returns a copy of the grid, in the same order as the colors. |
| `place(cell)` | Says that the robot is known to be there. It fails if the cell is off the mat. |
| `confine(top_left, bottom_right)` | Says that the robot is now in that rectangle (see Saying which part of the mat it's in). |

## The model
- **Moves are whole cells.** If the wheels report fractions, carry the remainder over to the next move.
  Report a move only once there's a whole cell to report. A fast loop that calls `move(0, 0)` in between
  adds slip and lets three more readings count each time, which can lose the toy.
- **Edges.** The mat has a rim. A robot that reaches it stops, and slides along it.
- **Slip.** With the chance `slip`, a move ends one cell left, right, above or below where the wheels
  say. That's once for each call of `move`, however long the move is, and even for `move(0, 0)`.
- **The sensor.** With the chance `misread`, it ignores the cell and reports any of the mat's colors.
  Both chances are from 0 to 1, and are 0.1 unless you set them.
- **A color that's not on the mat** says nothing about where the robot is, so it changes nothing. It
  always gets `:fits_nowhere`, and isn't one of the three below.
- **Only the first three readings count,** from when a locator is made, is placed, makes a move (even by
  0 and 0), or takes a step in a drive. Later ones are mostly of the same spot, so they change nothing,
  and get `:skipped`. Turns, rectangles, refused calls and drives that reach no step don't start the
  count again.
- **A reading that counts** is used even if the robot was sure to be elsewhere. So with a `misread` of
  0, one wrong reading makes it forget where it was, and `sense` still returns `:used`.
- **No cell is ruled out for good.** Each step first raises every cell to at least 1e-20. So a robot
  that's picked up and set down elsewhere is found again once it rolls, typically within a few dozen
  moves.
- **Rounding builds up while there are no readings.** After 100,000 such moves, the worst cell differed
  from a plain version in F64s by 0.06% of its size on a small mat, and 0.0007% with bands (see Speed).
  With a `slip` of 1e-8 it was 0.6% and 0.3%. The sum stayed at one.

## Working out the heading
A `HeadingLocator` keeps several guesses at which way the robot faces, and a probability for each pair
of a cell and a guess. Headings are degrees clockwise, so 0 is right and 90 is down.

```stet
import toys/locator { Cell, HeadingLocator, Mat, Noise }

fn main() {
  mat = Mat(4, 3, [0, 1, 0, 2,
                   1, 2, 2, 0,
                   0, 0, 1, 1])
  var robot = HeadingLocator(mat, Noise { slip: 0.1, misread: 0.1 }, guesses: 36, drift: 0.02)
  robot.place(Cell { x: 0, y: 1 })  // It's on the starting square, and could be facing any way.

  for (degrees, distance, color) in [(0.0, 1.0, 2), (0.0, 1.0, 2), (90.0, 1.0, 1), (-90.0, 1.0, 1)] {
    robot.turn(degrees)
    robot.drive(distance)
    _ = robot.sense(u8(color))
  }

  pose = robot.likeliest()
  chance = pose.probability.to_fixed(2)
  Console.print("({pose.cell.x}, {pose.cell.y}) facing {pose.heading}, with probability {chance}")
}
```

This prints `(3, 2) facing 0, with probability 0.92`.

| Call | What it does |
|-|-|
| `HeadingLocator(mat, noise, guesses, drift)` | Spaces from 1 to 360 guesses evenly from 0, with every pair equally likely. All but `mat` may be left out, and the example has the defaults. |
| `turn(degrees)` | Turns every guess by that angle, and changes no probability. |
| `drive(distance)` | Rolls up to 1,000 cells, or backward if it's negative. It's counted in thousandths (see below), but the limit applies to the distance as it's given, so 1,000.0004 is refused. |
| `sense(color)` | Reweights every pair by a reading, and returns `:used`, `:fits_nowhere` or `:skipped`. |
| `likeliest()` | Returns the likeliest cell, its probability, and the likeliest heading on it. Ties go to the top, then the left, and to the smallest heading. |
| `probability(cell)`, `probabilities()` | Return one cell's sum over all the guesses, or the whole grid of those. |
| `pair_probability(cell, guess)` | Returns one pair's probability, or none if there's no such pair. |
| `guess_count()`, `heading(guess)` | Guesses are numbered clockwise from 0. A heading is at least 0 and under 360, or none if there's no such guess. |
| `place(cell, heading)` | Spaces the guesses from `heading`, and makes guess 0 certain on that cell. If it's left out, they're spaced from 0, and equally likely there. Both clear the carried travel, the distance rolled and what was rounded off it. |
| `confine(top_left, bottom_right)` | Says that the robot is now in that rectangle (see Saying which part of the mat it's in). |

A call that's refused changes nothing. It fails with `OffMat`, a `RectangleError` or a `HeadingError`,
which is `:wrong_guess_count`, `:too_far`, or `:not_finite` for a distance or angle that's infinite or
a NaN.

A drive is rounded to whole thousandths of a cell, and what's rounded off counts toward the next, with
its sign. So however small the drives are, the distance that counts, forward less backward, stays within
half a thousandth of their sum, apart from tiny rounding. A half may go either way. A drive of whole
thousandths, including 0, always counts as exactly that. Only placing clears what was rounded off.

Each guess carries its own travel along its heading. There's a step whenever the total distance rolled,
forward or backward, reaches another whole cell, so it doesn't matter how often the wheels report.
1. Each guess's probabilities shift by its travel, to the nearest whole cell on each axis. The guess
   keeps the remainder, even at the rim. Travel within a millionth of a half may go either way, and the
   plain version may differ there.
2. The rim and slip apply, as they do for a move.
3. With the chance `drift`, the robot changes to a neighboring guess, half to each side. Travel stays
   with its guess.

The sensor is as in The model, and the floor of 1e-20 is for each pair. Rounding builds up in the same
way: after 100,000 steps with no reading, the worst pair was off by 0.0005% of its size, and by 0.6%
with a `slip` and a `drift` of 1e-8.

Being found facing any way needs 36 guesses or more, and a `slip` of at least 0.01. With only a few
guesses, it can't follow a robot that faces between them. Once a toy is found, it's typical for nine
tenths of the reports to be within 3 cells and 15 degrees, but that isn't promised for every run.

**For a perfect robot, use a `slip` of 0.01,** and a `misread` and `drift` of 0. Even perfect wheels
stray from the nearest guess's whole cells, and only slip allows for that.

## Saying which part of the mat it's in
If a beacon sees the robot, or a child taps "it's in the park", tell either locator with `confine`. That
keeps what the readings showed, and settles what they can't where the pattern repeats.

```stet
import toys/locator { Cell, Locator, Mat, Noise }

fn main() {
  var robot = Locator(Mat(4, 1, [0, 1, 0, 1]), Noise { misread: 0.5 })
  _ = robot.sense(0)  // Two cells have that color.
  robot.confine(Cell { x: 1, y: 0 }, Cell { x: 3, y: 0 })

  spot = robot.likeliest()
  Console.print("({spot.cell.x}, {spot.cell.y}), with probability {spot.probability.to_fixed(2)}")
}
```

This prints `(2, 0), with probability 0.60`.

- The rectangle is given by its top left and bottom right cells, both included. It may hang over the
  mat's edge by any amount, and only the part on the mat counts. One that has the whole mat changes
  nothing.
- Every cell outside gets exactly 0. Those inside keep their proportions, and share what the others
  lost. They aren't raised to the floor first.
- **If no cell inside had any probability,** as when the robot was just placed elsewhere, they share
  equally.
- With headings, the same goes for each pair of a cell and a guess. The headings, the carried travel and
  the distance rolled stay as they were.
- **A rectangle that just misses a placed robot forgets its heading,** since no pair inside has any
  probability, and so the headings share equally too. A placed robot stays on its cell until the next
  step, though it may have rolled into another, so leave a cell to spare.
- It speaks only of this moment. Later moves, drives and readings may take the robot out of it.
- It's refused, changing nothing, with a `RectangleError`. That's `:corners_swapped` if the second
  corner is left of or above the first, or `:off_mat` if none of it is on the mat.
- The proportions are those of the F32s that `probabilities` returns, which lose digits under 1e-38. So
  a rectangle of only such cells keeps the proportions that the locator reports, and magnifies their
  rounding. That takes a chance that's within 1e-7 of 0 or 1, but not equal to it.

## The demo
It makes up a mat of 256 by 256 cells, follows a robot for 5,000 moves, and reports the likeliest spot
beside the true one. Then it follows a toy whose heading is unknown for 500 drives. It takes about two
seconds, nearly all for the second toy.

    stet build demo/main.stet -o tmp/demo && tmp/demo

## Speed
A step here is a move, a reading and a call of `likeliest`, for a toy that's followed over a patchwork
of six colors. The times are for one core of a shared Xeon server, and vary by about a fifth.

    stet build bench/follow.stet -o tmp/follow && tmp/follow 256 256 100000

| Mat | A step | Without AVX-512 | The whole program's memory |
|-|-:|-:|-:|
| 256 by 256 | 10 µs | 28 µs | 0.7 MB |
| 1,000 by 750 | 130 µs | 280 µs | 5.2 MB |

bench/main.stet times a move with a reading and without, beside the plain version, whose step takes
about 300 µs on 256 by 256 cells. It also times `likeliest` and `confine`.

- A mat of at least 49 by 16 cells is kept in bands of eight rows (band_grid.stet). A reading waits for
  the next move, and one pass does both. Totals and the likeliest cell come from the bands that have
  enough weight to affect them, so a step takes up to 17 µs on 256 by 256 while the robot is lost, or
  if `misread` is 0.
- A sideways move of over 14 cells takes two more passes, and its step takes 40 µs there. On a mat
  under 241 cells wide, that starts sooner: at about a sixteenth of the width.
- `confine` visits every cell, and takes up to 150 µs on 256 by 256.
- Smaller mats, and a `slip` of over 15/16, get a pass for each step (row_grid.stet).
- Steps never allocate, and they run on one core, since a toy has one small core.
- A `slip` or `misread` that's above 0 but under 1e-15 is used as given. It can make a step up to 45
  times slower, because of subnormal floats. Use 0 in its place, except that being found with headings
  needs a `slip` of at least 0.01, even for a perfect robot.
- Bands use fused multiply-adds, which are emulated, slowly, on x86 processors without AVX2.
- A locator needs about 4 bytes for each cell, and one bit more for each color, besides its mat. With
  over eight colors, that's at most 21 bits. A mat with few rows needs more for each cell: about 10
  bytes with 16 rows, and 24 with one.

### With headings
On 256 by 256 cells with 36 guesses, turning, driving one cell, reading and reporting take 3 to 4 ms
together, and the whole program takes 10 MB.

    stet build bench/headings.stet -o tmp/headings && tmp/headings 256 256 36 1000

| `turn` | `drive`, for each step | `sense` | `likeliest` |
|-:|-:|-:|-:|
| 4 µs | 1.6 to 2.4 ms | 0.6 to 0.8 ms | 0.6 to 0.9 ms |

- Time and memory grow with the number of pairs, at 4 bytes each, or up to 24 on a mat with few rows.
- `confine` takes up to 3 ms there.
- A drive of 1,000 cells is 1,000 steps. That takes about 2 seconds there, or 33 with 360 guesses.
- Each guess's grid is kept in rows, whatever the mat's size, and doesn't use AVX-512.
- A `drift` that's above 0 but under 1e-15 can slow a step, as a `slip` can.

## What's proved, and what's tested
A locator keeps a weight for each cell or pair, and divides it by a total to give a probability. These
are only tested, and none of the proofs below covers them:
- The totals are right, so the probabilities add up to one.
- No probability is a NaN.
- None of a `Locator`'s is over 1.
- The shares and factors that a step uses are the right ones for `slip`, `misread` and `drift`.
- A call that's refused fails with the right error.

"With bands" means a `Locator` whose mat is at least 49 by 16 cells, as the demo's is, and whose `slip`
is at most 15/16 (see Speed).

### Locator
Proved, for every mat and any calls:
- Nothing in the package panics, unless it runs out of memory. `move`, `sense`, `confine` and
  `likeliest` never allocate any.
- A mat is accepted exactly when it has cells and one color for each.
- A reading is reported as fitting nowhere exactly when no cell has its color, and then nothing changes.
- Any other reading is used if it's one of the first three since the locator was made, placed or moved.
  Otherwise it's skipped, and nothing changes. Rectangles and refused calls don't start the count again.
- `place` fails exactly when the cell is off the mat, and then nothing changes. Otherwise that cell's
  probability is 1, and every other's is 0.
- The reported spot is on the mat, and its probability is its cell's. `probability` and `probabilities`
  give the same number for every cell.
- No probability is negative. With bands, a negative weight would be read as 0, and it's only tested
  that there are none.

Proved up to a point:
- **No cell is likelier than the reported one,** and a tie goes to the top, then the left. That's proved
  for mats under 49 cells wide or under 16 high. With bands, the search skips rows that it has recorded
  as too unlikely, and it's only tested that those records are right.
- **A reading that's used** raises each cell to the floor, and multiplies it by the factor for its color.
  With bands, it's only tested that the floor is 1e-20, here and in a move.
- **A move** leaves each cell a share of what the shift brings to it, and gives it a share from each of
  its four neighbors. What happens at the rim is only tested: the proof leaves out the two rows or columns
  along each edge, and any move as long as the mat. With bands, these are only tested too:
  - a long sideways move (see Speed), and the occasional move that first rescales the weights
  - that the floor from the last reading reaches every cell that needs it
  - that the two copies of a cell agree. Some are kept twice if the width isn't a multiple of 16.

Tested, on generated steps for both kinds of grid, on the demo's size of mat for 3,000 moves, and on mats
of up to four million cells:
- Every probability is from 0 to 1, and they add up to one within 2e-6.
- Each cell matches the plain cell-by-cell version in tests/plain.stet, within 1e-5 of its own size
  (plus 1e-24). For a run of 2,000 moves with no reading, the plain version works in F64s, because in
  F32s its own rounding would add up to 3e-5. Longer runs with no reading, or with hardly any slip, can
  go past that limit (see The model).
- No cell is likelier than the reported one.

Tested on smaller mats:
- With bands, after every step, the search's records are right, the floor reaches every cell that needs
  it, and the two copies of a cell agree, all within 2e-6.
- A robot that was picked up is found again, and the reported spot is right about as often as its
  probability says.

### HeadingLocator
Proved, for every mat and any calls:
- Nothing panics, unless it runs out of memory. `turn`, `drive`, `sense`, `confine` and `likeliest` never
  allocate.
- A number of guesses, a cell, a distance or an angle is refused exactly as described above, and a
  reading fits nowhere exactly when no cell has its color. Then nothing changes.
- Any other reading is used if it's one of the first three since the locator was made, was placed or
  reached a step. Otherwise it's skipped, and nothing changes. No other call starts the count again.
- Turning changes no probability. Nor does a drive whose rounded distance stops short of the next step.
- After `place`, that cell's probability is 1, and every other's is 0. With a heading, guess 0 is
  certain there.
- The reported cell is on the mat, its probability is its cell's, no cell is likelier, and a tie goes to
  the top, then the left. The reported heading is the likeliest on it, and the smallest of any that tie.
- `probability` and `probabilities` give the same number for every cell.
- No cell's or pair's probability is negative or over 1. Rounding can take a cell that has everything
  just past 1, and it's then given as 1.

Proved up to a point:
- **A reading that's used** raises each pair to the floor, and multiplies it by the factor for its cell's
  color.
- **What's rounded off a drive isn't lost.** Rounding leaves a remainder of at most half a thousandth,
  and loses and invents nothing, apart from an F64's own rounding. Placing clears that remainder, and
  turns, readings, rectangles and refused calls keep it. It's only tested that the rounding is given the
  right distance and remainder, that its answer is what counts, and that whole thousandths count exactly.
- **A step** shifts each guess's grid, and then applies slip and drift. Drift is proved for every cell.
  The shift and slip are proved apart from the two rows or columns along each edge.
- **No travel is lost.** Each shift is the nearest whole cell, and the guess keeps the exact remainder.
  Between steps, rolling whole thousandths one way in two parts leaves exactly what rolling once does.

The last two are proved of the pieces that `drive` and `turn` are built from. It's only tested that
`drive` takes its steps and rolls the right way, and that `turn` keeps the travel. The headings are only
tested too, including the one given to `place`, and so is the direction that each one travels in.

Tested:
- Each pair matches the plain version in tests/plain_headings.stet, which works in F64s, within 1e-5 of
  its own size (plus 1e-24). None is a NaN, and they add up to one within 2e-6. That's on generated
  calls, with up to 360 guesses, and for 20 calls on 256 by 256 cells with 36.
- A drive in one direction gives exactly the same answers however it's split into whole thousandths.
- After drives of any size, either way, the robot has gone within half a thousandth of their sum.
- Travel that's over a millionth from half a cell goes to the nearest cell, even after a closed triangle.
- Every heading is at least 0 and under 360.
- A toy that faces any way is found, and found again after it's picked up. With the default settings, on
  eight patchworks of 128 by 128, at least nine tenths of the last 300 of 600 reports are within 3 cells
  and 15 degrees. A longer trial met that in 298 of 300 runs, and the other two had 80% and 88%.
- So is a perfect toy, with the settings that are advised for it. Over six such mats together, at least
  nine tenths of those reports are that close.

### Rectangles
Proved, for both locators:
- `confine` is refused exactly when the corners are swapped or none of the rectangle is on the mat, and
  then nothing changes. Nor does anything if it has the whole mat.
- Once it's accepted, every cell and pair outside has a probability of exactly 0.
- The headings, the carried travel and the distance rolled stay as they were.

Proved up to a point:
- **Those inside keep their proportions, or share equally if they had no probability.** It's proved that
  they're either all divided by one number, or all made equal. It's only tested that the right one of
  those happens, and that they end up with all of the probability.

Tested, with rectangles between generated calls:
- The reported cell is inside the rectangle, and giving it again changes no cell by more than 1e-6 of
  its size (plus 1e-44).
- The grid matches the plain versions and adds up to one, within the limits above. That's also run on
  mats of up to four million cells. With a chance that's within 1e-7 of 0 or 1 but not equal to it, the
  plain version starts each rectangle from the package's probabilities, since those may have lost digits.

### Both
It's only tested that a toy is followed however often it reads, and is found again after it's picked up.
On six patchworks, at rates drawn from 1 to 200 readings a cell, nine tenths of each run's last 300 reports
are within 3 cells. Over the six together, as many are within 15 degrees too.

The large comparisons are built both with AVX-512 and without, so a processor that has it runs both.
test/vectors.sh counts the vector instructions in each step's machine code for AVX-512, AVX2 and SSE.
The SSE version only runs on a processor without AVX2, and arm64's instructions aren't counted.

Each chance has to be from 0 to 1. That's checked where your program makes a `Noise` or passes a
`drift`, and one that's out of range at run time panics there.
