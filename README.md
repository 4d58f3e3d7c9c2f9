# locator

A package that helps a toy robot work out where it is on a patterned playmat, from its movements and
the colors that its sensor sees. It keeps a probability for every cell. Each move shifts the grid and
leaks a little into neighboring cells for wheel slip, and each reading reweights it. All three steps
use vector instructions along whole rows.

## Using it
Add it to your program with `stet add PATH/TO/THIS/FOLDER toys/locator`.

```stet
import toys/locator { Locator, Mat, Noise }

fn main() {
  // A color is any number from 0 to 255. They go a row at a time, from the top left.
  mat = Mat(4, 3, [0, 1, 0, 2,
                   1, 2, 2, 0,
                   0, 0, 1, 1])
  var robot = Locator(mat, Noise { slip: 0.1, misread: 0.1 })

  for (dx, dy, color) in [(0, 0, 1), (1, 0, 2), (1, 0, 2), (0, 1, 1)] {
    robot.move(dx, dy)
    if robot.sense(u8(color)) == :fits_nowhere { Console.print("that color isn't on the mat") }
  }

  spot = robot.likeliest()
  Console.print("({spot.cell.x}, {spot.cell.y}), with probability {spot.probability.to_fixed(2)}")
}
```

This prints `(2, 2), with probability 0.95`.

| Call | What it does |
|-|-|
| `Mat(width, height, colors)` | Makes a mat. It fails unless there are cells, and one color for each. |
| `Locator(mat, noise)` | Starts with every cell equally likely. `noise` may be left out. |
| `move(dx, dy)` | Shifts by whole cells, right and down, and then allows for slip. |
| `sense(color)` | Reweights by a reading, and returns `:used` or `:fits_nowhere`. |
| `likeliest()` | Returns the likeliest cell and its probability. A tie goes to the top, then the left. |
| `probability(cell)` | Returns one cell's probability, or none if it's off the mat. |
| `probabilities()` | Returns a copy of the grid, in the same order as the colors. |
| `place(cell)` | Says that the robot is known to be there. It fails if the cell is off the mat. |

## The model
- **Moves are whole cells.** If the wheels report fractions, carry the remainder over to the next move.
- **Edges.** The mat has a rim. A robot that reaches it stops, and slides along it.
- **Slip.** With the chance `slip`, a move ends one cell left, right, above or below where the wheels
  say. That's once for each call of `move`, however long the move is, and even for `move(0, 0)`.
- **The sensor.** With the chance `misread`, it ignores the cell and reports any of the mat's colors.
  Both chances are from 0 to 1, and are 0.1 unless you set them.
- **A color that's not on the mat** says nothing about where the robot is, so it changes nothing.
- **A color that's on the mat** is always used, even if the robot was sure to be elsewhere. So with a
  `misread` of 0, one wrong reading makes it forget where it was, and `sense` still returns `:used`.
- **No cell is ruled out for good.** Each step first raises every cell to at least 1e-20. So a robot
  that's picked up and set down elsewhere is found again, typically within a few dozen readings.
- **Rounding builds up while there are no readings.** After 100,000 such moves, the worst cell differed
  from a plain version in F64s by 0.06% of its size on a small mat, and 0.0007% with bands (see Speed).
  With a `slip` of 1e-8 it was 0.6% and 0.3%. The sum stayed at one.

## The demo
It makes up a mat of 256 by 256 cells, follows a robot for 5,000 moves, and reports the likeliest spot
beside the true one. It takes about 0.05 seconds.

    stet build demo/main.stet -o tmp/demo && tmp/demo

## Speed
A step here is a move, a reading and a call of `likeliest`, for a toy that's followed over a patchwork
of six colors. The times are for one core of a shared Xeon server, and vary by about a fifth.

    stet build bench/follow.stet -o tmp/follow && tmp/follow 256 256 100000

| Mat | A step | Without AVX-512 | The whole program's memory |
|-|-:|-:|-:|
| 256 by 256 | 10 µs | 28 µs | 0.7 MB |
| 1,000 by 750 | 130 µs | 280 µs | 5.2 MB |

bench/main.stet times each call by itself, beside the plain version, whose step takes about 300 µs on
256 by 256 cells.

- A mat of at least 49 by 16 cells is kept in bands of eight rows (band_grid.stet). A reading waits for
  the next move, and one pass does both. Totals and the likeliest cell come from the bands that have
  enough weight to affect them, so a step takes up to 17 µs on 256 by 256 while the robot is lost, or
  if `misread` is 0.
- A sideways move of over 14 cells takes two more passes, and its step takes 40 µs there. On a mat
  under 241 cells wide, that starts sooner: at about a sixteenth of the width.
- Smaller mats, and a `slip` of over 15/16, get a pass for each step (row_grid.stet).
- Steps never allocate, and they run on one core, since a toy has one small core.
- A `slip` or `misread` that's above 0 but under 1e-15 is used as given. It can make a step up to 45
  times slower, because of subnormal floats. For a perfect robot, use 0.
- Bands use fused multiply-adds, which are emulated, slowly, on x86 processors without AVX2.
- A locator needs about 4 bytes for each cell, and one bit more for each color, besides its mat. With
  over eight colors, that's at most 21 bits. A mat with few rows needs more for each cell: about 10
  bytes with 16 rows, and 24 with one.

## What's proved, and what's tested
Proved, for every mat and any calls:
- Nothing in the package panics, unless it runs out of memory. `move`, `sense` and `likeliest` never
  allocate any.
- A mat is accepted exactly when it has cells and one color for each.
- A reading is reported as fitting nowhere exactly when no cell has its color, and then nothing changes.
- `place` fails exactly when the cell is off the mat, and then nothing changes. Otherwise that cell's
  probability is 1, and every other's is 0.
- The reported spot is on the mat, and its probability is its cell's. `probability` and `probabilities`
  give the same number for every cell.
- No probability is negative. With bands, that's because of how a weight is read. That the weights
  themselves aren't negative is only tested there.

Proved up to a point:
- **No cell is likelier than the reported one,** and a tie goes to the top, then the left. That's proved
  for mats under 49 cells wide or 16 high. For others it's proved provided that no cell outweighs the
  bound that's kept for its band, which is only tested.
- **A reading follows the plain rule.** Each cell is raised to the floor, and multiplied by the factor
  for its color.
- **A move follows the plain rule,** apart from the two cells nearest each edge, if it's shorter than
  the mat. Each cell keeps a share of what the shift brings to it, and gets one from each of its four
  neighbors. With bands, that leaves out a long sideways move (see Speed), and the occasional move that
  first rescales the weights. It also lets a move skip the last reading's floor for cells that aren't
  marked faint.

Those two rules are about weights, which are divided by a total to give probabilities. The totals are
only tested, and so is working out the factors from `Noise`. Bands keep some cells twice if the width
isn't a multiple of 16. A move reads both copies, and it's only tested that they agree. No proof rules
out a NaN.

Tested, on generated steps for both kinds of grid, on the demo's size of mat for 3,000 moves, and on mats
of up to four million cells:
- No probability is a NaN, and they add up to one within 2e-6.
- Each cell matches the plain cell-by-cell version in tests/plain.stet, within 1e-5 of its own size
  (plus 1e-24). For a run of 2,000 moves with no reading, the plain version works in F64s, because in
  F32s its own rounding would add up to 3e-5. Longer runs with no reading, or with hardly any slip, can
  go past that limit (see The model).
- No cell is likelier than the reported one.

Tested on smaller mats:
- After every step, each band's bound covers its weight, only cells marked faint are under the floor,
  and the two copies of a cell that's kept twice agree, all within 2e-6.
- A robot that was picked up is found again, and the reported spot is right about as often as its
  probability says.

The large comparisons are built both with AVX-512 and without, so a processor that has it runs both.
test/vectors.sh counts the vector instructions in each step's machine code for AVX-512, AVX2 and SSE.
The SSE version only runs on a processor without AVX2, and arm64's instructions aren't counted.

That each chance is from 0 to 1 is checked where your program makes a `Noise`, at run time if need be.
