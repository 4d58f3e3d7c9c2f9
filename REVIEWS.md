# Reviews

## 2027-01-06, at 755dc6f (after `confine` was added)
**No bug found.**

### What was tried
- Both locators against a new cell-by-cell model in F64s: 6,000 runs each of at least 80 random calls,
  half built with AVX-512 and half without. Every cell and pair was within 3e-5 of its own size (plus
  1e-36), the sum was within 2e-6 of one, and the report was the grid's first likeliest cell. The runs had:
  - mats up to 560 by 90, on both sides of the limits for bands, with 1 to 256 colors, in stripes, at
    random, or with one odd cell
  - chances of 0, and from 1e-5 to 1, and from 1 to 360 guesses
  - moves and corners out to the least and greatest Int, and rectangles of one cell, swapped, off the mat
    or with no probability
  - one kind of call 25 times in a row, for the `Locator`.
- Ties on mats of one color, at every width up to 139, before and after a rectangle, and the same
  rectangle twice. Headings of -1e-20, -0 and 1e308.
- A known path with a rectangle partway, on mats of 6,001 by 6,000, 48 by 500,000 and 1,500,001 by 16.
  Each ended on the right cell, and its 30 steps took under 2 seconds.
- Times at eight settings of noise. With the defaults they're about the README's. The worst was a step
  with headings, 30 times slower with chances of 1e-20, which the README warns of.
- The README's three examples, from another project, by `stet add`. Each prints what it says.

### For the owner to decide
Each of these follows the rules as they're written, but could hurt a user, and gives no warning.

1. **With no noise at all, a `HeadingLocator` keeps losing a perfect toy.** The README says "For a perfect
   robot, use 0." Run tests/heading_kidnapping.stet's trial on six mats, with a sensor that's never wrong,
   and `slip`, `misread` and `drift` all 0. Only 54 to 114 of the last 300 reports are within 3 cells and
   15 degrees, where nine tenths is called typical. Of 649 reports with a probability over 0.9, 169 weren't
   close. With a `slip` of 0.01, from 272 to 300 were. Should the README ask for some slip with headings?
2. **Wheels that report very often give the wrong distance,** since each drive is rounded to a thousandth.
   On a mat of 40 by 9, place at (4, 4), heading 0, and roll 10 cells, to (14, 4). In drives of 0.0025 the
   report is (16, 4), and in drives of 0.0005 it's (24, 4). In drives of 0.0004 it's still (4, 4), with
   probability 1. The README says that "it doesn't matter how often the wheels report". Should what's
   rounded off be carried to the next drive?
3. **A rectangle that just misses a placed robot forgets its heading** (NOTES.md's first question). On a
   mat of 9 by 9 and one color, place at (4, 4), heading 90, and drive 0.9, so that it's really in row 5.
   Give (0, 5) to (8, 8), which is true, and drive 1.1. The report is (0, 8), heading 150, with probability
   0.04. Without the rectangle it's right: (4, 6), heading 90, with 0.81.
4. **With a `misread` of 0, one wrong reading gives a wrong answer with probability 1.** On a mat of 9 by 9
   where only (0, 0) has color 1, place at (8, 8) and read 1. It's `:used`, and the report is (0, 0). The
   README says so, and the owner has already settled it.
5. **A rectangle loses the proportions of cells that underflowed** (NOTES.md's second question). On that
   mat, with a `misread` of 1e-30, place at (0, 0), move by (-3, 0), read 1, and give (0, 4) to (3, 4). The
   cells have 0.25 each, where the rules give 0.561, 0.154, 0.143 and 0.143. With 1e-10 they're right, so
   a real sensor is unlikely to meet this.

## 2027-01-06, at 900206c (a second look at the same code)
**Two bugs found.** The second is small.

### Bugs
1. **A toy that reads its sensor 20 to 50 times a cell can be lost, and not found again,** even if its
   wheels and its sensor are never wrong. Fifty is a loop of 100 Hz at two cells a second.
   - Input: a `HeadingLocator` with all the defaults, on demo/toy.stet's
     `patchwork(128, 128, edit rng, patch_size: 4)`, with `var rng = random.new(1)`.
     ```stet
     robot.place(Cell { x: 10, y: 64 }, 0.0)
     for i in 1..=5000 {
       robot.drive(0.02)
       _ = robot.sense(mat.colors[64 * 128 + 10 + (i + 25) / 50])  // The cell that it's really on.
     }
     ```
   - The right answer is near (110, 64), heading 0. Rule 6 and the README promise that a robot is found
     with 36 guesses, and neither limits how often it reads. With every 50th reading, or every 5th, the
     report is (110, 65), heading 0.
   - The program reported (6, 0), heading 240, after two cells, and (83, 0), heading 240, with probability
     0.002, at the end. Seeds 2 to 6 ended as badly, as did all six without `place`, and all six with 20
     drives and readings a cell.
   - A toy like tests/heading_kidnapping.stet's, which turns, misreads and is picked up, had 92 to 100% of
     its reports close with 10 readings a cell, 86 to 99% with 20, 2 to 49% with 30, and 0 to 23% with 50.
   - A `Locator` is lost on the same six mats, given those readings and `move(1, 0)` for each whole cell
     rolled, which carries the remainder as the README says. With `move(0, 0)` before each of the other
     readings, five of the six ended within 3 cells.
   - tests/plain_headings.stet loses the toy at the same point. So it's the written model that falls short
     of rule 6, and the owner may need to say which of them gives way.
2. **Carried travel of exactly half a cell is sometimes rounded away from 0.**
   - Input: a mat of 9 by 9 and one color, with 36 guesses and no slip or drift. Place at (4, 4), heading
     10. Three times, drive 1 and turn 120, which ends exactly where it began. Then turn 20 and drive 1.
   - The right answer is (5, 4). The travel down is exactly a half, which NOTES.md says is rounded toward 0.
     The plain version gives (5, 4) probability 1 (rule 4), and so does the package without the triangle.
   - The program reported (5, 5), with probability 1. Of 144 triangles that were followed by half a cell
     along an axis, 24 ended on another cell, as did 32 pentagons, and no squares or hexagons.
   - The heading ticket let a half go either way, so only NOTES.md and the plain version rule this out.

### For the owner to decide
- **A `HeadingLocator` can report a probability over 1.** No rule forbids it, but it isn't a valid
  `Chance`. On a mat of 9 by 9 and one color, with 2 guesses, no slip and a drift of 0.01, drive 3, give
  (6, 4) to (6, 4), and drive 0.5 and then -0.5. The report has 1.0000001.

### What else was tried, with nothing found
- Toys that drive backward, curve, slide along the rim, or read every 0.1 to 3 cells, with 36, 37, 72 and
  360 guesses, on patches of 1 to 16 cells. In each of 160 runs, at least 84% of the reports were close.
- 1,500 random runs of both locators with chances that the last review left out: -0, 5e-324 to 2e-7, 15/16
  and just over it, and just under 1. Some calls were repeated 300 times. No probability was negative or a
  NaN, the sum was within 2e-6 of one, and the report was the first likeliest cell. A `Locator` that was
  copied, moved and restored from the copy kept exactly the same answers.
- A million moves and readings beside the plain version, on both kinds of grid. Every cell that was
  compared was within 5e-6 of its size. With no readings and a slip of 1e-7, the rounding that the README
  describes reached 6%.
- One run of both locators, built plainly, with `--dev`, `--min` and `--no-avx512`, for JavaScript and for
  Wasm. All six gave the same bits, and valgrind found nothing. It builds for arm64, which wasn't run.
- Times for a million cells in six shapes, from one column to one row, with long moves and with 1 to 256
  colors. The slowest `Locator` step took 15 ms. The demo takes two seconds, as the README says.
