# Reviews

## 2027-01-06, at 755dc6f (after `confine` was added)
**No bug found.**

### What was tried
- Both locators against a new cell-by-cell model in F64s: 6,000 runs each of at least 80 random calls,
  half built with AVX-512 and half without. Every cell and pair was within 3e-5 of its own size (plus
  1e-36), the sum was within 2e-6 of one, and the report was the grid's first likeliest cell. The runs had:
  - mats up to 560 by 90, on both sides of the limits for bands, with 1 to 256 colors, in stripes, at
    random, or with one odd cell
  - chances of 0, and from 1e-5 to 1, and from 1 to 360 guesses
  - moves and corners out to the least and greatest Int, and rectangles of one cell, swapped, off the mat
    or with no probability
  - one kind of call 25 times in a row, for the `Locator`.
- Ties on mats of one color, at every width up to 139, before and after a rectangle, and the same
  rectangle twice. Headings of -1e-20, -0 and 1e308.
- A known path with a rectangle partway, on mats of 6,001 by 6,000, 48 by 500,000 and 1,500,001 by 16.
  Each ended on the right cell, and its 30 steps took under 2 seconds.
- Times at eight settings of noise. With the defaults they're about the README's. The worst was a step
  with headings, 30 times slower with chances of 1e-20, which the README warns of.
- The README's three examples, from another project, by `stet add`. Each prints what it says.

### For the owner to decide
Each of these follows the rules as they're written, but could hurt a user, and gives no warning.

1. **With no noise at all, a `HeadingLocator` keeps losing a perfect toy.** The README says "For a perfect
   robot, use 0." Run tests/heading_kidnapping.stet's trial on six mats, with a sensor that's never wrong,
   and `slip`, `misread` and `drift` all 0. Only 54 to 114 of the last 300 reports are within 3 cells and
   15 degrees, where nine tenths is called typical. Of 649 reports with a probability over 0.9, 169 weren't
   close. With a `slip` of 0.01, from 272 to 300 were. Should the README ask for some slip with headings?
2. **Wheels that report very often give the wrong distance,** since each drive is rounded to a thousandth.
   On a mat of 40 by 9, place at (4, 4), heading 0, and roll 10 cells, to (14, 4). In drives of 0.0025 the
   report is (16, 4), and in drives of 0.0005 it's (24, 4). In drives of 0.0004 it's still (4, 4), with
   probability 1. The README says that "it doesn't matter how often the wheels report". Should what's
   rounded off be carried to the next drive?
3. **A rectangle that just misses a placed robot forgets its heading** (NOTES.md's first question). On a
   mat of 9 by 9 and one color, place at (4, 4), heading 90, and drive 0.9, so that it's really in row 5.
   Give (0, 5) to (8, 8), which is true, and drive 1.1. The report is (0, 8), heading 150, with probability
   0.04. Without the rectangle it's right: (4, 6), heading 90, with 0.81.
4. **With a `misread` of 0, one wrong reading gives a wrong answer with probability 1.** On a mat of 9 by 9
   where only (0, 0) has color 1, place at (8, 8) and read 1. It's `:used`, and the report is (0, 0). The
   README says so, and the owner has already settled it.
5. **A rectangle loses the proportions of cells that underflowed** (NOTES.md's second question). On that
   mat, with a `misread` of 1e-30, place at (0, 0), move by (-3, 0), read 1, and give (0, 4) to (3, 4). The
   cells have 0.25 each, where the rules give 0.561, 0.154, 0.143 and 0.143. With 1e-10 they're right, so
   a real sensor is unlikely to meet this.
