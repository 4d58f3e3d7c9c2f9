# Notes

## What must always hold
These are for both `Locator` and `HeadingLocator`. In the second, a cell's probability is its sum over
all the guesses, and rules 1 and 2 hold for the pairs of a cell and a guess too.

1. Every probability is a number from 0 to 1, and they add up to one, within rounding, however long the
   robot runs.
2. The grid is the one that a plain cell-by-cell version gives, apart from tiny differences in rounding.
   Travel within a millionth of half a cell may go either way, so the two may differ there.
3. The reported cell is on the mat, and no other is likelier. `probability`, `probabilities` and a
   report all give a cell the same probability.
4. Every heading is at least 0 and under 360. The one that's reported is the likeliest on the reported
   cell, and the smallest of any that tie.
5. However often a rolling robot reads its sensor, it's followed, and is found again after it's picked
   up and set down somewhere else. With headings, that needs a `slip` of at least 0.01, and with 36
   guesses or more it may be facing any way. Without headings, the program has to report a move only
   once there's a whole cell to report.
6. After `place`, the robot is certain to be on that cell.
7. Only the first three readings of the mat's colors count, from when a locator is made, is placed,
   makes a move or takes a step. Nothing else starts the count again. A later reading is `:skipped`,
   and it changes nothing. Nor does one that fits nowhere on the mat.
8. How often the wheels report doesn't matter. What counts of any drives, forward less backward, stays
   within half a thousandth of their sum, apart from tiny rounding, and only placing clears what was
   rounded off. Whole thousandths count as exactly that, so a drive in one direction that's split into
   them, with nothing between, gives exactly the same answers as one call.
9. Turning changes no probability, and nor does driving, between steps.
10. Straight after `confine` accepts a rectangle, the reported cell is inside it, and no cell outside
    has any probability. Those inside keep their proportions, even if they're under the floor, so giving
    it again changes nothing, within rounding. It changes no heading, carried travel or distance rolled,
    and doesn't hold back later calls.
11. No call panics, and one that's refused changes nothing.
12. `move`, `turn`, `drive`, `sense`, `confine` and `likeliest` never allocate memory.

## Other rules
- A drive never counts in the other direction. A sum that's halfway between two thousandths may go either
  way.
- The limit of 1,000 cells is on a drive as it's given, so 1,000.0004 is refused.
- Steps come from the thousandths that count, forward plus backward. So wheels that rock by under a
  thousandth add one at each drive if their sum keeps crossing a half, and otherwise add none.
- A guess carries the travel that a step leaves over, even at the rim, and drift doesn't move it to
  another guess.
- With one guess, drift changes nothing. With two, all of it goes to the other guess.
- The guesses start spaced from 0, and each keeps its number as the robot turns. `place` spaces them from
  its heading, or else from 0, and equally likely. It clears the carried travel and the distance rolled.
- If `place` is given both a cell that's off the mat and a bad heading, it fails with `OffMat`.
- A rectangle whose corners are the wrong way round fails with `:corners_swapped`, even if it's also
  off the mat.
- With headings, a rectangle keeps the proportions of the pairs inside. If none had any probability, they
  all share equally.
- A rectangle's proportions are those of the F32s that the locator reports, which lose digits under 1e-38.
  So one that has only such cells magnifies their rounding. That takes a chance that's within 1e-7 of 0
  or 1, but not equal to it.
- A chance that's above 0 is used as given, however small it is.
- Rounding builds up while there are no readings, though the sum stays at one. After 100,000 such moves
  or steps, a cell or a pair can be off by 0.06% of its size, or by 0.6% with a `slip` of 1e-8.
