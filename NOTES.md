# Notes

## Open questions
None.

## What must always hold
These are for both `Locator` and `HeadingLocator`. In the second, a cell's probability is its sum over
all the guesses, and rules 1 to 4 hold for the pairs of a cell and a guess too.

1. Every probability is a number from 0 to 1.
2. The probabilities always add up to one, within rounding, however long the robot runs.
3. A reading that fits nowhere on the mat doesn't spoil what the robot knows.
4. The grid is the one that a plain cell-by-cell version gives, apart from tiny differences in rounding.
   Travel within a millionth of half a cell may go either way, so the two may differ there.
5. The spot that's reported is on the mat, and no other cell is likelier.
6. However often a rolling robot reads its sensor, it's followed, and is found again after it's picked
   up and set down somewhere else. With headings, that needs a `slip` of at least 0.01, and with 36
   guesses or more it may be facing any way. Without headings, the program has to report a move only
   once there's a whole cell to report.
7. `move`, `turn`, `drive`, `sense`, `confine` and `likeliest` never allocate memory.
8. No call panics.
9. `probability`, `probabilities` and a reported spot all give a cell the same probability.
10. After `place`, the robot is certain to be on that cell.
11. How often the wheels report doesn't matter. A drive in one direction, split into any whole
    thousandths with nothing between them, gives exactly the same answers as one call.
12. A call that's refused changes nothing.
13. Every heading is at least 0 and under 360. The one that's reported is the likeliest on the
    reported cell, and the smallest of any that tie.
14. Turning changes no probability, and nor does driving, between steps.
15. Straight after `confine` accepts a rectangle, the reported cell is inside it, and no cell outside
    has any probability. Those inside keep their proportions, even if they're under the floor.
16. Giving the same rectangle twice in a row is the same as giving it once, within rounding.
17. A rectangle changes no heading, carried travel or distance rolled, and doesn't hold back later calls.
18. Only the first three readings of the mat's colors count, from when a locator is made, is placed,
    makes a move or takes a step. Nothing else starts the count again. Later ones are `:skipped`, and
    change nothing.
19. No distance is lost or invented, however small the drives are. What counts, forward less backward,
    stays within half a thousandth of their sum, apart from tiny rounding. Whole thousandths count as
    exactly that, and only placing clears what was rounded off.

## Other rules
- A drive never counts in the other direction.
- Steps come from the thousandths that count, forward plus backward. So wheels that rock by under a
  thousandth add one at each drive if their sum keeps crossing a half, and otherwise add none.
- With one guess, drift changes nothing. With two, all of it goes to the other guess.
- If `place` is given both a cell that's off the mat and a bad heading, it fails with `OffMat`.
- A rectangle whose corners are the wrong way round fails with `:corners_swapped`, even if it's also
  off the mat.
