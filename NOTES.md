# Notes

## Open questions
- SPEC.md doesn't say what unit a move is in. Moves are whole cells here, so a program whose wheels
  report fractions of a cell has to carry the remainder over to its next move.
- Must the steps never allocate? SPEC.md doesn't say so, but callers have been promised it, so they
  run on one core. `stet prove` counts a parallel loop as allocating. On four cores, a bare pass over
  the grid was twice as fast at 256 by 256, and over five times at 1,000 by 750.
- SPEC.md allows tiny differences from a plain version "where totals are added in another order".
  That's taken to cover all rounding, since larger mats also combine their factors in another order.

## What must always hold
1. No probability is ever negative, or anything but a number.
2. The probabilities always add up to one, within rounding, however long the robot runs.
3. A reading that fits nowhere on the mat doesn't spoil what the robot knows.
4. The grid is the one that a plain cell-by-cell version gives, apart from tiny differences in rounding.
5. The spot that's reported is on the mat, and no other cell is likelier.
6. A robot that's picked up and set down somewhere else is found again.
7. `move`, `sense` and `likeliest` never allocate memory.
8. No call panics.
9. `probability`, `probabilities` and a reported spot all give a cell the same probability.
10. After `place`, the robot is certain to be on that cell.

## Other rules
- A reading of a color that's on the mat is always used, even if the robot was sure to be elsewhere.
