# Notes

## Open questions
- SPEC.md doesn't say what unit a move is in. Moves are whole cells here, so a program whose wheels
  report fractions of a cell has to carry the remainder over to its next move.

## What must always hold
1. No probability is ever negative, or anything but a number.
2. The probabilities always add up to one, within rounding, however long the robot runs.
3. A reading that fits nowhere on the mat doesn't spoil what the robot knows.
4. The grid is the one that a plain cell-by-cell version gives, apart from tiny differences where
   totals are added in another order.
5. The spot that's reported is on the mat, and no other cell is likelier.
6. A robot that's picked up and set down somewhere else is found again.

## Other rules
- A reading of a color that's on the mat is always used, even if the robot was sure to be elsewhere.
