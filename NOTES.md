# Notes

## Open questions
- SPEC.md doesn't say what unit a move is in. Moves are whole cells here, so a program whose wheels
  report fractions of a cell has to carry the remainder over to its next move.
- Must the steps never allocate? SPEC.md doesn't say so, but callers have been promised it, so they
  run on one core. `stet prove` counts a parallel loop as allocating. On four cores, a bare pass over
  the grid was twice as fast at 256 by 256, and over five times at 1,000 by 750.
- SPEC.md allows tiny differences from a plain version "where totals are added in another order".
  That's taken to cover all rounding, since larger mats also combine their factors in another order.
  Is it still tiny when it builds up? After 100,000 moves with no reading, the worst cell differed from
  a plain version in F64s by 0.06% of its size on a small mat and 0.0007% with bands. With a `slip` of
  1e-8 it was 0.6% and 0.3%. The sum stayed at one. F64 weights would cure it, with twice the memory.
- Does a reading "fit nowhere" if its color is on the mat, but not where the robot could be? Here it
  doesn't. So with a `misread` of 0, one wrong reading makes the robot forget where it was, and `sense`
  still returns `:used`. Ignoring such readings instead could keep a robot that's been picked up
  from being found.
- Should a chance of under 1e-15 count as 0? It's used as given, which can make a step up to 45 times
  slower. Rounding it to 0 would change the grid after a reading that contradicts it.

## What must always hold
1. No probability is ever negative, or anything but a number.
2. The probabilities always add up to one, within rounding, however long the robot runs.
3. A reading that fits nowhere on the mat doesn't spoil what the robot knows.
4. The grid is the one that a plain cell-by-cell version gives, apart from tiny differences in rounding.
5. The spot that's reported is on the mat, and no other cell is likelier.
6. A robot that's picked up and set down somewhere else is found again.
7. `move`, `sense` and `likeliest` never allocate memory.
8. No call panics.
9. `probability`, `probabilities` and a reported spot all give a cell the same probability.
10. After `place`, the robot is certain to be on that cell.

## Other rules
- A reading of a color that's on the mat is always used, even if the robot was sure to be elsewhere.
