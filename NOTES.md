# Notes

## Open questions
- How many guesses does "facing any way, is found again" call for? Any number from 1 is accepted, but
  a locator can only follow a robot that faces close to one of its guesses. So the rule is taken to be
  about the default of 36, or more.
- Must nine tenths of the reports be close on every run, in the ticket's case 8? They were in 298 of
  300 runs, and the other two had 80% and 88%. The plain version has the same probabilities there, so
  it comes from the model: for a while it favors a guess that's just over 15 degrees off.
- Is a drive of 1,000.0004 "beyond 1,000", though it rounds to 1,000? Here it is, and it's refused.

## What must always hold
These are for both `Locator` and `HeadingLocator`. In the second, a cell's probability is its sum over
all the guesses, and rules 1 to 4 hold for the pairs of a cell and a guess too.

1. No probability is ever negative, or anything but a number.
2. The probabilities always add up to one, within rounding, however long the robot runs.
3. A reading that fits nowhere on the mat doesn't spoil what the robot knows.
4. The grid is the one that a plain cell-by-cell version gives, apart from tiny differences in rounding.
5. The spot that's reported is on the mat, and no other cell is likelier.
6. A robot that's picked up and set down somewhere else is found again. With a `HeadingLocator`, it
   may be facing any way.
7. `move`, `turn`, `drive`, `sense` and `likeliest` never allocate memory.
8. No call panics.
9. `probability`, `probabilities` and a reported spot all give a cell the same probability.
10. After `place`, the robot is certain to be on that cell.
11. How often the wheels report doesn't matter. A drive in one direction, split into any whole
    thousandths with nothing between them, gives exactly the same answers as one call.
12. A call that's refused changes nothing.
13. Every heading is at least 0 and under 360. The one that's reported is the likeliest on the
    reported cell, and the smallest of any that tie.
14. Turning changes no probability, and nor does driving, between steps.

## Other rules
- A distance that's halfway between two thousandths is rounded away from 0.
- Carried travel of exactly half a cell is rounded toward 0, so it stays with its guess.
- With one guess, drift changes nothing. With two, all of it goes to the other guess.
- If `place` is given both a cell that's off the mat and a bad heading, it fails with `OffMat`.
