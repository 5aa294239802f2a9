# Notes

## Open questions
- **Does the cut ring count as a piece?** We assume not. It's thrown away, so three chains of 3
  come from a heap of 10 rings. The puzzle's page says so.
- **May a chain fork, or close into a necklace?** We assume not. A chain is a plain line of rings,
  each linked only to its neighbors, and a chain of 1 is a loose ring.
- **May a chain be loose before the cut?** We assume not. The whole heap hangs together, so the cut
  releases every chain.

## Rules that must always hold
1. Exactly one ring can be cut to leave the chains that I asked for, and the key names that ring.
2. After that cut, I can lift the chains off one after another, in the key's order.
3. No rings are caught in a hidden tangle: rings hold together only where two of them link, and
   what the key calls a chain really shakes out into one.
4. I can read every crossing. No three ropes meet at one spot, no two graze each other, and no
   letter hides a crossing.
5. The picture shows the same overs and unders that the answer was worked out from.
6. I can't solve it from the outlines alone. Some rings only lie on each other, and the heap would
   still look like one piece with the right ring gone.

## Other rules
- A single chain may be asked for, but one of fewer than four rings is refused, since no heap has
  exactly one cut that leaves it.
- The order of the lengths on the command line makes no difference.
- Letters run from left to right: A to Z, then AA and so on. On the puzzle's page, neither a ring's
  letter nor its color says anything about its links.
- A wide heap makes a larger page, so that its ropes open at the usual width.
- Existing files are replaced. If `--key` leads to the same place as the puzzle, whether that's saved
  or printed, the command is refused and the key isn't written. If `--out` named a new file, it's
  left holding the puzzle.
