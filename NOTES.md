# Notes

## Open questions
None.

## Rules that must always hold
1. Exactly one ring can be cut to leave the chains that I asked for, and the key names that ring.
2. After that cut, I can lift the chains off one after another, in the key's order.
3. No rings are caught in a hidden tangle: rings hold together only where two of them link, and
   what the key calls a chain really shakes out into one.
4. I can read every crossing. No three ropes meet at one spot, no two graze each other, and no
   letter hides a crossing.
5. The picture shows the same overs and unders that the answer was worked out from.
6. I can't solve it from the outlines alone. Some rings only lie on each other, and the heap would
   still look like one piece with the right ring gone.
7. The key names exactly the other cuts that leave the right numbers of rings, and is right about
   each one's fork or loop.
8. A seed gives the same heap, letters and answer as it did, so I can still get the key for a puzzle
   that I've printed.
9. A run that's refused changes no file and prints no page. Nor does one that fails because a page's
   folder is missing, its name is a folder, or writing there isn't allowed.

## Other rules
- The cut ring is thrown away, so three chains of 3 come from a heap of 10 rings.
- The heap is one piece before the cut, so the cut releases every chain.
- With many chains the answer may be easy to guess. Such a request is still made, and README.md has
  the only warning.
- A chain is a plain line of rings, with no fork and no loop, and every puzzle's page says so.
- Another cut may leave pieces of the right sizes that aren't all chains. The key gives each such
  ring a sentence, in the order of their letters. It says "a loop" if any piece has one, and
  otherwise "a fork".
- A single chain may be asked for, but one of fewer than four rings is refused, since no heap has
  exactly one cut that leaves it.
- A request past a limit is refused at once as a wrong command line, and the message gives that
  limit, however large the number. If it's past both, the message gives 20.
- The order of the lengths on the command line makes no difference.
- Letters run from left to right: A to Z, then AA and so on. On the puzzle's page, neither a ring's
  letter nor its color says anything about its links.
- A wide heap makes a larger page, so that its ropes open at the usual width.
- The key has six colors for chains, so with more chains they repeat.
- Existing files are replaced. If `--key` leads to the same place as the puzzle, whether that's saved
  or printed, the command is refused.
- The puzzle is written before the key, and a named pipe is opened just once, so one reader can take
  both pages in turn.
