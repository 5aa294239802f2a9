# Notes

## Rules that must always hold
1. Exactly one ring can be cut to leave the chains that I asked for, and the key names that ring.
2. After that cut, I can lift the chains off one after another, in the key's order. No rings are
   caught in a hidden tangle: rings hold together only where two of them link, and what the key calls
   a chain really shakes out into one.
3. The picture shows the same overs and unders that the answer was worked out from.
4. I can read every page. No three ropes meet at one spot, no two graze each other, and no letter
   hides a crossing. In a book, on every paper:
   - A page has all that it has alone, and takes one sheet. Nothing is cut off, overprinted or within
     12 mm of an edge.
   - Ropes are 1.5 to 3 mm wide in a puzzle's heap and legend, and 1.2 to 3 mm in a key's heap and
     freed chains, measured between the middles of their two outlines.
   - Body text is at least 9 pt, and captions, the foot and every ring's letter at least 6 pt.
     Headings and body text each keep one size throughout.
   - No letter touches another, and no heap is refused or passed over for its letters.
5. Some rings only lie on each other, and the heap would still look like one piece with the right
   ring gone. With at most four chains, none longer than 6, a puzzle whose seed I didn't name has
   at least two suspects, as README.md defines them.
6. The key names exactly the other cuts that leave the right numbers of rings, and is right about
   each one's fork or loop.
7. Lengths and a seed always give the same heap, letters and answer, alone or in a book, so I can
   still get the key for a puzzle that I've printed.
8. A run that's refused changes no file and prints no page or list. Nor does one that fails because
   a page's folder is missing, its name is a folder, or writing there isn't allowed.
9. No book has a repeat, as README.md defines it, and no drawn puzzle shares its seed with another
   puzzle in its book.
10. Key N and line N of the list belong to puzzle N. Whenever a plan and seed give a book, it has
    the same puzzles in the same order, and the same list, on every paper, with or without `--key`.
11. A book's file of puzzles holds no answers, even hidden.

## Other rules

### Puzzles
- The heap is one piece before the cut, and the cut ring is thrown away.
- A chain is a plain line of rings, with no fork and no loop, and every puzzle's page says so.
- The order of the lengths makes no difference.
- A single chain of fewer than four rings is refused, since no heap has exactly one cut that leaves
  it.
- A request past a limit is refused at once, and the message gives that limit, however large the
  number. If it has too many chains and too many rings, the message gives 20, in a plan too.
- The program gives no warning of an answer that's easy to guess, and says nothing when it drops a
  giveaway for another random seed.

### Pages
- The key gives each other cut a sentence, in the order of their letters. It says "a loop" if any
  piece has one, and otherwise "a fork".
- Letters run from left to right: A to Z, then AA and so on. On the puzzle's page, neither a ring's
  letter nor its color says anything about its links.
- The key has six colors for chains, so with more chains they repeat.
- Outside a book, a wide heap makes a larger page, so that its ropes open at the usual width.
- In a book, a letter that would be under 6 pt grows to just over that, and so does its disc if need
  be. A pair such as AB that's very near another letter keeps that height, but is set narrower.
- A book's sheets are upright and in plain order, and have no background tint.

### Books
- Every line of a plan has to give its lengths, and a named puzzle its seed, spelled `--seed N`. A
  comment can't follow on the same line. A comment needn't be UTF-8.
- The first bad line is the one that's reported. In a plan of more than 100 puzzles, that's the line
  that passes 100.
- Named puzzles are settled first, so a drawn puzzle gives way to a named one that it repeats.
- The count of 50 seeds in a row starts again with each line, and with each puzzle that it takes. A
  named puzzle's seed neither adds to the count nor starts it again. The seeds run out after
  9223372036854775807.
- A heap is too large to be chosen if its puzzle or its key doesn't fit, on A4 or on letter, even
  without `--key`.
- Whether a book fits A5 is checked once all its puzzles are chosen.

### Saving
- If `--key` leads to the same place as the puzzle, whether that's saved or printed, the command is
  refused.
- A book's places and plan are checked before the search, and whether the files can be saved after
  it. Two names for one new file are only found out then too.
- The puzzle is written before the key, and a named pipe is opened just once, so one reader can take
  both pages in turn. A book's list comes last, and if it can't be printed, the files stay saved.
- The message says that the key wasn't written only if the puzzle or book was, and then its key
  failed. The exit code is then 3, even if the key was going to a pipe that has closed.
