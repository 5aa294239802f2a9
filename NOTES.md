# Notes

## Open questions
None.

## Rules that must always hold
1. Exactly one ring can be cut to leave the chains that I asked for, and the key names that ring.
2. After that cut, I can lift the chains off one after another, in the key's order.
3. No rings are caught in a hidden tangle: rings hold together only where two of them link, and
   what the key calls a chain really shakes out into one.
4. I can read every crossing. No three ropes meet at one spot, no two graze each other, and no
   letter hides a crossing.
5. The picture shows the same overs and unders that the answer was worked out from.
6. Some rings only lie on each other, and the heap would still look like one piece with the right
   ring gone. With at most four chains, none longer than 6, a puzzle whose seed I didn't name has
   at least two suspects, as README.md defines them.
7. The key names exactly the other cuts that leave the right numbers of rings, and is right about
   each one's fork or loop.
8. A seed gives the same heap, letters and answer as it did, so I can still get the key for a puzzle
   that I've printed.
9. A run that's refused changes no file and prints no page or list. Nor does one that fails because
   a page's folder is missing, its name is a folder, or writing there isn't allowed.
10. No book has a repeat: two puzzles with the same lengths, and the same links between the same
    letters.
11. Each puzzle in a book has the heap, letters and answer that the command at its foot gives alone.
12. Key N and line N of the list belong to puzzle N. Whenever a plan and seed give a book, it has
    the same puzzles in the same order, and the same list, on every paper, with or without `--key`.
13. I can read every crossing on paper. Each page takes one sheet, and nothing is cut off,
    overprinted or within 12 mm of an edge. Ropes are 1.5 to 3 mm wide in a puzzle's heap, and at
    least 1.2 mm in a key's.
14. A book's file of puzzles holds no answers, even hidden.
15. An A5 page has all that it has on A4. Its body text is at least 9 pt, and its captions and foot
    at least 6 pt. Headings and body text are the same size throughout a book.
16. No drawn puzzle shares its seed with another puzzle in its book.
17. In a book, every ring's letter prints at 6 pt or more, on every paper, in puzzles, keys and freed
    chains. No letter touches another, and no heap is refused or passed over for its letters.

## Other rules
- The cut ring is thrown away, so three chains of 3 come from a heap of 10 rings.
- The heap is one piece before the cut, so the cut releases every chain.
- With many chains the answer may be easy to guess. Such a request is still made, and README.md has
  the only warning.
- Without `--seed`, a giveaway is replaced by the puzzle of another random seed, and nothing is said.
- A chain is a plain line of rings, with no fork and no loop, and every puzzle's page says so.
- Another cut may leave pieces of the right sizes that aren't all chains. The key gives each such
  ring a sentence, in the order of their letters. It says "a loop" if any piece has one, and
  otherwise "a fork".
- A single chain may be asked for, but one of fewer than four rings is refused, since no heap has
  exactly one cut that leaves it.
- A request past a limit is refused at once as a wrong command line, and the message gives that
  limit, however large the number. If it's past both, the message gives 20.
- The order of the lengths on the command line makes no difference.
- Letters run from left to right: A to Z, then AA and so on. On the puzzle's page, neither a ring's
  letter nor its color says anything about its links.
- Outside a book, a wide heap makes a larger page, so that its ropes open at the usual width.
- The key has six colors for chains, so with more chains they repeat.
- Existing files are replaced. If `--key` leads to the same place as the puzzle, whether that's saved
  or printed, the command is refused.
- The puzzle is written before the key, and a named pipe is opened just once, so one reader can take
  both pages in turn.
- The message says that the key wasn't written only if the puzzle or book was, and then its key
  failed. The exit code is then 3, even if the key was going to a pipe that has closed.

### Books
- Every line of a plan has to give its lengths, and a named puzzle its seed, spelled `--seed N`. A
  comment can't follow on the same line. A comment needn't be UTF-8.
- The first line at fault is the one that's reported. In a plan of more than 100 puzzles, that's the
  line that passes 100. A line that's past both 20 chains and 30 rings is told 20.
- A line fails at the 50th seed in a row that it passes over. The count starts again with each line,
  and with each puzzle that it takes. A named puzzle's seed is skipped, and neither adds to the count
  nor starts it again. The seeds run out after 9223372036854775807.
- A heap is too large to be chosen if its puzzle or its key doesn't fit, on A4 or on letter, even
  without `--key`. A5 has no say in that.
- An A5 book is refused, with exit code 1, if a page that it would save doesn't fit. So a key only
  counts with `--key`. That's checked once all the puzzles are chosen, and the message names the
  first such page, its command and its line of the plan. If that's a drawn puzzle or its key, it adds
  "try a book seed above N", with that puzzle's seed.
- A rope's width is measured between the middles of its two outlines. A key's ropes are at most 3 mm
  too. The freed chains' are at least 1.2 mm, and the legend's at least 1.5 mm.
- In a book, a letter that would be under 6 pt grows to just over that, and so does its disc if need
  be. A pair such as AB that's very near another letter keeps that height, but is set narrower.
- A book's pages have no background tint.
- The places and the plan are checked before the search, and whether the files can be saved after
  it. Two names for one new file are only found out then too.
- If the list can't be printed, the run exits with 3, and the files stay saved.
