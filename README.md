# Which Ring to Cut

`rings` makes puzzles. A giant has dropped his rope rings in a heap, where some are linked and some
only lie on each other. The reader has to find the one ring whose cut leaves chains of the lengths
that you choose. The puzzle and its key are SVG pages. The key highlights the ring, and draws the
freed chains apart, in the order that they lift off.

## Running it

    stet build && cp tmp/main tmp/rings

    tmp/rings > tmp/puzzle.svg                # three chains of three, from a random seed
    tmp/rings 2 3 5 --seed 7 --out tmp/puzzle.svg --key tmp/key.svg

Each number is the length of one chain, and 1 is a loose ring. The heap has one more ring, the one
to cut. The foot of each page has the command that makes it again, so you can add `--key` later.

Two to four chains of two to six rings suit a printed page, and take a tenth of a second or so.
Three chains of 100 take 3 s, and three of 330 take 20 s. With more than seven chains the answer
tends to be the largest ring, and with more than a dozen the search may take minutes, or give up.

It exits with 1 if it has no puzzle, 2 for a wrong command line, and 3 if it can't write a page.

## How it works
It plans the links (src/plan.stet), places the circles (layout), shakes them into a close heap
(decoys), and chooses the overs and unders (maker). None of that is trusted: src/puzzle.stet judges
the finished heap, and only a heap that it accepts can be put on a page.

## How sure it is
**Checked on every run.** It's proved that no puzzle gets past these checks:
- The heap hangs together, exactly one cut leaves the requested chains, and the puzzle's answer and
  chains are that cut's.
- No chain passes under one that's to be lifted after it.
- No link reaches through a third ring. The rings are otherwise stacked flat, so this rules out
  hidden tangles (src/pile.stet gives the argument, which isn't a machine proof).
- Ropes cross at 45° or more, every crossing is over two and a half rope widths from any third
  rope, and each letter has a clear spot.
- Some overlaps aren't links, and the outlines still form one piece without the answer.

**Proved, inside those checks.** Trying the cuts misses no answer and no second answer, given what
each cut leaves. The test of the lifting order is exact, given the crossings.

**Only tested.**
- What a cut leaves. It's compared with a slow model, for every way of linking up to six rings.
- The geometry, and reading the links from the crossings.
- That the freed chains are true chains and come apart. A knot invariant, the link determinant,
  gives a second opinion on generated puzzles.
- The drawing. Tests solve the puzzle from its SVG alone, and compare that with the key's SVG.
- That the search finds a puzzle, and that the answer is seldom the busiest, largest or most central
  ring (measured on three chains of three).
