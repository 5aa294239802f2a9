# Which Ring to Cut

`rings` makes puzzles. A giant has dropped his rope rings in a heap, where some are linked and some
only lie on each other. The reader has to find the one ring whose cut leaves chains of the lengths
that you choose. The puzzle and its key are SVG pages. The key highlights the ring, and draws the
freed chains apart, in the order that they lift off. It also names any other cut that leaves the
right numbers of rings, and says whether a fork or a loop spoils it. It can also make a
whole book of them, ready to print.

## Running it

    stet build && cp tmp/main tmp/rings

    tmp/rings > tmp/puzzle.svg                # three chains of three, from a random seed
    tmp/rings 2 3 5 --seed 7 --out tmp/puzzle.svg --key tmp/key.svg

Each number is the length of one chain, and 1 is a loose ring. The heap has one more ring, the one
to cut. There can be at most 20 chains, and their lengths can add up to at most 400. The foot of
each page has the command that makes it again, so you can add `--key` later.

Two to four chains of two to six rings suit a printed page, and take a tenth of a second or so.
One chain of 400 takes 4 s, and twenty of 20 usually take 5 to 10 s. With five chains or more, the
answer is usually the most central ring, and with nine or more it's usually the largest too.

Some puzzles can be solved from their outlines alone. A ring is a *suspect* if all the others can be
split into lines of the requested lengths, where each ring overlaps the next in its line, and some
ring of each line overlaps the suspect. Rings overlap if their ropes cross, linked or not. A puzzle
with just one suspect is a *giveaway*. That's rare with three chains, but about one seed in six of
`2 2 2 2` or `3 3 3 3` gives one. For at most four chains, none longer than 6, a run without `--seed`
never makes a giveaway, and a book never draws one. Larger requests aren't checked, and nor is a
puzzle whose seed you name.

It exits with 1 if it has no puzzle, 2 for a wrong command line, and 3 if it can't write a page.
If it refuses, or either page's folder is missing, its name is a folder or writing there isn't
allowed, it prints no page and changes no file. A failure that only shows partway, such as a full
disk, can leave the new puzzle saved or printed beside the old key, or with none. If it's the key that
failed, the message adds "the puzzle was written, but its key wasn't". Each saved file is wholly old
or wholly new, but standard output, a pipe or a device may have had part of a page.

Two runs at once mustn't share files. One's puzzle or book could be left beside the other's key, and
neither would notice.

## Making a book

    tmp/rings --book plan.txt --out tmp/book.html --key tmp/keys.html --seed 1 --paper letter

The plan is a text file of 1 to 100 puzzles. Each has lengths that add up to at most 30.

    # Draw two puzzles with chains of 2 and 3, and then four with three chains of 3.
    2: 2 3
    4: 3 3 3

    # Add a puzzle by the command at its foot.
    rings 2 3 5 --seed 7

Named puzzles are settled first. Then the first drawing line tries the book's seed (random if it
isn't given), the next number, and so on, and each later line goes on after the last seed tried. A
line skips any seed that a named puzzle has. It passes over a seed that gives no puzzle, a repeat
(the same lengths, and the same links between the same letters), a giveaway (within the limits above),
or a heap too large for A4 or letter paper. The book follows the plan, and a line's puzzles go by
false overlaps, fewest first, and then by seed. Once the files are saved, it prints their list:

    Book seed 1
    1. rings 2 3 --seed 1: cut B, false overlaps 4
    2. rings 2 3 --seed 2: cut E, false overlaps 4
    ...

Books from nearby seeds have nearly the same puzzles. So start a second volume above the highest
drawn seed in the first one's list.

Named puzzles may share a seed, so that you can remake an old book. But their answers are then often
alike in place and size, even if their lengths differ, so a reader who solves one can guess the rest.

Print the files from a browser, at 100% and with its default margins. Each puzzle or key takes one
sheet, and stays 12 mm from the edges. `--paper` is `a4` (the default), `letter` or `a5`. Ropes are
1.5 to 3 mm wide in a puzzle's heap, and at least 1.2 mm in a key's. A heap that needs thinner ones
is too large. The rings' letters are at least 6 pt on every paper. Many chains take more room than
long ones. On A4 and letter, going by 40 seeds each:

| Seeds that fit | Lengths |
|-|-|
| nearly all | four chains of 6, five of 5, six of 3, seven of 2, or 12 loose rings |
| most | 30 rings in one to four chains, eight chains of 2, or 15 loose rings |
| a sixth to a half | five chains of 6, six of 4, seven of 3, ten of 2, or 17 loose rings |
| few or none | six chains of 5, eight of 3, or 20 loose rings |

A hundred puzzles of `3 3 3` take 7 s, of `10 10 10` 30 s, and of `6 6 6 6 6` 70 s. Tiny puzzles run
out: `1 1` has only three.

It exits with 1 if a named seed gives no puzzle, a repeat or too large a heap, if a line passes over
50 seeds in a row or runs out of them, or if a page is too large for A5. It exits with 2 for a bad
plan or command line, as when any two of the plan, the files and the list lead to one place, and with
3 if it can't write a file or the list. A line that's at fault is named. A refused run prints no list
and changes no file, and a failure partway can leave what it does for one puzzle.

### On A5
`--paper a5` makes the same book on upright sheets of 148 by 210 mm, in plain order. It has the same
puzzles and list as on A4, so one set of keys serves both. Body text is 9 pt, and captions and the
foot are a little over 6 pt.

Ropes have the same limits as on A4, so a heap that fits there may not fit on A5. It isn't passed
over, since that would change the book. The run is refused instead, and names the first such page:

    rings: line 3: puzzle 3 (rings 9 --seed 11) is too large for A5 paper, though it fits A4 and letter; try a book seed above 11

A book from a lower seed may reach the same puzzle again. The advice is left out for a named puzzle,
which you have to change in the plan. Smaller lengths help too. If it's only a key that's too large,
leave out `--key`, and print the keys on A4. Of 3,000 seeds of `3 3 3`, two were too large. Going by
40 to 200 seeds each:

| Seeds that fit on A5 | Lengths |
|-|-|
| nearly all | one chain of 12, three of 4, four of 3, five of 2, or six loose rings |
| most | one chain of 16, three of 5, four of 4, five of 3, or eight loose rings |
| a tenth to a half | one chain of 20, three of 6, four of 5, six of 2, or nine loose rings |
| few or none | 30 rings, or 12 loose rings |

## How it works
It plans the links (src/plan.stet), places the circles (layout), shakes them into a close heap
(decoys), and chooses the overs and unders (maker). None of that is trusted: src/puzzle.stet judges
the finished heap, and only a heap that it accepts can be put on a page. src/outlines.stet looks
for giveaways. For a book, src/book_plan.stet reads the plan, choice picks the puzzles, paper sizes
each heap, and book writes the files and the list.

## How sure it is
**Checked on every run.** The search isn't proved, so each heap is checked before it's drawn. It's
proved that any heap that passes keeps these rules (the lemmas at the end of src/puzzle.stet):
- The answer leaves chains of the requested lengths, and no other cut does. A chain is a plain line
  of linked rings, and two rings are linked just when each passes over the other. Every ring but the
  cut one is in just one chain, and no chain is linked to another.
- Nothing is loose before the cut.
- The chains have an order for lifting off, in which none lies under a later one.
- No link catches a third ring. The rings are stacked, and where one reaches down to link with a
  lower one, it goes through no ring in between.
- Two ropes either stay 32 pixels apart, or cross at 45° or more and leave no thin sliver. Each
  crossing is 32 pixels from any third rope, and each ring has a spot for its letter that far from
  the ropes that cross it. These are measured from the middle of a rope that's 12 pixels wide, and
  a book scales them with the rope.
- At least one pair of rings overlaps without being linked, and the heap still looks like one piece
  without the answer.

With at most four chains, none longer than 6, a puzzle whose seed you didn't name has at least two
suspects. The search for them isn't proved either, so each suspect's lines are checked on every run.
It's proved that no such puzzle is chosen unless two suspects have passed that check.

**Also proved.**
- The other cuts that are found for the key are just those that leave pieces of the requested sizes.
  Each is put down to a loop if any of its pieces has one. Otherwise it has a fork, and is put down
  to that.
- A list of lengths is accepted just when they're positive whole numbers within both limits, and no
  search starts beyond those limits.
- A plan that's accepted has 1 to 100 puzzles, each of at most 20 chains and 30 freed rings. That a
  good plan is accepted, and read rightly, is only tested.
- A book has as many puzzles in all as its plan asks for, and each is the one that its own lengths
  and seed give alone. That each line gets its own count, lengths and seeds is only tested.
- A book has no repeat: two puzzles with the same lengths, and the same links between the same
  letters. Working out which ring has which letter is only tested.
- No drawn puzzle shares its seed with another puzzle in its book.
- A heap in a book is given the largest scale that fits its room with ropes of at most 3 mm. It's
  refused just when its ropes would then be too thin. Measuring the heap and the room, using the
  right limit for "too thin", and the size on paper are only tested.

**Where the proofs stop.**
- They end before anything is drawn or printed. That the pages, the keys and the list show what was
  worked out is only tested, and so are the options and the files.
- They trust the geometry in src/circle.stet: whether two circles cross, where, at what angle, and
  whether a point is inside one or how far from it. That's only tested, and so is that a letter's
  spot is on its own ring.
- They're about links and crossings, and not about moving real rope. That stacked rings with such
  links hide no tangle is an argument in src/pile.stet, and not a machine proof.
- They don't show that the search ends or finds a puzzle, or that the program never crashes.

**Only tested.**
- That the freed chains are true chains and come apart. A knot invariant, the link determinant,
  gives a second opinion on generated puzzles.
- The puzzle's picture. Tests solve it from its SVG alone, for one to three chains, heaps with a
  loop, and a few of up to 11 chains or 54 rings. They measure its crossings and letters there too.
  Others check that a rope's color and ink stop short of each rope that it passes under.
- The key. It shows the same heap, names and highlights the ring that solves it, and draws each
  freed chain with just its neighbors linked, in an order that lifts off. It names the same other
  cuts, in the same order, as a slow model finds by counting rings in the puzzle's picture.
- That only true giveaways are passed over. A slow model finds the same suspects, in heaps of up to
  13 rings.
- That a seed keeps its heap, letters and answer, for five seeds.
- That pictures and text stay on the page and clear of each other, for heaps of up to 93 rings. The
  tests read the SVG themselves and estimate the width of text, with no real renderer.
- Which puzzles a book has, and their order. A slow model that reads the pictures chooses the same
  for 42 plans of small puzzles. Each page, key and line of a book is compared with what its command
  gives alone, and the puzzles' file is searched for answers.
- That a book's pages keep all that the single ones have, with nothing cut off or overprinted,
  ropes of the right width, and letters of 6 pt that touch no crossing or other letter.
  test/print.py also prints a book from Chromium on each paper, and measures its sheets, ropes,
  margins and sizes of text and letters, though not where a line of text ends. No other browser has
  been tried.
- That an A5 book has the A4 one's list, heaps and words, and is refused if a page doesn't fit. The
  code that chooses the puzzles isn't told the paper. One book on A4 and on letter, and two single
  puzzles, are pinned byte for byte.
- That the search finds a puzzle, for up to 16 chains and two requests of 20, and a layout for up
  to 20.
- That with three chains of three, the answer is seldom the busiest, largest or most central ring.
- The options, exit codes and files. A simulated disk tries missing folders, denied writes, running
  out of room and a failure of each call in turn, and is compared before and after. test/outputs.sh
  tries links, pipes and redirections, and test/large.sh runs the built program on 301 rings and at
  both limits. test/large_book.sh makes a book of 100 large puzzles, and one of 100 small ones
  on A5.
