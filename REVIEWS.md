# Reviews

## 2027-01-09, of 02149c8
A second look at the same code, where the review below didn't look. One more bug, also mild. No
wrong answer, wrong key, hidden tangle, lost file or panic was found.

### Bug: a book's puzzles give away each other's answers
- **Input.** This plan, with `rings --book plan.txt --seed 1 --out book.html`:

      1: 3 3 3
      1: 4 4 4
      1: 5 5 5

- **Right answer.** A book in which each puzzle has to be solved for itself. NOTES.md's rule 14 says
  that the file of puzzles "holds no answers, even hidden", and rule 6 that outlines don't solve one.
- **What it did.** It made the book, with exit code 0. The answers are G, H and J.
  - On paper, all three lie in the same place, below and a little right of the heap's middle. So a
    reader who has solved one knows where to look in the next.
  - In book.html, all three have a radius of 110.2 (their outer edge is `A116.2 116.2`), and no other
    radius is in all three heaps. That gives the answers with no key, and without reading a crossing.
- **How often,** for book seeds 0 to 99. The ring of puzzle 2 that's nearest the place of puzzle 1's
  answer is its own answer in 65 books. Taking puzzle 1 from another book, it's 10. The shared radius
  singles out 281 of the 300 answers. With ten puzzles on each line and seed 1, it gives all 30.
- **Which plans.** It shows between puzzles with the same seed at their foot. It was also seen for
  `3 3` with `4 4`, `1 2 2` with `2 2 2`, and `3 4 5` with `4 4 4`. It wasn't for `2 2 2` with
  `3 3 3`, or `2 3` with `3 3`. A plan with just one list of lengths never uses a seed twice.
- The fix may need the owner. The ticket for books has every new list of lengths start from the
  book's seed, rule 8 keeps each seed's heap, and the A5 ticket keeps books as they were.

### For the owner to decide
- **Books from nearby seeds are nearly the same book.** For `100: 3 3 3`, seeds 1 and 2 share 99
  puzzles. That follows from the ticket, but nothing warns of it. So README.md's "Try another seed",
  for a refused A5 book, can fail again and again: 2700, 2701, 2720, 2750 and 2760 all stop at
  `rings 3 3 3 --seed 2796`.
- **Two runs at once can leave one's puzzle beside the other's key.** With the same `--out` and
  `--key`, that happened in 9 of 200 tries, and both runs exited with 0. README.md only warns of a
  mismatch after a failure.

### What was tried
- Hidden tangles, by the Kauffman bracket of the crossings in 500 puzzles' SVG. It was taken for each
  whole heap, what every cut leaves, and every three rings that all overlap. All 10,382 groups had
  the value that their links alone predict, and 521 more were skipped for having a loop. As a
  control, turning one false overlap over changed the value in 35 of 408 heaps.
- Old seeds, against builds of 5d58629, 891a407 and 18bd91b, for 300 random requests with seeds of
  either sign. Heaps, letters, answers and refusals matched all three, and every byte matched the
  last two.
- 200 random plans against a separate model of the choosing, which asked the program only for single
  puzzles and whether one fits. They mixed named and drawn lines, repeats, heaps too large and the
  last seeds. Lists and lines at fault agreed, on A5 too, and A4 and letter books matched 18bd91b's.
- Whether the search gives up or drags: 6,000 runs of tiny requests, and 624 large or lopsided ones,
  such as twelve chains of 33, or 19 loose rings and a chain of 381. None failed, or took over 23 s.
- Guessing the answer by its size, place, letter, color or number of overlaps, for 200 seeds each of
  20 lists of one to four chains. Past `1 1`, no such guess was right more than 42 times in 100. That
  was the most central ring of `3 3 3 3`, and the least overlapped of `4`.
- 44 single pages measured in Chromium, in two fonts, with up to 401 rings and the longest wordings.
  No line of text or picture left its page or touched another.
- `-`, empty, overlong and non-UTF-8 names, repeated options, loops of links, sockets, open
  descriptors, a terminal, and a key's private mode, which is kept.
- Not tried: another browser or processor, a real printer, or a user other than root.

## 2027-01-09, of 92b2c75
One bug, a mild one. No wrong answer, wrong key, lost file or panic was found.

### Bug: some small puzzles can be solved from their outlines alone
- **Input.** `rings 1 1 1 1 --seed 9`, `rings 3 3 3 --seed 395` or `rings 3 3 3 3 --seed 1`.
- **Right answer.** A heap that can't be solved without reading an over or an under. NOTES.md's
  rule 6 says "I can't solve it from the outlines alone". The owner has allowed easy answers with
  many chains, given README.md's warning, but that warning starts at five chains.
- **What it did.** It made each puzzle, with exit code 0. In the first, the answer has to hold all
  four other rings, and D is the only ring that crosses them all. In the second, C is the only ring
  whose removal leaves three lines of three overlapping rings that each touch it. In the third, F is
  the only such ring for four lines. D, C and F are the answers. The reader only has to assume that
  nothing is loose before the cut, which always holds, though the page doesn't say so. The rest of
  rule 6 does hold: these heaps have false overlaps, and look whole without the answer.
- **How often,** counting seeds from 0: 4 of 1,000 for `3 3 3`, and 1 of 1,000 for `2 2 2`. Of 100
  seeds each, 16 for `1 1 1 1`, 16 for `2 2 2 2` and 18 for `3 3 3 3`. Among the sizes that README.md
  warns of, it's 52 of 100 for five chains of 2, and 95 of 100 for six loose rings.

### For the owner to decide
- **An A5 book of the usual size can be refused.** The plan `100: 3 3 3` with `--seed 2700 --paper a5`
  exits with 1 at puzzle 51, so that A4 book has no A5 edition. Nine other seeds worked. This is the
  open question in NOTES.md.
- **A failure partway leaves new puzzles beside old keys.** With a limit on file size that only the
  keys passed, the run replaced the puzzles, kept the old keys and exited with 3. README.md allows
  that, but the message doesn't say that the two files no longer match.
- **The rings' letters have no smallest size on paper.** They go down to 5.2 pt in A5 keys, which is
  below the 6 pt asked of captions. Past Z they're smaller, even on A4: 4.7 pt in the puzzle
  `rings 6 6 6 6 6 --seed 1`, and 3.7 pt in the key to `rings 10 10 10 --seed 1`.

### What was tried
- A separate solver read about 1,000 puzzles and keys from their SVG: every list of lengths that adds
  up to 12 or less, 150 random lists, and 54 runs with 12 or more chains or about 400 rings. It agreed
  on every answer, other cut, freed chain and order of lifting. Crossings were clear, and each letter
  was on its own ring. The slowest run took 21 s, with four going at once.
- A book of 96 puzzles on all three papers, and one of 23 large ones on A4 and letter. Pages, keys
  and lists agreed with the solver and with the single commands, and the first book's list was the
  same on each paper. Chromium printed one sheet for each page. Measured there, no line of text or
  picture reached a margin or another, even in a wide font (DejaVu Serif).
- Plans with a byte-order mark, UTF-16, odd spaces and line ends, repeated lines, 3 million comments,
  the first and last seeds, and counts and lengths past their limits.
- Links, hard links, pipes, closed and full outputs, two names for one file, the program piped into
  itself, and an interrupt, a changed plan or a removed folder during the search.
- Not tried: another browser, a real printer, or real rope. The argument in src/pile.stet that no
  tangle is hidden was only read, and no hole was found in it.
