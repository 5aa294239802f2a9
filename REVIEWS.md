# Reviews

## 2027-01-09, of 92b2c75
One bug, a mild one. No wrong answer, wrong key, lost file or panic was found.

### Bug: some small puzzles can be solved from their outlines alone
- **Input.** `rings 1 1 1 1 --seed 9`, `rings 3 3 3 --seed 395` or `rings 3 3 3 3 --seed 1`.
- **Right answer.** A heap that can't be solved without reading an over or an under. NOTES.md's
  rule 6 says "I can't solve it from the outlines alone". The owner has allowed easy answers with
  many chains, given README.md's warning, but that warning starts at five chains.
- **What it did.** It made each puzzle, with exit code 0. In the first, the answer has to hold all
  four other rings, and D is the only ring that crosses them all. In the second, C is the only ring
  whose removal leaves three lines of three overlapping rings that each touch it. In the third, F is
  the only such ring for four lines. D, C and F are the answers. The reader only has to assume that
  nothing is loose before the cut, which always holds, though the page doesn't say so. The rest of
  rule 6 does hold: these heaps have false overlaps, and look whole without the answer.
- **How often,** counting seeds from 0: 4 of 1,000 for `3 3 3`, and 1 of 1,000 for `2 2 2`. Of 100
  seeds each, 16 for `1 1 1 1`, 16 for `2 2 2 2` and 18 for `3 3 3 3`. Among the sizes that README.md
  warns of, it's 52 of 100 for five chains of 2, and 95 of 100 for six loose rings.

### For the owner to decide
- **An A5 book of the usual size can be refused.** The plan `100: 3 3 3` with `--seed 2700 --paper a5`
  exits with 1 at puzzle 51, so that A4 book has no A5 edition. Nine other seeds worked. This is the
  open question in NOTES.md.
- **A failure partway leaves new puzzles beside old keys.** With a limit on file size that only the
  keys passed, the run replaced the puzzles, kept the old keys and exited with 3. README.md allows
  that, but the message doesn't say that the two files no longer match.
- **The rings' letters have no smallest size on paper.** They go down to 5.2 pt in A5 keys, which is
  below the 6 pt asked of captions. Past Z they're smaller, even on A4: 4.7 pt in the puzzle
  `rings 6 6 6 6 6 --seed 1`, and 3.7 pt in the key to `rings 10 10 10 --seed 1`.

### What was tried
- A separate solver read about 1,000 puzzles and keys from their SVG: every list of lengths that adds
  up to 12 or less, 150 random lists, and 54 runs with 12 or more chains or about 400 rings. It agreed
  on every answer, other cut, freed chain and order of lifting. Crossings were clear, and each letter
  was on its own ring. The slowest run took 21 s, with four going at once.
- A book of 96 puzzles on all three papers, and one of 23 large ones on A4 and letter. Pages, keys
  and lists agreed with the solver and with the single commands, and the first book's list was the
  same on each paper. Chromium printed one sheet for each page. Measured there, no line of text or
  picture reached a margin or another, even in a wide font (DejaVu Serif).
- Plans with a byte-order mark, UTF-16, odd spaces and line ends, repeated lines, 3 million comments,
  the first and last seeds, and counts and lengths past their limits.
- Links, hard links, pipes, closed and full outputs, two names for one file, the program piped into
  itself, and an interrupt, a changed plan or a removed folder during the search.
- Not tried: another browser, a real printer, or real rope. The argument in src/pile.stet that no
  tangle is hidden was only read, and no hole was found in it.
