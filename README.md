# Which Ring to Cut

`rings` makes puzzles to print, one at a time or as a book. A giant has dropped his rope rings in a
heap, where some are linked and some only lie on each other. The reader has to find the one ring
whose cut leaves chains of the lengths that you choose. Each puzzle has a key, which highlights that
ring and draws the freed chains apart, in the order that they lift off.

## Making a puzzle

Build the program, and then ask for a puzzle that leaves chains of 2, 3 and 5 rings:

    stet build && cp tmp/main tmp/rings
    tmp/rings 2 3 5 --seed 7 --out tmp/puzzle.svg --key tmp/key.svg

Open the two files in a browser. Each number is the length of one chain, and 1 is a loose ring. The
heap has one more ring, the one to cut. Two to four chains of two to six rings suit a printed page.

With no arguments, the program prints a puzzle with three chains of three, from a random seed. The
foot of each page has the command that makes it again, so you can add `--key` later.

    tmp/rings > tmp/puzzle.svg

## Making a book

Write a plan that says which puzzles you want, and give it to `--book`:

    cat > tmp/plan.txt <<'END'
    # Draw two puzzles with chains of 2 and 3, and then two with three chains of 3.
    2: 2 3
    2: 3 3 3

    # Add a puzzle by the command at its foot.
    rings 2 3 5 --seed 7
    END
    tmp/rings --book tmp/plan.txt --seed 1 --out tmp/book.html --key tmp/keys.html

That saves the puzzles and their keys, and prints their list:

    Book seed 1
    1. rings 2 3 --seed 1: cut B, false overlaps 4
    2. rings 2 3 --seed 2: cut E, false overlaps 4
    3. rings 3 3 3 --seed 3: cut C, false overlaps 9
    4. rings 3 3 3 --seed 4: cut A, false overlaps 10
    5. rings 2 3 5 --seed 7: cut H, false overlaps 11

Print the files from a browser, at 100% and with its default margins. Each puzzle or key takes one
sheet. The book is for A4, unless you add `--paper letter` or `--paper a5`. It has the same puzzles
on every paper, so one set of keys serves them all.

The lines that draw puzzles count upward together from the book's seed, which is random if you give
none, and they skip the seeds that the plan names. They pass over a seed that gives no puzzle, a
repeat, a giveaway or a heap too large for A4 or letter. A *repeat* has the same lengths as another
puzzle in the book, and the same links between the same letters. Giveaways are explained below.

The book follows the plan. A line's puzzles go by their *false overlaps*, the pairs of rings that
cross without being linked, with the fewest first and ties by seed.

## Limits and warnings

**Sizes.** A puzzle has at most 20 chains. Its lengths add up to at most 400, or 30 in a book, and a
book has 1 to 100 puzzles. A usual puzzle takes about a tenth of a second, and the largest usually
take 4 to 10 s. A book of 100 takes from 7 s for `3 3 3` to 70 s for `6 6 6 6 6`. Tiny puzzles run
out, and `1 1` has only three.

**Easy answers.** With five chains or more, the answer is usually the most central ring, and with
nine or more it's usually the largest too.

Some puzzles can be solved from their outlines alone. A ring is a *suspect* if all the others can be
split into rows of the requested lengths, where each ring overlaps the next in its row, and some
ring of each row overlaps the suspect. A puzzle with just one suspect is a *giveaway*. That's rare
with three chains, but about one seed in six of `3 3 3 3` gives one. For at most four chains, none
longer than 6, the program never picks a giveaway. It doesn't check larger requests, or a puzzle
whose seed you name.

**Seeds.** Books from nearby seeds have nearly the same puzzles, so start a second volume above the
highest drawn seed in the first one's list. Even then, the second volume can repeat a small puzzle
of the first, or one that the first named. Named puzzles may share a seed, but their answers are then
often alike in place and size, so a reader who solves one can guess the rest.

**Paper.** A heap is too large if its ropes would print thinner than 1.5 mm, or 1.2 mm in a key. Many
chains take more room than long ones. This table goes by 40 seeds or more for each request.

| Seeds that fit | On A4 and letter | On A5 |
|-|-|-|
| nearly all | four chains of 6, five of 5, six of 3, seven of 2, or 12 loose rings | one chain of 12, three of 4, four of 3, five of 2, or six loose rings |
| most | 30 rings in one to four chains, eight chains of 2, or 15 loose rings | one chain of 16, three of 5, four of 4, five of 3, or eight loose rings |
| a tenth to a half | five chains of 6, six of 4, seven of 3, ten of 2, or 17 loose rings | one chain of 20, three of 6, four of 5, six of 2, or nine loose rings |
| few or none | six chains of 5, eight of 3, or 20 loose rings | 30 rings, or 12 loose rings |

A heap that's only too large for A5 isn't passed over, since that would change the book. The run is
refused instead, which happens for about 2 seeds in 3,000 of `3 3 3`. The message names the first
such page and its command. For a drawn puzzle, it suggests a book seed above that puzzle's, as a
lower one may reach it again. A named puzzle has to be changed in the plan. If only a key is too
large, leave out `--key`, and print the keys on A4.

**Failures.** The message names any line of the plan that's at fault, and the exit code says what
went wrong.

| Code | Meaning |
|-|-|
| 1 | There's no such puzzle or book. A named seed may give no puzzle, a repeat or too large a heap, a line may pass over 50 seeds in a row or run out of them, or a page may be too large for A5. |
| 2 | The command line or the plan is wrong, or two of the plan, the puzzles, the keys and the list lead to one place. |
| 3 | A file, a page or the list couldn't be written. |

Existing files are replaced, and each is left wholly old or wholly new. A refused run changes no
file. But a failure partway, such as a full disk, can leave new puzzles beside old keys or none. If
it's the key that failed, the message adds "the puzzle was written, but its key wasn't". A save that
fails at its very last step may leave the new file in place, though it's reported as failed.
Standard output, a pipe or a device may have had part of a page. Two runs at once mustn't share
files, or one's puzzles could be left beside the other's keys without a warning.

## What is proved, and what is only tested

The search for a heap isn't proved, so every heap is checked before it's drawn. It's proved that a
heap that passes keeps these rules:
- Nothing is loose before the cut. The answer leaves separate chains of the requested lengths, with
  no fork or loop, and no other cut does.
- The chains have an order for lifting off, in which none lies under a later one.
- Where a ring reaches down to link with a lower one, it goes through no ring in between.
- Two ropes either stay 32 pixels apart, or cross at 45° or more. Each crossing is that far from any
  third rope, and each ring has a spot for its letter that far from the ropes that cross it. These
  are measured from the middle of a rope that's 12 pixels wide.
- There's a false overlap, and the heap still looks like one piece without the answer.

For at most four chains, none longer than 6, it's proved that the program only picks a puzzle once
two of its suspects have passed a check. The search for them isn't proved, so that check is made on
every run.

These are proved too:
- The other cuts that are found for the key are just those that leave the right numbers of rings,
  and each is rightly put down to a loop or a fork.
- A command's lengths are accepted just when they're positive whole numbers within the limits. No
  plan past its limits is accepted.
- A book has as many puzzles in all as its plan asks for, and each is the one that its lengths and
  seed give alone. It has no repeat, and no drawn puzzle shares its seed with another.
- A heap gets the largest scale that fits its room with ropes of at most 3 mm, and is refused just
  when they would be thinner than the limit that's given.

The proofs trust the geometry in src/circle.stet, which is only tested. They don't show that the
search finds a puzzle, or that the program never crashes. They're about crossings and not real rope,
so the rule that no tangle is hidden rests on an argument in src/pile.stet. Tests compare it with
knot theory.

Everything else is only tested. That includes which ring has which letter, how a plan is read, which
puzzles each line gets, and that only true giveaways are passed over. It also includes all that's
drawn, measured, printed or saved. The tests solve puzzles from their SVG and hold the keys to that,
compare books with a slow model, pin some files byte for byte, and save to disks that fail. Books
have been printed to PDF from Chromium, but not from another browser or on a real printer.

## Working on it

NOTES.md has the rules that must always hold. Check a change with `stet prove --thorough` and
`stet test --thorough --scripts`. The modules are in src/, with their tests beside them.

| Job | Modules |
|-|-|
| Propose a heap | `maker`, which uses `linking`, `layout` and `shaking` |
| Judge it | `puzzle`, which uses `links`, `pile` and `legible`, and then `outlines` |
| Choose puzzles | `request` and `single` for one, or `book_plan` and `choice` for a book |
| Draw them | `pages`, which uses `sheet`, `paper`, `rope`, `letters` and `tag`, and then `book` |
| Run and save | `main` and `saving` |
