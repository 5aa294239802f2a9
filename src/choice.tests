import random
import ./book_plan
import ./guesser
import ./links { Length }
import ./reader { between, painted_crossings, painted_links, read_page }

fn seeds(plan: Str, book_seed: Int) -> List<Int> {
  choose(book_plan.read(plan), book_seed).map(entry => entry.seed)
}

// Returns the message that the book is refused with, or "none".
fn complaint(plan: Str, book_seed: Int, stock: Paper = :a4, with_keys: Bool = true) -> Text {
  check_fit(choose(book_plan.read(plan), book_seed), stock, with_keys) catch Stuck(stuck) {
    return stuck.message()
  }

  "none"
}

test "a line's puzzles go by false overlaps and then by seed, and repeats are passed over" {
  entries = choose(book_plan.read("6: 2 2 2"), 2)
  expect entries.map(entry => (entry.seed, entry.false_overlaps))
    == [(2, 6), (4, 6), (5, 6), (3, 7), (6, 7), (8, 7)]
}

test "a line goes on after the last seed that was tried, whatever the lengths" {
  expect seeds("2: 3 2\n1: 2 2 2\n2: 2 3", 2) == [2, 3, 4, 5, 6]
}

test "one puzzle's answer doesn't point to the next one's, by having its size" {
  entries = choose(book_plan.read("1: 3 3 3\n1: 4 4 4\n1: 5 5 5"), 1)
  expect Set.of(entries.map(entry => entry.made.pile.rings[entry.made.answer].radius.bits())).size
    == 3
}

test "a named puzzle is settled first, but keeps its place" {
  // Seeds 3 and 7 give the same links.
  expect seeds("3: 2 2 2\nrings 2 2 2 --seed 7", 2) == [2, 4, 5, 7]
  expect seeds("rings 2 2 2 --seed 4\n2: 2 2 2", 3) == [4, 5, 3]
}

test "named puzzles may share a seed, which no line then draws" {
  expect seeds("2: 3 3\nrings 4 4 --seed 2\nrings 3 3 3 --seed 2\n1: 4 4", 1) == [1, 3, 2, 2, 4]
}

test "a line passes over a puzzle that its outlines alone would solve" {
  (lengths, seed) = each(("1 1 1 1", 9), ("3 3 3", 395), ("3 3 3 3", 1))
  expect seeds("1: {lengths}", seed) != [seed]
  expect seeds("rings {lengths} --seed {seed}", 0) == [seed]
}

test "the same links make no repeat if the lengths differ" {
  [a, b] =
    choose(book_plan.read("rings 1 3 --seed 0\nrings 1 1 2 --seed 4"), 0) else panic("not two")
  expect a.links == b.links
}

test "a heap is passed over if any one of its four pages doesn't fit" {
  set_time_limit(120s)

  // Whether the puzzle and the key fit on A4, and then on letter.
  cases: List<(List<Length>, Int, List<Bool>)> = [
    ([5, 5, 5, 5, 5], 9, [false, true, true, true]),
    ([5, 5, 5, 5, 5], 3, [true, true, false, true]),
    ([10, 10, 10], 19, [true, true, true, false]),
  ]

  (lengths, seed, fits) = each(cases)
  made = maker.make(lengths, seed)
  expect fits == [Paper.a4, Paper.letter].flat_map(stock => [
    pages.puzzle_on_paper(made, "note", 1, stock) is not none,
    pages.key_on_paper(made, "note", 1, stock) is not none,
  ])

  expect seeds("1: {lengths.map(length => "{length}").join(" ")}", seed) == [seed + 1]
}

test "a heap that only misses A5 is still chosen, and then the first such one stops an A5 book" {
  set_time_limit(120s)
  plan = "2: 1 1\n\n1: 9\nrings 3 3 3 --seed 2796"
  expect seeds(plan, 9)[2..] == [11, 2796]
  expect complaint(plan, 9, :a5, with_keys: each(false, true))
    == "line 3: puzzle 3 (rings 9 --seed 11) is too large for A5 paper, though it fits A4 and letter"
      + "; try a book seed above 11"
}

test "a key that misses A5 only stops a book whose keys are wanted" {
  plan = "rings 6 6 6 --seed 3"
  expect complaint(plan, 0, :a5, with_keys: false) == "none"
  expect complaint(plan, 0, :a5, with_keys: true)
    .starts_with("line 1: the key to puzzle 1 (rings 6 6 6 --seed 3) is too large for A5")
}

test "only a drawn page that misses A5 comes with advice, and following it gets past that puzzle" {
  set_time_limit(120s)
  plan = "1: 1 1\n2: {each("6 6 6", "10 10", "1 1 1 1 1 1 1 1 1 1")}"
  message = complaint(plan, each(-9, 2), :a5, with_keys: true)
  command = between(message, "(", ")") else panic("no page was refused")
  (_, some(seed)) = message.cut_text("try a book seed above ") else panic("there's no advice")
  expect command.ends_with("--seed {seed}")

  next = (seed.to_int() else panic("not a seed")) + 1
  expect choose(book_plan.read(plan), next).all(entry => entry.command() != command)
  expect complaint(command, 0, :a5, with_keys: true).ends_with("though it fits A4 and letter")
}

test "a named puzzle that would be passed over is refused, with the reason" {
  expect complaint("rings 2 2 2 --seed 3\n\nrings 2 2 2 --seed 7", 0)
    == "line 3: that seed gives a repeat of a puzzle that's already chosen"
  expect complaint("rings {"2 ".repeat(15)} --seed 0", 0)
    == "line 1: that seed gives a heap too large for A4 or letter paper"

  // It's found before the line above it gets stuck.
  expect complaint("4: 1 1\nrings 3 --seed 0", 0)
    .starts_with("line 2: that seed gives no puzzle (no heap has just one cut")
}

test "a line gives up at the 50th seed in a row that it passes over" {
  // Two loose rings have only three puzzles, one for each letter.
  expect seeds("3: 1 1", 0) == [0, 1, 6]
  expect complaint("3: 1 1\n1: 1 1", 0)
    == "line 2: passed over 50 seeds in a row: 50 gave a repeat of a puzzle that's already chosen"
  expect complaint("1: 3", Int.max_value() - 49)
    .starts_with("line 1: passed over 50 seeds in a row")
  expect complaint("1: 3", Int.max_value() - 48).starts_with("line 1: ran out of seeds")
}

test "a giveaway counts toward the 50, as a repeat does" {
  set_time_limit(120s)
  message = complaint("6: 1 1 1 1", 8)
  expect message.starts_with("line 1: passed over 50 seeds in a row")
  expect message.contains("gave a puzzle that its outlines give away")
}

test "a named puzzle's seed neither counts toward the 50, nor starts the count again" {
  last = Int.max_value()
  plan = "1: 3\nrings 1 1 --seed {last - 20}"
  expect complaint(plan, last - 50).starts_with("line 1: passed over 50 seeds in a row")
  expect complaint(plan, last - 49).starts_with("line 1: ran out of seeds")
}

test "the last seed can be used, but there's none after it" {
  last = Int.max_value()
  expect seeds("1: 3 3\n1: 3 4", last - 1) == [last - 1, last]
  expect complaint("1: 3 3\n1: 3 4", last).starts_with("line 2: ran out of seeds")
  expect complaint("1: 3 3\nrings 3 4 --seed {last}", last).starts_with("line 1: ran out of seeds")
  expect complaint("2: 3 3", last)
    == "line 1: ran out of seeds, since 9223372036854775807 is the last"
  expect complaint("1: 3 3\n1: 3 3", last).starts_with("line 2: ran out of seeds")
}

// A slow model of the rules, which judges each puzzle by the picture on its own page. Its heaps are
// small enough for any paper, and for the rule about outlines.

data Seen { lengths: List<Length>, seed: Int, links: List<List<Int>>, false_overlaps: Int }

// Asks for the puzzle of the seed `named`, or if that's none, for `count` drawn ones.
data Wish { lengths: List<Length>, count: Int, named: Int? }

// Returns none if the seed gives no puzzle, a repeat of one that's in `lines`, or a giveaway that
// wasn't named.
fn look_at(wish: Wish, seed: Int, lines: [List<Seen>]) -> Seen? {
  lengths = wish.lengths
  made = maker.make(lengths, seed) catch _ { return none }
  rings = read_page(pages.puzzle_page(made, "")).groups[0].rings
  suspects = guesser.suspects(rings.map(ring => ring.circle), lengths)
  if wish.named is none and suspects.size == 1 { return none }

  painted = painted_links(rings)
  links = List.filled_by(rings.size, ring => painted.partners_of(ring).sorted())
  if lines.any(line => line.any(seen => seen.lengths == lengths.sorted() and seen.links == links)) {
    return none
  }

  crossings = painted_crossings(rings).count(at => not links[at.over].has(at.under))
  Seen { lengths: lengths.sorted(), seed, links, false_overlaps: crossings / 2 }
}

data ModelStuck { line: Int }

fn model(wishes: [Wish], book_seed: Int) -> List<Seen> {
  var lines = List.filled(wishes.size, List<Seen>()), tried = 0
  for at, wish in wishes {
    seed = wish.named else continue
    seen = look_at(wish, seed, lines) else fail ModelStuck { line: at + 1 }
    lines[at].push(seen)
  }

  for at, wish in wishes {
    var in_a_row = 0
    while wish.named is none and lines[at].size < wish.count {
      seed = book_seed + tried
      tried += 1
      if wishes.any(other => other.named == seed) { continue }

      in_a_row += 1
      if look_at(wish, seed, lines) is some(seen) {
        lines[at].push(seen)
        in_a_row = 0
      }

      if in_a_row == 50 { fail ModelStuck { line: at + 1 } }
    }
  }

  lines.flat_map(line => line.sorted_by(seen => seen.seed).sorted_by(seen => seen.false_overlaps))
}

// The plans are of tiny puzzles and nearby seeds, so that repeats are common.
test "the book is the one that the slow model chooses" {
  set_time_limit(120s)
  var rng = random.new(each(0..40))
  kinds: List<List<Length>> = [[1, 1], [1, 2], [2, 1], [1, 1, 1], [2, 2], [4], [1, 3], [2, 1, 1]]
  wishes = List.filled_by(rng.between(1, 5), _ => Wish {
    lengths: kinds[rng.below(kinds.size)],
    count: rng.between(1, 3),
    named: if rng.chance(0.3) { rng.between(-2, 4) } else { none },
  })

  plan = wishes
    .map(wish => {
      lengths = wish.lengths.map(length => "{length}").join(" ")
      if wish.named is some(seed) {
        "rings {lengths} --seed {seed}"
      } else {
        "{wish.count}: {lengths}"
      }
    })
    .join("\n")

  book_seed = rng.between(-2, 2)
  expected = model(wishes, book_seed) catch stuck {
    expect complaint(plan, book_seed).starts_with("line {stuck.line}: ")
    return
  }

  expect choose(book_plan.read(plan), book_seed)
      .map(entry => (entry.made.lengths, entry.seed, entry.false_overlaps))
    == expected.map(seen => (seen.lengths, seen.seed, seen.false_overlaps))
}

test "a line may pass over more than 50 seeds, if they aren't in a row" {
  set_time_limit(120s)
  chosen = seeds("50: 1 3", 0)
  expect chosen.any(seed => seed > 100)
  expect chosen
    == model([Wish { lengths: [1, 3], count: 50, named: none }], 0).map(seen => seen.seed)
}

test "a book of four chains, where giveaways are common, is the one that the slow model chooses" {
  set_time_limit(120s)
  chosen = choose(book_plan.read("4: 1 1 1 1\n4: 1 1 2 2\n4: 2 2 2 2"), 8)
  kinds: List<List<Length>> = [[1, 1, 1, 1], [1, 1, 2, 2], [2, 2, 2, 2]]
  expect chosen.map(entry => entry.seed)
    == model(kinds.map(lengths => Wish { lengths, count: 4, named: none }), 8)
      .map(seen => seen.seed)
}
