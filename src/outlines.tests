import ./guesser
import ./maker
import ./samples { Upto3 }

fn suspect_count(made: Puzzle) -> Int { guesser.suspects(made.pile.rings, made.lengths).size }

test "a giveaway is found, up to four chains of six" {
  cases: List<(List<Length>, Int, Bool)> = [
    ([1, 1, 1, 1], 8, false),
    ([1, 1, 1, 1], 9, true),
    ([3, 3, 3], 395, true),
    ([3, 3, 3], 396, false),
    ([6, 6, 6, 6], 0, false),
    ([6, 6, 6, 6], 1, true),
  ]

  (lengths, seed, expected) = each(cases)
  expect is_known_giveaway(maker.make(lengths, seed)) == expected
}

test "a puzzle is a giveaway just when the slow model finds one suspect" {
  set_time_limit(120s)
  cases: List<List<Length>> = [[6], [1, 6], [2, 2, 2], [1, 1, 2, 3], [2, 2, 2, 2], [2, 3, 3, 3]]
  made = maker.make(each(cases), each(0..12))
  expect is_known_giveaway(made) == (suspect_count(made) == 1)
}

test "the search finds each of the slow model's suspects" (seed: u16, wanted: [Upto3; 4]) {
  set_time_limit(120s)
  made = maker.make(wanted[..2 + seed % 3].map(length => Length(length)), seed)
  overlaps = Links(made.pile.rings.size, made.pile.overlaps())
  rows = all_rows(overlaps, made.lengths)
  suspects = guesser.suspects(made.pile.rings, made.lengths)
  expect suspects.has(made.answer)
  for ring in 0..overlaps.ring_count() {
    expect (split_around(ring, overlaps, made.lengths, rows) is not none) == suspects.has(ring)
  }
}

test "a fifth chain or a seventh ring takes a puzzle past what's checked" {
  set_time_limit(120s)
  cases: List<(List<Length>, Int)> = [([2, 2, 2, 2, 2], 4), ([2, 2, 2, 7], 14)]
  (lengths, seed) = each(cases)
  made = maker.make(lengths, seed)
  expect suspect_count(made) == 1 and not is_known_giveaway(made)
}
