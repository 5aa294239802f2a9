import ./knots { link_determinant }
import ./legible
import ./samples { Upto5, chosen_pairs }

// Measures the finished crossings, in another way than the rules that placed them.
fn expect_readable(pile: Pile) {
  crossings = pile.crossings()
  letters = pile.rings.map(ring => legible.label_spot(ring, pile.rings) else panic("no room"))
  spots = crossings.map(crossing => crossing.at) + letters
  for at, spot in spots {
    expect spots[..at].all(other => (other - spot).length() >= 32.0)
  }

  for crossing in crossings {
    turn = pile.rings[crossing.over].angle_of(crossing.at)
      - pile.rings[crossing.under].angle_of(crossing.at)
    expect 45.0 <= turn.to_degrees().floor_mod(180.0) <= 135.0
  }
}

// Judges a puzzle from its crossings, by knot theory, and without the program's own rules.
fn expect_sound(made: Puzzle, lengths: [Length]) {
  rings = made.pile.rings
  crossings = made.pile.crossings()
  expect made.chains.map(chain => Int(chain.size)).sorted() == lengths.map(n => Int(n)).sorted()
  freed = made.chains.flat_map(chain => chain)
  expect (freed + [made.answer]).sorted() == List.filled_by(rings.size, ring => Int(ring))
  expect_readable(made.pile)

  for turn, chain in made.chains {
    expect link_determinant(rings, crossings, chain) == 2.pow(chain.size - 1)
    for later in made.chains[turn + 1..] {
      expect link_determinant(rings, crossings, chain + later) == 0
    }
  }
}

test "the freed chains are true chains that come apart" (a: Upto5, b: Upto5, c: Upto5?, seed: u16) {
  var lengths: List<Length> = [a, b]
  if c is some(third) { lengths.push(third) }
  expect_sound(make(lengths, seed), lengths)
}

test "one chain, many chains and long chains all have puzzles" {
  cases: List<List<Length>> = [[4], [5], [1, 1], [1, 2], [1, 12], [2, 2, 2, 2, 2, 2], [9, 9, 9]]
  lengths = each(cases)
  expect_sound(make(lengths, each(0..3)), lengths)
}

test "the seed decides the puzzle, and the order of the lengths doesn't" {
  expect make([2, 3, 4], 7).pile == make([4, 2, 3], 7).pile
  expect make([2, 3, 4], 7).pile != make([2, 3, 4], 8).pile
}

test "one short chain is refused, and no way of linking the rings would do" {
  length = each(1, 2, 3)
  expect make([length], 0) fails :impossible

  for choice in 0..1 << (length * (length + 1) / 2) {
    links = Links(length + 1, chosen_pairs(length + 1, choice))
    expect not links.is_one_piece() or links.only_answer([length]) is none
  }
}

test "a dozen chains fit around one ring" {
  lengths = List.filled(12, Length(3))
  expect_sound(make(lengths, 1), lengths)
}

test "sixteen chains fit around one ring" {
  set_time_limit(120s)
  lengths = List.filled(16, Length(3))
  expect_sound(make(lengths, 0), lengths)
}

// A blind guess among ten rings would be right six times.
test "picking the busiest, the largest or the most central ring seldom finds the answer" {
  set_time_limit(120s)
  var busiest = 0, largest = 0, central = 0, false_overlaps = 0
  for seed in 0..60 {
    made = make([3, 3, 3], seed)
    rings = made.pile.rings
    if rings.find_max_by(ring => rings.count(other => other.crosses(ring))) == made.answer {
      busiest += 1
    }

    if rings.find_max_by(ring => ring.radius) == made.answer { largest += 1 }
    if rings.find_min_by(ring => rings.sum(other => (other.center - ring.center).length()))
        == made.answer {
      central += 1
    }

    false_overlaps += puzzle.count_false_overlaps(made.pile)
  }

  expect busiest <= 15 and largest <= 15 and central <= 15
  expect false_overlaps >= 60 * 8
}

// These seeds once ran out of tries, because the loop that this puzzle needs was seldom proposed.
expect make([1, 2], each(3428, 6510, 13668)).chains.size == 2
