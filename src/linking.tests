import ./samples { Upto6 }

fn first_proposal(lengths: [Length], seed: Int) -> Links? {
  var rng = random.new(seed)
  for _ in 0..200 {
    if propose(lengths, edit rng) is some(links) { return links }
  }

  none
}

test "any two chains or more can be linked to a holder" (
  first: Upto6,
  second: Upto6,
  more: [Upto6],
  seed: u16,
) {
  lengths: List<Length> = ([first, second] + more).map(length => Length(length))
  links = first_proposal(lengths, seed) else panic("no links")
  expect links.ring_count() == lengths.sum(length => Int(length)) + 1
  for ring in 1..links.ring_count() { expect links.partners_of(ring).any(other => other < ring) }
}

test "a ring and a pair need a loop, since a line of four can be cut in two places" {
  links = first_proposal([1, 2], each(0..10)) else panic("no links")
  expect links.partners_of(holder).size == 3
}

test "even the requests with the fewest good ways to link them get one often" {
  cases: List<List<Length>> = [[1, 2], [4], [5]]
  lengths = each(cases)
  var rng = random.new(0), found = 0
  for _ in 0..1000 {
    if propose(lengths, edit rng) is not none { found += 1 }
  }

  expect found >= 80
}
