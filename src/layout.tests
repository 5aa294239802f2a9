import ./legible
import ./links { Length }
import ./linking
import ./samples { Upto6, ring_at }

fn crosses_every_partner(rings: [Circle], links: Links) -> Bool {
  every at, ring in rings {
    links.partners_of(at).all(other => ring.crosses(rings[other]))
  }
}

test "an arrangement is legible, and linked rings overlap" (
  a: Upto6,
  b: Upto6,
  c: Upto6,
  seed: u16,
) {
  var rng = random.new(seed)
  links = linking.propose([a, b, c], edit rng) else return
  rings = arrange(links, edit rng) else panic("it jammed")
  expect rings.size == a + b + c + 1
  expect legible.is_legible(rings) and crosses_every_partner(rings, links)
}

// The search has 200 tries, but each one that jams costs about as much as a whole puzzle.
test "up to twenty chains are arranged within a few tries" {
  set_time_limit(120s)
  count = each(8, 12, 13, 16, 20)
  (shortest, longest) = each((1, 2), (3, 3), (6, 6), (1, 9))
  var rng = random.new(count)
  lengths = List.filled_by(count, _ => Length(rng.between(shortest, longest)))
  for _ in 0..20 {
    links = linking.propose(lengths, edit rng) else panic("no links")
    rings = arrange(links, edit rng) else continue
    expect legible.is_legible(rings) and crosses_every_partner(rings, links)
    return
  }

  panic("every try jammed")
}

test "the quick test of one new ring agrees with the full test" {
  var rng = random.new(each(0..20))
  var rings: List<Circle> = [ring_at(0, 0)]
  unlinked = Links(200, [])
  for _ in 0..199 {
    added = rings
      + [ring_on(rings[rng.below(rings.size)], random_radius(unlinked, 0, edit rng), edit rng)]
    expect fits(added, rings.size, unlinked) == legible.is_legible(added)
    if legible.is_legible(added) { rings = added }
  }
}
