// Which rings are linked to which, and what each cut would leave. Nothing here knows where the
// rings lie. They're numbered from 0.
part proofs/pieces

import graph

// How many rings a chain has. A chain of 1 is a loose ring.
pub type Length = Int where it >= 1

// A chain's rings, from one end to the other.
pub type Chain = List<Int>

pub type Links { partners: List<List<Int>> }
  // A link joins two different rings, and each of them lists it once.
  claim every ring, others in @partners {
    every other in others {
      0 <= other < @partners.size and other != ring and @partners[other].has(ring)
    }
  }
  claim every others in @partners { others.all_distinct(other => other) }

pub spec fn Links.are_linked(self, a: Int, b: Int) -> Bool {
  0 <= a < @partners.size and @partners[a].has(b)
}

pub fn Links.new(ring_count: Size, pairs: [(Int, Int)]) -> Links {
  require pairs.all(((a, b)) => a != b)
  claim result.ring_count() == ring_count
  claim every a: Int, b: Int {
    result.are_linked(a, b) == (pairs.has((a, b)) or pairs.has((b, a)))
  }

  var partners = List.filled(ring_count, List<Int>())
  for done, (a, b) in pairs {
    invariant partners.size == ring_count
    invariant every (x, y) in pairs[..done] {
      0 <= x < ring_count and 0 <= y < ring_count and partners[x].has(y) and partners[y].has(x)
    }

    invariant every ring, others in partners {
      every other in others {
        pairs[..done].has((ring, other)) or pairs[..done].has((other, ring))
      }
    }

    invariant every others in partners { others.all_distinct(other => other) }

    partners[a].push_unique(b)
    partners[b].push_unique(a)
  }

  Links { partners }
}

pub fn Links.ring_count(self) -> Size { @partners.size }

pub fn Links.partners_of(self, ring: Int) -> [Int] { @partners[ring] }

// Returns the chains that are left once `cut` is thrown away, or none if a piece forks or has a
// loop.
pub fn Links.chains_after(self, cut: Int) -> List<Chain>? {
  held_by = @partners.map(others => others.count(other => other != cut))
  var is_taken = List.filled(@ring_count(), false), chains = List<Chain>()
  is_taken[cut] = true
  for end in 0..@ring_count() {
    if is_taken[end] or held_by[end] > 1 { continue }

    var chain = List<Int>(), next: Int? = end
    while next is some(ring) {
      if held_by[ring] > 2 { return none }
      is_taken[ring] = true
      chain.push(ring)
      next = @partners[ring].first_where(other => not is_taken[other])
    }

    chains.push(chain)
  }

  // A loop has no end to start from, so its rings were never reached.
  if is_taken.has(false) { none } else { chains }
}

// Whether this cut leaves chains of just these lengths, in any order, and nothing else.
pub fn Links.is_solved_by(self, cut: Int, lengths: [Length]) -> Bool {
  chains = @chains_after(cut) else return false
  chains.map(chain => Int(chain.size)).sorted() == lengths.map(length => Int(length)).sorted()
}

// Tries every cut. Returns the one that leaves these chains, or none if no cut does or several do.
pub fn Links.only_answer(self, lengths: [Length]) -> Int? {
  claim every cut in 0..@ring_count() {
    (result == cut)
      == (@is_solved_by(cut, lengths)
        and every other in 0..@ring_count() { other == cut or not @is_solved_by(other, lengths) })
  }

  claim if result is some(cut) { 0 <= cut < @ring_count() }

  var answer: Int? = none
  for cut in 0..@ring_count() {
    invariant every tried in 0..cut { @is_solved_by(tried, lengths) == (answer == tried) }
    invariant if answer is some(found) { 0 <= found < cut }

    if not @is_solved_by(cut, lengths) { continue }
    if answer is not none { return none }
    answer = cut
  }

  answer
}

// Whether a group has some of the rings but not all, and no link holds it to the rest. One ring
// may be left out of the heap.
pub spec fn Links.comes_away(self, group: [Int], without: Int?) -> Bool {
  (any ring in 0..@partners.size { without != ring and group.has(ring) })
    and (any ring in 0..@partners.size { without != ring and not group.has(ring) })
    and every ring in group {
      every other in 0..@partners.size {
        if without != ring and without != other and @are_linked(ring, other) { group.has(other) }
      }
    }
}

// Whether all of the rings hang together, apart from one that may be left out.
pub fn Links.is_one_piece(self, without: Int? = none) -> Bool {
  claim result == every group: List<Int> { not @comes_away(group, without) }

  rings = List.filled_by(@ring_count(), ring => Int(ring)).filter(ring => without != ring)
  reached = graph.reachable(rings.first_items(1), ring => @partners_except(ring, without))
  prove every ring in reached.keys() {
    every other in @partners_except(ring, without) { reached.has(other) }
  }

  prove every ring in reached.keys() {
    every other in 0..@partners.size {
      if without != other and @are_linked(ring, other) { reached.keys().has(other) }
    }
  } by {
    prove @partners_except(ring, without).has(other)
  }

  prove if rings.size > 0 { @is_search(rings[0], without, reached.keys()) }
  proof if rings.size > 0 { search_finds_a_piece(self, without, rings, reached.keys()) }
  reached.size == rings.size
}

// As in `are_linked`, a number that isn't a ring has no partners.
fn Links.partners_except(self, ring: Int, without: Int?) -> List<Int> {
  claim every other: Int {
    result.has(other) == (without != other and @are_linked(ring, other))
  }

  others = @partners.get(ring) else return []
  others.filter(other => without != other)
}
