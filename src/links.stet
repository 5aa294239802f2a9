// Which rings are linked to which, and what each cut would leave. Nothing here knows where the
// rings lie. They're numbered from 0.
part proofs/chains, proofs/cuts, proofs/pieces

import graph

// How many rings a chain has. A chain of 1 is a loose ring.
pub type Length = Int where it >= 1

// A chain's rings, from one end to the other.
pub type Chain = List<Int>

pub type Links { partners: List<List<Int>> }
  // A link joins two different rings, and each of them lists it once.
  claim every ring, others in @partners {
    every other in others {
      0 <= other < @partners.size and other != ring and @partners[other].has(ring)
    }
  }
  claim every others in @partners { others.all_distinct(other => other) }

pub spec fn Links.are_linked(self, a: Int, b: Int) -> Bool {
  0 <= a < @partners.size and @partners[a].has(b)
}

pub fn Links.new(ring_count: Size, pairs: [(Int, Int)]) -> Links {
  require pairs.all(((a, b)) => a != b)
  claim result.ring_count() == ring_count
  claim every a: Int, b: Int {
    result.are_linked(a, b) == (pairs.has((a, b)) or pairs.has((b, a)))
  }

  var partners = List.filled(ring_count, List<Int>())
  for (a, b) in pairs {
    partners[a].push_unique(b)
    partners[b].push_unique(a)
  }

  Links { partners }
}

pub fn Links.ring_count(self) -> Size { @partners.size }

pub fn Links.partners_of(self, ring: Int) -> [Int] { @partners[ring] }

// As in `are_linked`, a number that isn't a ring has no partners.
fn Links.partners_except(self, ring: Int, without: Int?) -> List<Int> {
  claim every other: Int {
    result.has(other) == (without != other and @are_linked(ring, other))
  }

  claim result.all_distinct(other => other)

  others = @partners.get(ring) else return []
  others.filter(other => without != other)
}

// Whether these are different rings in a line, each linked to its neighbors and to no other of
// them.
pub spec fn Links.is_chain(self, chain: [Int]) -> Bool {
  chain.size > 0 and chain.all_distinct(ring => ring) and every i, ring in chain {
    0 <= ring < @partners.size
      and every j, other in chain { @are_linked(ring, other) == (i == j + 1 or j == i + 1) }
  }
}

pub spec fn Links.are_separate(self, a: [Int], b: [Int]) -> Bool {
  every ring in a {
    every other in b { ring != other and not @are_linked(ring, other) }
  }
}

// Whether throwing away `cut` leaves just these chains, which have every other ring once.
pub spec fn Links.leaves(self, cut: Int, chains: [Chain]) -> Bool {
  (every at, chain in chains {
    @is_chain(chain)
      and not chain.has(cut)
      and every earlier in 0..at { @are_separate(chains[earlier], chain) }
  })
    and every ring in 0..@partners.size {
      ring == cut or any chain in chains { chain.has(ring) }
    }
}

// Whether some ring is still linked to three others after the cut.
pub spec fn Links.has_fork(self, cut: Int) -> Bool {
  any ring, others in @partners {
    ring != cut and any a in others {
      any b in others {
        any c in others {
          a != b and b != c and a != c and a != cut and b != cut and c != cut
        }
      }
    }
  }
}

// Whether each of these rings is still linked to two others of them, as in a necklace.
pub spec fn Links.is_loop(self, group: [Int], cut: Int) -> Bool {
  group.size > 0 and not group.has(cut) and every ring in group {
    any a in group {
      any b in group { a != b and @are_linked(ring, a) and @are_linked(ring, b) }
    }
  }
}

// Returns the chains that are left once `cut` is thrown away, or none if a piece forks or has a
// loop.
pub fn Links.chains_after(self, cut: Int) -> List<Chain>? {
  claim if result is some(chains) { @leaves(cut, chains) }
  claim (result is none) == (@has_fork(cut) or any group: List<Int> { @is_loop(group, cut) })

  proof chains_rule_out_forks_and_loops(self, cut)
  var is_taken = List.filled(@ring_count(), false), chains = List<Chain>()
  is_taken[cut] = true
  for end in 0..@ring_count() {
    invariant every ring in 0..@partners.size {
      is_taken[ring] == (ring == cut or any found in chains { found.has(ring) })
    }

    invariant every found in chains { @is_freed_chain(found, cut) }

    if is_taken[end] { continue }
    held_by = @partners_except(end, cut)
    if held_by.size > 1 {
      prove held_by.has(held_by[0]) and held_by.has(held_by[1]) and @has_two_links(end, cut)
      continue
    }

    chain = try @chain_from(end, cut)
    prove every found in chains { @are_separate(found, chain) } by {
      chain_is_separate(self, chain, found, cut)
    }

    spec was_taken = is_taken
    for at, ring in chain {
      invariant every other in 0..@partners.size {
        is_taken[other] == (was_taken[other] or chain[..at].has(other))
      }

      is_taken[ring] = true
    }

    chains.push(chain)
  }

  // A loop has no end to start from, so its rings were never reached.
  proof if is_taken.has(false) { the_rest_is_a_loop(self, is_taken, chains, cut) }
  if is_taken.has(false) { none } else { chains }
}

// Follows the links from one end of a chain to the other. Returns none if they fork.
fn Links.chain_from(self, end: Int, cut: Int) -> Chain? {
  proved require 0 <= end < @ring_count() and end != cut and not @has_two_links(end, cut)
  claim if result is some(chain) { @is_freed_chain(chain, cut) and chain[0] == end }
  claim if result is none { @has_fork(cut) }

  var chain: Chain = [end], next: Int? = @partners_except(end, cut).first()
  while next is some(ring) {
    invariant @is_walk(chain, next, cut) and chain[0] == end

    held_by = @partners_except(ring, cut)
    if held_by.size > 2 {
      prove held_by.has(held_by[0]) and held_by.has(held_by[1]) and held_by.has(held_by[2])
      return none
    }

    previous = chain[chain.size - 1]
    next = held_by.first_where(other => other != previous)
    proof walk_goes_on(self, chain, ring, next, cut)
    chain.push(ring)
  }

  chain
}

pub spec fn lengths_of(chains: [Chain]) -> [Int] { chains.map(chain => Int(chain.size)) }

pub spec fn have_lengths(chains: [Chain], lengths: [Length]) -> Bool {
  is_permutation(lengths_of(chains), lengths.map(length => Int(length)))
}

pub spec fn Links.is_answer(self, cut: Int, lengths: [Length]) -> Bool {
  any chains: List<Chain> { @leaves(cut, chains) and have_lengths(chains, lengths) }
}

// Whether this cut leaves chains of just these lengths, in any order, and nothing else.
pub fn Links.is_solved_by(self, cut: Int, lengths: [Length]) -> Bool {
  claim result == @is_answer(cut, lengths)

  proof chains_rule_out_forks_and_loops(self, cut)
  found = @chains_after(cut) else return false
  proof no_other_chains_have_these_lengths(self, cut, found, lengths)
  have_same_numbers(found.map(chain => Int(chain.size)), lengths.map(length => Int(length)))
}

fn have_same_numbers(a: [Int], b: [Int]) -> Bool {
  claim result == is_permutation(a, b)

  a.sorted() == b.sorted()
}

// Tries every cut. Returns the one that leaves these chains, or none if no cut does or several do.
pub fn Links.only_answer(self, lengths: [Length]) -> Int? {
  claim every cut in 0..@ring_count() {
    (result == cut)
      == (@is_answer(cut, lengths)
        and every other in 0..@ring_count() { other == cut or not @is_answer(other, lengths) })
  }

  claim if result is some(cut) { 0 <= cut < @ring_count() }

  var answer: Int? = none
  for cut in 0..@ring_count() {
    invariant every tried in 0..cut { @is_answer(tried, lengths) == (answer == tried) }
    invariant if answer is some(found) { 0 <= found < cut }

    if not @is_solved_by(cut, lengths) { continue }
    if answer is not none { return none }
    answer = cut
  }

  answer
}

// Whether these rings are linked to no others, once the cut ring is gone.
spec fn Links.holds_no_others(self, rings: [Int], cut: Int) -> Bool {
  every ring in rings {
    every other in 0..@partners.size {
      if other != cut and @are_linked(ring, other) { rings.has(other) }
    }
  }
}

// Whether these are different rings that hang together in any shape, each from an earlier one, and
// are linked to no others once `cut` is gone.
pub spec fn Links.is_piece(self, piece: [Int], cut: Int) -> Bool {
  piece.size > 0
    and piece.all_distinct(ring => ring)
    and not piece.has(cut)
    and @holds_no_others(piece, cut)
    and every at, ring in piece {
      0 <= ring < @partners.size
        and (at == 0 or any earlier in 0..at { @are_linked(piece[earlier], ring) })
    }
}

pub spec fn Links.are_pieces(self, pieces: [List<Int>], cut: Int) -> Bool {
  every at, piece in pieces {
    @is_piece(piece, cut) and every earlier in 0..at {
      every ring in piece { not pieces[earlier].has(ring) }
    }
  }
}

// Whether throwing away `cut` leaves just these pieces, which have every other ring once.
pub spec fn Links.falls_into(self, cut: Int, pieces: [List<Int>]) -> Bool {
  @are_pieces(pieces, cut) and every ring in 0..@partners.size {
    ring == cut or any piece in pieces { piece.has(ring) }
  }
}

// Whether a reader who only counts the rings in each piece would take this cut for an answer.
pub spec fn Links.has_right_numbers(self, cut: Int, lengths: [Length]) -> Bool {
  any pieces: List<List<Int>> { @falls_into(cut, pieces) and have_lengths(pieces, lengths) }
}

// Returns the groups of rings that hang together once `cut` is thrown away, whatever their shapes.
fn Links.pieces_after(self, cut: Int) -> List<List<Int>> {
  claim @falls_into(cut, result)

  var pieces = List<List<Int>>()
  for start in 0..@ring_count() {
    if start == cut or pieces.any(piece => piece.has(start)) { continue }
    piece = @piece_with(start, cut)
    prove every found in pieces {
      every ring in piece { not found.has(ring) }
    } by {
      piece_is_on_one_side(self, cut, piece, found)
    }

    pieces.push(piece)
  }

  pieces
}

fn Links.piece_with(self, start: Int, cut: Int) -> List<Int> {
  proved require 0 <= start < @ring_count() and start != cut
  claim @is_piece(result, cut) and result[0] == start

  reached = graph.reachable([start], ring => @partners_except(ring, cut))
  prove every ring in reached.keys() {
    every other in 0..@partners.size {
      if cut != other and @are_linked(ring, other) { reached.keys().has(other) }
    }
  } by {
    prove @partners_except(ring, cut).has(other)
  }

  prove @is_search(start, cut, reached.keys())
  reached.keys()
}

// Takes away rings that have fewer than two links left. Only a loop's rings can hold out.
fn Links.leaves_a_loop(self, cut: Int) -> Bool {
  claim result == any group: List<Int> { @is_loop(group, cut) }

  var rest = List.filled_by(@ring_count(), ring => Int(ring)).filter(ring => ring != cut)
  prove every ring in 0..@partners.size { ring == cut or rest.has(ring) }
  while rest.first_where(ring => not @is_held_twice(ring, rest)) is some(end) {
    // Each ring of a loop is held by two others of it, so none of them can be the first to go.
    invariant @has_every_loop(rest, cut)

    rest = rest.filter(ring => ring != end)
  }

  prove rest.is_empty() or @is_loop(rest, cut)
  not rest.is_empty()
}

fn Links.is_held_twice(self, ring: Int, group: [Int]) -> Bool {
  claim result == any a in group {
    any b in group { a != b and @are_linked(ring, a) and @are_linked(ring, b) }
  }

  held_by = @partners_of(ring).filter(other => group.has(other))
  held_by.size >= 2
}

// What keeps pieces from being chains.
pub type Fault = forked | looped

// If this cut leaves pieces of the right sizes that aren't all chains, returns what's wrong with
// them. A loop counts before a fork.
pub fn Links.near_miss(self, cut: Int, lengths: [Length]) -> Fault? {
  claim (result is not none) == (@has_right_numbers(cut, lengths) and not @is_answer(cut, lengths))
  claim if result is some(fault) {
    (fault == :looped) == any group: List<Int> { @is_loop(group, cut) }
  }

  claim if result == :forked { @has_fork(cut) }

  pieces = @pieces_after(cut)
  proof chains_rule_out_forks_and_loops(self, cut)
  sizes = pieces.map(piece => Int(piece.size))
  if not have_same_numbers(sizes, lengths.map(length => Int(length))) { return none }
  if @chains_after(cut) is some(chains) {
    // These chains are the same pieces, so the cut is an answer.
    proof chains_are_pieces(self, cut, chains)
    proof a_cut_leaves_one_set_of_lengths(self, cut, pieces, chains)
    return none
  }

  if @leaves_a_loop(cut) { :looped } else { :forked }
}

// Whether a group has some of the rings but not all, and no link holds it to the rest. One ring
// may be left out of the heap.
pub spec fn Links.comes_away(self, group: [Int], without: Int?) -> Bool {
  (any ring in 0..@partners.size { without != ring and group.has(ring) })
    and (any ring in 0..@partners.size { without != ring and not group.has(ring) })
    and every ring in group {
      every other in 0..@partners.size {
        if without != ring and without != other and @are_linked(ring, other) { group.has(other) }
      }
    }
}

// Whether all of the rings hang together, apart from one that may be left out.
pub fn Links.is_one_piece(self, without: Int? = none) -> Bool {
  claim result == every group: List<Int> { not @comes_away(group, without) }

  rings = List.filled_by(@ring_count(), ring => Int(ring)).filter(ring => without != ring)
  reached = graph.reachable(rings.first_items(1), ring => @partners_except(ring, without))
  prove every ring in reached.keys() {
    every other in @partners_except(ring, without) { reached.has(other) }
  }

  prove every ring in reached.keys() {
    every other in 0..@partners.size {
      if without != other and @are_linked(ring, other) { reached.keys().has(other) }
    }
  } by {
    prove @partners_except(ring, without).has(other)
  }

  proof if rings.size > 0 { search_finds_a_piece(self, without, rings, reached.keys()) }
  reached.size == rings.size
}
