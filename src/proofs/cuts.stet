// Why a cut can't be said to leave any other chains or pieces than those that are found.
part of links

proof fn chains_are_freed(links: Links, cut: Int, chains: [Chain], at: Int) {
  require links.leaves(cut, chains), 0 <= at < chains.size
  claim links.is_freed_chain(chains[at], cut)
}

proof fn chains_have_no_fork(links: Links, cut: Int, chains: [Chain]) {
  require links.leaves(cut, chains)
  claim not links.has_fork(cut)
}

// A chain's first ring has only one link, so it's in no loop. Then nor is the next, and so on.
proof fn chain_is_in_no_loop(links: Links, cut: Int, chain: [Int], group: [Int], at: Int) {
  require links.is_freed_chain(chain, cut), links.is_loop(group, cut), 0 <= at < chain.size
  decreases at
  claim not group.has(chain[at])

  if at > 0 { chain_is_in_no_loop(links, cut, chain, group, at - 1) }
}

proof fn chains_have_no_loop(links: Links, cut: Int, chains: [Chain], group: [Int]) {
  require links.leaves(cut, chains)
  claim not links.is_loop(group, cut)

  if links.is_loop(group, cut) {
    prove every at, chain in chains {
      every place in 0..chain.size { not group.has(chain[place]) }
    } by {
      chains_are_freed(links, cut, chains, at)
      chain_is_in_no_loop(links, cut, chain, group, place)
    }
  }
}

proof fn chains_are_pieces(links: Links, cut: Int, chains: [Chain]) {
  require links.leaves(cut, chains)
  claim links.falls_into(cut, chains)

  prove every at in 0..chains.size { links.is_piece(chains[at], cut) } by {
    chains_are_freed(links, cut, chains, at)
  }
}

// Each link in `a` leads from a ring of `b` to another, or from a ring outside it to another.
proof fn piece_is_on_one_side(links: Links, cut: Int, a: [Int], b: [Int]) {
  require links.is_piece(a, cut), links.is_piece(b, cut)
  claim every at in 0..a.size { b.has(a[at]) == b.has(a[0]) }
}

proof fn piece_is_inside(links: Links, cut: Int, a: [Int], b: [Int], common: Int) {
  require links.is_piece(a, cut), links.is_piece(b, cut), a.has(common), b.has(common)
  claim a.size <= b.size and every ring in a { b.has(ring) }

  piece_is_on_one_side(links, cut, a, b)
  pigeonhole(a, ring => ring, b)
}

spec fn is_among(ring: Int, pieces: [List<Int>]) -> Bool {
  any piece in pieces { piece.has(ring) }
}

// Take the last piece from one list, and the piece with the same rings from the other.
proof fn pieces_have_the_same_lengths(
  links: Links,
  cut: Int,
  a: [List<Int>],
  b: [List<Int>],
  length: Int,
) {
  require links.are_pieces(a, cut), links.are_pieces(b, cut)
  require every ring in 0..links.partners.size { is_among(ring, a) == is_among(ring, b) }
  decreases a.size
  claim a.count(piece => piece.size == length) == b.count(piece => piece.size == length)

  if a.size > 0 {
    last = a[a.size - 1]
    if b.find_where(piece => piece.has(last[0])) is some(at) {
      piece_is_inside(links, cut, last, b[at], last[0])
      piece_is_inside(links, cut, b[at], last, last[0])
      one_piece_fewer(links, cut, a, a.size - 1, length)
      one_piece_fewer(links, cut, b, at, length)
      pieces_have_the_same_lengths(links, cut, a.without(a.size - 1), b.without(at), length)
    }
  }
}

proof fn one_piece_fewer(links: Links, cut: Int, pieces: [List<Int>], at: Int, length: Int) {
  require links.are_pieces(pieces, cut), 0 <= at < pieces.size
  claim links.are_pieces(pieces.without(at), cut)
  claim every ring in 0..links.partners.size {
    is_among(ring, pieces.without(at)) == (is_among(ring, pieces) and not pieces[at].has(ring))
  }

  claim pieces.count(piece => piece.size == length)
    == pieces.without(at).count(piece => piece.size == length)
      + if pieces[at].size == length { 1 } else { 0 }
}

proof fn chains_rule_out_forks_and_loops(links: Links, cut: Int) {
  claim every chains: List<Chain> {
    if links.leaves(cut, chains) {
      not links.has_fork(cut) and every group: List<Int> { not links.is_loop(group, cut) }
    }
  } by {
    chains_have_no_fork(links, cut, chains)
    prove every group: List<Int> { not links.is_loop(group, cut) } by {
      chains_have_no_loop(links, cut, chains, group)
    }
  }
}

proof fn a_cut_leaves_one_set_of_lengths(links: Links, cut: Int, a: [List<Int>], b: [List<Int>]) {
  require links.falls_into(cut, a), links.falls_into(cut, b)
  claim is_permutation(lengths_of(a), lengths_of(b))

  prove every length in lengths_of(a) + lengths_of(b) {
    lengths_of(a).count_of(length) == lengths_of(b).count_of(length)
  } by {
    pieces_have_the_same_lengths(links, cut, a, b, length)
  }
}

pub proof fn no_other_chains_have_these_lengths(
  links: Links,
  cut: Int,
  found: [Chain],
  lengths: [Length],
) {
  require links.leaves(cut, found)
  claim every chains: List<Chain> {
    if links.leaves(cut, chains) and have_lengths(chains, lengths) { have_lengths(found, lengths) }
  } by {
    chains_are_pieces(links, cut, found)
    a_cut_leaves_one_set_of_lengths(links, cut, found, chains)
  }
}

pub proof fn chains_may_be_reordered(links: Links, cut: Int, chains: [Chain], found: [Chain]) {
  require links.leaves(cut, found), is_permutation(chains, found)
  claim links.leaves(cut, chains)
  claim is_permutation(lengths_of(chains), lengths_of(found))
}
