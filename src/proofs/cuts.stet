// Why a cut can't be said to leave any other chains than those that `chains_after` finds.
part of links

proof fn chains_are_freed(links: Links, cut: Int, chains: [Chain], at: Int) {
  require links.leaves(cut, chains), 0 <= at < chains.size
  claim links.is_freed_chain(chains[at], cut)
}

proof fn chains_have_no_fork(links: Links, cut: Int, chains: [Chain]) {
  require links.leaves(cut, chains)
  claim not links.has_fork(cut)
}

// A chain's first ring has only one link, so it's in no loop. Then nor is the next, and so on.
proof fn chain_is_in_no_loop(links: Links, cut: Int, chain: [Int], group: [Int], at: Int) {
  require links.is_freed_chain(chain, cut), links.is_loop(group, cut), 0 <= at < chain.size
  decreases at
  claim not group.has(chain[at])

  if at > 0 { chain_is_in_no_loop(links, cut, chain, group, at - 1) }
}

proof fn chains_have_no_loop(links: Links, cut: Int, chains: [Chain], group: [Int]) {
  require links.leaves(cut, chains)
  claim not links.is_loop(group, cut)

  if links.is_loop(group, cut) {
    prove every at, chain in chains {
      every place in 0..chain.size { not group.has(chain[place]) }
    } by {
      chains_are_freed(links, cut, chains, at)
      chain_is_in_no_loop(links, cut, chain, group, place)
    }
  }
}

proof fn chain_is_inside(links: Links, cut: Int, a: [Int], b: [Int], common: Int) {
  require links.is_freed_chain(a, cut), links.is_freed_chain(b, cut), a.has(common), b.has(common)
  claim a.size <= b.size and every ring in a { b.has(ring) }

  // Each link along `a` leads from a ring of `b` to another, or from a ring outside it to another.
  prove every at in 0..a.size { b.has(a[at]) == b.has(a[0]) }

  pigeonhole(a, ring => ring, b)
}

spec fn Links.are_freed_chains(self, chains: [Chain], cut: Int) -> Bool {
  every at, chain in chains {
    @is_freed_chain(chain, cut) and every earlier in 0..at {
      every ring in chain { not chains[earlier].has(ring) }
    }
  }
}

spec fn is_among(ring: Int, chains: [Chain]) -> Bool {
  any chain in chains { chain.has(ring) }
}

// Take the last chain from one list, and the chain with the same rings from the other.
proof fn chains_have_the_same_lengths(links: Links, cut: Int, a: [Chain], b: [Chain], length: Int) {
  require links.are_freed_chains(a, cut), links.are_freed_chains(b, cut)
  require every ring in 0..links.partners.size { is_among(ring, a) == is_among(ring, b) }
  decreases a.size
  claim a.count(chain => chain.size == length) == b.count(chain => chain.size == length)

  if a.size > 0 {
    last = a[a.size - 1]
    if b.find_where(chain => chain.has(last[0])) is some(at) {
      chain_is_inside(links, cut, last, b[at], last[0])
      chain_is_inside(links, cut, b[at], last, last[0])
      one_chain_fewer(links, cut, a, a.size - 1, length)
      one_chain_fewer(links, cut, b, at, length)
      chains_have_the_same_lengths(links, cut, a.without(a.size - 1), b.without(at), length)
    }
  }
}

proof fn one_chain_fewer(links: Links, cut: Int, chains: [Chain], at: Int, length: Int) {
  require links.are_freed_chains(chains, cut), 0 <= at < chains.size
  claim links.are_freed_chains(chains.without(at), cut)
  claim every ring in 0..links.partners.size {
    is_among(ring, chains.without(at)) == (is_among(ring, chains) and not chains[at].has(ring))
  }

  claim chains.count(chain => chain.size == length)
    == chains.without(at).count(chain => chain.size == length)
      + if chains[at].size == length { 1 } else { 0 }
}

proof fn chains_rule_out_forks_and_loops(links: Links, cut: Int) {
  claim every chains: List<Chain> {
    if links.leaves(cut, chains) {
      not links.has_fork(cut) and every group: List<Int> { not links.is_loop(group, cut) }
    }
  } by {
    chains_have_no_fork(links, cut, chains)
    prove every group: List<Int> { not links.is_loop(group, cut) } by {
      chains_have_no_loop(links, cut, chains, group)
    }
  }
}

proof fn a_cut_leaves_one_set_of_lengths(links: Links, cut: Int, a: [Chain], b: [Chain]) {
  require links.leaves(cut, a), links.leaves(cut, b)
  claim is_permutation(lengths_of(a), lengths_of(b))

  prove every at in 0..a.size { links.is_freed_chain(a[at], cut) } by {
    chains_are_freed(links, cut, a, at)
  }

  prove every length in lengths_of(a) + lengths_of(b) {
    lengths_of(a).count_of(length) == lengths_of(b).count_of(length)
  } by {
    chains_have_the_same_lengths(links, cut, a, b, length)
  }
}

pub proof fn no_other_chains_have_these_lengths(
  links: Links,
  cut: Int,
  found: [Chain],
  lengths: [Length],
) {
  require links.leaves(cut, found)
  claim every chains: List<Chain> {
    if links.leaves(cut, chains) and have_lengths(chains, lengths) { have_lengths(found, lengths) }
  } by {
    a_cut_leaves_one_set_of_lengths(links, cut, found, chains)
  }
}

pub proof fn chains_may_be_reordered(links: Links, cut: Int, chains: [Chain], found: [Chain]) {
  require links.leaves(cut, found), is_permutation(chains, found)
  claim links.leaves(cut, chains)
  claim is_permutation(lengths_of(chains), lengths_of(found))

  prove every a in found {
    every b in found { links.are_separate(a, b) == links.are_separate(b, a) }
  }
}
