// Why following the links from each end finds the chains, whenever there are any.
part of links

spec fn Links.is_freed_chain(self, chain: [Int], cut: Int) -> Bool {
  @is_chain(chain) and not chain.has(cut) and @holds_no_others(chain, cut)
}

// Whether a walk from an end has made a chain so far, whose only other link is from its last ring
// to `next`.
spec fn Links.is_walk(self, chain: [Int], next: Int?, cut: Int) -> Bool {
  @is_chain(chain)
    and not chain.has(cut)
    and (if next is some(ring) {
      ring != cut and not chain.has(ring) and @are_linked(chain[chain.size - 1], ring)
    })
    and every at, ring in chain {
      every other in 0..@partners.size {
        if other != cut and @are_linked(ring, other) {
          chain.has(other) or (at == chain.size - 1 and next == other)
        }
      }
    }
}

proof fn walk_goes_on(links: Links, chain: [Int], ring: Int, next: Int?, cut: Int) {
  require links.is_walk(chain, ring, cut)
  require if next is some(after) {
    after != cut and after != chain[chain.size - 1] and links.are_linked(ring, after)
  }

  require every other in 0..links.partners.size {
    if other != cut and links.are_linked(ring, other) {
      other == chain[chain.size - 1] or next == other
    }
  }

  claim links.is_walk(chain + [ring], next, cut)
}

proof fn chain_is_separate(links: Links, chain: [Int], earlier: [Int], cut: Int) {
  require links.is_freed_chain(chain, cut),
    links.is_freed_chain(earlier, cut),
    not earlier.has(chain[0])
  claim links.are_separate(earlier, chain)

  prove every at in 0..chain.size { not earlier.has(chain[at]) }
}

spec fn Links.has_two_links(self, ring: Int, cut: Int) -> Bool {
  any a in 0..@partners.size {
    any b in 0..@partners.size {
      a != b and a != cut and b != cut and @are_linked(ring, a) and @are_linked(ring, b)
    }
  }
}

proof fn the_rest_is_a_loop(links: Links, is_taken: [Bool], chains: [Chain], cut: Int) {
  require is_taken.size == links.partners.size, is_taken.has(false)
  require every ring in 0..is_taken.size {
    is_taken[ring] == (ring == cut or any found in chains { found.has(ring) })
  }

  require every found in chains { links.is_freed_chain(found, cut) }
  require every ring in 0..is_taken.size { is_taken[ring] or links.has_two_links(ring, cut) }
  claim any group: List<Int> { links.is_loop(group, cut) }

  rest = range_list(0, is_taken.size).filter(ring => not is_taken[ring])
  prove every ring in 0..is_taken.size { rest.has(ring) == not is_taken[ring] }
  prove every ring in rest { 0 <= ring < is_taken.size and not is_taken[ring] }
  prove every ring in rest {
    every other in 0..is_taken.size {
      if other != cut and links.are_linked(ring, other) { rest.has(other) }
    }
  } by {
    prove links.are_linked(other, ring)
  }

  prove links.is_loop(rest, cut)
}

spec fn Links.has_every_loop(self, rings: [Int], cut: Int) -> Bool {
  every group: List<Int> {
    if @is_loop(group, cut) {
      every ring in group { rings.has(ring) }
    }
  }
}
