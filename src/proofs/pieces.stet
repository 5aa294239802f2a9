// Why a search from one ring tells whether the heap is one piece.
part of links

// Whether `found` is what a search from `start` meets, in order, if it never enters `without`.
spec fn Links.is_search(self, start: Int, without: Int?, found: [Int]) -> Bool {
  found.has(start)
    and (every at, ring in found {
      without != ring
        and (ring == start or any earlier in 0..at { @are_linked(found[earlier], ring) })
    })
    and every ring in found {
      every other in 0..@partners.size {
        if without != other and @are_linked(ring, other) { found.has(other) }
      }
    }
}

proof fn search_finds_a_piece(links: Links, without: Int?, rings: [Int], found: [Int]) {
  require every ring: Int {
    rings.has(ring) == (0 <= ring < links.partners.size and without != ring)
  }

  require every ring in rings { 0 <= ring < links.partners.size }
  require rings.all_distinct(ring => ring), found.all_distinct(ring => ring)
  require rings.size > 0, links.is_search(rings[0], without, found)
  claim if found.size != rings.size { links.comes_away(found, without) }
  claim if found.size == rings.size {
    every group: List<Int> { not links.comes_away(group, without) }
  }

  pigeonhole(found, ring => ring, rings)
  if every ring in rings { found.has(ring) } {
    pigeonhole(rings, ring => ring, found)
    prove every group: List<Int> {
      if links.comes_away(group, without) {
        every at in 0..found.size { group.has(found[at]) == group.has(rings[0]) }
      }
    } by {
      // A search follows links, so it would stay on the side that it started on.
      prove every at in 0..found.size { group.has(found[at]) == group.has(rings[0]) }
    }
  }
}
