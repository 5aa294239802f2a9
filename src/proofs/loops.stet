// Why taking away the loose ends never takes a ring of a loop.
part of links

spec fn Links.has_every_loop(self, rings: [Int], cut: Int) -> Bool {
  every group: List<Int> {
    if @is_loop(group, cut) {
      every ring in group { rings.has(ring) }
    }
  }
}

proof fn loops_are_made_of_rings(links: Links, cut: Int, rings: [Int]) {
  require every ring in 0..links.partners.size { ring == cut or rings.has(ring) }
  claim links.has_every_loop(rings, cut)
}

proof fn an_end_is_in_no_loop(links: Links, cut: Int, rest: [Int], end: Int) {
  require links.has_every_loop(rest, cut)
  require not any a in rest {
    any b in rest {
      a != b and links.are_linked(end, a) and links.are_linked(end, b)
    }
  }

  claim links.has_every_loop(rest.filter(ring => ring != end), cut)

  prove every group: List<Int> {
    if links.is_loop(group, cut) { not group.has(end) }
  }
}
