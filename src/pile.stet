// The heap of rings, with an over and an under at each crossing.
//
// The rings are stacked, each flat at its own height, so rings that only lie together can't weave
// as Borromean rings do. A link is a clasp: at one of a pair's two crossings, the upper ring
// reaches straight down and passes under the lower one.
import ./circle { Circle, Point, Side }
import ./links { Chain, Links }

pub data Pile {
  rings: List<Circle>,                    // from the top of the stack down
  clasps: Map<(Int, Int), Side> = Map(),  // by the upper ring and the lower
}

pub data Crossing { at: Point, over: Int, under: Int }

// Whether these are two of the pile's rings, from the top down, and their ropes cross.
pub spec fn Pile.overlap(self, upper: Int, lower: Int) -> Bool {
  0 <= upper < lower < @rings.size and @rings[upper].crosses(@rings[lower])
}

// Whether ring `a` is on top of ring `b` at either of their crossings.
pub spec fn Pile.passes_over(self, a: Int, b: Int) -> Bool {
  @overlap(a, b) or (@overlap(b, a) and @clasps.has((b, a)))
}

// Returns each pair of rings that cross, with the upper one first.
pub fn Pile.overlaps(self) -> List<(Int, Int)> {
  claim every upper: Int, lower: Int { result.has((upper, lower)) == @overlap(upper, lower) }

  var pairs = List<(Int, Int)>()
  for lower, ring in @rings {
    for upper in 0..lower {
      invariant every a: Int, b: Int {
        pairs.has((a, b)) == (@overlap(a, b) and (b < lower or (b == lower and a < upper)))
      }

      if @rings[upper].crosses(ring) { pairs.push((upper, lower)) }
    }
  }

  pairs
}

fn Pile.crossing(self, upper: Int, lower: Int, side: Side) -> Crossing {
  at = @rings[upper].crossing_point(@rings[lower], side)
  if @clasps.get((upper, lower)) == side {
    Crossing { at, over: lower, under: upper }
  } else {
    Crossing { at, over: upper, under: lower }
  }
}

pub fn Pile.crossings(self) -> List<Crossing> {
  claim every crossing in result { @passes_over(crossing.over, crossing.under) }
  claim every a: Int, b: Int {
    if @passes_over(a, b) {
      any crossing in result { crossing.over == a and crossing.under == b }
    }
  }

  claim every crossing in result {
    (upper, lower) = (min(crossing.over, crossing.under), max(crossing.over, crossing.under))
    any side: Side {
      identical(crossing.at, @rings[upper].crossing_point(@rings[lower], side))
    }
  }

  // Both of a pair's crossings are there.
  claim every upper: Int, lower: Int, side: Side {
    if @overlap(upper, lower) {
      any crossing in result {
        (crossing.over, crossing.under)
            == (if @clasps.get((upper, lower)) == side { (lower, upper) } else { (upper, lower) })
          and identical(crossing.at, @rings[upper].crossing_point(@rings[lower], side))
      }
    }
  }

  // A ring only dives under a lower one at the place of their clasp.
  claim every crossing in result {
    (upper, lower) = (crossing.under, crossing.over)
    if upper < lower {
      @clasps.get((upper, lower)) is some(side)
        and identical(crossing.at, @rings[upper].crossing_point(@rings[lower], side))
    }
  }

  @overlaps().flat_map(((upper, lower)) => Side.all.map(side => @crossing(upper, lower, side)))
}

// Finds the links as a reader does: two rings are linked if each passes over the other once.
pub fn Pile.links(self) -> Links {
  claim result.ring_count() == @rings.size
  claim every a: Int, b: Int {
    result.are_linked(a, b) == (@passes_over(a, b) and @passes_over(b, a))
  }

  linked = @overlaps().filter(((upper, lower)) => {
    @crossing(upper, lower, :left).over != @crossing(upper, lower, :right).over
  })

  Links(@rings.size, linked)
}

// Whether a clasp at this crossing would reach down without passing through any ring that lies
// between the two. One that did might catch that ring, though it's linked to neither.
pub fn is_free_clasp(rings: [Circle], upper: Int, lower: Int, side: Side) -> Bool {
  at = rings[upper].crossing_point(rings[lower], side)
  not rings[upper + 1..lower].any(between => between.encloses(at))
}

// If every clasp is free, the discs that the rings bound meet only at clasps. The discs of a chain
// then form a tree, which can shrink to a plain chain without touching any other ring.
pub fn Pile.is_untangled(self) -> Bool {
  claim result == every (upper, lower), side in @clasps {
    0 <= upper < lower < @rings.size and every between in upper + 1..lower {
      not @rings[between].encloses(@rings[upper].crossing_point(@rings[lower], side))
    }
  }

  @clasps.all(((upper, lower), side) => is_free_clasp(@rings, upper, lower, side))
}

// Whether each chain in turn has nothing lying on it, once those before it have been lifted off.
pub fn lifts_in_order(crossings: [Crossing], chains: [Chain]) -> Bool {
  claim result == every crossing in crossings {
    every turn, chain in chains {
      every later in chains[turn + 1..] {
        not (chain.has(crossing.under) and later.has(crossing.over))
      }
    }
  }

  crossings.all(crossing => {
    turn = chains.find_where(chain => chain.has(crossing.under)) else return true
    not chains[turn + 1..].any(later => later.has(crossing.over))
  })
}
