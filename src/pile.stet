// The heap of rings, with an over and an under at each crossing.
//
// The rings are stacked, each flat at its own height, so rings that only lie together can't weave
// as Borromean rings do. A link is a clasp: at one of a pair's two crossings, the upper ring
// reaches straight down and passes under the lower one.
import ./circle { Circle, Point, Side }
import ./links { Chain, Links }

pub data Pile {
  rings: List<Circle>,                    // from the top of the stack down
  clasps: Map<(Int, Int), Side> = Map(),  // by the upper ring and the lower
}

pub data Crossing { at: Point, over: Int, under: Int }

// Returns each pair of rings that cross, with the upper one first.
pub fn Pile.overlaps(self) -> List<(Int, Int)> {
  var pairs = List<(Int, Int)>()
  for lower, ring in @rings {
    for upper in 0..lower {
      if @rings[upper].crosses(ring) { pairs.push((upper, lower)) }
    }
  }

  pairs
}

fn Pile.crossing(self, upper: Int, lower: Int, side: Side) -> Crossing {
  at = @rings[upper].crossing_point(@rings[lower], side)
  if @clasps.get((upper, lower)) == side {
    Crossing { at, over: lower, under: upper }
  } else {
    Crossing { at, over: upper, under: lower }
  }
}

pub fn Pile.crossings(self) -> List<Crossing> {
  @overlaps().flat_map(((upper, lower)) => Side.all.map(side => @crossing(upper, lower, side)))
}

// Finds the links as a reader does: two rings are linked if each passes over the other once.
pub fn Pile.links(self) -> Links {
  linked = @overlaps().filter(((upper, lower)) => {
    @crossing(upper, lower, :left).over != @crossing(upper, lower, :right).over
  })

  Links(@rings.size, linked)
}

// Whether a clasp at this crossing would reach down without passing through any ring that lies
// between the two. One that did might catch that ring, though it's linked to neither.
pub fn is_free_clasp(rings: [Circle], upper: Int, lower: Int, side: Side) -> Bool {
  at = rings[upper].crossing_point(rings[lower], side)
  not rings[upper + 1..lower].any(between => between.encloses(at))
}

// If every clasp is free, the discs that the rings bound meet only at clasps. The discs of a chain
// then form a tree, which can shrink to a plain chain without touching any other ring.
pub fn Pile.is_untangled(self) -> Bool {
  @clasps.all(((upper, lower), side) => is_free_clasp(@rings, upper, lower, side))
}

// Whether each chain in turn has nothing lying on it, once those before it have been lifted off.
pub fn lifts_in_order(crossings: [Crossing], chains: [Chain]) -> Bool {
  claim result == every crossing in crossings {
    every turn, chain in chains {
      every later in chains[turn + 1..] {
        not (chain.has(crossing.under) and later.has(crossing.over))
      }
    }
  }

  crossings.all(crossing => {
    turn = chains.find_where(chain => chain.has(crossing.under)) else return true
    not chains[turn + 1..].any(later => later.has(crossing.over))
  })
}
