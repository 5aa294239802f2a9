// Proposes heaps until one passes as a puzzle.
import random { Rng }
import ./circle { Circle, Side }
import ./shaking
import ./layout
import ./links { Length, Links }
import ./pile { Pile, is_free_clasp }
import ./linking { holder }
import ./puzzle { Puzzle }

const heap_tries = 200
const stacking_tries = 2000

pub table Refusal | message: LogLine {
  impossible      | "no heap has just one cut that leaves nothing but a chain of fewer than 4 rings"
  gave_up         | "the search found no readable heap. Try another seed, or fewer or shorter chains"
}

// A seed is printed on the page, so a random one is short enough to type.
pub fn random_seed() -> Int { Random.below(1_000_000) }

// The same lengths, in any order, and the same seed always give the same puzzle.
pub fn make(lengths: [Length], seed: Int) -> Puzzle {
  require not lengths.is_empty()

  // Beyond this, the search can run for minutes or use up the memory.
  proved require lengths.size <= 20 and lengths.sum() <= 400
  claim if succeeds { result.lengths == lengths.sorted() }

  if lengths is [only] and only < 4 { fail Refusal.impossible }

  wanted = lengths.sorted()
  var rng = random.new(seed)
  for _ in 0..heap_tries {
    links = linking.propose(wanted, edit rng) else continue
    var rings = layout.arrange(links, edit rng) else continue
    shaking.add_false_overlaps(edit rings, links, edit rng)
    pile = stack(rings, links, edit rng) else continue
    return Puzzle(pile, wanted) catch _ { continue }
  }

  fail Refusal.gave_up
}

// Chooses the overs and unders. Each chain lies wholly above the next, so that they'll lift off,
// and the holder lies at any height from which its clasps are free.
fn stack(rings: [Circle], links: Links, edit rng: Rng) -> Pile? {
  var chains = links.chains_after(holder) else panic("cutting the holder leaves chains")
  for _ in 0..stacking_tries {
    rng.shuffle(edit chains)
    var order = chains.flat_map(chain => if rng.chance(0.5) { chain } else { chain.reversed() })
    order.insert(rng.below(order.size + 1), holder)
    if stack_in_order(rings, links, order, edit rng) is some(pile) { return pile }
  }

  none
}

fn stack_in_order(rings: [Circle], links: Links, order: [Int], edit rng: Rng) -> Pile? {
  var pile = Pile { rings: order.map(ring => rings[ring]) }
  for upper, ring in order {
    for partner in links.partners_of(ring) {
      lower = order.find(partner) else panic("every ring is in the order")
      if lower < upper { continue }

      free = Side.all.filter(side => is_free_clasp(pile.rings, upper, lower, side))
      pile.clasps[(upper, lower)] = try rng.choice(free)
    }
  }

  pile
}
