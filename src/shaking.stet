// Adds false overlaps, by shaking an arrangement until it settles into a close heap. This is
// simulated annealing, in which every move keeps the linked pairs overlapping and the heap legible.
import math { tau }
import random { Rng }
import ./circle { Circle, direction }
import ./layout
import ./links { Links }
import ./linking { holder }

const moves_per_ring = 3000
const first_temperature = 1.0
const last_temperature = 0.1

// What an overlap is worth. One between two chains misleads more than one inside a chain. The
// holder's count against it, or it would usually be the busiest ring, and an easy guess.
const between_chains = 1.0
const within_a_chain = 0.4
const with_the_holder = -0.5

// A ring that's this far from the heap's middle loses as much as one overlap gains.
const pull_distance = 130.0

type Shaker { links: Links, chain_of: List<Int?> }

pub fn add_false_overlaps(edit rings: List<Circle>, links: Links, edit rng: Rng) {
  chains = links.chains_after(holder) else panic("cutting the holder leaves chains")
  shaker = Shaker {
    links,
    chain_of: List.filled_by(rings.size, ring => chains.find_where(chain => chain.has(ring))),
  }

  for round in 0..moves_per_ring {
    cooled = F64(round) / F64(moves_per_ring)
    temperature = first_temperature + (last_temperature - first_temperature) * cooled
    for moved in 0..rings.size {
      if moved != holder { shaker.try_move(edit rings, moved, temperature, edit rng) }
    }
  }
}

fn Shaker.try_move(self, edit rings: List<Circle>, moved: Int, temperature: F64, edit rng: Rng) {
  before = rings[moved]
  after = if rng.chance(0.5) {
    Circle { ..before, center: before.center + direction(tau * rng.float()) * (30.0 * rng.float()) }
  } else {
    partner = rng.choice(@links.partners_of(moved)) else panic("every ring has a link")
    layout.ring_on(rings[partner], layout.random_radius(@links, moved, edit rng), edit rng)
  }

  rings[moved] = after
  is_kept = layout.fits(rings, moved, @links)
    and rng.float()
      < ((@appeal(rings, moved, after) - @appeal(rings, moved, before)) / temperature).exp()
  if not is_kept { rings[moved] = before }
}

// How much the heap gains from having ring number `moved` at `place`.
fn Shaker.appeal(self, rings: [Circle], moved: Int, place: Circle) -> F64 {
  var total = -place.center.length() / pull_distance
  for other, ring in rings {
    if other == moved or not place.crosses(ring) { continue }
    total += if other == holder {
      with_the_holder
    } else if @chain_of[other] == @chain_of[moved] {
      within_a_chain
    } else {
      between_chains
    }
  }

  total
}
