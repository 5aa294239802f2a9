// Finds a place for each ring, so that the linked pairs overlap and every crossing can be read.
// The heap gathers around (0, 0).
import math { tau }
import random { Rng }
import ./circle { Circle, direction }
import ./legible { avoids_crossings, clearance, is_clear_pair, label_spot }
import ./links { Links }
import ./linking { holder }

const min_radius = 95.0
const max_radius = 135.0

// How many links fit around a ring of the usual size. A holder with more has to be larger. So that
// its size doesn't give it away, the other rings grow with it, for as long as they still fit around
// it.
const roomy_links = 4.5
const max_shared_scale = 1.6

// How hard the search tries before it backs up, and before it gives up.
const tries_per_place = 300
const steps_per_ring = 30

// How many good places are compared for each ring, to keep the heap close.
const places_compared = 4

// Places the rings in order, each on one that it's linked to. Returns none if they keep jamming.
pub fn arrange(links: Links, edit rng: Rng) -> List<Circle>? {
  // The holder is the answer, so it starts away from the middle, where readers would look
  // first.
  spread = 80.0 * F64(links.ring_count()).sqrt()
  center = direction(tau * rng.float()) * (spread * rng.float().sqrt())
  var rings: List<Circle> = [Circle { center, radius: random_radius(links, holder, edit rng) }]
  for _ in 0..steps_per_ring * links.ring_count() {
    if rings.size == links.ring_count() { return rings }
    if place_next(edit rings, links, edit rng) { continue }

    // The ring that this one hangs from is hemmed in. Stirring its neighborhood usually frees it.
    var back = anchor_of(links, rings.size)
    if rng.chance(0.9) {
      stir(edit rings, rings[back], links, edit rng)
    } else {
      while back > 0 and rng.chance(0.6) { back = anchor_of(links, back) }
      rings.truncate(max(back, 1))
    }
  }

  none
}

// The earliest ring that this one is linked to.
fn anchor_of(links: Links, ring: Int) -> Int {
  links.partners_of(ring).min() else panic("every ring has a link")
}

fn place_next(edit rings: List<Circle>, links: Links, edit rng: Rng) -> Bool {
  next = rings.size
  anchor = rings[anchor_of(links, next)]
  var places = List<Circle>()
  for _ in 0..tries_per_place {
    rings.push(ring_on(anchor, random_radius(links, next, edit rng), edit rng))
    if fits(rings, next, links) { places.push(rings[next]) }
    rings.truncate(next)
    if places.size == places_compared { break }
  }

  rings.push(places.min_by(place => place.center.length()) else return false)
  true
}

// Moves the rings that touch `crowded` to any other places that fit.
fn stir(edit rings: List<Circle>, crowded: Circle, links: Links, edit rng: Rng) {
  for moved in 1..rings.size {
    before = rings[moved]
    if before != crowded and not before.crosses(crowded) { continue }
    for _ in 0..tries_per_place {
      rings[moved] =
        ring_on(rings[anchor_of(links, moved)], random_radius(links, moved, edit rng), edit rng)
      if fits(rings, moved, links) { break }
      rings[moved] = before
    }
  }
}

pub fn random_radius(links: Links, ring: Int, edit rng: Rng) -> F64 {
  usual = min_radius + (max_radius - min_radius) * rng.float()
  needed = F64(links.partners_of(ring).size) / roomy_links
  shared = min(F64(links.partners_of(holder).size) / roomy_links, max_shared_scale)
  usual * max(1.0, max(needed, shared))
}

// Returns a ring that crosses `anchor` at a random place.
pub fn ring_on(anchor: Circle, radius: F64, edit rng: Rng) -> Circle {
  nearest = (anchor.radius - radius).abs() + clearance
  farthest = anchor.radius + radius - clearance
  apart = nearest + (farthest - nearest) * rng.float()
  Circle { center: anchor.center + direction(tau * rng.float()) * apart, radius }
}

// Whether the ring at `moved` crosses the partners that have been placed, and keeps the heap
// legible. It looks only at what that one ring could have spoiled.
pub fn fits(rings: [Circle], moved: Int, links: Links) -> Bool {
  ring = rings[moved]
  if links.partners_of(moved).any(other => other < rings.size and not ring.crosses(rings[other])) {
    return false
  }

  var crossed = List<Circle>()
  for index, other in rings {
    if index == moved { continue }
    if not is_clear_pair(ring, other) { return false }
    if not ring.crosses(other) { continue }
    if not crossed.all(third => is_clear_trio(ring, other, third)) { return false }
    crossed.push(other)
  }

  label_spot(ring, crossed) is not none
    and crossed.all(other => label_spot(other, rings) is not none)
}

// `ring` crosses both of the others, which may cross each other too.
fn is_clear_trio(ring: Circle, a: Circle, b: Circle) -> Bool {
  avoids_crossings(a, ring, b)
    and avoids_crossings(b, ring, a)
    and (not a.crosses(b) or avoids_crossings(ring, a, b))
}
