// What it takes for a reader to follow every rope. Lengths are in the picture's pixels.
import math { tau }
import ./circle { Circle, Point, Side }

pub const rope_width = 12

// The least room between two things that a reader has to tell apart, measured from the middle of a
// rope. It leaves a piece of rope in view between any two crossings.
pub const clearance = 32.0

// Ropes cross at 45 degrees or more.
const max_crossing_cosine = 0.707

// How many places around a ring are considered for its letter.
const label_places = 48

// The rules for the claims. They repeat the limits as numbers, so that loosening one above is
// noticed.
pub spec fn keep_apart(a: Circle, b: Circle) -> Bool {
  (a.center - b.center).length() >= a.radius + b.radius + 32.0
}

pub spec fn cross_cleanly(a: Circle, b: Circle) -> Bool {
  apart = (a.center - b.center).length()
  apart >= (a.radius - b.radius).abs() + 32.0
    and apart <= a.radius + b.radius - 32.0
    and a.crossing_cosine(b) <= 0.707
}

pub spec fn passes_clear_of(rope: Circle, spot: Point) -> Bool { rope.distance_to(spot) >= 32.0 }

// Whether ring `a` and a later ring `b` can be told apart, and no third rope confuses them.
pub spec fn is_readable_pair(rings: [Circle], a: Int, b: Int) -> Bool {
  0 <= a < b < rings.size
    and (keep_apart(rings[a], rings[b]) or cross_cleanly(rings[a], rings[b]))
    and if rings[a].crosses(rings[b]) {
      every c, third in rings {
        every side: Side {
          c == a or c == b or passes_clear_of(third, rings[a].crossing_point(rings[b], side))
        }
      }
    }
}

// Whether two rings either keep well apart, or cross steeply and leave no thin sliver between them.
pub fn is_clear_pair(a: Circle, b: Circle) -> Bool {
  claim result == (keep_apart(a, b) or cross_cleanly(a, b))

  apart = (a.center - b.center).length()
  reach = a.radius + b.radius
  apart >= reach + clearance
    or ((a.radius - b.radius).abs() + clearance <= apart <= reach - clearance
      and a.crossing_cosine(b) <= max_crossing_cosine)
}

// Whether a third rope keeps away from both crossings of `a` and `b`.
pub fn avoids_crossings(third: Circle, a: Circle, b: Circle) -> Bool {
  claim result == every side: Side { passes_clear_of(third, a.crossing_point(b, side)) }

  Side.all.all(side => third.distance_to(a.crossing_point(b, side)) >= clearance)
}

// Returns the place on a ring's rope that's farthest from the ropes that cross it, or none if even
// that is too crowded for its letter.
pub fn label_spot(ring: Circle, rings: [Circle]) -> Point? {
  claim if result is some(spot) {
    every other in rings {
      if ring.crosses(other) { passes_clear_of(other, spot) }
    }
  }

  neighbors = rings.filter(other => ring.crosses(other))
  var best: Point? = none, most_room = clearance
  for place in 0..label_places {
    invariant most_room >= 32.0

    spot = ring.point_at(tau * (F64(place) / F64(label_places) - 0.25))
    room = room_at(spot, neighbors)
    if room > most_room {
      best = spot
      most_room = room
    }
  }

  best
}

// How far a spot is from the nearest of these ropes.
fn room_at(spot: Point, ropes: [Circle]) -> F64 {
  claim if result >= 32.0 {
    every rope in ropes { passes_clear_of(rope, spot) }
  }

  var room = F64.infinity()
  for rope in ropes { room = min(room, rope.distance_to(spot)) }

  room
}

// Whether every crossing can be read, and every ring has room for its letter.
pub fn is_legible(rings: [Circle]) -> Bool {
  claim result == every b, ring in rings {
    label_spot(ring, rings) is not none and every a in 0..b { is_readable_pair(rings, a, b) }
  }

  // The earlier ring goes first, as in a pile, so that even the rounding matches what's drawn.
  for b, ring in rings {
    if label_spot(ring, rings) is none { return false }
    for a in 0..b {
      invariant every done in 0..a { is_readable_pair(rings, done, b) }

      if not is_clear_pair(rings[a], ring) { return false }
      if not rings[a].crosses(ring) { continue }
      for c, third in rings {
        invariant every done in 0..c {
          every side: Side {
            done == a
              or done == b
              or passes_clear_of(rings[done], rings[a].crossing_point(ring, side))
          }
        }

        if c != a and c != b and not avoids_crossings(third, rings[a], ring) { return false }
      }
    }
  }

  true
}
