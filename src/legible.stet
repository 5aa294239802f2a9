// What it takes for a reader to follow every rope. Lengths are in the picture's pixels.
import math { tau }
import ./circle { Circle, Point, Side }

pub const rope_width = 12.0

// The least room between two things that a reader has to tell apart, measured from the middle of a
// rope. It leaves a piece of rope in view between any two crossings.
pub const clearance = 32.0

// Ropes cross at 45 degrees or more.
const max_crossing_cosine = 0.707

// How many places around a ring are considered for its letter.
const label_places = 48

// Whether two rings either keep well apart, or cross steeply and leave no thin sliver between them.
pub fn is_clear_pair(a: Circle, b: Circle) -> Bool {
  apart = (a.center - b.center).length()
  reach = a.radius + b.radius
  apart >= reach + clearance
    or ((a.radius - b.radius).abs() + clearance <= apart <= reach - clearance
      and a.crossing_cosine(b) <= max_crossing_cosine)
}

// Whether a third rope keeps away from both crossings of `a` and `b`.
pub fn avoids_crossings(third: Circle, a: Circle, b: Circle) -> Bool {
  Side.all.all(side => third.distance_to(a.crossing_point(b, side)) >= clearance)
}

// Returns the place on a ring's rope that's farthest from the ropes that cross it, or none if even
// that is too crowded for its letter.
pub fn label_spot(ring: Circle, rings: [Circle]) -> Point? {
  neighbors = rings.filter(other => ring.crosses(other))
  var best: Point? = none, most_room = clearance
  for place in 0..label_places {
    spot = ring.point_at(tau * (F64(place) / F64(label_places) - 0.25))
    var room = F64.infinity()
    for other in neighbors { room = min(room, other.distance_to(spot)) }
    if room > most_room {
      best = spot
      most_room = room
    }
  }

  best
}

// Whether every crossing can be read, and every ring has room for its letter.
pub fn is_legible(rings: [Circle]) -> Bool {
  for a, ring in rings {
    if label_spot(ring, rings) is none { return false }
    for b in 0..a {
      if not is_clear_pair(ring, rings[b]) { return false }
      if not ring.crosses(rings[b]) { continue }
      for c, third in rings {
        if c != a and c != b and not avoids_crossings(third, ring, rings[b]) { return false }
      }
    }
  }

  true
}
