// A slow model of a reader who cuts a ring and just counts what's left.
import ./links { Links }

// `sizes` has the number of rings in each piece, smallest first.
pub data Count { sizes: List<Int>, has_loop: Bool, has_fork: Bool }

// Starts from loose rings, and joins them a link at a time. A link within one piece closes a loop.
pub fn count_after(links: Links, cut: Int) -> Count {
  rings = List.filled_by(links.ring_count(), ring => Int(ring)).filter(ring => ring != cut)
  var piece_of = List.filled_by(links.ring_count(), ring => Int(ring)), has_loop = false
  for ring in rings {
    for other in links.partners_of(ring).filter(other => other < ring and other != cut) {
      (kept, joined) = (piece_of[ring], piece_of[other])
      if kept == joined { has_loop = true }
      piece_of = piece_of.map(piece => if piece == joined { kept } else { piece })
    }
  }

  sizes = rings.map(piece => Int(rings.count(ring => piece_of[ring] == piece)))
  Count {
    sizes: sizes.filter(size => size > 0).sorted(),
    has_loop,
    has_fork: rings.any(ring => links.partners_of(ring).count(other => other != cut) > 2),
  }
}
