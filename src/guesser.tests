// A slow model of a reader who sees a puzzle's outlines, but none of its overs and unders.
import ./circle { Circle }
import ./links { Length }

// Returns the rings that could be the answer.
pub fn suspects(rings: [Circle], lengths: [Length]) -> List<Int> {
  List.filled_by(rings.size, ring => Int(ring)).filter(ring => can_go_on(rings, [ring], 0, lengths))
}

// Tries every order of the rings. `order` has the suspect, and then the rows, end to end. The last
// row has `laid` rings so far, and `lengths` begins with its length.
fn can_go_on(rings: [Circle], order: List<Int>, laid: Int, lengths: [Length]) -> Bool {
  length = lengths.first() else return order.size == rings.size
  if laid == length {
    return order.last_items(laid).any(ring => rings[ring].crosses(rings[order[0]]))
      and can_go_on(rings, order, 0, lengths[1..])
  }

  for next, ring in rings {
    if order.has(next) or (laid > 0 and not ring.crosses(rings[order[order.size - 1]])) { continue }
    if can_go_on(rings, order + [next], laid + 1, lengths) { return true }
  }

  false
}
