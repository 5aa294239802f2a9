// Which ring has which letter, and where it goes. tag.stet draws them.
import ./circle { Circle, Point }
import ./legible
import ./puzzle { Puzzle }

// Returns A to Z, and then AA, AB and so on.
pub fn letter(index: Size) -> Text {
  last = "{Char(u8(Int('A') + index % 26))}"
  if index < 26 { last } else { letter(index / 26 - 1) + last }
}

// Returns the place of each ring's letter. The rings have to be legible.
pub fn spots_of(rings: [Circle]) -> List<Point> {
  rings.map(ring => legible.label_spot(ring, rings) else panic("the pile is legible"))
}

// Returns the rings in the order of their letters, which run from left to right. They're drawn in
// that order too, so neither the picture nor its source tells how the heap was built.
pub fn reading_order(rings: [Circle]) -> List<Int> {
  spots = spots_of(rings)
  List.filled_by(rings.size, ring => Int(ring)).sorted_by(ring => (spots[ring].x, spots[ring].y))
}

pub fn answer_letter(made: Puzzle) -> Text {
  letter(reading_order(made.pile.rings).find(made.answer) else panic("the answer is a ring"))
}

// Returns each pair of linked rings by the places of their letters in the alphabet.
pub fn lettered_links(made: Puzzle) -> Set<(Int, Int)> {
  spec lettered = reading_order(made.pile.rings)
  claim every a: Int, b: Int {
    result.has((a, b))
      == (0 <= a < b < lettered.size and made.pile.links().are_linked(lettered[a], lettered[b]))
  }

  links = made.pile.links()
  order = reading_order(made.pile.rings)
  var pairs = Set<(Int, Int)>()
  for a, ring in order {
    invariant every x: Int, y: Int {
      pairs.has((x, y))
        == (0 <= x < y < order.size and links.are_linked(order[x], order[y]) and x < a)
    }

    for b in a + 1..order.size {
      invariant every x: Int, y: Int {
        pairs.has((x, y))
          == (0 <= x < y < order.size
            and links.are_linked(order[x], order[y])
            and (x < a or (x == a and y < b)))
      }

      if links.partners_of(ring).has(order[b]) { pairs.add((a, b)) }
    }
  }

  pairs
}
