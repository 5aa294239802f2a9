// What a reader can tell from a puzzle's outlines, without reading an over or an under. A suspect
// is a ring that could be the answer for all that they show, and a giveaway has just one.
import ./links { Length, Links }
import ./puzzle { Puzzle }

const max_chains = 4
const max_length = 6

// Rings that each overlap the next, so that they might be a chain.
type Row = List<Int>

// A set of rings, with a bit for each. A heap that's checked has at most 25.
type Group = Int

// Whether these rows have the requested lengths, and every ring but `suspect` once, and some ring
// of each overlaps it.
fn is_split(made: Puzzle, suspect: Int, rows: [Row]) -> Bool {
  rings = made.pile.rings
  used = rows.flat_map(row => row) + [suspect]
  used.sorted() == List.filled_by(rings.size, ring => Int(ring))
    and rows.map(row => Int(row.size)).sorted() == made.lengths.map(length => Int(length)).sorted()
    and rows.all(row => {
      row.any(ring => rings[ring].crosses(rings[suspect]))
        and every at in 1..row.size { rings[row[at - 1]].crosses(rings[row[at]]) }
    })
}

spec fn is_suspect(made: Puzzle, ring: Int) -> Bool {
  any rows: List<Row> { is_split(made, ring, rows) }
}

// Whether a puzzle has a second suspect, or is too large to be checked. The limits are repeated as
// numbers, so that lowering one above is noticed.
pub spec fn has_second_suspect_if_checked(made: Puzzle) -> Bool {
  made.lengths.size > 4 or made.lengths.any(length => length > 6) or any first: Int, second: Int {
    first != second and is_suspect(made, first) and is_suspect(made, second)
  }
}

// Whether a puzzle is small enough to be checked, and has just one suspect. The search only
// proposes rows, and `is_split` decides.
pub fn is_known_giveaway(made: Puzzle) -> Bool {
  claim result or has_second_suspect_if_checked(made)

  if made.lengths.size > max_chains or made.lengths.any(length => length > max_length) {
    return false
  }

  overlaps = Links(made.pile.rings.size, made.pile.overlaps())
  rows = all_rows(overlaps, made.lengths)
  var first: Int? = none
  for ring in 0..overlaps.ring_count() {
    invariant if first is some(earlier) { earlier < ring and is_suspect(made, earlier) }

    split = split_around(ring, overlaps, made.lengths, rows) else continue
    if not is_split(made, ring, split) { panic("the search finds only true splits") }
    if first is not none { return false }
    first = ring
  }

  true
}

fn group_of(rings: [Int]) -> Group { rings.sum(ring => 1 << ring) }

// Returns a row for each group that can make one of these lengths.
fn all_rows(overlaps: Links, lengths: [Length]) -> Map<Group, Row> {
  var found = Map<Group, Row>()
  var rows: List<Row> = List.filled_by(overlaps.ring_count(), ring => [Int(ring)])
  for length in lengths.sorted() {
    while rows.first() is some(row) and row.size < length {
      rows = rows.flat_map(shorter => {
        overlaps.partners_of(shorter[shorter.size - 1])
          .filter(next => not shorter.has(next))
          .map(next => shorter + [next])
      })
    }

    for row in rows { found[group_of(row)] = row }
  }

  found
}

// Returns the rows that make `ring` a suspect, if there are any.
fn split_around(
  ring: Int,
  overlaps: Links,
  lengths: [Length],
  rows: Map<Group, Row>,
) -> List<Row>? {
  (itself, neighbors) = (group_of([ring]), group_of(overlaps.partners_of(ring)))
  held = rows.keys().filter(group => (group & itself) == 0 and (group & neighbors) != 0)
  others = List.filled_by(overlaps.ring_count(), other => Int(other)).filter(other => other != ring)
  (try share_out(others, lengths, held)).map(group => copy rows[group])
}

// Chooses a group of each length, so that every ring is in just one. The groups have no other
// rings.
fn share_out(rings: [Int], lengths: [Length], groups: [Group]) -> List<Group>? {
  // Starting with the ring that's hardest to place finds a dead end soonest.
  hardest = rings.min_by(ring => groups.count(group => has(group, ring))) else return []
  for group in groups.filter(group => has(group, hardest)) {
    var lengths_left = copy lengths
    lengths_left.remove(lengths.find(Length(group.count_ones())) else continue)
    rest = share_out(
      rings.filter(ring => not has(group, ring)),
      lengths_left,
      groups.filter(other => (other & group) == 0),
    ) else continue

    return rest + [group]
  }

  none
}

fn has(group: Group, ring: Int) -> Bool { (group >> ring) % 2 == 1 }
