// A judge of tangles that knows nothing of stacks or clasps. It sees only circles and crossings.
import math
import ./circle { Circle }
import ./pile { Crossing }

const prime = 2_147_483_647

// Returns the link determinant of some of the rings, from knot theory. No handling of the ropes can
// change it. It's 0 if the rings can be pulled into two groups, and 2^(n - 1) for a chain of n.
pub fn link_determinant(rings: [Circle], crossings: [Crossing], group: [Int]) -> Int {
  if group.size == 1 { return 1 }
  inside = crossings.filter(each_one => group.has(each_one.over) and group.has(each_one.under))
  if group.any(ring => not inside.any(crossing => crossing.under == ring)) { return 0 }

  // Each crossing starts a strand, and has a row: twice the strand on top, less the two below.
  var rows = List<List<Int>>()
  for starting, crossing in inside {
    var row = List.filled(inside.size, 0)
    row[strand_before(rings, inside, crossing.over, crossing)] += 2
    row[strand_before(rings, inside, crossing.under, crossing)] -= 1
    row[starting] -= 1
    rows.push(row[1..].map(entry => entry.floor_mod(prime)))
  }

  value = determinant(copy rows[1..])
  min(value, prime - value)
}

// Returns the last crossing that `ring` passed under on its way to `here`.
fn strand_before(rings: [Circle], crossings: [Crossing], ring: Int, here: Crossing) -> Int {
  crossings.find_min_by(earlier => {
    if earlier.under != ring { return 100.0 }
    if earlier == here { return 99.0 }
    (rings[ring].angle_of(here.at) - rings[ring].angle_of(earlier.at)).floor_mod(math.tau)
  }) else panic("there's a crossing")
}

// Up to its sign, and modulo the prime.
fn determinant(take rows: List<List<Int>>) -> Int {
  var product = 1
  for column in 0..rows.size {
    found = rows[column..].find_where(row => row[column] != 0) else return 0
    rows.swap(column, column + found)
    pivot = copy rows[column]
    product = product * pivot[column] % prime
    reciprocal = inverse(pivot[column])
    for edit row in rows[column + 1..] {
      factor = row[column] * reciprocal % prime
      for at in column..row.size { row[at] = (row[at] - factor * pivot[at]).floor_mod(prime) }
    }
  }

  product
}

fn inverse(value: Int) -> Int {
  if value == 1 { 1 } else { (prime - prime / value) * inverse(prime % value) % prime }
}
