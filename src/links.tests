import ./counter
import ./samples { chosen_pairs }

const line_of_four: List<(Int, Int)> = [(0, 1), (1, 2), (2, 3)]

test "a cut leaves chains, listed from end to end" {
  links = Links(6, [(0, 4), (4, 1), (4, 2), (2, 3), (3, 5)])
  expect links.chains_after(2) == [[0, 4, 1], [3, 5]]
  expect links.chains_after(4) == [[0], [1], [2, 3, 5]]
  expect links.only_answer([3, 2]) == 2
  expect links.only_answer([1, 3, 1]) == 4
}

test "a fork or a necklace isn't a chain" {
  expect Links(5, [(0, 1), (0, 2), (0, 3), (3, 4)]).chains_after(4) is none
  expect Links(4, [(0, 1), (1, 2), (2, 0), (2, 3)]).chains_after(3) is none
}

test "there's no answer if two cuts work, or if none does" {
  expect Links(4, line_of_four).only_answer([1, 2]) is none
  expect Links(4, line_of_four).only_answer([1, 1, 1]) is none
  expect Links(3, [(0, 1), (1, 2)]).only_answer([1, 1]) == 1
}

test "a heap is one piece until a ring that holds it together goes" {
  links = Links(4, line_of_four)
  expect links.is_one_piece() and links.is_one_piece(without: 0)
  expect not links.is_one_piece(without: 1)
  expect not Links(5, line_of_four).is_one_piece()
}

fn orders(rings: [Int]) -> List<List<Int>> {
  if rings.is_empty() { return [[]] }
  rings.flat_map(first => orders(rings.filter(ring => ring != first)).map(rest => [first] + rest))
}

// The slow model: rings form chains if they can be put in a row in which only neighbors are linked.
// Returns the chains' lengths, shortest first.
fn lengths_in_a_row(rows: [List<Int>], pairs: [(Int, Int)]) -> List<Length>? {
  row = try rows.first_where(order => pairs.all(((a, b)) => {
    (order.find(a), order.find(b)) is not (some(i), some(j)) or (i - j).abs() == 1
  }))

  var lengths: List<Length> = [1]
  for i in 1..row.size {
    if pairs.has((min(row[i - 1], row[i]), max(row[i - 1], row[i]))) {
      lengths[lengths.size - 1] += 1
    } else {
      lengths.push(1)
    }
  }

  lengths.sorted()
}

test "each cut of every heap of up to six rings matches the slow model" {
  set_time_limit(120s)
  for ring_count in 2..=6 {
    for cut in 0..ring_count {
      rows = orders(List.filled_by(ring_count, ring => Int(ring)).filter(ring => ring != cut))
      for choice in 0..1 << (ring_count * (ring_count - 1) / 2) {
        pairs = chosen_pairs(ring_count, choice)
        links = Links(ring_count, pairs)
        match lengths_in_a_row(rows, pairs) {
          some(lengths) => expect links.is_solved_by(cut, lengths)
          none => expect links.chains_after(cut) is none
        }
      }
    }
  }
}

test "a near miss has the right sizes, and a loop in any piece counts before a fork in another" {
  // Ring 0 holds a star of four rings and a necklace of three.
  star: List<(Int, Int)> = [(0, 1), (1, 2), (1, 3), (1, 4), (0, 5), (5, 6), (6, 7)]
  expect Links(8, star).near_miss(0, [3, 4]) == :forked
  expect Links(8, star + [(7, 5)]).near_miss(0, [4, 3]) == :looped
  expect Links(8, star).near_miss(0, [2, 5]) is none
  expect Links(8, star).near_miss(0, [7]) is none
  expect Links(4, line_of_four).near_miss(1, [1, 2]) is none
}

test "the near misses of every heap of up to six rings match a reader who counts" {
  set_time_limit(120s)
  for ring_count in 2..=6 {
    for choice in 0..1 << (ring_count * (ring_count - 1) / 2) {
      links = Links(ring_count, chosen_pairs(ring_count, choice))
      for cut in 0..ring_count {
        left = counter.count_after(links, cut)
        fault: Fault? = if left.has_loop { :looped } else if left.has_fork { :forked } else { none }
        expect links.near_miss(cut, left.sizes.map(size => Length(size))) == fault
        expect links.near_miss(cut, [ring_count - 1])
          == if left.sizes.size == 1 { fault } else { none }
      }
    }
  }
}
