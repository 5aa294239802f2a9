// Decides which rings will be linked, before any of them has a place.
import graph
import random { Rng }
import ./links { Length, Links }

// The ring that's meant to be cut. It's linked to every chain.
pub const holder = 0

// How often the holder takes a chain by an inner ring. That ring then has three links, and looks
// like an answer itself.
const fork_chance = 0.6

// With more chains than this, forks crowd the holder so that the layout jams. The holder's many
// links give it away by then, so it takes each chain by an end.
const max_chains_with_forks = 12

// Returns links for which cutting the holder is the only way to leave these chains, or none if this
// try has a second answer. The rings are numbered outward from the holder, so each of the others is
// linked to an earlier one.
pub fn propose(lengths: [Length], edit rng: Rng) -> Links? {
  claim if result is some(links) { links.only_answer(lengths) == holder }

  // With few chains, the holder can take one twice and still not stand out by its many links.
  looped = if lengths.size < 3 and rng.chance(0.5) { rng.below(lengths.size) } else { none }
  var pairs = List<(Int, Int)>(), ring_count = holder + 1
  for index, length in lengths {
    chain = ring_count
    for place in 1..length { pairs.push((chain + place - 1, chain + place)) }

    held = if lengths.size <= max_chains_with_forks { held_place(length, edit rng) } else { 0 }
    pairs.push((holder, chain + held))
    if looped == index {
      nearby = [-3, -2, -1, 1, 2, 3].map(step => held + step).filter(place => 0 <= place < length)
      if rng.choice(nearby) is some(again) { pairs.push((holder, chain + again)) }
    }

    ring_count += length
  }

  links = numbered_outward(ring_count, pairs)
  if links.only_answer(lengths) == holder { links } else { none }
}

fn held_place(length: Length, edit rng: Rng) -> Int {
  if length >= 3 and rng.chance(fork_chance) { rng.between(1, length - 2) } else { 0 }
}

fn numbered_outward(ring_count: Size, pairs: [(Int, Int)]) -> Links {
  links = Links(ring_count, pairs)
  var numbers = List.filled(ring_count, 0)
  for number, ring in graph.reachable([holder], ring => copy links.partners_of(ring)).keys() {
    numbers[ring] = number
  }

  Links(ring_count, pairs.map(((a, b)) => (numbers[a], numbers[b])))
}
