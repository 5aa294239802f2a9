// A heap that has passed every rule. The search proposes heaps, and this module decides.
import ./legible { cross_cleanly, keep_apart, passes_clear_of }
import ./links { Chain, Length, Links, have_lengths }
import ./pile { Pile, lifts_in_order }

pub type Puzzle {
  pub readonly pile: Pile,
  pub readonly lengths: List<Length>,
  pub readonly answer: Int,
  pub readonly chains: List<Chain>,  // in the order that they lift off
}
  claim @pile.links().only_answer(@lengths) == @answer
  claim @pile.links().is_one_piece()
  claim @pile.links().chains_after(@answer) is some(freed) and is_permutation(@chains, freed)
  claim lifts_in_order(@pile.crossings(), @chains)
  claim @pile.is_untangled()
  claim legible.is_legible(@pile.rings)
  claim count_false_overlaps(@pile) > 0
  claim looks_whole_without(@pile, @answer)

pub type Flaw = illegible | already_apart | no_single_answer | tangled | woven | too_few_overlaps

// Returns how many pairs of rings overlap without being linked.
pub fn count_false_overlaps(pile: Pile) -> Size {
  claim (result > 0) == any (upper, lower) in pile.overlaps() { not pile.passes_over(lower, upper) }

  links = pile.links()
  prove every (upper, lower) in pile.overlaps() {
    pile.overlap(upper, lower) and links.are_linked(upper, lower) == pile.passes_over(lower, upper)
  }

  pile.overlaps().count(((upper, lower)) => not links.partners_of(upper).has(lower))
}

// Whether the other rings all hang together, going by their overlaps. The outlines may still give
// the answer away, which outlines.stet looks for.
fn looks_whole_without(pile: Pile, ring: Int) -> Bool {
  Links(pile.rings.size, pile.overlaps()).is_one_piece(without: ring)
}

pub fn Puzzle.new(take pile: Pile, lengths: [Length]) -> Puzzle {
  claim if succeeds { result.lengths == lengths }

  if not legible.is_legible(pile.rings) { fail Flaw.illegible }

  links = pile.links()
  if not links.is_one_piece() { fail Flaw.already_apart }
  answer = links.only_answer(lengths) else fail Flaw.no_single_answer
  if not pile.is_untangled() { fail Flaw.tangled }

  freed = links.chains_after(answer) else panic("the answer leaves chains")
  chains = freed.sorted_by(chain => chain.min() else panic("a chain has a ring"))
  if not lifts_in_order(pile.crossings(), chains) { fail Flaw.woven }
  if count_false_overlaps(pile) == 0 or not looks_whole_without(pile, answer) {
    fail Flaw.too_few_overlaps
  }

  Puzzle { pile, lengths, answer, chains }
}

// What the checks add up to for a reader. These are worded without the checks themselves, and are
// about the crossings that get drawn.

pub proof fn the_answer_leaves_the_chains(made: Puzzle) {
  claim 0 <= made.answer < made.pile.rings.size
  claim made.pile.links().leaves(made.answer, made.chains)
  claim have_lengths(made.chains, made.lengths)

  linked = made.pile.links()
  if linked.chains_after(made.answer) is some(freed) {
    links.chains_may_be_reordered(linked, made.answer, made.chains, freed)
    links.no_other_chains_have_these_lengths(linked, made.answer, made.chains, made.lengths)
  }
}

pub proof fn no_other_cut_does(made: Puzzle, cut: Int, chains: List<Chain>) {
  require 0 <= cut < made.pile.rings.size, cut != made.answer
  claim not (made.pile.links().leaves(cut, chains) and have_lengths(chains, made.lengths))
}

pub proof fn the_near_misses_are_the_other_cuts_that_add_up(made: Puzzle, cut: Int) {
  require 0 <= cut < made.pile.rings.size
  claim if made.pile.links().near_miss(cut, made.lengths) returns fault {
    (fault is not none)
      == (cut != made.answer and made.pile.links().has_right_numbers(cut, made.lengths))
  }
}

pub proof fn no_chain_lies_on_an_earlier_one(
  made: Puzzle,
  turn: Int,
  later: Int,
  ring: Int,
  other: Int,
) {
  require 0 <= turn < later < made.chains.size
  require made.chains[turn].has(ring), made.chains[later].has(other)
  claim if made.pile.crossings() returns _ { not made.pile.passes_over(other, ring) }
}

pub proof fn no_ropes_graze(made: Puzzle) {
  claim every lower, ring in made.pile.rings {
    every upper in made.pile.rings[..lower] {
      keep_apart(upper, ring) or cross_cleanly(upper, ring)
    }
  }
}

pub proof fn no_three_ropes_meet(made: Puzzle) {
  claim every crossing in made.pile.crossings() {
    every third, ring in made.pile.rings {
      third == crossing.over or third == crossing.under or passes_clear_of(ring, crossing.at)
    }
  } by {
    // Naming the pair keeps the search short.
    (upper, lower) = (min(crossing.over, crossing.under), max(crossing.over, crossing.under))
    prove made.pile.overlap(upper, lower)
    prove legible.is_readable_pair(made.pile.rings, upper, lower)
  }
}

pub proof fn every_letter_has_room(made: Puzzle) {
  claim every ring in made.pile.rings {
    legible.label_spot(ring, made.pile.rings) is some(spot)
      and every other in made.pile.rings { not ring.crosses(other) or passes_clear_of(other, spot) }
  }
}

// Where a ring dives under a lower one, it goes through none of the rings between them.
pub proof fn no_link_catches_a_third_ring(made: Puzzle) {
  claim every crossing in made.pile.crossings() {
    every between in crossing.under + 1..crossing.over {
      not made.pile.rings[between].encloses(crossing.at)
    }
  }
}

pub proof fn nothing_is_loose_before_the_cut(made: Puzzle, group: List<Int>) {
  claim not made.pile.links().comes_away(group, none)
}

pub proof fn some_rings_only_lie_together(made: Puzzle) {
  claim any lower in 0..made.pile.rings.size {
    any upper in 0..lower {
      made.pile.overlap(upper, lower) and not made.pile.passes_over(lower, upper)
    }
  }
}

// However the other rings are divided in two, the outlines of the two groups cross.
pub proof fn it_looks_whole_without_the_answer(
  made: Puzzle,
  group: List<Int>,
  inside: Int,
  outside: Int,
) {
  require 0 <= inside < made.pile.rings.size, 0 <= outside < made.pile.rings.size
  require group.has(inside),
    not group.has(outside),
    not group.has(made.answer),
    outside != made.answer
  claim any ring in group {
    any other in 0..made.pile.rings.size {
      other != made.answer
        and not group.has(other)
        and (made.pile.overlap(ring, other) or made.pile.overlap(other, ring))
    }
  }
}
