// Chooses the puzzle for a run that makes just one. A book's are chosen in choice.stet.
import ./links { Length }
import ./maker
import ./outlines
import ./puzzle { Puzzle }

// Returns the puzzle of the seed that's named, or else of a random one, and that seed.
pub fn choose(lengths: [Length], named: Int?) -> (Puzzle, Int) {
  proved require 1 <= lengths.size <= 20 and lengths.sum() <= 400
  claim if succeeds {
    maker.make(lengths, result.1) returns alone and identical(alone, result.0)
  }

  claim if succeeds {
    if named is some(seed) {
      result.1 == seed
    } else {
      outlines.has_second_suspect_if_checked(result.0)
    }
  }

  loop {
    seed = named else maker.random_seed()
    made = maker.make(lengths, seed)
    if named is not none or not outlines.is_known_giveaway(made) { return (made, seed) }
  }
}
