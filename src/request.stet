// The chains that may be asked for.
import ./links { Length }

const max_chains = 20
const max_total_length = 400

pub table Problem | message: LogLine {
  not_a_number    | "LENGTH has to be an integer"
  too_short       | "LENGTH must be at least 1"
  too_many_chains | "there can be at most 20 chains"
  too_many_rings  | "the lengths can add up to at most 400"
}

// Takes the lengths as they were typed, so that one too large for an Int is told its limit too.
pub fn read_lengths(words: [Text]) -> List<Length> {
  spec numbers = words.map(word => parsed_int(word) else 0)
  claim succeeds
    == (words.size <= 20 and numbers.all(number => number >= 1) and numbers.sum() <= 400)
  claim if succeeds { result.map(length => Int(length)) == numbers }
  claim (fails Problem.too_many_chains) == (words.size > 20)

  if words.size > max_chains { fail Problem.too_many_chains }

  var lengths = List<Length>(), room = max_total_length
  for word in words {
    number = word.parse_int() catch e {
      if e is :malformed { fail Problem.not_a_number }
      fail if word.starts_with("-") { Problem.too_short } else { Problem.too_many_rings }
    }

    length = Length.of(number) else fail Problem.too_short
    if length > room { fail Problem.too_many_rings }
    lengths.push(length)
    room -= length
  }

  lengths
}
