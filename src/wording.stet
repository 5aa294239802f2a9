// The English on the pages.
import ./links { Fault, Length }

const small_numbers: List<Text> = [
  "one", "two", "three", "four", "five", "six", "seven", "eight", "nine",
]

fn spelled(number: Int) -> Text { small_numbers.get(number - 1) else "{number}" }

pub fn ordinal(number: Size) -> Text {
  match (number / 10 % 10, number % 10) {
    (1, _) => "{number}th"
    (_, 1) => "{number}st"
    (_, 2) => "{number}nd"
    (_, 3) => "{number}rd"
    else => "{number}th"
  }
}

// Describes what the cut has to leave, longest chains first.
pub fn pieces(lengths: [Length]) -> Text {
  require not lengths.is_empty()

  var parts = List<Text>()
  for run in lengths.sorted().reversed().chunks_by(length => length) {
    count = spelled(run.size)
    parts.push(match (run[0], run.size) {
      (1, 1) => "one loose ring"
      (1, _) => "{count} loose rings"
      (length, 1) => "one chain of {spelled(length)} rings"
      (length, _) => "{count} separate chains of {spelled(length)} rings each"
    })
  }

  last = parts.pop() else panic("there's a length")
  if parts.is_empty() { last } else { "{parts.join(", ")} and {last}" }
}

// Says why cutting the ring with this letter isn't the answer, though the rings add up.
pub fn near_miss(ring: Str, fault: Fault) -> Text {
  shape = match fault {
    :forked => "a fork"
    :looped => "a loop"
  }

  "Cutting {ring} leaves the right numbers of rings, but with {shape}."
}

// The command that makes a puzzle again.
pub fn command(lengths: [Length], seed: Int) -> Text {
  "rings {lengths.map(length => "{length}").join(" ")} --seed {seed}"
}

// Breaks text between words, into lines of at most `width` characters where it can.
pub fn wrap(text: Str, width: Int) -> List<Text> {
  var lines = List<Text>()
  for word in text.words() {
    if edit lines.last() is some(line) and line.size + 1 + word.size <= width {
      line.add(" {word}")
    } else {
      lines.push(word)
    }
  }

  lines
}

// Breaks text into as many lines as `wrap` does, but as short as they can be, which evens them out.
pub fn wrap_evenly(text: Str, width: Int) -> List<Text> {
  line_count = wrap(text, width).size
  var narrowest = width
  while narrowest > 1 and wrap(text, narrowest - 1).size == line_count { narrowest -= 1 }
  wrap(text, narrowest)
}
