// Reads the text file that says which puzzles a book has.
import ./links { Length }
import ./request

const max_puzzles = 100
const max_total_length = 30

// Puzzles to draw from the book's seeds, or the one that a seed names.
pub type Source = drawn(count: Int) | named(seed: Int)

// `number` counts every line of the file from 1, and `lengths` are in ascending order.
pub type PlanLine {
  pub readonly number: Int,
  pub readonly lengths: List<Length>,
  pub readonly source: Source,
}
  claim 1 <= @lengths.size <= 20 and @lengths.sum() <= 30 and @lengths.is_sorted()
  claim if @source is :drawn(count) { count >= 1 }

pub fn PlanLine.puzzle_count(self) -> Int {
  match @source {
    :drawn(count) => count
    :named(_) => 1
  }
}

pub type Problem =
  | malformed
  | count_too_small
  | bad_seed
  | bad_lengths(request.Problem)
  | too_many_rings
  | too_many_puzzles

pub fn Problem.message(self) -> LogLine {
  match self {
    :malformed => "expected a line like `4: 3 3 3` or `rings 3 3 3 --seed 7`"
    :count_too_small => "the count must be at least 1"
    :bad_seed => "the seed has to be a 64-bit integer"
    :bad_lengths(problem) => problem.message
    :too_many_rings => "in a book, a puzzle's lengths can add up to at most 30"
    :too_many_puzzles => "a book can have at most 100 puzzles"
  }
}

pub type BadPlan = empty | at_line(number: Int, problem: Problem)

pub fn BadPlan.message(self) -> LogLine {
  match self {
    :empty => "the plan is empty, and a book needs 1 to 100 puzzles"
    :at_line(number, problem) => "line {number}: {problem.message()}"
  }
}

pub fn read(text: Str) -> List<PlanLine> {
  claim if succeeds { 1 <= result.sum(line => line.puzzle_count()) <= 100 }

  var lines = List<PlanLine>(), room = max_puzzles
  for index, written in text.lines() {
    if written.is_blank() or written.trim().starts_with("#") { continue }

    number = index + 1
    line = read_line(written, number) catch problem { fail BadPlan.at_line(number, problem) }
    if line.puzzle_count() > room { fail BadPlan.at_line(number, :too_many_puzzles) }
    room -= line.puzzle_count()
    lines.push(line)
  }

  if lines.is_empty() { fail BadPlan.empty }
  lines
}

fn read_line(text: Str, number: Int) -> PlanLine {
  if text.cut(':') is (count, some(lengths)) {
    source = Source.drawn(read_count(count.trim()))
    return PlanLine { number, lengths: read_lengths(lengths.words().list()), source }
  }

  words = text.words().list()
  ["rings", .., "--seed", seed] = words else fail Problem.malformed
  source = Source.named(seed.to_int() else fail Problem.bad_seed)
  PlanLine { number, lengths: read_lengths(words[1..words.size - 2]), source }
}

fn read_count(word: Str) -> Int {
  count = word.parse_int() catch e {
    if e is :malformed { fail Problem.malformed }
    fail if word.starts_with("-") { Problem.count_too_small } else { Problem.too_many_puzzles }
  }

  if count < 1 { fail Problem.count_too_small }
  count
}

fn read_lengths(words: [Str]) -> List<Length> {
  if words.is_empty() { fail Problem.malformed }

  // The command line's limit on rings is the wrong one to give here.
  lengths = request.read_lengths(words.map(word => Text(word))) catch problem {
    fail if problem is :too_many_rings { Problem.too_many_rings } else { :bad_lengths(problem) }
  }

  if lengths.sum() > max_total_length { fail Problem.too_many_rings }
  lengths.sorted()
}
