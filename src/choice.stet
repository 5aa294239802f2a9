// Chooses a book's puzzles, and puts them in order.
import ./book_plan { Line }
import ./links { Length }
import ./maker { Refusal }
import ./pages
import ./paper { Paper }
import ./puzzle { Puzzle }
import ./wording

const max_passed_over = 50

// A puzzle that fits on both papers, and so does its key. `line` is the plan's that asked for it.
pub type Entry {
  pub readonly made: Puzzle,
  pub readonly seed: Int,
  pub readonly false_overlaps: Int,
  line: Int,
  links: List<(Int, Int)>,  // by their letters
}

pub fn Entry.command(self) -> Text { wording.command(@made.lengths, @seed) }

// Why a seed is passed over.
pub type Pass = no_puzzle(Refusal) | repeat | too_large

pub type Cause = named(Pass) | passed_over(List<Pass>) | out_of_seeds

// A line of the plan that can't have its puzzles.
pub data Stuck { line: Int, cause: Cause }

fn Pass.message(self) -> Text {
  match self {
    :no_puzzle(refusal) => "no puzzle ({refusal.message})"
    :repeat => "a repeat of a puzzle that's already chosen"
    :too_large => "a heap too large for A4 or letter paper"
  }
}

pub fn Stuck.message(self) -> Text {
  why = match @cause {
    :named(pass) => "that seed gives {pass.message()}"
    :passed_over(passes) => {
      tally = passes.group_by(pass => pass.message()).map((gift, same) => "{same.size} gave {gift}")
      "passed over {passes.size} seeds in a row: {tally.join(", and ")}"
    }
    :out_of_seeds => "ran out of seeds, since {Int.max_value()} is the last"
  }

  "line {@line}: {why}"
}

// Every page is tried, so that neither the paper nor `--key` changes which puzzles a book has.
fn fits_on_paper(made: Puzzle, command: Str) -> Bool {
  Paper.all.all(stock => {
    pages.puzzle_on_paper(made, command, 1, stock) is not none
      and pages.key_on_paper(made, command, 1, stock) is not none
  })
}

type Chosen { entries: List<Entry> = [] }

fn Chosen.add(edit self, line: Line, seed: Int) {
  made = maker.make(line.lengths, seed) catch refusal { fail Pass.no_puzzle(refusal) }
  links = pages.lettered_links(made)
  if @entries.any(other => other.made.lengths == made.lengths and other.links == links) {
    fail Pass.repeat
  }

  if not fits_on_paper(made, wording.command(made.lengths, seed)) { fail Pass.too_large }
  false_overlaps = puzzle.decoy_count(made.pile)
  @entries.push(Entry { made, seed, false_overlaps, line: line.number, links })
}

// Adds the first puzzle that will do, from the seed `next` on, and leaves `next` just after it.
// `next` is none once the last seed has been tried.
fn Chosen.draw(edit self, line: Line, edit next: Int?) {
  var passes = List<Pass>()
  while passes.size < max_passed_over {
    seed = next else fail Stuck { line: line.number, cause: :out_of_seeds }
    next = seed.checked_add(1)
    @add(line, seed) catch pass {
      passes.push(pass)
      continue
    }

    return
  }

  fail Stuck { line: line.number, cause: :passed_over(passes) }
}

pub fn choose(plan: [Line], book_seed: Int) -> List<Entry> {
  var chosen = Chosen {}
  for line in plan {
    :named(seed) = line.source else continue
    chosen.add(line, seed) catch pass { fail Stuck { line: line.number, cause: :named(pass) } }
  }

  var next_seeds = Map<List<Length>, Int?>()
  for line in plan {
    :drawn(count) = line.source else continue
    edit next = next_seeds.get_or_insert(line.lengths, book_seed)
    for _ in 0..count { chosen.draw(line, edit next) }
  }

  chosen.entries.sorted_by(entry => (entry.line, entry.false_overlaps, entry.seed))
}
