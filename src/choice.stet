// Chooses a book's puzzles, and puts them in order.
import ./book_plan { PlanLine }
import ./letters
import ./maker { Refusal }
import ./outlines
import ./pages { PageKind }
import ./paper { Paper }
import ./puzzle { Puzzle }
import ./wording

const max_passed_over = 50

// A puzzle for a book. `line` is the plan's line that asked for it.
pub type Entry {
  pub readonly made: Puzzle,
  pub readonly seed: Int,
  pub readonly false_overlaps: Int,
  line: PlanLine,
  links: Set<(Int, Int)>,  // by their letters
}
  claim @made.lengths.size >= 1 and @made.lengths.size <= 20 and @made.lengths.sum() <= 30
  claim maker.make(@made.lengths, @seed) returns alone and identical(alone, @made)
  claim @links == letters.lettered_links(@made)
  claim if @line.source is :named(named) { @seed == named }
  claim if @line.source is :drawn(_) { outlines.has_second_suspect_if_checked(@made) }

pub fn Entry.command(self) -> Text { wording.command(@made.lengths, @seed) }

// Why a seed is passed over.
pub type Pass = no_puzzle(Refusal) | repeat | giveaway | too_large

// A page of a chosen puzzle that's too large for the book's paper. `number` is the puzzle's place
// in the book, and `drawn_seed` is none if the plan names it.
pub data Misfit { kind: PageKind, number: Int, command: Text, stock: Paper, drawn_seed: Int? }

pub type Cause = named(Pass) | passed_over(List<Pass>) | out_of_seeds | misses_paper(Misfit)

// A line of the plan that can't have its puzzles.
pub data Stuck { line_number: Int, cause: Cause }

fn deciding_titles(joiner: Str) -> Text { paper.deciding.map(stock => stock.title).join(joiner) }

fn Pass.message(self) -> Text {
  match self {
    :no_puzzle(refusal) => "no puzzle ({refusal.message})"
    :repeat => "a repeat of a puzzle that's already chosen"
    :giveaway => "a puzzle that its outlines give away"
    :too_large => "a heap too large for {deciding_titles(" or ")} paper"
  }
}

fn Misfit.message(self) -> Text {
  page = match @kind {
    :puzzle => "puzzle {@number}"
    :key => "the key to puzzle {@number}"
  }

  advice = if @drawn_seed is some(seed) { "; try a book seed above {seed}" } else { "" }
  "{page} ({@command}) is too large for {@stock.title} paper, "
    + "though it fits {deciding_titles(" and ")}{advice}"
}

pub fn Stuck.message(self) -> Text {
  why = match @cause {
    :named(pass) => "that seed gives {pass.message()}"
    :passed_over(passes) => {
      tally = passes.group_by(pass => pass.message()).map((gift, same) => "{same.size} gave {gift}")
      "passed over {passes.size} seeds in a row: {tally.join(", and ")}"
    }
    :out_of_seeds => "ran out of seeds, since {Int.max_value()} is the last"
    :misses_paper(misfit) => misfit.message()
  }

  "line {@line_number}: {why}"
}

fn Entry.too_large_page(self, stock: Paper, with_key: Bool) -> PageKind? {
  pages.too_large_for(stock, @made, @command(), with_key)
}

// Both pages are tried on every deciding paper, so that neither `--paper` nor `--key` changes which
// puzzles a book has.
fn Entry.fits_deciding_papers(self) -> Bool {
  paper.deciding.all(stock => @too_large_page(stock, with_key: true) is none)
}

// Whether two puzzles have the same lengths, and the same links between the same letters.
spec fn is_repeat(a: Entry, b: Entry) -> Bool {
  a.made.lengths == b.made.lengths
    and every pair: (Int, Int) { a.links.has(pair) == b.links.has(pair) }
}

spec fn has_no_repeat(entries: [Entry]) -> Bool {
  every at, entry in entries {
    every earlier in 0..at { not is_repeat(entries[earlier], entry) }
  }
}

// A seed sets the answer's size and place, so only puzzles that the plan names may share one.
spec fn has_own_seeds(entries: [Entry]) -> Bool {
  every at, entry in entries {
    every earlier in 0..at {
      if entries[earlier].seed == entry.seed {
        entries[earlier].line.source is :named(_) and entry.line.source is :named(_)
      }
    }
  }
}

fn Entry.repeats(self, earlier: Entry) -> Bool {
  claim result == is_repeat(earlier, self)

  @made.lengths == earlier.made.lengths
    and @links.has_all(earlier.links)
    and earlier.links.has_all(@links)
}

type Chosen { entries: List<Entry> = [] }
  claim has_no_repeat(@entries)
  claim has_own_seeds(@entries)

fn Chosen.add(edit self, line: PlanLine, seed: Int) {
  proved require match line.source {
    :named(named) => seed == named and @entries.all(entry => entry.line.source is :named(_))
    :drawn(_) => @entries.all(entry => entry.seed != seed)
  }

  claim @entries.size == (old @entries).size + if succeeds { 1 } else { 0 }

  made = maker.make(line.lengths, seed) catch refusal { fail Pass.no_puzzle(refusal) }
  if line.source is :drawn(_) and outlines.is_known_giveaway(made) { fail Pass.giveaway }

  entry = Entry {
    made,
    seed,
    false_overlaps: puzzle.count_false_overlaps(made.pile),
    line,
    links: letters.lettered_links(made),
  }

  if @entries.any(earlier => entry.repeats(earlier)) { fail Pass.repeat }
  if not entry.fits_deciding_papers() { fail Pass.too_large }
  @entries.push(entry)
}

// Adds the first puzzle that will do, from the seed `next` on, and leaves `next` just after it.
// `next` is none once the last seed has been tried.
fn Chosen.draw(edit self, line: PlanLine, edit next: Int?) {
  proved require line.source is :drawn(_)
  claim if succeeds { @entries.size == (old @entries).size + 1 }

  var passes = List<Pass>()
  while passes.size < max_passed_over {
    seed = next else fail Stuck { line_number: line.number, cause: :out_of_seeds }
    next = seed.checked_add(1)

    // A named puzzle's seed is skipped, and doesn't count as passed over.
    if @entries.any(entry => entry.seed == seed) { continue }
    @add(line, seed) catch pass {
      passes.push(pass)
      continue
    }

    return
  }

  fail Stuck { line_number: line.number, cause: :passed_over(passes) }
}

pub fn choose(plan: [PlanLine], book_seed: Int) -> List<Entry> {
  claim if succeeds { has_no_repeat(result) }
  claim if succeeds { has_own_seeds(result) }

  claim if succeeds { result.size == plan.sum(line => line.puzzle_count()) }
  claim if succeeds {
    result.map(entry => (entry.line.number, entry.false_overlaps, entry.seed)).is_sorted()
  }

  var chosen = Chosen {}
  for at, line in plan {
    invariant chosen.entries.size == plan[..at].count(done => done.source is :named(_))

    :named(seed) = line.source else continue
    chosen.add(line, seed) catch pass {
      fail Stuck { line_number: line.number, cause: :named(pass) }
    }
  }

  var next: Int? = book_seed
  for at, line in plan {
    invariant chosen.entries.size
      == plan[..at].sum(done => done.puzzle_count())
        + plan[at..].count(rest => rest.source is :named(_))

    :drawn(count) = line.source else continue
    for _ in 0..count { chosen.draw(line, edit next) }
  }

  chosen.entries.sorted_by(entry => (entry.line.number, entry.false_overlaps, entry.seed))
}

// Fails at the first page that's wanted and doesn't fit on `stock`. No other puzzle can take its
// place, since a book is the same on every paper.
pub fn check_fit(entries: [Entry], stock: Paper, with_keys: Bool) {
  // These were tried as each puzzle was chosen.
  if stock.is_deciding { return }

  for index, entry in entries {
    kind = entry.too_large_page(stock, with_keys) else continue
    drawn_seed: Int? = if entry.line.source is :drawn(_) { entry.seed } else { none }
    misfit = Misfit { kind, number: index + 1, command: entry.command(), stock, drawn_seed }
    fail Stuck { line_number: entry.line.number, cause: :misses_paper(misfit) }
  }
}
