import cli
import io
import system
import ./book { Book }
import ./book_plan
import ./choice
import ./links { Length }
import ./maker
import ./outlines
import ./pages
import ./paper { Paper }
import ./puzzle { Puzzle }
import ./request
import ./saving
import ./wording

// Makes a puzzle: which ring in a heap should be cut, to leave chains of these lengths?
// There can be at most 20 chains, and their lengths can add up to at most 400.
// With --book PLAN --out FILE, it makes a book of up to 100 puzzles as HTML, and prints their list.
// A second volume should start above the highest drawn seed in the first one's list.
// In a book, a puzzle's lengths can add up to at most 30. A plan is a text file.
// To draw four puzzles, and then add one by its command, write it like this:
// 4: 3 3 3
// rings 2 3 5 --seed 7
data Options {
  lengths: List<Text>,  // how many rings each freed chain has (default: 3 3 3)
  seed: Int?,           // the same seed gives the same puzzle (default: a random one)
  out: cli.File?,       // save the puzzle as SVG, instead of printing it, or the book as HTML
  key: cli.File?,       // save the answer key as SVG, or the book's keys as HTML
  book: cli.File?,      // make the book that this plan describes
  paper: Paper?,        // what the book is printed on, A4 by default
}

Options is cli.Cli {
  lengths as "LENGTH",
  seed as "-s --seed N",
  out as "-o --out FILE",
  key as "-k --key FILE",
  book as "--book PLAN",
  paper as "--paper"
}

const usual_lengths: List<Length> = [3, 3, 3]

// A random seed is printed on the page, so it's short enough to type.
const random_seeds = 1_000_000

fn refuse(message: LogLine) -> u8 { cli.report(cli.invalid("rings", message)) }

// `same_place` is the message for two names that lead to one file.
fn report_unsaved(failure: saving.Failure, same_place: LogLine) -> u8 {
  match failure {
    :same_place => refuse(same_place)
    :unwritten(reason) => io.report(3, "rings: {reason}")
    :lost_key(reason) => io.report(3, "rings: {reason}; the puzzle was written, but its key wasn't")
  }
}

// Returns the puzzle of the seed that's named, or else of a random one, and that seed.
fn choose_one(lengths: [Length], named: Int?) -> (Puzzle, Int) {
  proved require 1 <= lengths.size <= 20 and lengths.sum() <= 400
  claim if succeeds {
    maker.make(lengths, result.1) returns alone and identical(alone, result.0)
  }

  claim if succeeds {
    if named is some(seed) { result.1 == seed } else { outlines.keeps_its_secret(result.0) }
  }

  loop {
    seed = named else Random.below(random_seeds)
    made = maker.make(lengths, seed)
    if named is not none or not outlines.is_giveaway(made) { return (made, seed) }
  }
}

fn make_one(words: [Text], named: Int?, out: Path?, key: Path?) -> u8 {
  wanted = request.read_lengths(words) catch problem { return refuse(problem.message) }
  lengths = if wanted.is_empty() { usual_lengths } else { wanted }
  (made, seed) = choose_one(lengths, named) catch refusal {
    return io.report(1, "rings: {refusal.message}")
  }

  command = wording.command(made.lengths, seed)
  saving.save(
    out,
    key,
    () => pages.puzzle_page(made, command),
    () => pages.key_page(made, command),
  ) catch failure {
    return report_unsaved(failure, "--key names the puzzle's own file")
  }

  0
}

fn make_book(plan: Path, seed: Int, stock: Paper, out: Path, key: Path?) -> u8 {
  // A plan that can't be looked at would otherwise pass for a file that can't be saved.
  _ = io.stat(plan) catch e { return io.report(2, "rings: {e}") }
  clash = saving.find_book_clash(plan, out, key) catch e { return io.report(3, "rings: {e}") }
  if clash is some((first, second)) {
    return refuse(system.unquoted_line("{first} and {second} lead to the same place"))
  }

  lines = book_plan.read(io.read(plan).utf8_lossy()) catch e {
    return match e {
      book_plan.BadPlan(bad) => io.report(2, "rings: {bad.message()}")
      io.Error(reason) => io.report(2, "rings: {reason}")
    }
  }

  entries = {
    chosen = choice.choose(lines, seed)
    choice.check_fit(chosen, stock, with_keys: key is not none)
    chosen
  } catch stuck {
    return io.report(1, "rings: {system.unquoted_line(stuck.message())}")
  }

  made = Book { seed, entries }
  saving.save(out, key, () => made.puzzles(stock), () => made.keys(stock)) catch failure {
    return report_unsaved(failure, "--out and --key lead to the same place")
  }

  io.write_stdout(made.list()) catch e { return io.report(3, "rings: {e}") }
  0
}

fn main() -> u8 {
  options = cli.read<Options>("rings") catch e { return cli.report(e) }
  (out, key) = (options.out?.path(), options.key?.path())
  plan = options.book?.path() else {
    if options.paper is not none { return refuse("--paper needs --book") }
    return make_one(options.lengths, options.seed, out, key)
  }

  if not options.lengths.is_empty() { return refuse("with --book, the lengths go in the plan") }
  book_path = out else return refuse("--book needs --out")
  seed = options.seed else Random.below(random_seeds)
  make_book(plan, seed, options.paper else :a4, book_path, key)
}
