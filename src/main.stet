// Reads the command line, runs the job that it asks for, and turns each failure into an exit code.
import cli
import io
import system
import ./book { Book }
import ./book_plan
import ./choice
import ./links { Length }
import ./maker
import ./pages
import ./paper { Paper }
import ./request
import ./saving
import ./single
import ./wording

// Makes a puzzle: which ring in a heap should be cut, to leave chains of these lengths?
// There can be at most 20 chains, and their lengths can add up to at most 400.
// With --book PLAN --out FILE, it makes a book of up to 100 puzzles as HTML, and prints their list.
// A second volume should start above the highest drawn seed in the first one's list.
// In a book, a puzzle's lengths can add up to at most 30. A plan is a text file.
// To draw four puzzles, and then add one by its command, write it like this:
// 4: 3 3 3
// rings 2 3 5 --seed 7
data Options {
  lengths: List<Text>,  // how many rings each freed chain has (default: 3 3 3)
  seed: Int?,           // the same seed gives the same puzzle (default: a random one)
  out: cli.File?,       // save the puzzle as SVG, instead of printing it, or the book as HTML
  key: cli.File?,       // save the answer key as SVG, or the book's keys as HTML
  book: cli.File?,      // make the book that this plan describes
  paper: Paper?,        // what the book is printed on, A4 by default
}

Options is cli.Cli {
  lengths as "LENGTH",
  seed as "-s --seed N",
  out as "-o --out FILE",
  key as "-k --key FILE",
  book as "--book PLAN",
  paper as "--paper"
}

const usual_lengths: List<Length> = [3, 3, 3]

// The exit codes. `cli.report` gives `bad_input` too, for a wrong command line.
const no_puzzle: u8 = 1
const bad_input: u8 = 2
const cant_write: u8 = 3

fn report(code: u8, reason: LogLine) -> u8 { io.report(code, "rings: {reason}") }

fn refuse(message: LogLine) -> u8 { cli.report(cli.invalid("rings", message)) }

// `same_place` is the message for two names that lead to one file.
fn report_unsaved(failure: saving.Failure, same_place: LogLine) -> u8 {
  match failure {
    :same_place => refuse(same_place)
    :unwritten(reason) => report(cant_write, "{reason}")
    :lost_key(reason) => report(cant_write, "{reason}; the puzzle was written, but its key wasn't")
  }
}

fn make_one(words: [Text], named: Int?, out: Path?, key: Path?) -> u8 {
  wanted = request.read_lengths(words) catch problem { return refuse(problem.message) }
  lengths = if wanted.is_empty() { usual_lengths } else { wanted }
  (made, seed) = single.choose(lengths, named) catch refusal {
    return report(no_puzzle, refusal.message)
  }

  command = wording.command(made.lengths, seed)
  saving.save(
    out,
    key,
    () => pages.puzzle_page(made, command),
    () => pages.key_page(made, command),
  ) catch failure {
    return report_unsaved(failure, "--key names the puzzle's own file")
  }

  0
}

fn make_book(plan: Path, seed: Int, stock: Paper, out: Path, key: Path?) -> u8 {
  // A plan that can't be looked at would otherwise pass for a file that can't be saved.
  _ = io.stat(plan) catch e { return report(bad_input, "{e}") }
  clash = saving.find_book_clash(plan, out, key) catch e { return report(cant_write, "{e}") }
  if clash is some((first, second)) {
    return refuse(system.unquoted_line("{first} and {second} lead to the same place"))
  }

  lines = book_plan.read(io.read(plan).utf8_lossy()) catch e {
    return match e {
      book_plan.BadPlan(bad) => report(bad_input, bad.message())
      io.Error(reason) => report(bad_input, "{reason}")
    }
  }

  entries = {
    chosen = choice.choose(lines, seed)
    choice.check_fit(chosen, stock, with_keys: key is not none)
    chosen
  } catch stuck {
    return report(no_puzzle, system.unquoted_line(stuck.message()))
  }

  made = Book { seed, entries }
  saving.save(out, key, () => made.puzzles(stock), () => made.keys(stock)) catch failure {
    return report_unsaved(failure, "--out and --key lead to the same place")
  }

  io.write_stdout(made.list()) catch e { return report(cant_write, "{e}") }
  0
}

fn main() -> u8 {
  options = cli.read<Options>("rings") catch e { return cli.report(e) }
  (out, key) = (options.out?.path(), options.key?.path())
  plan = options.book?.path() else {
    if options.paper is not none { return refuse("--paper needs --book") }
    return make_one(options.lengths, options.seed, out, key)
  }

  if not options.lengths.is_empty() { return refuse("with --book, the lengths go in the plan") }
  book_path = out else return refuse("--book needs --out")
  seed = options.seed else maker.random_seed()
  make_book(plan, seed, options.paper else :a4, book_path, key)
}
