import cli
import file_details
import io
import system
import unix { FileInfo }
import ./book { Book }
import ./book_plan
import ./choice
import ./links { Length }
import ./maker
import ./outlines
import ./pages
import ./paper { Paper }
import ./puzzle { Puzzle }
import ./request
import ./wording

// Makes a puzzle: which ring in a heap should be cut, to leave chains of these lengths?
// There can be at most 20 chains, and their lengths can add up to at most 400.
// With --book PLAN --out FILE, it makes a book of up to 100 puzzles as HTML, and prints their list.
// A second volume should start above the highest drawn seed in the first one's list.
// In a book, a puzzle's lengths can add up to at most 30. A plan is a text file.
// To draw four puzzles, and then add one by its command, write it like this:
// 4: 3 3 3
// rings 2 3 5 --seed 7
data Options {
  lengths: List<Text>,  // how many rings each freed chain has (default: 3 3 3)
  seed: Int?,           // the same seed gives the same puzzle (default: a random one)
  out: cli.File?,       // save the puzzle as SVG, instead of printing it, or the book as HTML
  key: cli.File?,       // save the answer key as SVG, or the book's keys as HTML
  book: cli.File?,      // make the book that this plan describes
  paper: Paper?,        // what the book is printed on, A4 by default
}

Options is cli.Cli {
  lengths as "LENGTH",
  seed as "-s --seed N",
  out as "-o --out FILE",
  key as "-k --key FILE",
  book as "--book PLAN",
  paper as "--paper"
}

const usual_lengths: List<Length> = [3, 3, 3]

// A random seed is printed on the page, so it's short enough to type.
const random_seeds = 1_000_000

type SameFile {}
type OnlyTrying {}

// The puzzle has been written, and then its key failed.
type LostKey { reason: io.Error }

fn LostKey.message(self) -> LogLine { "{@reason}; the puzzle was written, but its key wasn't" }

fn save(out: Path?, key: Path?, puzzle_text: fn() -> Text, key_text: fn() -> Text) {
  // The answer mustn't take the puzzle's place. A printed puzzle may be going to a file too.
  printed: Path = "/dev/stdout"
  if key is some(path) {
    if io.is_same_file(out else printed, path) { fail SameFile {} }
    check_can_save(path)
  }

  io.save_or_print(out, add => add(puzzle_text()))
  key_path = key else return
  save_key(out, key_path, key_text()) catch io.Error(reason) { fail LostKey { reason } }
}

fn save_key(out: Path?, key: Path, text: Str) {
  // Two names for a new file only show themselves now that it exists.
  if out is some(path) and io.is_same_file(path, key) {
    io.remove(file_details.resolve_link(path))
    fail SameFile {}
  }

  // If the reader of standard output has gone, `save_or_print` ends the program without a word.
  if io.stat(key)?.kind is some(:pipe | :socket) and io.is_same_file("/dev/stdout", key) {
    io.write_stdout(text)
  } else {
    io.save_or_print(key, add => add(text))
  }
}

// Begins a save and drops it, so it fails as a real one would but changes nothing.
fn check_can_save(path: Path) {
  // A named pipe's reader would take that for the whole page, so one that would open is left alone.
  is_pipe = io.stat(path)?.kind == :pipe
  if is_pipe and FileInfo.check_access(path, :write) is not :failed(_) { return }

  io.save_or_print(path, _ => fail OnlyTrying {}) catch OnlyTrying(_) {}
}

fn refuse(message: LogLine) -> u8 { cli.report(cli.invalid("rings", message)) }

// Returns the puzzle of the seed that's named, or else of a random one, and that seed.
fn choose_one(lengths: [Length], named: Int?) -> (Puzzle, Int) {
  proved require 1 <= lengths.size <= 20 and lengths.sum() <= 400
  claim if succeeds {
    maker.make(lengths, result.1) returns alone and identical(alone, result.0)
  }

  claim if succeeds {
    if named is some(seed) { result.1 == seed } else { outlines.keeps_its_secret(result.0) }
  }

  loop {
    seed = named else Random.below(random_seeds)
    made = maker.make(lengths, seed)
    if named is not none or not outlines.is_giveaway(made) { return (made, seed) }
  }
}

fn make_one(words: [Text], named: Int?, out: Path?, key: Path?) -> u8 {
  wanted = request.read_lengths(words) catch problem { return refuse(problem.message) }
  lengths = if wanted.is_empty() { usual_lengths } else { wanted }
  (made, seed) = choose_one(lengths, named) catch refusal {
    return io.report(1, "rings: {refusal.message}")
  }

  command = wording.command(made.lengths, seed)
  save(
    out,
    key,
    () => pages.puzzle_page(made, command),
    () => pages.key_page(made, command),
  ) catch e {
    return match e {
      SameFile(_) => refuse("--key names the puzzle's own file")
      LostKey(lost) => io.report(3, "rings: {lost.message()}")
      io.Error(reason) => io.report(3, "rings: {reason}")
    }
  }

  0
}

// Says which two of a book's places are the same, if any are. They're compared before the plan is
// read, since reading from the list's own pipe would never end.
fn clash(plan: Path, out: Path, key: Path?) -> LogLine? {
  var places: List<(Str, Path)> = [("--book", plan), ("--out", out)]
  if key is some(path) { places.push(("--key", path)) }
  places.push(("the printed list", "/dev/stdout"))
  for at, (name, path) in places {
    for (earlier_name, earlier) in places[..at] {
      if io.is_same_file(earlier, path) {
        return "{system.unquoted_line("{earlier_name} and {name}")} lead to the same place"
      }
    }
  }

  none
}

fn make_book(plan: Path, seed: Int, stock: Paper, out: Path, key: Path?) -> u8 {
  // A plan that can't be looked at would otherwise pass for a file that can't be saved.
  _ = io.stat(plan) catch e { return io.report(2, "rings: {e}") }
  same = clash(plan, out, key) catch e { return io.report(3, "rings: {e}") }
  if same is some(message) { return refuse(message) }

  lines = book_plan.read(io.read(plan).utf8_lossy()) catch e {
    return match e {
      book_plan.BadPlan(bad) => io.report(2, "rings: {bad.message()}")
      io.Error(reason) => io.report(2, "rings: {reason}")
    }
  }

  entries = {
    chosen = choice.choose(lines, seed)
    choice.check_fit(chosen, stock, with_keys: key is not none)
    chosen
  } catch stuck {
    return io.report(1, "rings: {system.unquoted_line(stuck.message())}")
  }

  made = Book { seed, entries }
  {
    save(out, key, () => made.puzzles(stock), () => made.keys(stock))
    io.write_stdout(made.list())
  } catch e {
    return match e {
      SameFile(_) => refuse("--out and --key lead to the same place")
      LostKey(lost) => io.report(3, "rings: {lost.message()}")
      io.Error(reason) => io.report(3, "rings: {reason}")
    }
  }

  0
}

fn main() -> u8 {
  options = cli.read<Options>("rings") catch e { return cli.report(e) }
  (out, key) = (options.out?.path(), options.key?.path())
  plan = options.book?.path() else {
    if options.paper is not none { return refuse("--paper needs --book") }
    return make_one(options.lengths, options.seed, out, key)
  }

  if not options.lengths.is_empty() { return refuse("with --book, the lengths go in the plan") }
  book_path = out else return refuse("--book needs --out")
  seed = options.seed else Random.below(random_seeds)
  make_book(plan, seed, options.paper else :a4, book_path, key)
}
