import cli
import file_details
import io
import unix { FileInfo }
import ./links { Length }
import ./maker
import ./pages
import ./puzzle { Puzzle }
import ./request
import ./wording

// Makes a puzzle: which ring in a heap should be cut, to leave chains of these lengths?
// There can be at most 20 chains, and their lengths can add up to at most 400.
data Options {
  lengths: List<Text>,  // how many rings each freed chain has (default: 3 3 3)
  seed: Int?,           // the same seed gives the same puzzle (default: a random one)
  out: cli.File?,       // save the puzzle as SVG, instead of printing it
  key: cli.File?,       // save the answer key as SVG
}

Options is cli.Cli {
  lengths as "LENGTH", seed as "-s --seed N", out as "-o --out FILE", key as "-k --key FILE"
}

const usual_lengths: List<Length> = [3, 3, 3]

// A random seed is printed on the page, so it's short enough to type.
const random_seeds = 1_000_000

type SameFile {}
type OnlyTrying {}

fn save(made: Puzzle, footnote: Str, out: Path?, key: Path?) {
  // The answer mustn't take the puzzle's place. A printed puzzle may be going to a file too.
  printed: Path = "/dev/stdout"
  if key is some(path) {
    if io.is_same_file(out else printed, path) { fail SameFile {} }
    check_can_save(path)
  }

  io.save_or_print(out, add => add(pages.puzzle_page(made, footnote)))
  key_path = key else return

  // Two names for a new file only show themselves now that it exists.
  if out is some(path) and io.is_same_file(path, key_path) {
    io.remove(file_details.resolve_link(path))
    fail SameFile {}
  }

  io.save_or_print(key, add => add(pages.key_page(made, footnote)))
}

// Begins a save and drops it, so it fails as a real one would but changes nothing.
fn check_can_save(path: Path) {
  // A named pipe's reader would take that for the whole page, so one that would open is left alone.
  is_pipe = io.stat(path)?.kind == :pipe
  if is_pipe and FileInfo.check_access(path, :write) is not :failed(_) { return }

  io.save_or_print(path, _ => fail OnlyTrying {}) catch OnlyTrying(_) {}
}

fn main() -> u8 {
  options = cli.read<Options>("rings") catch e { return cli.report(e) }
  wanted = request.read_lengths(options.lengths) catch problem {
    return cli.report(cli.invalid("rings", problem.message))
  }

  lengths = if wanted.is_empty() { usual_lengths } else { wanted }
  seed = options.seed else Random.below(random_seeds)
  made = maker.make(lengths, seed) catch refusal { return io.report(1, "rings: {refusal.message}") }

  command = wording.command(made.lengths, seed)
  save(made, command, options.out?.path(), options.key?.path()) catch e {
    return match e {
      SameFile(_) => cli.report(cli.invalid("rings", "--key names the puzzle's own file"))
      io.Error(reason) => io.report(3, "rings: {reason}")
    }
  }

  0
}
