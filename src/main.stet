import cli
import io
import ./links { Length }
import ./maker
import ./pages
import ./puzzle { Puzzle }
import ./request

// Makes a puzzle: which ring in a heap should be cut, to leave chains of these lengths?
// There can be at most 20 chains, and their lengths can add up to at most 400.
data Options {
  lengths: List<Text>,  // how many rings each freed chain has (default: 3 3 3)
  seed: Int?,           // the same seed gives the same puzzle (default: a random one)
  out: cli.File?,       // save the puzzle as SVG, instead of printing it
  key: cli.File?,       // save the answer key as SVG
}

Options is cli.Cli {
  lengths as "LENGTH", seed as "-s --seed N", out as "-o --out FILE", key as "-k --key FILE"
}

const usual_lengths: List<Length> = [3, 3, 3]

// A random seed is printed on the page, so it's short enough to type.
const random_seeds = 1_000_000

type SameFile {}

fn save(made: Puzzle, footnote: Str, out: Path?, key: Path?) {
  refuse_same_file(out, key)
  io.save_or_print(out, add => add(pages.puzzle_page(made, footnote)))
  if key is none { return }

  // Two names for a new file only show themselves now that it exists.
  refuse_same_file(out, key)
  io.save_or_print(key, add => add(pages.key_page(made, footnote)))
}

// Otherwise the answer would take the puzzle's place. A printed puzzle may be going to a file too.
fn refuse_same_file(out: Path?, key: Path?) {
  printed: Path = "/dev/stdout"
  if key is some(path) and io.is_same_file(out else printed, path) { fail SameFile {} }
}

fn main() -> u8 {
  options = cli.read<Options>("rings") catch e { return cli.report(e) }
  wanted = request.read_lengths(options.lengths) catch problem {
    return cli.report(cli.invalid("rings", problem.message))
  }

  lengths = if wanted.is_empty() { usual_lengths } else { wanted }
  seed = options.seed else Random.below(random_seeds)
  made = maker.make(lengths, seed) catch refusal { return io.report(1, "rings: {refusal.message}") }

  command = "rings {made.lengths.map(length => "{length}").join(" ")} --seed {seed}"
  save(made, command, options.out?.path(), options.key?.path()) catch e {
    return match e {
      SameFile(_) => cli.report(cli.invalid("rings", "--key names the puzzle's own file"))
      io.Error(reason) => io.report(3, "rings: {reason}")
    }
  }

  0
}
