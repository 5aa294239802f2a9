import cli
import io
import ./links { Length }
import ./maker
import ./pages

// Makes a puzzle: which ring in a heap should be cut, to leave chains of these lengths?
data Options {
  lengths: List<Length>,  // how many rings each freed chain has (default: 3 3 3)
  seed: Int?,             // the same seed gives the same puzzle (default: a random one)
  out: cli.File?,         // save the puzzle as SVG, instead of printing it
}

Options is cli.Cli {
  lengths as "LENGTH", seed as "-s --seed N", out as "-o --out FILE"
}

const usual_lengths: List<Length> = [3, 3, 3]

// A random seed is printed on the page, so it's short enough to type.
const random_seeds = 1_000_000

fn main() -> u8 {
  options = cli.read<Options>("rings") catch e { return cli.report(e) }
  lengths = if options.lengths.is_empty() { usual_lengths } else { options.lengths }
  seed = options.seed else Random.below(random_seeds)
  made = maker.make(lengths, seed) catch refusal { return io.report(1, "rings: {refusal.message}") }

  command = "rings {made.lengths.map(length => "{length}").join(" ")} --seed {seed}"
  io.save_or_print(options.out?.path(), add => add(pages.puzzle_page(made, command))) catch e {
    return io.report(3, "rings: {e}")
  }

  0
}
