// Whole runs that make one puzzle, or print the help. Books are in book_runs.tests, and disks in
// saving.tests.
import server/scenarios { CommandResult, read_file, run_command, write_file }
import ./guesser
import ./machine { everything, with_tool }
import ./reader { between, read_page, read_rings }

test "a run with no arguments prints a puzzle, whose footnote makes it again" with scenarios {
  with_tool(() => {
    first = run_command("")
    expect first.exit_code == 0 and first.stderr == ""
    expect first.stdout.starts_with("<svg") and first.stdout.ends_with("</svg>\n")
    expect read_rings(first.stdout).count(ring => ring.letter is not none) == 10
    expect run_command(between(first.stdout, ">rings ", "<") else panic("no footnote")) == first
  })
}

test "--out saves what would have been printed" with scenarios {
  with_tool(() => {
    expect run_command("2 4 --seed -5 --out puzzle.svg") == CommandResult {}
    expect read_file("puzzle.svg") == run_command("4 2 -s -5").stdout
  })
}

test "each kind of failure has its own exit code, and prints no picture" with scenarios {
  with_tool(() => {
    expect run_command("3") == CommandResult {
      exit_code: 1,
      stderr: "rings: no heap has just one cut that leaves nothing but a chain of fewer than 4 rings\n",
    }

    for arguments in ["3 0", "3 -1", "three", "--seed x", "99999999999999999999"] {
      expect run_command(arguments) is CommandResult { exit_code: 2, stdout: "", .. }
    }

    expect run_command("-o missing/puzzle.svg") is CommandResult { exit_code: 3, stdout: "", .. }
  })
}

test "--key saves the answer, and leaves the puzzle as it was" with scenarios {
  with_tool(() => {
    expect run_command("-s 1 --key key.svg") == run_command("-s 1")
    expect (read_file("key.svg") else "").contains("<title>Cut Ring ")
    expect run_command("-s 1 -o puzzle.svg -k missing/key.svg").exit_code == 3
  })
}

test "both files are replaced, by the puzzle that was asked for and by its own key" with scenarios {
  with_tool(() => {
    write_file("puzzle.svg", "old".repeat(100_000))
    write_file("key.svg", "old".repeat(100_000))
    expect run_command("5 1 2 -s 7 -o puzzle.svg -k key.svg") == CommandResult {}

    made = maker.make([1, 2, 5], 7)
    expect read_file("puzzle.svg") == pages.puzzle_page(made, "rings 1 2 5 --seed 7")
    expect read_file("key.svg") == pages.key_page(made, "rings 1 2 5 --seed 7")
  })
}

test "without a seed, runs give different puzzles" with scenarios {
  with_tool(() => { expect run_command("") != run_command("") })
}

test "without a seed, a puzzle's outlines leave at least two suspects" with scenarios {
  set_time_limit(120s)
  cases: List<List<Length>> = [[1, 1, 1, 1], [1, 1, 2, 3], [2, 2, 2, 2]]
  lengths = each(cases)
  with_tool(() => {
    for _ in 0..20 {
      page = run_command(lengths.map(length => "{length}").join(" ")).stdout
      rings = read_page(page).groups[0].rings.map(ring => ring.circle)
      expect guesser.suspects(rings, lengths).size >= 2
      expect run_command(between(page, ">rings ", "<") else panic("no footnote")).stdout == page
    }
  })
}

test "a giveaway is still made if its seed is named" with scenarios {
  with_tool(() => {
    expect run_command("1 1 1 1 --seed 9").stdout
      == pages.puzzle_page(maker.make([1, 1, 1, 1], 9), "rings 1 1 1 1 --seed 9")
  })
}

test "a puzzle that's refused says why, prints no page and changes no file" with scenarios {
  (arguments, exit_code, message) =
    each(("3", 1, "fewer than 4"), ("3 3 --out both.svg --key ./both.svg", 2, "--key"))
  with_tool(() => {
    before = everything()
    ran = run_command("{arguments} --seed 1")
    expect ran.exit_code == exit_code and ran.stdout == "" and ran.stderr.contains(message)
    expect everything() == before
  })
}

test "a request past a limit is refused, with that limit" with scenarios {
  with_tool(() => {
    for (arguments, limit) in [
      ("1 ".repeat(21), "20"),
      ("200 201", "400"),
      ("3 3 3 123456", "400"),
      ("9223372036854775807 9223372036854775807", "400"),
      ("3 3 3 99999999999999999999", "400"),
      ("1 ".repeat(20) + "99999999999999999999", "20"),
      ("401 ".repeat(21), "20"),
    ] {
      refused = run_command("{arguments} --seed 0 --out puzzle.svg")
      expect refused.exit_code == 2 and refused.stdout == "" and read_file("puzzle.svg") is none
      expect ["20", "400"].filter(number => refused.stderr.contains(number)) == [limit]
    }

    help = run_command("--help").stdout
    expect help.contains("20") and help.contains("400")
  })
}

test "a request right at the limit on chains gets both pages" with scenarios {
  with_tool(() => {
    expect run_command("1 ".repeat(20) + "--seed 0 --out p.svg --key k.svg") == CommandResult {}
    expect read_rings(read_file("p.svg") else "").count(ring => ring.letter is not none) == 21
    expect (read_file("k.svg") else "").contains("No other cut leaves 20 loose rings.")
  })
}

test "--help names every paper" with scenarios {
  with_tool(() => {
    expect run_command("--help").stdout.contains("a4, letter, a5")
  })
}

test "--help says where a second volume starts" with scenarios {
  with_tool(() => {
    expect run_command("--help").stdout.contains("above the highest drawn seed")
  })
}

test "--help shows a plan that works" with scenarios {
  with_tool(() => {
    shown = between(run_command("--help").stdout, "like this:\n", "  LENGTH") else panic("no plan")
    expect book_plan.read(shown).map(line => line.source) == [:drawn(4), :named(7)]
  })
}
