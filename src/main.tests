// These tests run the real main on a simulated machine.
import server/scenarios { CommandResult, read_file, run_command, write_file }
import ./reader { between, read_rings }

fn with_tool(scene: fn()) { scenarios.run(main, autostart: false, scene) }

test "with no arguments it prints a puzzle, whose footnote makes it again" with scenarios {
  with_tool(() => {
    first = run_command("")
    expect first.exit_code == 0 and first.stderr == ""
    expect first.stdout.starts_with("<svg") and first.stdout.ends_with("</svg>\n")
    expect read_rings(first.stdout).count(ring => ring.letter is not none) == 10
    expect run_command(between(first.stdout, ">rings ", "<") else panic("no footnote")) == first
  })
}

test "--out saves what would have been printed" with scenarios {
  with_tool(() => {
    expect run_command("2 4 --seed -5 --out puzzle.svg") == CommandResult {}
    expect read_file("puzzle.svg") == run_command("4 2 -s -5").stdout
  })
}

test "each kind of failure has its own exit code, and prints no picture" with scenarios {
  with_tool(() => {
    expect run_command("3") == CommandResult {
      exit_code: 1,
      stderr: "rings: no heap has just one cut that leaves nothing but a chain of fewer than 4 rings\n",
    }

    for arguments in ["3 0", "3 -1", "three", "--seed x", "99999999999999999999"] {
      expect run_command(arguments) is CommandResult { exit_code: 2, stdout: "", .. }
    }

    expect run_command("-o missing/puzzle.svg") is CommandResult { exit_code: 3, stdout: "", .. }
  })
}

test "--key saves the answer, and leaves the puzzle as it was" with scenarios {
  with_tool(() => {
    expect run_command("-s 1 --key key.svg") == run_command("-s 1")
    expect (read_file("key.svg") else "").contains("<title>Cut Ring ")
    expect run_command("-s 1 -o puzzle.svg -k missing/key.svg").exit_code == 3
  })
}

test "both files are replaced, by the puzzle that was asked for and by its own key" with scenarios {
  with_tool(() => {
    write_file("puzzle.svg", "old".repeat(100_000))
    write_file("key.svg", "old".repeat(100_000))
    expect run_command("5 1 2 -s 7 -o puzzle.svg -k key.svg") == CommandResult {}

    made = maker.make([1, 2, 5], 7)
    expect read_file("puzzle.svg") == pages.puzzle_page(made, "rings 1 2 5 --seed 7")
    expect read_file("key.svg") == pages.key_page(made, "rings 1 2 5 --seed 7")
  })
}

test "without a seed, runs give different puzzles" with scenarios {
  with_tool(() => { expect run_command("") != run_command("") })
}

test "the key never takes the puzzle's place" with scenarios {
  with_tool(() => {
    expect run_command("-s 1 -o both.svg -k ./both.svg").exit_code == 2
    expect read_file("both.svg") is none

    expect run_command("-s 1 -o both.svg").exit_code == 0
    expect run_command("-s 2 -o both.svg -k both.svg").exit_code == 2
    expect read_file("both.svg") == run_command("-s 1").stdout
  })
}

test "a request past a limit is refused, with that limit" with scenarios {
  with_tool(() => {
    for (arguments, limit) in [
      ("1 ".repeat(21), "20"),
      ("200 201", "400"),
      ("3 3 3 123456", "400"),
      ("9223372036854775807 9223372036854775807", "400"),
      ("3 3 3 99999999999999999999", "400"),
      ("1 ".repeat(20) + "99999999999999999999", "20"),
      ("401 ".repeat(21), "20"),
    ] {
      refused = run_command("{arguments} --seed 0 --out puzzle.svg")
      expect refused.exit_code == 2 and refused.stdout == "" and read_file("puzzle.svg") is none
      expect ["20", "400"].filter(number => refused.stderr.contains(number)) == [limit]
    }

    help = run_command("--help").stdout
    expect help.contains("20") and help.contains("400")
  })
}

test "a key that can't be saved leaves yesterday's puzzle, and prints no new one" with scenarios {
  with_tool(() => {
    write_file("p.svg", "yesterday's")
    write_file("keys/old.svg", "old\n")
    for key in ["nodir/k.svg", "keys"] {
      for out in ["-o p.svg", ""] {
        failed = run_command("3 3 -s 2 {out} -k {key}")
        expect failed.exit_code == 3 and failed.stdout == "" and failed.stderr.contains(key)
        expect read_file("p.svg") == "yesterday's" and read_file("keys/old.svg") == "old\n"
      }
    }
  })
}
