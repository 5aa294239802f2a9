// These tests run the real main on a simulated machine.
import file_details
import server/scenarios { CommandResult, main_host, read_file, run_command, write_file }
import ./reader { between, read_rings }

fn with_tool(scene: fn()) { scenarios.run(main, autostart: false, scene) }

test "with no arguments it prints a puzzle, whose footnote makes it again" with scenarios {
  with_tool(() => {
    first = run_command("")
    expect first.exit_code == 0 and first.stderr == ""
    expect first.stdout.starts_with("<svg") and first.stdout.ends_with("</svg>\n")
    expect read_rings(first.stdout).count(ring => ring.letter is not none) == 10
    expect run_command(between(first.stdout, ">rings ", "<") else panic("no footnote")) == first
  })
}

test "--out saves what would have been printed" with scenarios {
  with_tool(() => {
    expect run_command("2 4 --seed -5 --out puzzle.svg") == CommandResult {}
    expect read_file("puzzle.svg") == run_command("4 2 -s -5").stdout
  })
}

test "each kind of failure has its own exit code, and prints no picture" with scenarios {
  with_tool(() => {
    expect run_command("3") == CommandResult {
      exit_code: 1,
      stderr: "rings: no heap has just one cut that leaves nothing but a chain of fewer than 4 rings\n",
    }

    for arguments in ["3 0", "3 -1", "three", "--seed x", "99999999999999999999"] {
      expect run_command(arguments) is CommandResult { exit_code: 2, stdout: "", .. }
    }

    expect run_command("-o missing/puzzle.svg") is CommandResult { exit_code: 3, stdout: "", .. }
  })
}

test "--key saves the answer, and leaves the puzzle as it was" with scenarios {
  with_tool(() => {
    expect run_command("-s 1 --key key.svg") == run_command("-s 1")
    expect (read_file("key.svg") else "").contains("<title>Cut Ring ")
    expect run_command("-s 1 -o puzzle.svg -k missing/key.svg").exit_code == 3
  })
}

test "both files are replaced, by the puzzle that was asked for and by its own key" with scenarios {
  with_tool(() => {
    write_file("puzzle.svg", "old".repeat(100_000))
    write_file("key.svg", "old".repeat(100_000))
    expect run_command("5 1 2 -s 7 -o puzzle.svg -k key.svg") == CommandResult {}

    made = maker.make([1, 2, 5], 7)
    expect read_file("puzzle.svg") == pages.puzzle_page(made, "rings 1 2 5 --seed 7")
    expect read_file("key.svg") == pages.key_page(made, "rings 1 2 5 --seed 7")
  })
}

test "without a seed, runs give different puzzles" with scenarios {
  with_tool(() => { expect run_command("") != run_command("") })
}

test "the key never takes the puzzle's place" with scenarios {
  with_tool(() => {
    expect run_command("-s 1 -o both.svg -k ./both.svg").exit_code == 2
    expect read_file("both.svg") is none

    expect run_command("-s 1 -o both.svg").exit_code == 0
    expect run_command("-s 2 -o both.svg -k both.svg").exit_code == 2
    expect read_file("both.svg") == run_command("-s 1").stdout
  })
}

test "a request past a limit is refused, with that limit" with scenarios {
  with_tool(() => {
    for (arguments, limit) in [
      ("1 ".repeat(21), "20"),
      ("200 201", "400"),
      ("3 3 3 123456", "400"),
      ("9223372036854775807 9223372036854775807", "400"),
      ("3 3 3 99999999999999999999", "400"),
      ("1 ".repeat(20) + "99999999999999999999", "20"),
      ("401 ".repeat(21), "20"),
    ] {
      refused = run_command("{arguments} --seed 0 --out puzzle.svg")
      expect refused.exit_code == 2 and refused.stdout == "" and read_file("puzzle.svg") is none
      expect ["20", "400"].filter(number => refused.stderr.contains(number)) == [limit]
    }

    help = run_command("--help").stdout
    expect help.contains("20") and help.contains("400")
  })
}

test "a request right at the limit on chains gets both pages" with scenarios {
  with_tool(() => {
    expect run_command("1 ".repeat(20) + "--seed 0 --out p.svg --key k.svg") == CommandResult {}
    expect read_rings(read_file("p.svg") else "").count(ring => ring.letter is not none) == 21
    expect (read_file("k.svg") else "").contains("No other cut leaves 20 loose rings.")
  })
}

test "a key that can't be saved leaves yesterday's puzzle, and prints no new one" with scenarios {
  with_tool(() => {
    write_file("p.svg", "yesterday's")
    write_file("keys/old.svg", "old\n")
    for key in ["nodir/k.svg", "keys"] {
      for out in ["-o p.svg", ""] {
        failed = run_command("3 3 -s 2 {out} -k {key}")
        expect failed.exit_code == 3 and failed.stdout == "" and failed.stderr.contains(key)
        expect read_file("p.svg") == "yesterday's" and read_file("keys/old.svg") == "old\n"
      }
    }
  })
}

// Names for a page. `leads_to` is none if nothing is there and nothing can be made there.
table Place       | typed: Str        | leads_to: Str?   | is_writable: Bool {
  old_file        | "old.svg"         | "old.svg"        | true
  link_to_old     | "link_to_old"     | "old.svg"        | true
  old_in_folder   | "folder/old.svg"  | "folder/old.svg" | true
  new_file        | "new.svg"         | "new.svg"        | true
  new_by_dot      | "./new.svg"       | "new.svg"        | true
  new_in_capitals | "NEW.svg"         | "new.svg"        | true
  link_to_new     | "link_to_new"     | "new.svg"        | true
  link_to_link    | "link_to_link"    | "new.svg"        | true
  new_in_folder   | "folder/new.svg"  | "folder/new.svg" | true
  in_missing      | "missing/new.svg" | none             | false
  link_to_missing | "link_to_missing" | none             | false
  below_a_file    | "old.svg/new.svg" | none             | false
  folder          | "folder"          | "folder"         | false
  read_only       | "read_only.svg"   | "read_only.svg"  | false
  read_only_pipe  | "read_only_pipe"  | "read_only_pipe" | false
  old_in_locked   | "locked/old.svg"  | "locked/old.svg" | false
  new_in_locked   | "locked/new.svg"  | none             | false
}

fn make_places() {
  main_host().edit_disk(disk => { disk.ignores_case = true })
  for name in ["old.svg", "folder/old.svg", "read_only.svg", "locked/old.svg"] {
    write_file(name, "old")
  }

  file_details.make_symlink("old.svg", "link_to_old")
  file_details.make_symlink("new.svg", "link_to_new")
  file_details.make_symlink("link_to_new", "link_to_link")
  file_details.make_symlink("missing/new.svg", "link_to_missing")
  file_details.make_pipe("read_only_pipe", 0o444)
  file_details.chmod("read_only.svg", 0o444)
  file_details.chmod("locked", 0o555)
}

// Every name on the disk, with its kind or its contents.
fn everything() -> Map<Text, Text?> {
  Map.of(io.walk(".", _ => true), entry => {
    kind = entry.stat.kind
    (entry.name.lower_ascii(), if kind == :file { read_file(entry.name) } else { kind.name })
  })
}

test "wherever the pages go, both are saved or nothing changes" with scenarios {
  set_time_limit(120s)
  key = each(Place.all)
  out = Place.all.get(each(-1..Place.all.size))
  with_tool(() => {
    make_places()
    var expected = everything()
    option = if out is some(place) { "--out {place.typed}" } else { "" }
    ran = run_command("1 1 --seed 1 --key {key.typed} {option}")

    if key.leads_to is not none and key.leads_to == out?.leads_to {
      expect ran is CommandResult { exit_code: 2, stdout: "", .. }
    } else if not key.is_writable or out?.is_writable == false {
      expect ran is CommandResult { exit_code: 3, stdout: "", .. }
    } else {
      made = maker.make([1, 1], 1)
      page = pages.puzzle_page(made, "rings 1 1 --seed 1")
      expect ran == CommandResult { stdout: if out is none { page } else { "" } }
      if out?.leads_to is some(file) { expected[file] = page }
      if key.leads_to is some(file) { expected[file] = pages.key_page(made, "rings 1 1 --seed 1") }
    }

    expect everything() == expected
  })
}

test "a disk that fills up leaves each file whole, but may leave the new puzzle by the old key"
    with scenarios {
  with_tool(() => {
    page = run_command("-s 1").stdout
    has_room_for_one = each(false, true)
    write_file("puzzle.svg", "old")
    write_file("key.svg", "old")
    var expected = everything()
    if has_room_for_one { expected["puzzle.svg"] = page }

    room = if has_room_for_one { page.size * 3 / 2 } else { page.size / 2 }
    main_host().edit_disk(disk => { disk.free_bytes = room })
    expect run_command("-s 1 -o puzzle.svg -k key.svg").exit_code == 3
    expect everything() == expected
  })
}
