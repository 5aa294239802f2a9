// These tests run the real main on a simulated machine.
import file_details
import server/scenarios { CommandResult, main_host, read_file, run_command, write_file }
import ./guesser
import ./reader { Drawn, between, read_page, read_rings }

fn with_tool(scene: fn()) { scenarios.run(main, autostart: false, scene) }

test "with no arguments it prints a puzzle, whose footnote makes it again" with scenarios {
  with_tool(() => {
    first = run_command("")
    expect first.exit_code == 0 and first.stderr == ""
    expect first.stdout.starts_with("<svg") and first.stdout.ends_with("</svg>\n")
    expect read_rings(first.stdout).count(ring => ring.letter is not none) == 10
    expect run_command(between(first.stdout, ">rings ", "<") else panic("no footnote")) == first
  })
}

test "--out saves what would have been printed" with scenarios {
  with_tool(() => {
    expect run_command("2 4 --seed -5 --out puzzle.svg") == CommandResult {}
    expect read_file("puzzle.svg") == run_command("4 2 -s -5").stdout
  })
}

test "each kind of failure has its own exit code, and prints no picture" with scenarios {
  with_tool(() => {
    expect run_command("3") == CommandResult {
      exit_code: 1,
      stderr: "rings: no heap has just one cut that leaves nothing but a chain of fewer than 4 rings\n",
    }

    for arguments in ["3 0", "3 -1", "three", "--seed x", "99999999999999999999"] {
      expect run_command(arguments) is CommandResult { exit_code: 2, stdout: "", .. }
    }

    expect run_command("-o missing/puzzle.svg") is CommandResult { exit_code: 3, stdout: "", .. }
  })
}

test "--key saves the answer, and leaves the puzzle as it was" with scenarios {
  with_tool(() => {
    expect run_command("-s 1 --key key.svg") == run_command("-s 1")
    expect (read_file("key.svg") else "").contains("<title>Cut Ring ")
    expect run_command("-s 1 -o puzzle.svg -k missing/key.svg").exit_code == 3
  })
}

test "both files are replaced, by the puzzle that was asked for and by its own key" with scenarios {
  with_tool(() => {
    write_file("puzzle.svg", "old".repeat(100_000))
    write_file("key.svg", "old".repeat(100_000))
    expect run_command("5 1 2 -s 7 -o puzzle.svg -k key.svg") == CommandResult {}

    made = maker.make([1, 2, 5], 7)
    expect read_file("puzzle.svg") == pages.puzzle_page(made, "rings 1 2 5 --seed 7")
    expect read_file("key.svg") == pages.key_page(made, "rings 1 2 5 --seed 7")
  })
}

test "without a seed, runs give different puzzles" with scenarios {
  with_tool(() => { expect run_command("") != run_command("") })
}

test "without a seed, a puzzle's outlines leave at least two suspects" with scenarios {
  set_time_limit(120s)
  cases: List<List<Length>> = [[1, 1, 1, 1], [1, 1, 2, 3], [2, 2, 2, 2]]
  lengths = cases[each(0..3)]
  with_tool(() => {
    for _ in 0..20 {
      page = run_command(lengths.map(length => "{length}").join(" ")).stdout
      rings = read_page(page).groups[0].rings.map(ring => ring.circle)
      expect guesser.suspects(rings, lengths).size >= 2
      expect run_command(between(page, ">rings ", "<") else panic("no footnote")).stdout == page
    }
  })
}

test "a giveaway is still made if its seed is named" with scenarios {
  with_tool(() => {
    expect run_command("1 1 1 1 --seed 9").stdout
      == pages.puzzle_page(maker.make([1, 1, 1, 1], 9), "rings 1 1 1 1 --seed 9")
  })
}

test "the key never takes the puzzle's place" with scenarios {
  with_tool(() => {
    expect run_command("-s 1 -o both.svg -k ./both.svg").exit_code == 2
    expect read_file("both.svg") is none

    expect run_command("-s 1 -o both.svg").exit_code == 0
    expect run_command("-s 2 -o both.svg -k both.svg").exit_code == 2
    expect read_file("both.svg") == run_command("-s 1").stdout
  })
}

test "a puzzle that's refused says why, prints no page and changes no file" with scenarios {
  (arguments, exit_code, message) =
    each(("3", 1, "fewer than 4"), ("3 3 --out both.svg --key ./both.svg", 2, "--key"))
  with_tool(() => {
    before = everything()
    ran = run_command("{arguments} --seed 1")
    expect ran.exit_code == exit_code and ran.stdout == "" and ran.stderr.contains(message)
    expect everything() == before
  })
}

test "a request past a limit is refused, with that limit" with scenarios {
  with_tool(() => {
    for (arguments, limit) in [
      ("1 ".repeat(21), "20"),
      ("200 201", "400"),
      ("3 3 3 123456", "400"),
      ("9223372036854775807 9223372036854775807", "400"),
      ("3 3 3 99999999999999999999", "400"),
      ("1 ".repeat(20) + "99999999999999999999", "20"),
      ("401 ".repeat(21), "20"),
    ] {
      refused = run_command("{arguments} --seed 0 --out puzzle.svg")
      expect refused.exit_code == 2 and refused.stdout == "" and read_file("puzzle.svg") is none
      expect ["20", "400"].filter(number => refused.stderr.contains(number)) == [limit]
    }

    help = run_command("--help").stdout
    expect help.contains("20") and help.contains("400")
  })
}

test "a request right at the limit on chains gets both pages" with scenarios {
  with_tool(() => {
    expect run_command("1 ".repeat(20) + "--seed 0 --out p.svg --key k.svg") == CommandResult {}
    expect read_rings(read_file("p.svg") else "").count(ring => ring.letter is not none) == 21
    expect (read_file("k.svg") else "").contains("No other cut leaves 20 loose rings.")
  })
}

test "a key that can't be saved leaves yesterday's puzzle, and prints no new one" with scenarios {
  with_tool(() => {
    write_file("p.svg", "yesterday's")
    write_file("keys/old.svg", "old\n")
    for key in ["nodir/k.svg", "keys"] {
      for out in ["-o p.svg", ""] {
        failed = run_command("3 3 -s 2 {out} -k {key}")
        expect failed.exit_code == 3 and failed.stdout == "" and failed.stderr.contains(key)
        expect read_file("p.svg") == "yesterday's" and read_file("keys/old.svg") == "old\n"
      }
    }
  })
}

// Names for a page. `leads_to` is none if nothing is there and nothing can be made there.
table Place       | typed: Str        | leads_to: Str?   | is_writable: Bool {
  old_file        | "old.svg"         | "old.svg"        | true
  link_to_old     | "link_to_old"     | "old.svg"        | true
  old_in_folder   | "folder/old.svg"  | "folder/old.svg" | true
  new_file        | "new.svg"         | "new.svg"        | true
  new_by_dot      | "./new.svg"       | "new.svg"        | true
  new_in_capitals | "NEW.svg"         | "new.svg"        | true
  link_to_new     | "link_to_new"     | "new.svg"        | true
  link_to_link    | "link_to_link"    | "new.svg"        | true
  new_in_folder   | "folder/new.svg"  | "folder/new.svg" | true
  in_missing      | "missing/new.svg" | none             | false
  link_to_missing | "link_to_missing" | none             | false
  below_a_file    | "old.svg/new.svg" | none             | false
  folder          | "folder"          | "folder"         | false
  read_only       | "read_only.svg"   | "read_only.svg"  | false
  read_only_pipe  | "read_only_pipe"  | "read_only_pipe" | false
  old_in_locked   | "locked/old.svg"  | "locked/old.svg" | false
  new_in_locked   | "locked/new.svg"  | none             | false
}

fn make_places() {
  main_host().edit_disk(disk => { disk.ignores_case = true })
  for name in ["old.svg", "folder/old.svg", "read_only.svg", "locked/old.svg"] {
    write_file(name, "old")
  }

  file_details.make_symlink("old.svg", "link_to_old")
  file_details.make_symlink("new.svg", "link_to_new")
  file_details.make_symlink("link_to_new", "link_to_link")
  file_details.make_symlink("missing/new.svg", "link_to_missing")
  file_details.make_pipe("read_only_pipe", 0o444)
  file_details.chmod("read_only.svg", 0o444)
  file_details.chmod("locked", 0o555)
}

// Every name on the disk, with its kind or its contents.
fn everything() -> Map<Text, Text?> {
  Map.of(io.walk(".", _ => true), entry => {
    kind = entry.stat.kind
    (entry.name.lower_ascii(), if kind == :file { read_file(entry.name) } else { kind.name })
  })
}

test "wherever the pages go, both are saved or nothing changes" with scenarios {
  set_time_limit(120s)
  key = each(Place.all)
  out = Place.all.get(each(-1..Place.all.size))
  with_tool(() => {
    make_places()
    var expected = everything()
    option = if out is some(place) { "--out {place.typed}" } else { "" }
    ran = run_command("1 1 --seed 1 --key {key.typed} {option}")

    if key.leads_to is not none and key.leads_to == out?.leads_to {
      expect ran is CommandResult { exit_code: 2, stdout: "", .. }
    } else if not key.is_writable or out?.is_writable == false {
      expect ran is CommandResult { exit_code: 3, stdout: "", .. }
    } else {
      made = maker.make([1, 1], 1)
      page = pages.puzzle_page(made, "rings 1 1 --seed 1")
      expect ran == CommandResult { stdout: if out is none { page } else { "" } }
      if out?.leads_to is some(file) { expected[file] = page }
      if key.leads_to is some(file) { expected[file] = pages.key_page(made, "rings 1 1 --seed 1") }
    }

    expect everything() == expected
  })
}

test "a disk that fills up leaves each file whole, but may leave the new puzzle by the old key"
    with scenarios {
  with_tool(() => {
    page = run_command("-s 1").stdout
    has_room_for_one = each(false, true)
    write_file("puzzle.svg", "old")
    write_file("key.svg", "old")
    var expected = everything()
    if has_room_for_one { expected["puzzle.svg"] = page }

    room = if has_room_for_one { page.size * 3 / 2 } else { page.size / 2 }
    main_host().edit_disk(disk => { disk.free_bytes = room })
    expect run_command("-s 1 -o puzzle.svg -k key.svg").exit_code == 3
    expect everything() == expected
  })
}

const lost_key = "the puzzle was written, but its key wasn't"

test "a limit on file size that stops only the key says that the puzzle was written"
    with scenarios {
  with_tool(() => {
    page = run_command("-s 1").stdout
    main_host().edit_disk(disk => { disk.max_file_size = page.size })
    expect run_command("-s 1 -o p.svg -k k.svg")
      == CommandResult { exit_code: 3, stderr: "rings: \"k.svg\": it's too large; {lost_key}\n" }
    expect read_file("p.svg") == page and read_file("k.svg") is none
  })
}

const book_command = "--book plan.txt --out book.html --key keys.html"

fn sheets_in(name: Str) -> Int { (read_file(name) else "").count("<svg") }

// The words and the heap of each page in a book's file.
fn contents(name: Str) -> List<(Text, List<Drawn>)> {
  (read_file(name) else panic("it wasn't saved")).split_text("<section>").list()[1..].map(svg => {
    page = read_page(svg)
    (page.words(), page.heap())
  })
}

test "a book is saved, and its list printed" with scenarios {
  set_time_limit(120s)
  cases: List<(Text, Int, List<Text>)> = [
    (
      "# Warm up\n2: 3 2\n\n3: 3 3 3\n1: 4 4 4\n",
      1,
      [
        "1. rings 2 3 --seed 1: cut B, false overlaps 4",
        "2. rings 2 3 --seed 2: cut E, false overlaps 4",
        "3. rings 3 3 3 --seed 5: cut A, false overlaps 8",
        "4. rings 3 3 3 --seed 3: cut C, false overlaps 9",
        "5. rings 3 3 3 --seed 4: cut A, false overlaps 10",
        "6. rings 4 4 4 --seed 6: cut G, false overlaps 14",
      ],
    ),
    (
      "6: 2 2 2\n",
      2,
      [
        "1. rings 2 2 2 --seed 2: cut E, false overlaps 6",
        "2. rings 2 2 2 --seed 4: cut C, false overlaps 6",
        "3. rings 2 2 2 --seed 5: cut D, false overlaps 6",
        "4. rings 2 2 2 --seed 3: cut D, false overlaps 7",
        "5. rings 2 2 2 --seed 6: cut E, false overlaps 7",
        "6. rings 2 2 2 --seed 8: cut G, false overlaps 7",
      ],
    ),
    (
      "3: 2 2 2\r\n  2:  3 2\r\n2: 2 3\r\nrings 2 2 2 --seed 7\r\n",
      2,
      [
        "1. rings 2 2 2 --seed 2: cut E, false overlaps 6",
        "2. rings 2 2 2 --seed 4: cut C, false overlaps 6",
        "3. rings 2 2 2 --seed 5: cut D, false overlaps 6",
        "4. rings 2 3 --seed 8: cut F, false overlaps 3",
        "5. rings 2 3 --seed 6: cut F, false overlaps 5",
        "6. rings 2 3 --seed 9: cut F, false overlaps 4",
        "7. rings 2 3 --seed 10: cut E, false overlaps 5",
        "8. rings 2 2 2 --seed 7: cut D, false overlaps 6",
      ],
    ),
    (
      "3: 1 1\n",
      0,
      [
        "1. rings 1 1 --seed 0: cut B, false overlaps 1",
        "2. rings 1 1 --seed 1: cut A, false overlaps 1",
        "3. rings 1 1 --seed 6: cut C, false overlaps 1",
      ],
    ),
    (
      "1: 3 3 3\n1: 4 4 4\n1: 5 5 5\n",
      1,
      [
        "1. rings 3 3 3 --seed 1: cut G, false overlaps 10",
        "2. rings 4 4 4 --seed 2: cut F, false overlaps 15",
        "3. rings 5 5 5 --seed 3: cut D, false overlaps 13",
      ],
    ),
    (
      "2: 3 3\nrings 4 4 --seed 2\nrings 3 3 3 --seed 2\n1: 4 4\n",
      1,
      [
        "1. rings 3 3 --seed 1: cut G, false overlaps 6",
        "2. rings 3 3 --seed 3: cut B, false overlaps 6",
        "3. rings 4 4 --seed 2: cut D, false overlaps 8",
        "4. rings 3 3 3 --seed 2: cut G, false overlaps 9",
        "5. rings 4 4 --seed 4: cut G, false overlaps 5",
      ],
    ),
    (
      "3: 3 3 3 3\n",
      1,
      [
        "1. rings 3 3 3 3 --seed 2: cut I, false overlaps 13",
        "2. rings 3 3 3 3 --seed 4: cut H, false overlaps 13",
        "3. rings 3 3 3 3 --seed 6: cut I, false overlaps 13",
      ],
    ),
    (
      "2: 1 1 1 1\n",
      8,
      [
        "1. rings 1 1 1 1 --seed 8: cut C, false overlaps 4",
        "2. rings 1 1 1 1 --seed 13: cut D, false overlaps 4",
      ],
    ),
    (
      "2: 3 3 3\nrings 3 3 3 3 --seed 1\n",
      395,
      [
        "1. rings 3 3 3 --seed 397: cut F, false overlaps 8",
        "2. rings 3 3 3 --seed 396: cut B, false overlaps 11",
        "3. rings 3 3 3 3 --seed 1: cut F, false overlaps 14",
      ],
    ),
    (
      "2: 2 2 2 2 2\n",
      4,
      [
        "1. rings 2 2 2 2 2 --seed 4: cut G, false overlaps 12",
        "2. rings 2 2 2 2 2 --seed 5: cut E, false overlaps 12",
      ],
    ),
    (
      "2: 3 2\nrings 2 1 --seed -1\n1: 5\n",
      -2,
      [
        "1. rings 2 3 --seed -2: cut D, false overlaps 4",
        "2. rings 2 3 --seed 0: cut A, false overlaps 4",
        "3. rings 1 2 --seed -1: cut A, false overlaps 2",
        "4. rings 5 --seed 1: cut A, false overlaps 4",
      ],
    ),
  ]

  (plan, seed, lines) = cases[each(0..cases.size)]
  with_tool(() => {
    write_file("plan.txt", plan)
    listed = CommandResult { stdout: "Book seed {seed}\n{lines.join("\n")}\n" }
    expect run_command("{book_command} --seed {seed}") == listed
    expect sheets_in("book.html") == lines.size and sheets_in("keys.html") == lines.size

    // Neither the paper nor the key changes the list.
    expect run_command("--book plan.txt --seed {seed} --out other.html --paper letter") == listed
    expect run_command("--book plan.txt --seed {seed} --out other.html --paper a5") == listed
  })
}

test "an A5 book has the list, the heaps and the words of the A4 one" with scenarios {
  set_time_limit(120s)
  cases: List<(Text, Int, List<Text>)> = [
    (
      "# Pocket book\n2: 3 2\n2: 3 3 3\n",
      1,
      [
        "1. rings 2 3 --seed 1: cut B, false overlaps 4",
        "2. rings 2 3 --seed 2: cut E, false overlaps 4",
        "3. rings 3 3 3 --seed 3: cut C, false overlaps 9",
        "4. rings 3 3 3 --seed 4: cut A, false overlaps 10",
      ],
    ),
    (
      "3: 2 2 2\nrings 2 2 2 --seed 3\nrings 3 3 3 --seed 10\n",
      5,
      [
        "1. rings 2 2 2 --seed 5: cut D, false overlaps 6",
        "2. rings 2 2 2 --seed 6: cut E, false overlaps 7",
        "3. rings 2 2 2 --seed 8: cut G, false overlaps 7",
        "4. rings 2 2 2 --seed 3: cut D, false overlaps 7",
        "5. rings 3 3 3 --seed 10: cut E, false overlaps 10",
      ],
    ),
    (
      "3: 1 1\n1: 4\n2: 2 2\n",
      0,
      [
        "1. rings 1 1 --seed 0: cut B, false overlaps 1",
        "2. rings 1 1 --seed 1: cut A, false overlaps 1",
        "3. rings 1 1 --seed 6: cut C, false overlaps 1",
        "4. rings 4 --seed 7: cut D, false overlaps 1",
        "5. rings 2 2 --seed 9: cut E, false overlaps 3",
        "6. rings 2 2 --seed 8: cut B, false overlaps 4",
      ],
    ),
  ]

  (plan, seed, lines) = cases[each(0..3)]
  with_tool(() => {
    write_file("plan.txt", plan)
    listed = CommandResult { stdout: "Book seed {seed}\n{lines.join("\n")}\n" }
    expect run_command("{book_command} --seed {seed}") == listed
    on_a4 = contents("book.html") + contents("keys.html")
    expect on_a4.size == 2 * lines.size
    expect run_command("{book_command} --seed {seed} --paper a5") == listed
    expect contents("book.html") + contents("keys.html") == on_a4
  })
}

test "a book passes over a heap that's too large for A4" with scenarios {
  set_time_limit(120s)
  with_tool(() => {
    write_file("plan.txt", "1: 5 5 5 5 5\n")
    expect run_command("{book_command} --seed=9") == CommandResult {
      stdout: "Book seed 9\n1. rings 5 5 5 5 5 --seed 10: cut I, false overlaps 28\n",
    }

    expect sheets_in("book.html") == 1 and sheets_in("keys.html") == 1
  })
}

test "an A5 book is made without --key, even if one of its keys wouldn't fit" with scenarios {
  set_time_limit(120s)
  with_tool(() => {
    write_file("plan.txt", "1: 2 2\nrings 6 6 6 --seed 3\n")
    listed = CommandResult {
      stdout: """
        Book seed 0
        1. rings 2 2 --seed 0: cut C, false overlaps 4
        2. rings 6 6 6 --seed 3: cut I, false overlaps 19

        """,
    }

    expect run_command("{book_command} -s 0") == listed
    expect run_command("--book plan.txt --out small.html -s 0 --paper a5") == listed
    expect contents("small.html") == contents("book.html") and sheets_in("small.html") == 2
  })
}

test "a refused A5 book says which seeds get past its puzzle" with scenarios {
  with_tool(() => {
    write_file("plan.txt", "2: 3 3 3\n")
    refused = run_command("--book plan.txt --seed 2795 --out book.html --paper a5")
    expect refused.exit_code == 1 and refused.stdout == ""
    expect refused.stderr.contains("try a book seed above 2796")
    expect run_command("{book_command} --seed 2797 --paper a5") == CommandResult {
      stdout: """
        Book seed 2797
        1. rings 3 3 3 --seed 2797: cut F, false overlaps 8
        2. rings 3 3 3 --seed 2798: cut J, false overlaps 11

        """,
    }
  })
}

test "the two files are the plan's puzzles and keys, on the paper that's asked for" with scenarios {
  (option, stock) = each(
    ("", Paper.a4),
    ("--paper a4", Paper.a4),
    ("--paper letter", Paper.letter),
    ("--paper a5", Paper.a5),
  )
  with_tool(() => {
    write_file("plan.txt", concat(["# Caf", [0xe9], ", in an old encoding\n2: 2 3"]))
    expect run_command("{book_command} -s 5 {option}").exit_code == 0
    made = Book { seed: 5, entries: choice.choose(book_plan.read("2: 2 3"), 5) }
    expect read_file("book.html") == made.puzzles(stock)
      and read_file("keys.html") == made.keys(stock)
  })
}

test "without a seed, a book gets a random one, which makes it again" with scenarios {
  with_tool(() => {
    write_file("plan.txt", "2: 2 2")
    first = run_command(book_command)
    seed = between(first.stdout, "Book seed ", "\n") else panic("no seed")
    expect run_command(book_command) != first
    expect run_command("{book_command} --seed {seed}") == first
  })
}

test "a book that's refused prints no list and changes no file" with scenarios {
  set_time_limit(120s)

  // The plan, the arguments, the exit code and part of the message.
  cases: List<(Text, Text, Int, Text)> = [
    ("1: 3 3\n4: 1 1\n", book_command, 1, "line 2: passed over 50 seeds"),
    (
      "rings 2 2 2 --seed 3\n# The same links and letters\nrings 2 2 2 --seed 7\n",
      book_command,
      1,
      "line 3: that seed gives a repeat",
    ),
    (
      "4: 1 1\n\n1: 15 16\n",
      book_command,
      2,
      "line 3: in a book, a puzzle's lengths can add up to at most 30",
    ),
    ("1: {"1 ".repeat(21)}", book_command, 2, "line 1: there can be at most 20 chains"),
    ("60: 3 3\n41: 3 4", book_command, 2, "line 2: a book can have at most 100 puzzles"),
    ("# Nothing\n", book_command, 2, "1 to 100"),
    ("1: 3 3\n3 3", book_command, 2, "line 2: expected"),
    ("1: 3 3", "--book missing.txt -o book.html", 2, "missing.txt"),
    ("1: 3 3", "--book folder -o book.html", 2, "folder"),
    ("1: 3 3", "{book_command} 3 3", 2, "lengths"),
    ("1: 3 3", "--book plan.txt --key keys.html", 2, "--out"),
    ("1: 2 3\n", "{book_command} --paper a6", 2, "--paper has to be one of a4, letter, a5"),
    ("1: 3 3", "3 3 3 --paper a5", 2, "--paper needs --book"),
    ("1: 2 2\n4: 1 1\n", "{book_command} --paper a5", 1, "line 2: passed over 50 seeds"),
    ("1: 1 1\n1: 10 10", "{book_command} --paper a5", 1, "line 2: puzzle 2 (rings 10 10 --seed 1)"),
    ("rings 6 6 6 --seed 3", "{book_command} --paper a5", 1, "line 1: the key to puzzle 1"),
    ("1: 2 2\nrings 6 6 6 --seed 3", "{book_command} --paper a5", 1, "line 2: the key to puzzle 2"),
    ("2: 2 3\n", "--book plan.txt -o book.html -k nodir/keys.html --paper a5", 3, "nodir"),
    ("1: 3 3", "3 3 -o book.html --paper a4", 2, "--paper needs --book"),
    ("1: 3 3", "--book plan.txt -o ./plan.txt", 2, "--book and --out lead to the same place"),
    ("1: 3 3", "--book plan.txt -o book.html -k plan.txt", 2, "--book and --key"),
    ("2: 3 3\n", "--book plan.txt -o book.html -k nodir/keys.html", 3, "nodir"),
    ("2: 3 3\n", "--book plan.txt -o nodir/book.html -k keys.html", 3, "nodir"),
  ]

  (plan, arguments, exit_code, message) = cases[each(0..cases.size)]
  with_tool(() => {
    write_file("plan.txt", plan)
    for name in ["book.html", "keys.html", "folder/old.txt"] { write_file(name, "old") }
    before = everything()
    ran = run_command("{arguments} --seed 0")
    expect ran.exit_code == exit_code and ran.stdout == "" and ran.stderr.contains(message)
    expect everything() == before
  })
}

test "a book that runs out of seeds names the line, and changes no file" with scenarios {
  with_tool(() => {
    write_file("plan.txt", "1: 3 3\n1: 3 4\n")
    before = everything()
    ran = run_command("--book plan.txt --seed {Int.max_value()} --out book.html")
    expect ran is CommandResult { exit_code: 1, stdout: "", .. }
    expect ran.stderr.contains("line 2: ran out of seeds") and everything() == before
  })
}

test "wherever a book's files go, both are saved and listed, or nothing changes" with scenarios {
  set_time_limit(120s)
  (out, key) = (each(Place.all), each(Place.all))
  with_tool(() => {
    make_places()
    write_file("plan.txt", "1: 1 1")
    var expected = everything()
    ran = run_command("--book plan.txt --seed 1 --out {out.typed} --key {key.typed}")

    if key.leads_to is not none and key.leads_to == out.leads_to {
      expect ran is CommandResult { exit_code: 2, stdout: "", .. }
    } else if not key.is_writable or not out.is_writable {
      expect ran is CommandResult { exit_code: 3, stdout: "", .. }
    } else {
      made = Book { seed: 1, entries: choice.choose(book_plan.read("1: 1 1"), 1) }
      expect ran == CommandResult { stdout: made.list() }
      if out.leads_to is some(file) { expected[file] = made.puzzles(:a4) }
      if key.leads_to is some(file) { expected[file] = made.keys(:a4) }
    }

    expect everything() == expected
  })
}

// The disk can't sync folders, since a save that fails at that last step is neither done nor
// undone.
test "whichever call to the disk fails, the message says just when the key alone is lost"
    with scenarios {
  set_time_limit(120s)
  arguments = each("1 1", "1 1 --out puzzles", "--book plan.txt --out puzzles")
  with_tool(() => {
    write_file("plan.txt", "1: 1 1")
    var keys_lost = 0, calls_before = 0
    loop {
      for name in ["puzzles", "keys"] { write_file(name, "old") }
      main_host().edit_disk(disk => {
        disk.can_sync_folders = false
        disk.failing_calls = [calls_before]
      })

      ran = run_command("{arguments} --seed 1 --key keys")
      var has_failed = false
      main_host()
        .edit_disk(disk => { has_failed = replace(edit disk.failing_calls, []).is_empty() })

      is_written = ran.stdout.starts_with("<svg") or read_file("puzzles") != "old"
      is_key_lost = is_written and read_file("keys") == "old"
      expect ran.stderr.contains(lost_key) == is_key_lost
      if is_key_lost {
        expect ran.exit_code == 3 and not ran.stdout.contains("Book seed")
        keys_lost += 1
      }

      if not has_failed { break }
      calls_before += 1
    }

    expect keys_lost > 0
  })
}

test "--help names every paper" with scenarios {
  with_tool(() => {
    expect run_command("--help").stdout.contains("a4, letter, a5")
  })
}

test "--help says where a second volume starts" with scenarios {
  with_tool(() => {
    expect run_command("--help").stdout.contains("above the highest drawn seed")
  })
}

test "--help shows a plan that works" with scenarios {
  with_tool(() => {
    shown = between(run_command("--help").stdout, "like this:\n", "  LENGTH") else panic("no plan")
    expect book_plan.read(shown).map(line => line.source) == [:drawn(4), :named(7)]
  })
}
