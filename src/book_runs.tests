// Whole runs that make a book, or refuse to.
import server/scenarios { CommandResult, read_file, run_command, write_file }
import ./machine { everything, with_tool }
import ./paper { Paper }
import ./reader { Drawn, between, read_page, sections }
import ./samples { book_of }

const book_command = "--book plan.txt --out book.html --key keys.html"

fn sheets_in(name: Str) -> Int { (read_file(name) else "").count("<svg") }

// The words and the heap of each page in a book's file.
fn contents(name: Str) -> List<(Text, List<Drawn>)> {
  sections(read_file(name) else panic("it wasn't saved")).map(svg => {
    page = read_page(svg)
    (page.words(), page.heap())
  })
}

// A plan, a book seed, and the list that they give. Each of these books fits on every paper.
const listed_books: List<(Text, Int, List<Text>)> = [
  (
    "# Warm up\n2: 3 2\n\n3: 3 3 3\n1: 4 4 4\n",
    1,
    [
      "1. rings 2 3 --seed 1: cut B, false overlaps 4",
      "2. rings 2 3 --seed 2: cut E, false overlaps 4",
      "3. rings 3 3 3 --seed 5: cut A, false overlaps 8",
      "4. rings 3 3 3 --seed 3: cut C, false overlaps 9",
      "5. rings 3 3 3 --seed 4: cut A, false overlaps 10",
      "6. rings 4 4 4 --seed 6: cut G, false overlaps 14",
    ],
  ),
  (
    "6: 2 2 2\n",
    2,
    [
      "1. rings 2 2 2 --seed 2: cut E, false overlaps 6",
      "2. rings 2 2 2 --seed 4: cut C, false overlaps 6",
      "3. rings 2 2 2 --seed 5: cut D, false overlaps 6",
      "4. rings 2 2 2 --seed 3: cut D, false overlaps 7",
      "5. rings 2 2 2 --seed 6: cut E, false overlaps 7",
      "6. rings 2 2 2 --seed 8: cut G, false overlaps 7",
    ],
  ),
  (
    "3: 2 2 2\r\n  2:  3 2\r\n2: 2 3\r\nrings 2 2 2 --seed 7\r\n",
    2,
    [
      "1. rings 2 2 2 --seed 2: cut E, false overlaps 6",
      "2. rings 2 2 2 --seed 4: cut C, false overlaps 6",
      "3. rings 2 2 2 --seed 5: cut D, false overlaps 6",
      "4. rings 2 3 --seed 8: cut F, false overlaps 3",
      "5. rings 2 3 --seed 6: cut F, false overlaps 5",
      "6. rings 2 3 --seed 9: cut F, false overlaps 4",
      "7. rings 2 3 --seed 10: cut E, false overlaps 5",
      "8. rings 2 2 2 --seed 7: cut D, false overlaps 6",
    ],
  ),
  (
    "3: 1 1\n",
    0,
    [
      "1. rings 1 1 --seed 0: cut B, false overlaps 1",
      "2. rings 1 1 --seed 1: cut A, false overlaps 1",
      "3. rings 1 1 --seed 6: cut C, false overlaps 1",
    ],
  ),
  (
    "1: 3 3 3\n1: 4 4 4\n1: 5 5 5\n",
    1,
    [
      "1. rings 3 3 3 --seed 1: cut G, false overlaps 10",
      "2. rings 4 4 4 --seed 2: cut F, false overlaps 15",
      "3. rings 5 5 5 --seed 3: cut D, false overlaps 13",
    ],
  ),
  (
    "2: 3 3\nrings 4 4 --seed 2\nrings 3 3 3 --seed 2\n1: 4 4\n",
    1,
    [
      "1. rings 3 3 --seed 1: cut G, false overlaps 6",
      "2. rings 3 3 --seed 3: cut B, false overlaps 6",
      "3. rings 4 4 --seed 2: cut D, false overlaps 8",
      "4. rings 3 3 3 --seed 2: cut G, false overlaps 9",
      "5. rings 4 4 --seed 4: cut G, false overlaps 5",
    ],
  ),
  (
    "3: 3 3 3 3\n",
    1,
    [
      "1. rings 3 3 3 3 --seed 2: cut I, false overlaps 13",
      "2. rings 3 3 3 3 --seed 4: cut H, false overlaps 13",
      "3. rings 3 3 3 3 --seed 6: cut I, false overlaps 13",
    ],
  ),
  (
    "2: 1 1 1 1\n",
    8,
    [
      "1. rings 1 1 1 1 --seed 8: cut C, false overlaps 4",
      "2. rings 1 1 1 1 --seed 13: cut D, false overlaps 4",
    ],
  ),
  (
    "2: 3 3 3\nrings 3 3 3 3 --seed 1\n",
    395,
    [
      "1. rings 3 3 3 --seed 397: cut F, false overlaps 8",
      "2. rings 3 3 3 --seed 396: cut B, false overlaps 11",
      "3. rings 3 3 3 3 --seed 1: cut F, false overlaps 14",
    ],
  ),
  (
    "2: 2 2 2 2 2\n",
    4,
    [
      "1. rings 2 2 2 2 2 --seed 4: cut G, false overlaps 12",
      "2. rings 2 2 2 2 2 --seed 5: cut E, false overlaps 12",
    ],
  ),
  (
    "2: 3 2\nrings 2 1 --seed -1\n1: 5\n",
    -2,
    [
      "1. rings 2 3 --seed -2: cut D, false overlaps 4",
      "2. rings 2 3 --seed 0: cut A, false overlaps 4",
      "3. rings 1 2 --seed -1: cut A, false overlaps 2",
      "4. rings 5 --seed 1: cut A, false overlaps 4",
    ],
  ),
  (
    "# Pocket book\n2: 3 2\n2: 3 3 3\n",
    1,
    [
      "1. rings 2 3 --seed 1: cut B, false overlaps 4",
      "2. rings 2 3 --seed 2: cut E, false overlaps 4",
      "3. rings 3 3 3 --seed 3: cut C, false overlaps 9",
      "4. rings 3 3 3 --seed 4: cut A, false overlaps 10",
    ],
  ),
  (
    "3: 2 2 2\nrings 2 2 2 --seed 3\nrings 3 3 3 --seed 10\n",
    5,
    [
      "1. rings 2 2 2 --seed 5: cut D, false overlaps 6",
      "2. rings 2 2 2 --seed 6: cut E, false overlaps 7",
      "3. rings 2 2 2 --seed 8: cut G, false overlaps 7",
      "4. rings 2 2 2 --seed 3: cut D, false overlaps 7",
      "5. rings 3 3 3 --seed 10: cut E, false overlaps 10",
    ],
  ),
  (
    "3: 1 1\n1: 4\n2: 2 2\n",
    0,
    [
      "1. rings 1 1 --seed 0: cut B, false overlaps 1",
      "2. rings 1 1 --seed 1: cut A, false overlaps 1",
      "3. rings 1 1 --seed 6: cut C, false overlaps 1",
      "4. rings 4 --seed 7: cut D, false overlaps 1",
      "5. rings 2 2 --seed 9: cut E, false overlaps 3",
      "6. rings 2 2 --seed 8: cut B, false overlaps 4",
    ],
  ),
]

fn listing(seed: Int, lines: [Text]) -> CommandResult {
  CommandResult { stdout: "Book seed {seed}\n{lines.join("\n")}\n" }
}

test "a book is saved and listed, and neither the paper nor --key changes the list" with scenarios {
  set_time_limit(120s)
  (plan, seed, lines) = each(listed_books)
  with_tool(() => {
    write_file("plan.txt", plan)
    expect run_command("{book_command} --seed {seed}") == listing(seed, lines)
    expect sheets_in("book.html") == lines.size and sheets_in("keys.html") == lines.size

    for stock in ["letter", "a5"] {
      expect run_command("--book plan.txt --seed {seed} --out other.html --paper {stock}")
        == listing(seed, lines)
    }
  })
}

test "an A5 book has the list, the heaps and the words of the A4 one" with scenarios {
  set_time_limit(120s)
  (plan, seed, lines) = each(listed_books)
  with_tool(() => {
    write_file("plan.txt", plan)
    expect run_command("{book_command} --seed {seed}") == listing(seed, lines)
    on_a4 = contents("book.html") + contents("keys.html")
    expect on_a4.size == 2 * lines.size
    expect run_command("{book_command} --seed {seed} --paper a5") == listing(seed, lines)
    expect contents("book.html") + contents("keys.html") == on_a4
  })
}

test "a book passes over a heap that's too large for A4" with scenarios {
  set_time_limit(120s)
  with_tool(() => {
    write_file("plan.txt", "1: 5 5 5 5 5\n")
    expect run_command("{book_command} --seed=9")
      == listing(9, ["1. rings 5 5 5 5 5 --seed 10: cut I, false overlaps 28"])
    expect sheets_in("book.html") == 1 and sheets_in("keys.html") == 1
  })
}

test "an A5 book is made without --key, even if one of its keys wouldn't fit" with scenarios {
  set_time_limit(120s)
  with_tool(() => {
    write_file("plan.txt", "1: 2 2\nrings 6 6 6 --seed 3\n")
    listed = listing(0, [
      "1. rings 2 2 --seed 0: cut C, false overlaps 4",
      "2. rings 6 6 6 --seed 3: cut I, false overlaps 19",
    ])

    expect run_command("{book_command} -s 0") == listed
    expect run_command("--book plan.txt --out small.html -s 0 --paper a5") == listed
    expect contents("small.html") == contents("book.html") and sheets_in("small.html") == 2
  })
}

test "a refused A5 book says which seeds get past its puzzle" with scenarios {
  with_tool(() => {
    write_file("plan.txt", "2: 3 3 3\n")
    refused = run_command("--book plan.txt --seed 2795 --out book.html --paper a5")
    expect refused.exit_code == 1 and refused.stdout == ""
    expect refused.stderr.contains("try a book seed above 2796")
    expect run_command("{book_command} --seed 2797 --paper a5") == listing(2797, [
      "1. rings 3 3 3 --seed 2797: cut F, false overlaps 8",
      "2. rings 3 3 3 --seed 2798: cut J, false overlaps 11",
    ])
  })
}

test "a book's two files are the plan's puzzles and keys, on the paper that's asked for"
    with scenarios {
  (option, stock) = each(
    ("", Paper.a4),
    ("--paper a4", Paper.a4),
    ("--paper letter", Paper.letter),
    ("--paper a5", Paper.a5),
  )
  with_tool(() => {
    write_file("plan.txt", concat(["# Caf", [0xe9], ", in an old encoding\n2: 2 3"]))
    expect run_command("{book_command} -s 5 {option}").exit_code == 0
    made = book_of("2: 2 3", 5)
    expect read_file("book.html") == made.puzzles(stock)
      and read_file("keys.html") == made.keys(stock)
  })
}

test "without a seed, a book gets a random one, which makes it again" with scenarios {
  with_tool(() => {
    write_file("plan.txt", "2: 2 2")
    first = run_command(book_command)
    seed = between(first.stdout, "Book seed ", "\n") else panic("no seed")
    expect run_command(book_command) != first
    expect run_command("{book_command} --seed {seed}") == first
  })
}

test "a book that's refused prints no list and changes no file" with scenarios {
  set_time_limit(120s)

  // The plan, the arguments, the exit code and part of the message.
  cases: List<(Text, Text, Int, Text)> = [
    ("1: 3 3\n4: 1 1\n", book_command, 1, "line 2: passed over 50 seeds"),
    (
      "rings 2 2 2 --seed 3\n# The same links and letters\nrings 2 2 2 --seed 7\n",
      book_command,
      1,
      "line 3: that seed gives a repeat",
    ),
    (
      "4: 1 1\n\n1: 15 16\n",
      book_command,
      2,
      "line 3: in a book, a puzzle's lengths can add up to at most 30",
    ),
    ("1: {"1 ".repeat(21)}", book_command, 2, "line 1: there can be at most 20 chains"),
    ("60: 3 3\n41: 3 4", book_command, 2, "line 2: a book can have at most 100 puzzles"),
    ("# Nothing\n", book_command, 2, "1 to 100"),
    ("1: 3 3\n3 3", book_command, 2, "line 2: expected"),
    ("1: 3 3", "--book missing.txt -o book.html", 2, "missing.txt"),
    ("1: 3 3", "--book folder -o book.html", 2, "folder"),
    ("1: 3 3", "{book_command} 3 3", 2, "lengths"),
    ("1: 3 3", "--book plan.txt --key keys.html", 2, "--out"),
    ("1: 2 3\n", "{book_command} --paper a6", 2, "--paper has to be one of a4, letter, a5"),
    ("1: 3 3", "3 3 3 --paper a5", 2, "--paper needs --book"),
    ("1: 2 2\n4: 1 1\n", "{book_command} --paper a5", 1, "line 2: passed over 50 seeds"),
    ("1: 1 1\n1: 10 10", "{book_command} --paper a5", 1, "line 2: puzzle 2 (rings 10 10 --seed 1)"),
    ("rings 6 6 6 --seed 3", "{book_command} --paper a5", 1, "line 1: the key to puzzle 1"),
    ("1: 2 2\nrings 6 6 6 --seed 3", "{book_command} --paper a5", 1, "line 2: the key to puzzle 2"),
    ("2: 2 3\n", "--book plan.txt -o book.html -k nodir/keys.html --paper a5", 3, "nodir"),
    ("1: 3 3", "3 3 -o book.html --paper a4", 2, "--paper needs --book"),
    ("1: 3 3", "--book plan.txt -o ./plan.txt", 2, "--book and --out lead to the same place"),
    ("1: 3 3", "--book plan.txt -o book.html -k plan.txt", 2, "--book and --key"),
    ("2: 3 3\n", "--book plan.txt -o book.html -k nodir/keys.html", 3, "nodir"),
    ("2: 3 3\n", "--book plan.txt -o nodir/book.html -k keys.html", 3, "nodir"),
  ]

  (plan, arguments, exit_code, message) = each(cases)
  with_tool(() => {
    write_file("plan.txt", plan)
    for name in ["book.html", "keys.html", "folder/old.txt"] { write_file(name, "old") }
    before = everything()
    ran = run_command("{arguments} --seed 0")
    expect ran.exit_code == exit_code and ran.stdout == "" and ran.stderr.contains(message)
    expect everything() == before
  })
}

test "a book that runs out of seeds names the line, and changes no file" with scenarios {
  with_tool(() => {
    write_file("plan.txt", "1: 3 3\n1: 3 4\n")
    before = everything()
    ran = run_command("--book plan.txt --seed {Int.max_value()} --out book.html")
    expect ran is CommandResult { exit_code: 1, stdout: "", .. }
    expect ran.stderr.contains("line 2: ran out of seeds") and everything() == before
  })
}
