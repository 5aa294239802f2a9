test "both forms of a plan's line are read, with their lengths in order and the numbers of their lines" {
  expect read("# Warm up\n2: 3 2\n\nrings 5 1 2 --seed -7") == [
    PlanLine { number: 2, lengths: [2, 3], source: :drawn(2) },
    PlanLine { number: 4, lengths: [1, 2, 5], source: :named(-7) },
  ]
}

test "spaces, Windows line ends and a byte-order mark make no difference" {
  expect read("\u{feff}  # 1: 4\r\n \t\r\n 2 :3\t 2 \r\n  rings  4  --seed  7 \r\n")
    == read("\n\n2: 2 3\nrings 4 --seed 7")
}

test "a plan may be right at each limit" {
  expect read("100: 15 15")[0].puzzle_count() == 100
  expect read("99: 30\nrings 4 --seed 9223372036854775807").size == 2
  expect read("1: " + "1 ".repeat(19) + "11")[0].lengths.size == 20
}

expect read(each("", "\n \r\n", "# 1: 3 3\n")) fails :empty

test "a bad line is refused by its number, with the reason" {
  huge = "9".repeat(30)
  cases: List<(Text, Problem)> = [
    ("3 3 3", :malformed),
    ("4:", :malformed),
    (": 3 3", :malformed),
    ("four: 3 3", :malformed),
    ("1 2: 3 3", :malformed),
    ("rings", :malformed),
    ("rings 3 3 3", :malformed),
    ("rings 3 3 3 --seed", :malformed),
    ("rings --seed 7", :malformed),
    ("rings 3 3 --seed 7 --key k.svg", :malformed),
    ("ring 3 3 --seed 7", :malformed),
    ("rings 3 3 --seed x", :bad_seed),
    ("rings 3 3 --seed 9223372036854775808", :bad_seed),
    ("0: 3 3", :count_too_small),
    ("-1: 3 3", :count_too_small),
    ("-{huge}: 3 3", :count_too_small),
    ("1: 3 0", :bad_lengths(:too_short)),
    ("1: 2: 3", :bad_lengths(:not_a_number)),
    ("1: 3 3 # easy", :bad_lengths(:not_a_number)),
    ("1: 3 3 --seed 7", :bad_lengths(:not_a_number)),
    ("1: " + "1 ".repeat(21), :bad_lengths(:too_many_chains)),
    ("1: " + "2 ".repeat(21), :bad_lengths(:too_many_chains)),
    ("1: 15 16", :too_many_rings),
    ("1: 401", :too_many_rings),
    ("1: 3 {huge}", :too_many_rings),
    ("rings 31 --seed 7", :too_many_rings),
    ("100: 3 3", :too_many_puzzles),
    ("9223372036854775807: 3 3", :too_many_puzzles),
    ("{huge}: 3 3", :too_many_puzzles),
  ]

  (line, problem) = each(cases)
  expect read("1: 3 3\n\n{line}\nworse") fails BadPlan.at_line(3, problem)
}

test "named puzzles count toward the hundred" {
  expect read("100: 3 3\nrings 4 --seed 1") fails :at_line(2, :too_many_puzzles)
  expect read("rings 4 --seed 1\n".repeat(101)) fails :at_line(101, :too_many_puzzles)
}

type Count = Int where 0 <= it <= 60
type Rings = Int where 0 <= it <= 20

test "a plan is refused at the first line that passes a limit" (rows: List<(Count, Rings, Rings)>) {
  var text = "1: 4", total = 1
  for index, (count, a, b) in rows {
    text.add("\n{count}: {a} {b}")
    total += count
    if count == 0 or a == 0 or b == 0 or a + b > 30 or total > 100 {
      expect (read(text).size catch :at_line(number, _) { -number }) == -(index + 2)
      return
    }
  }

  expect read(text).sum(line => line.puzzle_count()) == total
}
