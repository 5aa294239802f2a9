fn repeated(count: Size, word: Text) -> List<Text> { List.filled(count, word) }

expect read_lengths(["400"]) == [400]
expect read_lengths(["+3", "04", "393"]) == [3, 4, 393]
expect read_lengths(repeated(20, "20")) == List.filled(20, Length(20))

expect read_lengths(["401"]) fails :too_many_rings
expect read_lengths(repeated(19, "20") + ["21"]) fails :too_many_rings
expect read_lengths(["3", each("", "+") + "9".repeat(each(18, 19, 1000))]) fails :too_many_rings
expect read_lengths(repeated(21, each("1", "20", "9".repeat(30)))) fails :too_many_chains

expect read_lengths(["3", each("0", "-1", "-" + "9".repeat(30))]) fails :too_short
expect read_lengths(["3", each("", "three", "3.0", "9".repeat(30) + "x")]) fails :not_a_number
