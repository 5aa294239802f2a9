import ./links { Length, Links }
import ./maker
import ./reader { Drawn, Page, between, read_page, read_rings }

type Short = Int where 1 <= it <= 5

test "the puzzle's page asks its question, and letters each ring once" {
  page = puzzle_page(maker.make([3, 3, 3], each(0..5)), "a <note>")
  expect page.contains("three separate") and page.contains("a &lt;note&gt;")
  expect read_rings(page).filter_map(ring => ring.letter).join("") == "ABCDEFGHIJ"
}

test "a ring's letter and color depend on where it lies, and not on its place in the stack" {
  rings = maker.make([2, 3, 4], each(0..5)).pile.rings
  upturned =
    plain_looks(rings.reversed()).map(look => Look { ..look, ring: rings.size - 1 - look.ring })
  expect upturned == plain_looks(rings)
}

// Finds the links from the paint alone: each ring of a linked pair is on top at one crossing.
fn painted_links(drawn: [Drawn]) -> Links {
  circles = drawn.map(ring => ring.circle())
  var pairs = List<(Int, Int)>()
  for (a, b) in Pile { rings: circles }.overlaps() {
    tops = Side.all.count(side => drawn[a].covers(circles[a].crossing_point(circles[b], side)))
    if tops == 1 { pairs.push((a, b)) }
  }

  Links(drawn.size, pairs)
}

test "a reader who solves the printed puzzle finds what the key shows" (
  seed: u16,
  first: Short,
  second: Short,
) {
  made = maker.make([first, second, 3], seed)
  count = made.pile.rings.size
  shown = read_rings(puzzle_page(made, ""))[..count]
  links = painted_links(shown)
  answer = links.only_answer([first, second, 3]) else panic("the picture has no single answer")

  key = key_page(made, "")
  drawn = read_rings(key)
  expect between(key, "<title>Cut Ring ", "<") == shown[answer].letter
  for at, ring in drawn[..count] {
    expect ring.outlines == shown[at].outlines and ring.letter == shown[at].letter
    expect (ring.color == answer_color) == (at == answer)
  }

  // The freed chains follow, one after another. Each lies on the later ones, and never under them.
  var rest = drawn[count..].map(ring => {
    shown.find_where(in_heap => in_heap.letter == ring.letter) else panic("an unknown letter")
  })

  chains = links.chains_after(answer) else panic("the answer leaves chains")
  for _ in chains {
    chain = chains.first_where(found => found.has(rest[0])) else panic("the cut ring is drawn")
    expect rest[..chain.size] == chain or rest[..chain.size] == chain.reversed()
    rest.remove_range(0, chain.size)
    for ring in chain {
      for later in rest {
        (upper, lower) = (shown[ring].circle(), shown[later].circle())
        if upper.crosses(lower) {
          expect Side.all.all(side => shown[ring].covers(upper.crossing_point(lower, side)))
        }
      }
    }
  }

  expect rest.is_empty()
}

test "a chain that's laid out is legible, and only its neighbors touch" {
  length = each(1, 2, 9, 10, 11, 45)
  pile = laid_out(length, each(9, 14))
  expect legible.is_legible(pile.rings)
  expect pile.overlaps() == List.filled_by(length - 1, place => (Int(place), place + 1))
  expect pile.links().is_one_piece()
}

fn expect_tidy(page: Page) {
  areas = page.groups.map(group => group.area) + page.lines.map(line => line.area)
  for at, area in areas {
    expect page.area.holds(area)
    for earlier in areas[..at] { expect area.gap_to(earlier) > 0.0 }
  }

  // Pictures are far enough apart not to look linked. The heap's ropes open at their full width.
  for at, group in page.groups {
    for earlier in page.groups[..at] { expect group.area.gap_to(earlier.area) >= 2.0 * 12.0 }
  }

  expect (page.groups[0].scale * page.zoom - 1.0).abs() < 0.01
}

test "every picture and line of text is on the page, and clear of the others" {
  set_time_limit(120s)
  cases: List<List<Length>> = [[1, 1], [9], [3, 3, 3], [1, 2, 3, 4, 5, 6], [9, 10, 25]]
  made = maker.make(cases[each(0..5)], 1)
  expect_tidy(read_page(puzzle_page(made, "a long note ".repeat(20))))
  expect_tidy(read_page(key_page(made, "a long note ".repeat(20))))
}
