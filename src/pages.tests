import ./maker
import ./reader { read_rings }

test "the puzzle's page asks its question, and letters each ring once" {
  page = puzzle_page(maker.make([3, 3, 3], each(0..5)), "a <note>")
  expect page.contains("three separate") and page.contains("a &lt;note&gt;")
  expect read_rings(page).filter_map(ring => ring.letter).join("") == "ABCDEFGHIJ"
}

test "a ring's letter and color depend on where it lies, and not on its place in the stack" {
  rings = maker.make([2, 3, 4], each(0..5)).pile.rings
  upturned =
    plain_looks(rings.reversed()).map(look => Look { ..look, ring: rings.size - 1 - look.ring })
  expect upturned == plain_looks(rings)
}
