import ./circle { Circle, Side }
import ./pile { is_free_clasp }
import ./samples { ring_at, venn }

// Links these pairs, each at its free crossing if it has one.
fn clasped(rings: [Circle], pairs: [(Int, Int)]) -> Pile {
  clasps = Map.of(pairs, ((upper, lower)) => {
    side = if is_free_clasp(rings, upper, lower, :left) { Side.left } else { Side.right }
    ((upper, lower), side)
  })

  Pile { rings, clasps }
}

test "a ring that holds two others, which lie on each other, is a puzzle" {
  made = Puzzle(clasped(venn(), [(0, 1), (1, 2)]), [1, 1])
  expect made.answer == 1 and made.chains == [[0], [2]]
  expect count_false_overlaps(made.pile) == 1
}

test "a heap that's hard to read is refused" {
  expect Puzzle(clasped([ring_at(0, 0), ring_at(195, 0)], [(0, 1)]), [1]) fails :illegible
}

test "a heap with a ring that's loose already is refused" {
  expect Puzzle(clasped(venn(), [(0, 1)]), [1, 1]) fails :already_apart
}

test "a heap with two answers, or with none, is refused" {
  expect Puzzle(clasped(venn(), [(0, 1), (1, 2)]), each([2], [1, 2])) fails :no_single_answer
}

test "a heap with a clasp through a third ring is refused" {
  clasps = Map.of_pairs([((0, 1), Side.left), ((0, 2), Side.left)])
  expect Puzzle(Pile { rings: venn(), clasps }, [1, 1]) fails :tangled
}

test "chains that each lie on the other are refused" {
  // Ring 4 holds the loose ring 1 and the chain 0, 2, 3. Ring 1 lies under ring 0, and on ring 3.
  rings = [
    ring_at(0, 0),
    ring_at(-150, 0),
    ring_at(-50, 70),
    ring_at(-100, -70),
    ring_at(-170, 160),
  ]
  expect Puzzle(clasped(rings, [(0, 2), (2, 3), (2, 4), (1, 4)]), [1, 3]) fails :woven
}

test "a heap with no false overlap is refused" {
  row = [ring_at(0, 0), ring_at(150, 0), ring_at(300, 0)]
  expect Puzzle(clasped(row, [(0, 1), (1, 2)]), [1, 1]) fails :too_few_overlaps
}
