import random
import ./knots { link_determinant }
import ./legible
import ./samples { ring_at, venn }

fn Pile.determinant(self, group: [Int]) -> Int { link_determinant(@rings, @crossings(), group) }

test "a clasp links two rings, and without one the upper ring lies on top" {
  lying = Pile { rings: [ring_at(0, 0), ring_at(140, 0), ring_at(900, 0)] }
  expect lying.crossings().map(crossing => crossing.over) == [0, 0]
  expect lying.links().partners_of(0).is_empty()
  expect lying.determinant([0, 1]) == 0

  linked = Pile { ..lying, clasps: Map.of_pairs([((0, 1), Side.right)]) }
  expect linked.crossings().map(crossing => crossing.over) == [0, 1]
  expect linked.links().partners_of(0) == [1]
  expect linked.determinant([0, 1]) == 2
}

test "a clasp through a third ring is refused, and one outside it isn't" {
  expect not Pile { rings: venn(), clasps: Map.of_pairs([((0, 2), Side.left)]) }.is_untangled()

  free = Pile { rings: venn(), clasps: Map.of_pairs([((0, 2), Side.right)]) }
  expect free.is_untangled() and free.determinant([0, 1, 2]) == 0
}

test "Borromean rings can't be lifted off in any order" {
  woven = Pile { rings: venn() }.crossings().map(crossing => {
    if crossing.over == 0 and crossing.under == 2 {
      Crossing { ..crossing, over: 2, under: 0 }
    } else {
      crossing
    }
  })

  expect link_determinant(venn(), woven, [0, 1, 2]) == 16
  first = each(0..3)
  second = (first + each(1, 2)) % 3
  expect not lifts_in_order(woven, [[first], [second], [3 - first - second]])
}

test "stacked rings lift off from the top, and not from the bottom" {
  crossings = Pile { rings: venn() }.crossings()
  expect lifts_in_order(crossings, [[0], [1], [2]])
  expect not lifts_in_order(crossings, [[0], [2], [1]])
  expect not lifts_in_order(crossings, [[0, 2], [1]])
}

test "knot theory agrees that an untangled pile is held only by its links" {
  var rng = random.new(1), chains = 0, parted = 0, caught = 0
  for _ in 0..3000 {
    var pile = Pile { rings: [] }
    for _ in 0..200 {
      rings = pile.rings + [ring_at(rng.below(300), rng.below(300), rng.between(90, 140))]
      if rings.size <= 5 and legible.is_legible(rings) { pile.rings = rings }
    }

    for pair in pile.overlaps() {
      if rng.chance(0.5) { pile.clasps[pair] = Side.all[rng.below(2)] }
    }

    everything = List.filled_by(pile.rings.size, ring => Int(ring))
    if not pile.is_untangled() {
      if not pile.links().is_one_piece() and pile.determinant(everything) != 0 { caught += 1 }
    } else if not pile.links().is_one_piece() {
      expect pile.determinant(everything) == 0
      parted += 1
    } else if pile.clasps.size == everything.size - 1 {
      expect pile.determinant(everything) == 2.pow(pile.clasps.size)
      chains += 1
    }
  }

  expect chains > 100 and parted > 100
  expect caught > 10  // Hidden tangles do come up among the piles that are refused.
}
