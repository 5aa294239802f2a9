import ./maker
import ./reader { Drawn, read_rings }
import ./samples { ring_at }

fn drawn_plainly(pile: Pile) -> List<Drawn> {
  read_rings(draw(pile, List.filled_by(pile.rings.size, ring => Look { ring, color: "tan" })).xml())
}

test "a ring on top is whole, and one below it is broken twice" {
  drawn = drawn_plainly(Pile { rings: [ring_at(0, 0), ring_at(140, 0)] })
  expect drawn.map(ring => Int(ring.outlines.size)) == [1, 2]
}

test "a rope is painted where its ring is" (seed: u16) {
  pile = maker.make([3, 3, 3], seed).pile
  for ring, rope in drawn_plainly(pile) {
    expect (rope.circle.center - pile.rings[ring].center).length() < 0.2
    expect (rope.circle.radius - pile.rings[ring].radius).abs() < 0.1
  }
}

test "only the upper rope is painted at a crossing" (seed: u16) {
  pile = maker.make([3, 3, 3], seed).pile
  drawn = drawn_plainly(pile)
  for crossing in pile.crossings() {
    for ring, rope in drawn { expect rope.covers(crossing.at) == (ring == crossing.over) }
  }
}

test "a rope's ink and color stop short of each rope that it passes under" (seed: u16) {
  pile = maker.make([3, 3, 3], seed).pile
  drawn = drawn_plainly(pile)
  for crossing in pile.crossings() {
    under = drawn[crossing.under]
    for point in under.ink + under.outlines.flat_map(outline => outline) {
      if (point - crossing.at).length() > 20.0 { continue }

      // That's half of the upper rope, half of each one's line, and a pixel of bare paper.
      expect pile.rings[crossing.over].distance_to(point) > 6.0 + under.widest_line + 1.0
    }
  }
}

test "a rope's edges are inked wherever it shows, and no ink strays from it" {
  for rope in drawn_plainly(maker.make([3, 3, 3], each(0..3)).pile) {
    expect rope.ink.all(point => rope.circle.distance_to(point) < 6.3)
    for outline in rope.outlines { expect outline.all(point => rope.ink.has(point)) }
  }
}

test "a rope is painted all the way round, except where it passes under" {
  pile = maker.make([3, 3, 3], each(0..20)).pile
  crossings = pile.crossings()
  for ring, rope in drawn_plainly(pile) {
    overs = crossings.filter(crossing => crossing.under == ring)
    for step in 0..300 {
      point = pile.rings[ring].point_at((F64(step) + 0.3) * tau / 300.0)
      is_hidden = overs.any(crossing => {
        (crossing.at - point).length() < 20.0
          and pile.rings[crossing.over].distance_to(point) < 10.5
      })

      if not is_hidden { expect rope.covers(point) }
    }
  }
}

test "every stretch of rope between two crossings can be seen" (seed: u16) {
  pile = maker.make([2, 2, 3, 5], seed).pile
  crossings = pile.crossings()
  for at, ring in pile.rings {
    for stretch in stretches_in_view(
      ring,
      crossings.filter(under => under.under == at),
      pile.rings,
    ) {
      for span in [stretch.outer, stretch.inner] {
        expect (span.to - span.from) * ring.radius > 4.0
      }
    }
  }
}
