import ./pile { Pile }
import ./reader { Drawn, read_rings }
import ./rope { Look }
import ./samples { ring_at }

test "a letter fits on its disc, however long the letters run" {
  letter = each("A", "AA", "AAA")
  svg = rope.draw(Pile { rings: [ring_at(40, 70)] }, [
    Look { ring: 0, color: "tan", letter: Text(letter) },
  ]).xml()
  [Drawn { lettering: some(area), tag: some(tag), .. }] = read_rings(svg) else panic("no letter")
  expect (area.low - tag.center).abs().max((area.high - tag.center).abs()).length() < tag.radius
}

test "the largest letters stay on their discs, and only crowded ones are set narrower" {
  // The last two rings push the first two's letters together. No heap has any closer than 32.
  apart = each(0, 4, 20)
  rings = [ring_at(0, 0), ring_at(232 + apart, 0), ring_at(-140, 0), ring_at(372 + apart, 0)]
  looks = [0, 1].map(ring => Look { ring, color: "tan", letter: "AA" })

  // No picture in a book is scaled smaller, as its ropes would be under 1.2 mm.
  svg = rope.draw(Pile { rings }, looks, scale_in_book: 0.54).xml()
  tags = read_rings(svg).map(ring => {
    Drawn { lettering: some(area), tag: some(tag), .. } = ring else panic("no letter")
    expect area.high.y - area.low.y > 21.29 and ring.holds_its_letter()
    tag
  })

  // Each disc's outline reaches 0.8 past its radius.
  expect tags[1].center.x - tags[0].center.x == F64(32 + apart)
  expect tags[0].radius + tags[1].radius + 1.6 < F64(32 + apart)
  expect svg.contains("textLength") == (apart < 20)
}
