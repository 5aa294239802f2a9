import ./legible
import ./pile { Pile }

test "shaking keeps the heap legible and its links in place, and adds overlaps" {
  var before = 0, after = 0
  for seed in 0..30 {
    var rng = random.new(seed)
    links = linking.propose([3, 3, 4], edit rng) else continue
    var rings = layout.arrange(links, edit rng) else panic("it jammed")
    before += Pile { rings }.overlaps().size
    add_false_overlaps(edit rings, links, edit rng)
    after += Pile { rings }.overlaps().size

    expect legible.is_legible(rings)
    for at, ring in rings {
      expect links.partners_of(at).all(other => ring.crosses(rings[other]))
    }
  }

  expect after > before + 30
}
