import ./circle { direction }
import ./samples { ring_at, venn }

test "rings that cross steeply, or keep apart, are legible" {
  expect is_legible([ring_at(0, 0), ring_at(each(80, 140, 168, 232, 500), 0)])
  expect is_legible(venn())
}

test "rings that coincide, cross at a slant, graze or nearly touch aren't legible" {
  expect not is_legible([ring_at(0, 0), ring_at(each(0, 70, 169, 200, 231), 0)])
}

test "a ring may not lie wholly inside another" {
  expect not is_legible([ring_at(0, 0, 200), ring_at(10, 0, 60)])
}

test "three ropes may not meet at one spot, or near one" {
  // The first two cross at (80, 60).
  rings = [ring_at(0, 0), ring_at(160, 0), ring_at(80, 160 - each(0, 10, 20))]
  expect is_clear_pair(rings[0], rings[1])
  expect not avoids_crossings(rings[2], rings[0], rings[1])

  // These cross in pairs at 60 degrees, and all pass through the origin.
  meeting = [ring_at(0, -150, 150), ring_at(130, 75, 150), ring_at(-130, 75, 150)]
  expect is_clear_pair(meeting[0], meeting[1]) and is_clear_pair(meeting[1], meeting[2])
  expect not is_legible(meeting)
}

test "a letter goes on the far side from a neighbor, and needs room" {
  ring = ring_at(0, 0)
  spot = label_spot(ring, [ring, ring_at(140, 0)]) else panic("there's room")
  expect spot.x < -99.0

  crowd =
    List.filled_by(6, i => Circle { center: direction(F64(i) * tau / 6.0) * 100.0, radius: 30.0 })
  expect label_spot(ring, crowd) is none
}
