import ./samples { ring_at }

type Offset = Int where -250 <= it <= 250
type Radius = Int where 20 <= it <= 200

test "two circles cross at the corners of their 3-4-5 triangles" {
  a = ring_at(0, 0, 30)
  b = ring_at(50, 0, 40)
  expect (a.crossing_point(b, :left) - vec2(18.0, -24.0)).length() < 1e-9
  expect (a.crossing_point(b, :right) - vec2(18.0, 24.0)).length() < 1e-9
  expect a.crossing_cosine(b) == 0.0
}

test "circles that touch, nest or coincide don't cross" {
  expect not ring_at(0, 0).crosses(each(ring_at(200, 0), ring_at(10, 0, 50), ring_at(0, 0)))
}

test "a crossing lies on both circles" (x: Offset, y: Offset, radius: Radius, side: Side) {
  a = ring_at(0, 0)
  b = ring_at(x, y, radius)
  if not a.crosses(b) { return }

  point = a.crossing_point(b, side)
  expect a.distance_to(point) < 1e-6 and b.distance_to(point) < 1e-6
  expect (a.point_at(a.angle_of(point)) - point).length() < 1e-6
}

// The claims about legibility and tangles take these measures on trust, so each is compared here
// with another way of working it out.

test "crossing and enclosing agree with exact arithmetic, even where circles just touch" {
  a = ring_at(3, -2, 13)
  for x in -30..=30 {
    for y in -30..=30 {
      squared = x * x + y * y
      expect a.encloses(ring_at(3 + x, y - 2).center) == (squared < 13 * 13)
      for radius in [1, 8, 12, 13, 18] {
        expect a.crosses(ring_at(3 + x, y - 2, radius))
          == ((13 - radius).pow(2) < squared < (13 + radius).pow(2))
      }
    }
  }
}

test "a point's distance is to the nearest place on the rope" (
  x: Offset,
  y: Offset,
  radius: Radius,
) {
  ring = ring_at(7, -11, radius)
  point = ring_at(x, y).center
  nearest = List
      .filled_by(3600, step => (ring.point_at(F64(step).to_radians() / 10.0) - point).length())
      .min()
    else panic("there are steps")
  expect 0.0 <= nearest - ring.distance_to(point) + 1e-9 < 0.2
}

test "two crossings lie on opposite sides, at the angle between the radii" (
  x: Offset,
  y: Offset,
  radius: Radius,
) {
  a = ring_at(7, -11)
  b = ring_at(x, y, radius)
  if not a.crosses(b) { return }

  for side in Side.all {
    point = a.crossing_point(b, side)
    expect a.distance_to(point) < 1e-6 and b.distance_to(point) < 1e-6
    expect ((b.center - a.center).cross(point - a.center) < 0.0) == (side == :left)
    expect ((a.angle_of(point) - b.angle_of(point)).cos().abs() - a.crossing_cosine(b)).abs() < 1e-6
  }
}
