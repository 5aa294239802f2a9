import ./samples { ring_at }

type Offset = Int where -250 <= it <= 250
type Radius = Int where 20 <= it <= 200

test "two circles cross at the corners of their 3-4-5 triangles" {
  a = ring_at(0, 0, 30)
  b = ring_at(50, 0, 40)
  expect (a.crossing_point(b, :left) - vec2(18.0, -24.0)).length() < 1e-9
  expect (a.crossing_point(b, :right) - vec2(18.0, 24.0)).length() < 1e-9
  expect a.crossing_cosine(b) == 0.0
}

test "circles that touch, nest or coincide don't cross" {
  expect not ring_at(0, 0).crosses(each(ring_at(200, 0), ring_at(10, 0, 50), ring_at(0, 0)))
}

test "a crossing lies on both circles" (x: Offset, y: Offset, radius: Radius, side: Side) {
  a = ring_at(0, 0)
  b = ring_at(x, y, radius)
  if not a.crosses(b) { return }

  point = a.crossing_point(b, side)
  expect a.distance_to(point) < 1e-6 and b.distance_to(point) < 1e-6
  expect (a.point_at(a.angle_of(point)) - point).length() < 1e-6
}
