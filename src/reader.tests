// Reads rings back from SVG, as a renderer would, so that tests can judge what's really drawn.
import vectors { vec2 }
import ./circle { Circle, Point }

pub data Drawn { outlines: List<List<Point>>, color: Text, letter: Text? }

// Returns the text between the first `before` and the next `after`.
pub fn between(text: Str, before: Str, after: Str) -> Text? {
  (_, rest) = text.cut_text(before)
  (inside, _) = (try rest).cut_text(after)
  inside
}

pub fn read_rings(svg: Str) -> List<Drawn> {
  svg.split_text(`<g class="ring"`).list()[1..].map(rest => {
    (group, _) = rest.cut_text("</g>")
    body = between(group, `<path d="M`, `Z"`) else panic("a ring has a body")
    Drawn {
      outlines: body.split_text("ZM").map(outline => flatten(outline)),
      color: between(group, `Z" fill="`, `"`) else panic("a ring has a color"),
      letter: between(group, "<text", "</text>").map(text => Text(text.cut('>').1 else "")),
    }
  })
}

// Turns a path of lines and short arcs into a polygon.
fn flatten(path: Str) -> List<Point> {
  var points = List<Point>()
  for command in path.split_in(ascii_set("AL")) {
    numbers = command.words().map(word => word.to_float() else panic("not a number"))
    end = vec2(numbers[numbers.size - 2], numbers[numbers.size - 1])
    if numbers is [radius, _, _, _, sweep, _, _] {
      points.append(arc_points(points[points.size - 1], end, radius, sweep == 1.0))
    } else {
      points.push(end)
    }
  }

  points
}

fn arc_points(from: Point, to: Point, radius: F64, is_clockwise: Bool) -> List<Point> {
  chord = to - from
  if chord.length() < 10.0 { return [to] }

  bulge = radius - (radius * radius - chord.length_squared() / 4.0).sqrt()
  middle = from.mix(to, 0.5)
    + chord.perpendicular().normalize_or_zero() * if is_clockwise { -bulge } else { bulge }
  arc_points(from, middle, radius, is_clockwise) + arc_points(middle, to, radius, is_clockwise)
}

// Whether the ring's rope is painted at this point.
pub fn Drawn.covers(self, point: Point) -> Bool {
  @outlines.any(outline => {
    var is_inside = false
    for at, a in outline {
      b = outline[(at + 1) % outline.size]
      if (a.y > point.y) == (b.y > point.y) { continue }
      if point.x < a.x + (b.x - a.x) * (point.y - a.y) / (b.y - a.y) { is_inside = not is_inside }
    }

    is_inside
  })
}

// Recovers the middle line of the rope, by fitting a circle to its outline.
pub fn Drawn.circle(self) -> Circle {
  points = @outlines.flat_map(outline => outline)
  count = F64(points.size)
  var center = vec2(points.sum(point => point.x), points.sum(point => point.y)) * (1.0 / count)
  var radius = 0.0
  for _ in 0..60 {
    radius = points.sum(point => (point - center).length()) / count
    var total = vec2(0.0, 0.0)
    for point in points {
      total = total + point - (point - center).normalize_or_zero() * radius
    }

    center = total * (1.0 / count)
  }

  Circle { center, radius }
}
