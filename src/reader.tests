// Reads pages back from SVG, as a renderer would, so that tests can judge what's really drawn.
import vectors { vec2 }
import ./circle { Circle, Point, Side }
import ./links { Links }
import ./pile { Crossing, Pile }

pub data Drawn {
  circle: Circle,               // the middle of the rope
  outlines: List<List<Point>>,  // the areas that are filled with its color
  color: Text,
  ink: List<Point>,  // points along the lines of its edges and its twist
  widest_line: F64,
  letter: Text?,
  lettering: Area?,  // where the letter is written
  tag: Circle?,      // the disc behind the letter
}

// A part of the page, in the page's units.
pub data Area { low: Point, high: Point }

// A picture's rings and glows are in its own units, which `scale` turns into the page's.
pub data Group { rings: List<Drawn>, glows: List<Circle>, scale: F64, area: Area }

pub data TextLine { text: Text, font_size: F64, area: Area }

// The page opens `zoom` times as large as its units. On paper, that's in millimeters.
pub data Page { area: Area, zoom: F64, groups: List<Group>, lines: List<TextLine> }

// A generous width for a character, as a share of the font's size.
const character_width = 0.6

// Returns the text between the first `before` and the next `after`.
pub fn between(text: Str, before: Str, after: Str) -> Text? {
  (_, rest) = text.cut_text(before)
  (inside, _) = (try rest).cut_text(after)
  inside
}

fn numbers_in(text: Str) -> List<F64> {
  text.words().map(word => word.to_float() else panic("not a number"))
}

fn numbers_between(text: Str, before: Str, after: Str) -> List<F64> {
  numbers_in(between(text, before, after) else panic("numbers are missing"))
}

// The first attribute with this name.
fn attribute(text: Str, name: Str) -> F64 {
  value = between(text, " {name}=\"", `"`) else panic("an attribute is missing")
  numbers_in(value.trim_suffix("mm"))[0]
}

fn read_circles(svg: Str) -> List<Circle> {
  svg.lines().filter(line => line.starts_with("<circle")).map(line => Circle {
    center: vec2(attribute(line, "cx"), attribute(line, "cy")),
    radius: attribute(line, "r"),
  })
}

// Returns the pages in one of a book's files.
pub fn sections(html: Str) -> List<Text> {
  html.split_text("<section>").list()[1..].map(rest => Text(rest.cut_text("</section>").0))
}

pub fn read_page(svg: Str) -> Page {
  [width, height] = numbers_between(svg, `viewBox="0 0 `, `"`) else panic("no view box")
  zoom = attribute(svg, "width") / width
  expect (attribute(svg, "height") / height - zoom).abs() < 0.001

  // Each picture is inside two transforms. Of the text, only the rings' letters name a font.
  parts = svg.split_text(`<g transform="`).list()
  Page {
    area: Area { low: vec2(0.0, 0.0), high: vec2(width, height) },
    zoom,
    groups: parts[1..].chunks(2).map(pair => read_group(pair[0], pair[1])),
    lines: svg.lines()
      .filter(line => line.starts_with("<text") and not line.contains("font-family"))
      .map(line => read_text_line(line)),
  }
}

fn read_text_line(element: Str) -> TextLine {
  expect element.contains(`text-anchor="middle"`)
  text = (between(element, ">", "<") else panic("no text")).replace("&#39;", "'")
  size = attribute(element, "font-size")
  base = vec2(attribute(element, "x"), attribute(element, "y"))
  is_narrowed = element.contains(`lengthAdjust="spacingAndGlyphs"`)
  natural = F64(text.size) * size * character_width
  half = (if is_narrowed { attribute(element, "textLength") } else { natural }) / 2.0
  TextLine {
    text,
    font_size: size,
    area: Area { low: base - vec2(half, 0.8 * size), high: base + vec2(half, 0.2 * size) },
  }
}

fn scale_of(transform: Str) -> F64 { numbers_between(transform, "scale(", ")")[0] }

fn transformed(point: Point, transform: Str) -> Point {
  [x, y] = numbers_between(transform, "translate(", ")") else panic("no translation")
  point * scale_of(transform) + vec2(x, y)
}

fn read_group(outer: Str, inner: Str) -> Group {
  rings = read_rings(inner)
  glows = read_circles(inner.cut_text(`<g class="ring"`).0)
  var painted = rings.flat_map(ring => ring.outlines.flat_map(outline => outline))
  for tag in rings.filter_map(ring => ring.tag) {
    reach = vec2(tag.radius, tag.radius)
    painted.extend([tag.center - reach, tag.center + reach])
  }

  var low = painted[0], high = low
  for point in painted {
    low = low.min(point)
    high = high.max(point)
  }

  Group {
    rings,
    glows,
    scale: scale_of(outer) * scale_of(inner),
    area: Area {
      low: transformed(transformed(low, inner), outer),
      high: transformed(transformed(high, inner), outer),
    },
  }
}

// All of the page's text, as if it were on one line.
pub fn Page.words(self) -> Text { @lines.map(line => line.text).join(" ") }

// The page's heap, without the sizes of its letters and their discs, which depend on the paper.
pub fn Page.heap(self) -> List<Drawn> {
  @groups[0].rings.map(ring => Drawn {
    ..ring,
    lettering: none,
    tag: ring.tag.map(tag => Circle { ..tag, radius: 0.0 }),
  })
}

pub fn Area.holds(self, other: Area) -> Bool {
  @low.min(other.low) == @low and @high.max(other.high) == @high
}

// How much bare paper lies between two areas. It's negative if they overlap.
pub fn Area.gap_to(self, other: Area) -> F64 {
  gaps = (other.low - @high).max(@low - other.high)
  max(gaps.x, gaps.y)
}

pub fn read_rings(svg: Str) -> List<Drawn> {
  svg.split_text(`<g class="ring"`).list()[1..].map(rest => {
    (group, _) = rest.cut_text("</g>")
    body = between(group, `<path d="M`, `Z"`) else panic("a ring has a body")
    strokes =
      group.lines().filter(line => line.starts_with("<path") and not line.contains(`stroke="none"`))
    Drawn {
      circle: middle_line(body),
      outlines: body.split_text("ZM").map(outline => flatten(outline)),
      color: between(group, `Z" fill="`, `"`) else panic("a ring has a color"),
      letter: between(group, "<text", "</text>").map(text => Text(text.cut('>').1 else "")),
      ink: strokes.flat_map(stroke => {
        path = between(stroke, `d="`, `"`) else panic("a path has data")
        path.replace("Z", "").split('M').list()[1..].flat_map(part => flatten(part))
      }),
      widest_line: strokes
          .map(stroke => if stroke.contains("stroke-width") {
            attribute(stroke, "stroke-width")
          } else {
            1.0
          })
          .max()
        else panic("a ring has lines"),
      lettering: group.lines()
        .first_where(line => line.starts_with("<text"))
        .map(line => read_text_line(line).area),
      tag: read_circles(group).max_by(disc => disc.radius),
    }
  })
}

// Turns a path of lines and short arcs into a polygon.
fn flatten(path: Str) -> List<Point> {
  var points = List<Point>()
  for command in path.split_in(ascii_set("AL")) {
    numbers = numbers_in(command)
    end = vec2(numbers[numbers.size - 2], numbers[numbers.size - 1])
    if numbers is [radius, _, _, _, sweep, _, _] {
      points.append(arc_points(points[points.size - 1], end, radius, sweep == 1.0))
    } else {
      points.push(end)
    }
  }

  points
}

fn arc_points(from: Point, to: Point, radius: F64, is_clockwise: Bool) -> List<Point> {
  chord = to - from
  if chord.length() < 10.0 { return [to] }

  bulge = radius - (radius * radius - chord.length_squared() / 4.0).sqrt()
  middle = from.mix(to, 0.5)
    + chord.perpendicular().normalize_or_zero() * if is_clockwise { -bulge } else { bulge }
  arc_points(from, middle, radius, is_clockwise) + arc_points(middle, to, radius, is_clockwise)
}

// Whether the letter is on the white of its disc, inside the rim. Capitals stand on the baseline,
// and are 0.72 of their font's size. A fifth of a unit is allowed for the rounding in the SVG.
pub fn Drawn.holds_its_letter(self) -> Bool {
  (some(area), some(disc)) = (@lettering, @tag) else panic("a ring has no letter")
  size = area.high.y - area.low.y
  baseline = area.high.y - 0.2 * size
  corners = [vec2(area.low.x, baseline - 0.72 * size), vec2(area.high.x, baseline)]
  corners.all(corner => (corner - disc.center).length() < disc.radius - 2.0 + 0.2)
}

// Whether the ring's rope is painted at this point.
pub fn Drawn.covers(self, point: Point) -> Bool {
  @outlines.any(outline => {
    var is_inside = false
    for at, a in outline {
      b = outline[(at + 1) % outline.size]
      if (a.y > point.y) == (b.y > point.y) { continue }
      if point.x < a.x + (b.x - a.x) * (point.y - a.y) / (b.y - a.y) { is_inside = not is_inside }
    }

    is_inside
  })
}

// Recovers the middle line of a rope from the arcs along its two edges. Their ends are rounded, so
// a longer arc says more about the center.
fn middle_line(body: Str) -> Circle {
  var from = vec2(0.0, 0.0), total = vec2(0.0, 0.0), weight = 0.0, radii = List<F64>()
  for command in body.replace("ZM", "L").split_in(ascii_set("AL")) {
    numbers = numbers_in(command)
    to = vec2(numbers[numbers.size - 2], numbers[numbers.size - 1])
    if numbers is [radius, _, _, _, sweep, _, _] {
      chord = to - from
      depth = (radius * radius - chord.length_squared() / 4.0).sqrt()
      center = from.mix(to, 0.5)
        + chord.perpendicular().normalize_or_zero() * if sweep == 1.0 { depth } else { -depth }
      total = total + center * chord.length_squared()
      weight += chord.length_squared()
      radii.push(radius)
    }

    from = to
  }

  radii.sort()
  Circle { center: total * (1.0 / weight), radius: (radii[0] + radii[radii.size - 1]) / 2.0 }
}

// Finds the crossings from the paint alone. Just one rope has to be painted at each.
pub fn painted_crossings(drawn: [Drawn]) -> List<Crossing> {
  circles = drawn.map(ring => ring.circle)
  Pile { rings: circles }.overlaps().flat_map(((a, b)) => Side.all.map(side => {
    at = circles[a].crossing_point(circles[b], side)
    expect drawn[a].covers(at) != drawn[b].covers(at)
    if drawn[a].covers(at) {
      Crossing { at, over: a, under: b }
    } else {
      Crossing { at, over: b, under: a }
    }
  }))
}

// Each ring of a linked pair is on top at one crossing.
pub fn painted_links(drawn: [Drawn]) -> Links {
  passes = painted_crossings(drawn).map(crossing => (crossing.over, crossing.under))
  Links(drawn.size, passes.filter(((over, under)) => passes.has((under, over))))
}
