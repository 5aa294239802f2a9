// Draws rings of rope as SVG. A rope really is broken wherever it passes under another, so the
// order of the elements doesn't matter, and the picture reads the same in black and white.
import markup
import math { pi, tau }
import ./circle { Circle, Point, Side }
import ./legible { rope_width }
import ./letters
import ./pile { Crossing, Pile }

pub const ink = "#33261a"

const half_width = F64(rope_width) / 2.0

// The bare paper on each side of a rope that passes over.
const gap = 3.5

// The distance between the slanted lines that show the rope's twist.
const twist_pitch = 9.0

// A letter is written on a white disc with a colored rim. The radius is to the outside of the rim.
const usual_tag_radius = 14.0
const tag_rim = 2.0

// As shares of the font's size: how tall a capital is, how wide a W is, and how wide A to E are,
// which are all that a book's letters have past Z.
const capital_height = 0.72
const widest_capital = 0.95
const usual_capital = 0.72

// How one of a pile's rings is shown.
pub data Look { ring: Int, color: Text, letter: Text? = none, glows: Bool = false }

// Angles along one edge of a rope. `from` is the smaller.
data Span { from: F64, to: F64 }

// A length of rope. Its ends are slanted, to follow the ropes that it passes under.
data Stretch { outer: Span, inner: Span }

// Draws the rings in the order of `looks`, with no letter in a font smaller than `smallest_letter`.
pub fn draw(pile: Pile, looks: [Look], smallest_letter: F64 = 0.0) -> Html {
  crossings = pile.crossings()
  spots = letters.spots_of(pile.rings)
  glows = looks.filter(look => look.glows).map(look => glow(pile.rings[look.ring]))
  Html.join(
    glows + looks.map(look => {
      ring = pile.rings[look.ring]
      unders = crossings.filter(crossing => crossing.under == look.ring)
      label = tag(look, spots, smallest_letter)
      draw_ring(ring, stretches_in_view(ring, unders, pile.rings), look.color, label)
    })
  )
}

fn glow(ring: Circle) -> Html {
  """
    <circle cx="{number(ring.center.x)}" cy="{number(ring.center.y)}" r="{number(ring.radius)}" fill="none" stroke="#ffe97a" stroke-width="34"/>

    """
}

fn edge(ring: Circle, outward: F64) -> Circle { Circle { ..ring, radius: ring.radius + outward } }
fn outer_edge(ring: Circle) -> Circle { edge(ring, half_width) }
fn inner_edge(ring: Circle) -> Circle { edge(ring, -half_width) }

fn stretches_in_view(ring: Circle, unders: [Crossing], rings: [Circle]) -> List<Stretch> {
  whole = Span { from: 0.0, to: tau }
  if unders.is_empty() { return [Stretch { outer: whole, inner: whole }] }

  hidden = unders.sorted_by(crossing => ring.angle_of(crossing.at)).map(crossing => Stretch {
    outer: hidden_span(outer_edge(ring), rings[crossing.over], crossing.at),
    inner: hidden_span(inner_edge(ring), rings[crossing.over], crossing.at),
  })

  List.filled_by(hidden.size, at => {
    (next, turn) = if at + 1 < hidden.size { (hidden[at + 1], 0.0) } else { (hidden[0], tau) }
    Stretch {
      outer: Span { from: hidden[at].outer.to, to: next.outer.from + turn },
      inner: Span { from: hidden[at].inner.to, to: next.inner.from + turn },
    }
  })
}

// The part of a rope's edge that the ring `over` hides, with its gaps, at the crossing `at`.
fn hidden_span(line: Circle, over: Circle, at: Point) -> Span {
  middle = line.angle_of(at)
  ends = [-1.0, 1.0].map(way => {
    border = edge(over, way * (half_width + gap))
    points = Side.all.map(side => line.crossing_point(border, side))
    nearer = points.min_by(point => (point - at).length()) else panic("there are two sides")
    middle + (line.angle_of(nearer) - middle + pi).floor_mod(tau) - pi
  })

  Span { from: min(ends[0], ends[1]), to: max(ends[0], ends[1]) }
}

fn draw_ring(ring: Circle, stretches: [Stretch], color: Str, label: Html) -> Html {
  var body = "", edges = "", twist = ""
  for stretch in stretches {
    outward = arc(outer_edge(ring), stretch.outer.from, stretch.outer.to)
    back = arc(inner_edge(ring), stretch.inner.to, stretch.inner.from)
    body.add("M{outward}L{back}Z")
    edges.add("M{outward}M{back}")
    twist.add(twist_marks(ring, stretch))
  }

  """
    <g class="ring" fill="none" stroke="{ink}">
    <path d="{body}" fill="{color}" stroke="none"/>
    <path d="{twist}" stroke-opacity="0.4"/>
    <path d="{edges}" stroke-width="1.6"/>
    {label}</g>

    """
}

fn twist_marks(ring: Circle, stretch: Stretch) -> Text {
  step = tau / (tau * ring.radius / twist_pitch).round()
  var marks = "", angle = (stretch.outer.from / step).ceil() * step
  while angle < stretch.outer.to - 1e-6 {
    if stretch.inner.from <= angle + step <= stretch.inner.to + 1e-6 {
      start = outer_edge(ring).point_at(angle)
      marks.add("M{pair(start)}L{pair(inner_edge(ring).point_at(angle + step))}")
    }

    angle += step
  }

  marks
}

// The path data for an arc, from its first point on. It goes in quarter turns at most, because
// rounding the ends of a longer arc can move its middle a long way.
fn arc(line: Circle, from: F64, to: F64) -> Text {
  pieces = ((to - from).abs() / (pi / 2.0)).ceil().to_int(1, 5) else panic("an arc has a length")
  radius = number(line.radius)
  sweep = if to > from { 1 } else { 0 }
  var path = pair(line.point_at(from))
  for piece in 1..=pieces {
    end = line.point_at(from + (to - from) * F64(piece) / F64(pieces))
    path.add("A{radius} {radius} 0 0 {sweep} {pair(end)}")
  }

  path
}

// Draws a ring's letter, if it has one. `spots` has the place for each ring's.
fn tag(look: Look, spots: [Point], smallest_letter: F64) -> Html {
  letter = look.letter else return ""
  at = spots[look.ring]
  size = max(smallest_letter, F64(if letter.size == 1 { 18 } else { 26 / letter.size }))
  width = size * if letter.size == 1 { widest_capital } else { usual_capital * F64(letter.size) }
  height = size * capital_height

  // The disc grows to hold its letter, but its outline stops short of halfway to another's spot.
  wanted = max(usual_tag_radius, width.hypot(height) / 2.0 + tag_rim)
  var radius = wanted
  for ring, spot in spots {
    if ring != look.ring { radius = min(radius, (spot - at).length() / 2.0 - 1.0) }
  }

  // On a disc that was stopped, the letter keeps its height and is set narrower.
  room = ((2.0 * (radius - tag_rim)).powi(2) - height.powi(2)).sqrt()
  length: Text? = if radius < wanted { number(room) } else { none }
  adjust = length.map(_ => "spacingAndGlyphs")

  """
    <circle cx="{number(at.x)}" cy="{number(at.y)}" r="{short(radius)}" fill="{look.color}" stroke-width="1.6"/>
    <circle cx="{number(at.x)}" cy="{number(at.y)}" r="{short(radius - tag_rim)}" fill="#fff" stroke="none"/>
    <text x="{number(at.x)}" y="{number(at.y + 0.35 * size)}" font-size="{short(size)}" textLength="{length}" lengthAdjust="{adjust}" font-family="Helvetica, Arial, sans-serif" font-weight="bold" text-anchor="middle" fill="{ink}" stroke="none">{letter}</text>
    """
}

pub fn number(value: F64) -> Text { value.to_fixed(1) }

// A number without its tenths, if it has none.
fn short(value: F64) -> Text { number(value).trim_suffix(".0") }

fn pair(point: Point) -> Text { "{number(point.x)} {number(point.y)}" }
