// Draws rings of rope as SVG. A rope really is broken wherever it passes under another, so the
// order of the elements doesn't matter, and the picture reads the same in black and white.
import markup
import math { pi, tau }
import ./circle { Circle, Point, Side }
import ./legible { rope_width }
import ./letters
import ./pile { Crossing, Pile }
import ./svg { ink, number, outline_width, pair }
import ./tag

const half_width = F64(rope_width) / 2.0

// The bare paper on each side of a rope that passes over.
const gap = 3.5

// The distance between the slanted lines that show the rope's twist.
const twist_pitch = 9.0

// How one of a pile's rings is shown.
pub data Look { ring: Int, color: Text, letter: Text? = none, glows: Bool = false }

// Angles along one edge of a rope. `from` is the smaller.
data Span { from: F64, to: F64 }

// A length of rope. Its ends are slanted, to follow the ropes that it passes under.
data Stretch { outer: Span, inner: Span }

// Draws the rings in the order of `looks`. `scale_in_book` is how much the picture will be scaled,
// if it's for a book.
pub fn draw(pile: Pile, looks: [Look], scale_in_book: F64? = none) -> Html {
  crossings = pile.crossings()
  spots = letters.spots_of(pile.rings)
  glows = looks.filter(look => look.glows).map(look => glow(pile.rings[look.ring]))
  Html.join(
    glows + looks.map(look => {
      ring = pile.rings[look.ring]
      unders = crossings.filter(crossing => crossing.under == look.ring)
      label: Html = match look.letter {
        some(letter) => tag.fit(letter, look.ring, spots, scale_in_book).draw(look.color)
        none => ""
      }

      draw_ring(ring, stretches_in_view(ring, unders, pile.rings), look.color, label)
    })
  )
}

fn glow(ring: Circle) -> Html {
  """
    <circle cx="{number(ring.center.x)}" cy="{number(ring.center.y)}" r="{number(ring.radius)}" fill="none" stroke="#ffe97a" stroke-width="34"/>

    """
}

fn edge(ring: Circle, outward: F64) -> Circle { Circle { ..ring, radius: ring.radius + outward } }
fn outer_edge(ring: Circle) -> Circle { edge(ring, half_width) }
fn inner_edge(ring: Circle) -> Circle { edge(ring, -half_width) }

fn stretches_in_view(ring: Circle, unders: [Crossing], rings: [Circle]) -> List<Stretch> {
  whole = Span { from: 0.0, to: tau }
  if unders.is_empty() { return [Stretch { outer: whole, inner: whole }] }

  hidden = unders.sorted_by(crossing => ring.angle_of(crossing.at)).map(crossing => Stretch {
    outer: hidden_span(outer_edge(ring), rings[crossing.over], crossing.at),
    inner: hidden_span(inner_edge(ring), rings[crossing.over], crossing.at),
  })

  List.filled_by(hidden.size, at => {
    (next, turn) = if at + 1 < hidden.size { (hidden[at + 1], 0.0) } else { (hidden[0], tau) }
    Stretch {
      outer: Span { from: hidden[at].outer.to, to: next.outer.from + turn },
      inner: Span { from: hidden[at].inner.to, to: next.inner.from + turn },
    }
  })
}

// The part of a rope's edge that the ring `over` hides, with its gaps, at the crossing `at`.
fn hidden_span(line: Circle, over: Circle, at: Point) -> Span {
  middle = line.angle_of(at)
  ends = [-1.0, 1.0].map(way => {
    border = edge(over, way * (half_width + gap))
    points = Side.all.map(side => line.crossing_point(border, side))
    nearer = points.min_by(point => (point - at).length()) else panic("there are two sides")
    middle + (line.angle_of(nearer) - middle + pi).floor_mod(tau) - pi
  })

  Span { from: min(ends[0], ends[1]), to: max(ends[0], ends[1]) }
}

fn draw_ring(ring: Circle, stretches: [Stretch], color: Str, label: Html) -> Html {
  var body = "", edges = "", twist = ""
  for stretch in stretches {
    outward = arc(outer_edge(ring), stretch.outer.from, stretch.outer.to)
    back = arc(inner_edge(ring), stretch.inner.to, stretch.inner.from)
    body.add("M{outward}L{back}Z")
    edges.add("M{outward}M{back}")
    twist.add(twist_marks(ring, stretch))
  }

  """
    <g class="ring" fill="none" stroke="{ink}">
    <path d="{body}" fill="{color}" stroke="none"/>
    <path d="{twist}" stroke-opacity="0.4"/>
    <path d="{edges}" stroke-width="{number(outline_width)}"/>
    {label}</g>

    """
}

fn twist_marks(ring: Circle, stretch: Stretch) -> Text {
  step = tau / (tau * ring.radius / twist_pitch).round()
  var marks = "", angle = (stretch.outer.from / step).ceil() * step
  while angle < stretch.outer.to - 1e-6 {
    if stretch.inner.from <= angle + step <= stretch.inner.to + 1e-6 {
      start = outer_edge(ring).point_at(angle)
      marks.add("M{pair(start)}L{pair(inner_edge(ring).point_at(angle + step))}")
    }

    angle += step
  }

  marks
}

// The path data for an arc, from its first point on. It goes in quarter turns at most, because
// rounding the ends of a longer arc can move its middle a long way.
fn arc(line: Circle, from: F64, to: F64) -> Text {
  pieces = ((to - from).abs() / (pi / 2.0)).ceil().to_int(1, 5) else panic("an arc has a length")
  radius = number(line.radius)
  sweep = if to > from { 1 } else { 0 }
  var path = pair(line.point_at(from))
  for piece in 1..=pieces {
    end = line.point_at(from + (to - from) * F64(piece) / F64(pieces))
    path.add("A{radius} {radius} 0 0 {sweep} {pair(end)}")
  }

  path
}
