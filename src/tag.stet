// A ring's letter, on a white disc with a colored rim. Lengths are in the picture's units.
import markup
import ./circle { Point }
import ./paper
import ./svg { ink, number, outline_width, short }

// A disc's radius is to the outside of its rim.
const usual_radius = 14.0
const rim = 2.0

// How far a disc stops short of halfway to another's spot, so that their outlines don't touch.
const keep_back = 1.0

// The font for one capital. Past Z, the capitals divide `shared_font_size` between them.
const lone_font_size = 18
const shared_font_size = 26

// As shares of the font's size: how tall a capital is, how wide a W is, and how wide A to E are,
// which are all that a book's letters have past Z.
const capital_height = 0.72
const widest_capital = 0.95
const usual_capital = 0.72

// The baseline is this share of the font's size below the disc's center, which centers a capital.
const baseline_drop = 0.35

// `narrowed_to` is the letter's width, if it has to be set narrower than usual.
pub type Tag { letter: Text, center: Point, radius: F64, font_size: F64, narrowed_to: F64? }

// Sizes a ring's letter, and grows its disc to hold it. If another letter stops the disc, this one
// keeps its height and is set narrower. `spots` has the place for each ring's.
pub fn fit(letter: Str, ring: Int, spots: [Point], scale_in_book: F64?) -> Tag {
  font_size = font_size_of(letter, scale_in_book)
  (width, height) = (font_size * width_share(letter), font_size * capital_height)
  wanted = max(usual_radius, width.hypot(height) / 2.0 + rim)
  radius = min(wanted, largest_radius(ring, spots))
  narrowed_to: F64? = if radius < wanted { widest_on_disc(radius, height) } else { none }
  Tag { letter, center: spots[ring], radius, font_size, narrowed_to }
}

fn font_size_of(letter: Str, scale_in_book: F64?) -> F64 {
  usual = F64(if letter.size == 1 { lone_font_size } else { shared_font_size / letter.size })
  scale = scale_in_book else return usual

  // Sizes are written in tenths, so this one is rounded up to a tenth.
  max(usual, (paper.smallest_letter / scale * 10.0).ceil() / 10.0)
}

fn width_share(letter: Str) -> F64 {
  if letter.size == 1 { widest_capital } else { usual_capital * F64(letter.size) }
}

fn largest_radius(ring: Int, spots: [Point]) -> F64 {
  var radius = F64.infinity()
  for other, spot in spots {
    if other != ring {
      radius = min(radius, (spot - spots[ring]).length() / 2.0 - keep_back)
    }
  }

  radius
}

// How wide a letter of this height can be, and stay inside the rim.
fn widest_on_disc(radius: F64, height: F64) -> F64 {
  ((2.0 * (radius - rim)).powi(2) - height.powi(2)).sqrt()
}

pub fn Tag.draw(self, color: Str) -> Html {
  (x, y) = (number(@center.x), number(@center.y))
  baseline = number(@center.y + baseline_drop * @font_size)

  // An attribute that's none is left out.
  length = @narrowed_to.map(width => number(width))
  adjust = @narrowed_to.map(_ => "spacingAndGlyphs")

  """
    <circle cx="{x}" cy="{y}" r="{short(@radius)}" fill="{color}" stroke-width="{number(outline_width)}"/>
    <circle cx="{x}" cy="{y}" r="{short(@radius - rim)}" fill="#fff" stroke="none"/>
    <text x="{x}" y="{baseline}" font-size="{short(@font_size)}" textLength="{length}" lengthAdjust="{adjust}" font-family="Helvetica, Arial, sans-serif" font-weight="bold" text-anchor="middle" fill="{ink}" stroke="none">{@letter}</text>
    """
}
