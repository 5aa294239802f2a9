// The papers that a book is printed on, and how large its ropes and letters have to be there.
import markup
import ./legible { rope_width }
import ./typesetting { Setting }

// - `title` is the paper's name in messages.
// - `width` and `height` are what's inside margins of 12.5 mm, in the page's units. The spare half
//   millimeter is for a browser that rounds the paper's size.
// - `setting` is for the text. Ropes can't shrink with the paper, so on A5 the text gives up all
//   the room that it can.
// - `is_deciding` says that a puzzle has to fit this paper to be chosen for any book. A5 has no
//   say, or it would change the books on the other two.
pub table Paper | title: Str | width: Int | height: Int | setting: Setting | is_deciding: Bool {
  a4            | "A4"       | 1000       | 1470        | :full            | true
  letter        | "letter"   | 1031       | 1375        | :full            | true
  a5            | "A5"       | 665        | 1000        | :compact         | false
}

pub const deciding: List<Paper> = Paper.all.filter(stock => stock.is_deciding)

// These are written out, since nothing can be interpolated into a style.
table page_rule(stock: Paper) -> Html {
  :a4     => `<style>@page { size: A4 portrait; margin: 0 }</style>`
  :letter => `<style>@page { size: letter portrait; margin: 0 }</style>`
  :a5     => `<style>@page { size: A5 portrait; margin: 0 }</style>`
}

// Prints each section of a document on a sheet of its own. The margins are the sections' own, since
// a browser prints its date and address in those of `@page`. A section stops short of the sheet's
// bottom and right edges, so that rounding can't spill it over.
pub fn Paper.stylesheet(self) -> Html {
  """
    {page_rule(self)}
    <style>
    body \{ margin: 0 }
    section \{ padding-top: 12.5mm; break-inside: avoid }
    section + section \{ break-before: page }
    svg \{ display: block; margin: 0 auto }
    </style>
    """
}

// Lengths on paper are in nanometers, so that they're whole numbers.
pub const millimeter = 1_000_000

// One of a page's units. It's the same on every paper.
const unit = 185_000

pub fn in_millimeters(units: Int) -> F64 { F64(units * unit) / F64(millimeter) }

// The smallest font for a ring's letter, in the page's units. That's 6.03 pt.
pub const smallest_letter = 11.5

pub const thinnest_rope_in_puzzle = millimeter * 15 / 10
pub const thinnest_rope_in_key = millimeter * 12 / 10
const thickest_rope = 3 * millimeter

// What a rope gains in width with each thousandth of scale.
const rope_per_step = rope_width * unit / 1000

pub data Extent { width: Int, height: Int }

// Whether a heap stays in the room at this scale, with ropes from `thinnest_rope` to 3 mm wide. The
// numbers are repeated here, so that changing one above is noticed.
spec fn is_printable(heap: Extent, room: Extent, thinnest_rope: Int, scale: Int) -> Bool {
  heap.width * scale <= room.width * 1000
    and heap.height * scale <= room.height * 1000
    and thinnest_rope <= 12 * 185 * scale <= 3_000_000
}

// Returns the scale at which a heap fills the room or has the thickest ropes, or none if its ropes
// would be too thin. It's in thousandths, so that writing it down doesn't round it past a limit.
pub fn heap_scale(heap: Extent, room: Extent, thinnest_rope: Int) -> Int? {
  require heap.width > 0, heap.height > 0
  claim if result is some(chosen) { is_printable(heap, room, thinnest_rope, chosen) }
  claim every other: Int {
    if is_printable(heap, room, thinnest_rope, other) { result is some(chosen) and other <= chosen }
  }

  filling =
    min((room.width * 1000).floor_div(heap.width), (room.height * 1000).floor_div(heap.height))
  scale = min(filling, thickest_rope / rope_per_step)
  if scale * rope_per_step >= thinnest_rope { scale } else { none }
}
