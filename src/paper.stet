// The papers that a book is printed on, and how large a heap can be there.

// What's inside margins of 12.5 mm, in the page's units. The spare half millimeter is for a browser
// that rounds the paper's size.
pub table Paper | width: Int | height: Int {
  a4            | 1000       | 1470
  letter        | 1031       | 1375
  a5            | 665        | 1000
}

// One of a page's units, in millimeters. It's the same on every paper.
pub const unit = 0.185

// Widths of rope, in nanometers. A rope is 12 units wide, so it gains `rope_per_step` with each
// thousandth of scale.
pub const millimeter = 1_000_000
const rope_per_step = 12 * 185
const thickest_rope = 3 * millimeter

pub data Extent { width: Int, height: Int }

// Whether a heap stays in the room at this scale, with ropes from `thinnest_rope` to 3 mm wide. The
// numbers are repeated here, so that changing one above is noticed.
spec fn is_printable(heap: Extent, room: Extent, thinnest_rope: Int, scale: Int) -> Bool {
  heap.width * scale <= room.width * 1000
    and heap.height * scale <= room.height * 1000
    and thinnest_rope <= 12 * 185 * scale <= 3_000_000
}

// Returns the scale at which a heap fills the room or has the thickest ropes, or none if its ropes
// would be too thin. It's in thousandths, so that writing it down doesn't round it past a limit.
pub fn heap_scale(heap: Extent, room: Extent, thinnest_rope: Int) -> Int? {
  require heap.width > 0, heap.height > 0
  claim if result is some(chosen) { is_printable(heap, room, thinnest_rope, chosen) }
  claim every other: Int {
    if is_printable(heap, room, thinnest_rope, other) { result is some(chosen) and other <= chosen }
  }

  filling =
    min((room.width * 1000).floor_div(heap.width), (room.height * 1000).floor_div(heap.height))
  scale = min(filling, thickest_rope / rope_per_step)
  if scale * rope_per_step >= thinnest_rope { scale } else { none }
}
