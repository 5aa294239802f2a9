// The pages that readers see.
import vectors { vec2 }
import ./circle { Circle, Side }
import ./legible
import ./pile { Pile }
import ./puzzle { Puzzle }
import ./rope { Look }
import ./sheet { Figure, Picture, Sheet, column_width, picture }
import ./wording

// These only help the eye to follow a rope, and say nothing about its links.
const rope_colors: List<Text> = ["#e8c27a", "#d9946a", "#a9bf8b", "#93b7cc", "#f1e3c0", "#c4a3bf"]

// Returns the rings in the order of their letters, which run from left to right. They're drawn in
// that order too, so neither the picture nor its source tells how the heap was built.
fn reading_order(rings: [Circle]) -> List<Int> {
  spots = rings.map(ring => legible.label_spot(ring, rings) else panic("the pile is legible"))
  List.filled_by(rings.size, ring => Int(ring)).sorted_by(ring => (spots[ring].x, spots[ring].y))
}

// Letters the rings, and gives each the color that's rarest among the rings that it crosses.
fn plain_looks(rings: [Circle]) -> List<Look> {
  var looks = List<Look>()
  for index, ring in reading_order(rings) {
    color = rope_colors.min_by(choice => {
      same = looks.filter(look => look.color == choice)
      (same.count(look => rings[look.ring].crosses(rings[ring])), same.size)
    }) else panic("there are colors")

    looks.push(Look { ring, color, letter: wording.letter(index) })
  }

  looks
}

// Shows a reader what a link looks like, or with no clasp, what it doesn't.
fn sample_pair(clasp: Side?, caption: Str) -> Figure {
  var pair = Pile { rings: [0.0, 76.0].map(x => Circle { center: vec2(x, 0.0), radius: 58.0 }) }
  if clasp is some(side) { pair.clasps[(0, 1)] = side }
  Figure {
    picture: picture(pair, [0, 1].map(ring => Look { ring, color: rope_colors[ring] })),
    caption,
  }
}

// A wide heap is shrunk to fit the page, so the page opens larger to make up for it.
fn zoom_for(heap: Picture) -> F64 { max(1.0, heap.size.x / column_width) }

// `footnote` says how to make the same puzzle again.
pub fn puzzle_page(made: Puzzle, footnote: Str) -> Text {
  heap = picture(made.pile, plain_looks(made.pile.rings))
  var page = Sheet("Which Ring to Cut?")
  page.write(
    "A giant has dropped his rope rings in a heap. Some are linked, and some only lie on each other. "
      + "Cut one ring and throw it away, to leave {wording.pieces(made.lengths)}. Which ring?",
    :body,
  )
  page.show(heap)
  page.show_figures(
    [
      sample_pair(:right, "Linked: over, then under"),
      sample_pair(none, "Not linked: over both times"),
    ],
    0.65,
  )
  page.write(footnote, :footnote)
  page.svg(zoom_for(heap))
}
