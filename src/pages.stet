// The pages that readers see.
import markup
import vectors { vec2 }
import ./circle { Circle, Side }
import ./letters
import ./links { Chain }
import ./paper { Paper, millimeter }
import ./pile { Pile }
import ./puzzle { Puzzle }
import ./rope { Look }
import ./sheet { Figure, Picture, Sheet, column_width, picture }
import ./wording

// These only help the eye to follow a rope, and say nothing about its links.
const rope_colors: List<Text> = ["#e8c27a", "#d9946a", "#a9bf8b", "#93b7cc", "#f1e3c0", "#c4a3bf"]

// On the key, the chains are pale, so that the answer stands out even in black and white.
const chain_colors: List<Text> = ["#a5c8e0", "#b7d39c", "#d5bbdb", "#ecd3a0", "#9fd8cb", "#d0d0d0"]
const answer_color = "#d42a1e"

// How the key lays a freed chain out. Neighbors cross squarely, and no other rings touch.
const chain_radius = 62.0
const chain_step = 91.0

// The freed chains' scale outside a book, as a share of the heap's. `KeyLayout` has those in one.
const single_chain_scale = 0.78

// In a book, the legend's ropes are just over the thinnest that a puzzle's heap may have.
const single_legend_scale = 0.65
const book_legend_scale = 0.68

// A key on paper takes the first of these that fits. In each, the freed chains' ropes are about as
// wide as the thinnest that the heap may have, and a row of `per_row` rings is about as wide as A4.
table KeyLayout | book_chain_scale: F64 | per_row: Int | thinnest_in_heap: Int {
  roomy         | 0.78                  | 11           | millimeter * 17 / 10
  tight         | 0.55                  | 17           | paper.thinnest_rope_in_key
}

// Letters the rings, and gives each the color that's rarest among the rings that it crosses.
fn plain_looks(rings: [Circle]) -> List<Look> {
  var looks = List<Look>()
  for index, ring in letters.reading_order(rings) {
    color = rope_colors.min_by(choice => {
      same = looks.filter(look => look.color == choice)
      (same.count(look => rings[look.ring].crosses(rings[ring])), same.size)
    }) else panic("there are colors")

    looks.push(Look { ring, color, letter: letters.letter(index) })
  }

  looks
}

// Shows a reader what a link looks like, or with no clasp, what it doesn't.
fn sample_pair(clasp: Side?, caption: Str) -> Figure {
  var pair = Pile { rings: [0.0, 76.0].map(x => Circle { center: vec2(x, 0.0), radius: 58.0 }) }
  if clasp is some(side) { pair.clasps[(0, 1)] = side }
  Figure {
    picture: picture(pair, [0, 1].map(ring => Look { ring, color: rope_colors[ring] })),
    caption,
  }
}

// A wide heap is shrunk to fit the page, so the page opens larger to make up for it.
fn zoom_for(heap: Picture) -> F64 { max(1.0, heap.size.x / column_width) }

const question = "Which Ring to Cut?"

fn ask(edit page: Sheet, made: Puzzle) {
  page.write(
    "A giant has dropped his rope rings in a heap. Some are linked, and some only lie on each other. "
      + "Cut one ring and throw it away, to leave {wording.pieces(made.lengths)}. Which ring?",
    :body,
  )
  page.write("A chain is a single line of linked rings, with no fork and no loop.", :body)
}

fn legend() -> List<Figure> {
  [
    sample_pair(:right, "Linked: over, then under"),
    sample_pair(none, "Not linked: over both times"),
  ]
}

// `footnote` says how to make the same puzzle again.
pub fn puzzle_page(made: Puzzle, footnote: Str) -> Text {
  heap = picture(made.pile, plain_looks(made.pile.rings))
  var page = Sheet(question)
  ask(edit page, made)
  page.show(heap)
  page.show_figures(legend(), single_legend_scale)
  page.write(footnote, :footnote)
  page.svg(zoom_for(heap))
}

// The same as a page of a book, or none if the heap is too large for the paper.
pub fn puzzle_on_paper(made: Puzzle, footnote: Str, number: Int, stock: Paper) -> Html? {
  sheet.on_paper(
    stock,
    heading: "Puzzle {number}",
    title: question,
    heap: picture(made.pile, plain_looks(made.pile.rings)),
    thinnest_rope: paper.thinnest_rope_in_puzzle,
    write_above: (edit page) => ask(edit page, made),
    write_below: (edit page) => {
      page.show_figures(legend(), book_legend_scale)
      page.write(footnote, :footnote)
    },
  )
}

// Lays a chain out flat, in rows of `per_row` rings that snake back and forth. One more ring makes
// each turn.
fn laid_out(length: Size, per_row: Int) -> Pile {
  rings = List.filled_by(length, place => {
    (row, column) = (place / (per_row + 1), place % (per_row + 1))
    turn = if column == per_row { 0.5 } else { 0.0 }
    along = F64(column) - turn
    x = if row % 2 == 0 { along } else { F64(per_row - 1) - along }
    Circle { center: vec2(x, (F64(row) + turn) * 3.0.sqrt()) * chain_step, radius: chain_radius }
  })

  var pile = Pile { rings }
  for place in 1..length { pile.clasps[(place - 1, place)] = :right }
  pile
}

// `looks` has each ring's look in the heap.
fn freed_chain(chain: Chain, looks: [Look], per_row: Int) -> Picture {
  picture(
    laid_out(chain.size, per_row),
    List.filled_by(chain.size, place => Look { ..look_of(chain[place], looks), ring: place }),
  )
}

fn look_of(ring: Int, looks: [Look]) -> Look {
  looks.first_where(look => look.ring == ring) else panic("every ring has a look")
}

fn letter_of(ring: Int, looks: [Look]) -> Text {
  look_of(ring, looks).letter else panic("every ring has a letter")
}

fn key_looks(made: Puzzle) -> List<Look> {
  plain_looks(made.pile.rings).map(look => {
    match made.chains.find_where(chain => chain.has(look.ring)) {
      some(turn) => Look { ..look, color: chain_colors[turn % chain_colors.size] }
      none => Look { ..look, color: answer_color, glows: true }
    }
  })
}

// Answers each cut that a reader could defend by counting, in the order of `looks`.
fn near_misses(made: Puzzle, looks: [Look]) -> List<Text> {
  links = made.pile.links()
  looks.filter_map(look => {
    fault = try links.near_miss(look.ring, made.lengths)
    wording.near_miss(letter_of(look.ring, looks), fault)
  })
}

fn key_title(made: Puzzle, looks: [Look]) -> Text { "Cut Ring {letter_of(made.answer, looks)}" }

fn explain(edit page: Sheet, made: Puzzle, looks: [Look]) {
  page.write("No other cut leaves {wording.pieces(made.lengths)}.", :body)
  for sentence in near_misses(made, looks) { page.write(sentence, :body) }
}

fn show_freed(edit page: Sheet, made: Puzzle, looks: [Look], per_row: Int, scale: F64) {
  freed = List.filled_by(made.chains.size, turn => Figure {
    picture: freed_chain(made.chains[turn], looks, per_row),
    caption: if made.chains.size > 1 { wording.ordinal(turn + 1) } else { "What's left" },
  })

  if freed.size > 1 {
    answer = letter_of(made.answer, looks)
    page.write("With ring {answer} pulled out, the pieces lift off in this order:", :body)
  }

  page.show_figures(freed, scale)
}

// The same heap with the answer highlighted, and below it the freed chains, drawn apart.
pub fn key_page(made: Puzzle, footnote: Str) -> Text {
  looks = key_looks(made)
  heap = picture(made.pile, looks)
  zoom = zoom_for(heap)
  per_row = (9.0 * zoom).to_int() else panic("the heap has a finite size")

  var page = Sheet(key_title(made, looks))
  explain(edit page, made, looks)
  page.show(heap)
  show_freed(edit page, made, looks, per_row, single_chain_scale / zoom)
  page.write(footnote, :footnote)
  page.svg(zoom)
}

// The same as a page of a book, or none if the heap is too large for the paper.
pub fn key_on_paper(made: Puzzle, footnote: Str, number: Int, stock: Paper) -> Html? {
  looks = key_looks(made)
  heap = picture(made.pile, looks)
  for layout in KeyLayout.all {
    per_row = layout.per_row * stock.width / Paper.a4.width
    finished = sheet.on_paper(
      stock,
      heading: "Key to Puzzle {number}",
      title: key_title(made, looks),
      heap,
      thinnest_rope: layout.thinnest_in_heap,
      write_above: (edit page) => explain(edit page, made, looks),
      write_below: (edit page) => {
        show_freed(edit page, made, looks, per_row, layout.book_chain_scale)
        page.write(footnote, :footnote)
      },
    )

    if finished is not none { return finished }
  }

  none
}

pub type PageKind = puzzle | key

// Returns the first of a puzzle's pages that can't be put on this paper.
pub fn too_large_for(stock: Paper, made: Puzzle, footnote: Str, with_key: Bool) -> PageKind? {
  // A puzzle has no number until the book is in order. Any will do, as a heading takes one line.
  any_number = 1
  if puzzle_on_paper(made, footnote, any_number, stock) is none { return :puzzle }
  if with_key and key_on_paper(made, footnote, any_number, stock) is none { return :key }
  none
}
