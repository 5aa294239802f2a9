// A page of SVG that's filled from the top down.
import markup
import vectors { vec2 }
import ./circle { Point }
import ./paper { Extent, Paper }
import ./pile { Pile }
import ./rope { Look, ink, number }
import ./wording

const page_width = 1000.0
const margin = 50.0
pub const column_width = page_width - 2.0 * margin

// The bare paper below a heap.
const heap_gap = 24.0

// Room around a picture's circles, for the rope's width and the letters.
const picture_padding = 20.0

// `line_length` is how many characters fit in the column, even in a wide font.
pub table Style | size: F64 | weight: Str | line_length: Int {
  title         | 44.0      | "bold"      | 30
  heading       | 28.0      | "bold"      | 45
  body          | 23.0      | "normal"    | 70
  caption       | 19.0      | "normal"    | 80
  footnote      | 14.0      | "normal"    | 100
}

// Rings, drawn with (0, 0) as their top left corner.
pub data Picture { svg: Html, size: Point }

pub fn picture(pile: Pile, looks: [Look]) -> Picture {
  var low = pile.rings[0].center, high = low
  for ring in pile.rings {
    reach = vec2(ring.radius + picture_padding, ring.radius + picture_padding)
    low = low.min(ring.center - reach)
    high = high.max(ring.center + reach)
  }

  Picture { svg: placed(rope.draw(pile, looks), vec2(-low.x, -low.y), 1.0), size: high - low }
}

// A picture with a line of text below it.
pub data Figure { picture: Picture, caption: Text }

pub type Sheet {
  title: Text,
  width: F64 = page_width,
  column: F64 = column_width,
  parts: List<Html> = [],
  filled: F64 = margin,
}

pub fn Sheet.new(title: Str) -> Sheet {
  var sheet = Sheet { title }
  sheet.write(title, :title)
  sheet
}

// A page of a book, with `heading` above its title. It's all column, as the margins lie outside it.
pub fn Sheet.on_paper(stock: Paper, heading: Str, title: Str) -> Sheet {
  var sheet = Sheet { title, width: F64(stock.width), column: F64(stock.width), filled: 0.0 }
  sheet.write(heading, :heading)
  sheet.write(title, :title)
  sheet
}

pub fn Sheet.write(edit self, text: Str, style: Style) {
  for line in wording.wrap(text, style.line_length) {
    @parts.push(centered(line, vec2(@width / 2.0, @filled + style.size), style))
    @filled += style.size * 1.4
  }

  @filled += style.size * 0.5
}

// Adds a picture, shrunk if it's wider than the column.
pub fn Sheet.show(edit self, picture: Picture) {
  scale = min(1.0, @column / picture.size.x)
  @show_centered(picture, scale, picture.size.y * scale)
}

fn Sheet.show_centered(edit self, picture: Picture, scale: F64, height: F64) {
  spare = vec2(@width, height) - picture.size * scale
  @parts.push(placed(picture.svg, vec2(spare.x / 2.0, @filled + spare.y / 2.0), scale))
  @filled += height + heap_gap
}

// Adds figures side by side, in as many rows as they need. Each has to fit in the column.
pub fn Sheet.show_figures(edit self, figures: [Figure], scale: F64) {
  var first = 0
  while first < figures.size {
    var end = first + 1
    while end < figures.size and row_width(figures[first..=end], scale) <= @column { end += 1 }
    @show_row(figures[first..end], scale)
    first = end
  }
}

fn Figure.width(self, scale: F64) -> F64 {
  max(@picture.size.x * scale, F64(@caption.size) * Style.caption.size * 0.6) + 24.0
}

fn row_width(figures: [Figure], scale: F64) -> F64 { figures.sum(figure => figure.width(scale)) }

fn Sheet.show_row(edit self, figures: [Figure], scale: F64) {
  var height = 0.0, left = (@width - row_width(figures, scale)) / 2.0
  for figure in figures { height = max(height, figure.picture.size.y * scale) }
  for figure in figures {
    middle = vec2(left + figure.width(scale) / 2.0, @filled + height / 2.0)
    @parts.push(placed(figure.picture.svg, middle - figure.picture.size * (scale / 2.0), scale))
    @parts.push(centered(figure.caption, vec2(middle.x, @filled + height + 20.0), :caption))
    left += figure.width(scale)
  }

  @filled += height + 56.0
}

// Returns the SVG file. It opens `zoom` times as large as the page's own units.
pub fn Sheet.svg(self, zoom: F64) -> Text {
  height = @filled + margin / 2.0
  page: Html = """
    <svg xmlns="http://www.w3.org/2000/svg" width="{number(page_width * zoom)}" height="{number(height * zoom)}" viewBox="0 0 {number(page_width)} {number(height)}" font-family="Georgia, 'Times New Roman', serif">
    <title>{@title}</title>
    <rect width="100%" height="100%" fill="#fffdf7"/>
    {@parts}</svg>

    """
  page.xml()
}

// Ends a page of a book. `write_rest` adds what goes below the heap, which gets the room that's
// left. Returns the page's SVG, or none if that makes the heap's ropes too thin.
pub fn Sheet.finish_on_paper(
  take self,
  stock: Paper,
  heap: Picture,
  thinnest_rope: Int,
  write_rest: fn(edit Sheet),
) -> Html? {
  var trial = Sheet { title: "", width: @width, column: @column, filled: @filled + heap_gap }
  write_rest(edit trial)
  room = Extent { width: stock.width, height: stock.height - rounded_up(trial.filled) }
  needed = Extent { width: rounded_up(heap.size.x), height: rounded_up(heap.size.y) }
  scale = try paper.heap_scale(needed, room, thinnest_rope)

  @show_centered(heap, F64(scale) / 1000.0, F64(room.height))
  write_rest(edit self)
  """
    <svg xmlns="http://www.w3.org/2000/svg" width="{millimeters(stock.width)}mm" height="{millimeters(stock.height)}mm" viewBox="0 0 {stock.width} {stock.height}" font-family="Georgia, 'Times New Roman', serif">
    <title>{@title}</title>
    {@parts}</svg>
    """
}

fn rounded_up(length: F64) -> Int {
  length.ceil().to_int() else panic("a page's lengths are finite")
}

fn millimeters(units: Int) -> Text { (F64(units) * paper.unit).to_fixed(3) }

fn centered(line: Str, at: Point, style: Style) -> Html {
  """
    <text x="{number(at.x)}" y="{number(at.y)}" font-size="{number(style.size)}" font-weight="{style.weight}" text-anchor="middle" fill="{ink}">{line}</text>

    """
}

fn placed(svg: Html, at: Point, scale: F64) -> Html {
  """
    <g transform="translate({number(at.x)} {number(at.y)}) scale({scale.to_fixed(4)})">
    {svg}</g>

    """
}
