// A page of SVG that's filled from the top down.
import markup
import vectors { vec2 }
import ./circle { Point }
import ./paper { Extent, Paper }
import ./pile { Pile }
import ./rope { Look }
import ./svg { ink, number }
import ./typesetting { Setting, Style, font_of }

const page_width = 1000.0
const margin = 50.0
pub const column_width = page_width - 2.0 * margin

// Room around a picture's circles, for the rope's width and the letters.
const picture_padding = 20.0

// Rings, and the area that they take. They're drawn once the scale is known, which sizes the
// letters.
pub data Picture { pile: Pile, looks: List<Look>, corner: Point, size: Point }

pub fn picture(pile: Pile, looks: [Look]) -> Picture {
  var low = pile.rings[0].center, high = low
  for ring in pile.rings {
    reach = vec2(ring.radius + picture_padding, ring.radius + picture_padding)
    low = low.min(ring.center - reach)
    high = high.max(ring.center + reach)
  }

  Picture { pile, looks, corner: low, size: high - low }
}

// A picture with a line of text below it.
pub data Figure { picture: Picture, caption: Text }

pub type Sheet {
  title: Text,
  width: F64 = page_width,
  column: F64 = column_width,
  setting: Setting = :full,
  is_in_book: Bool = false,
  parts: List<Html> = [],
  filled: F64 = margin,
}

pub fn Sheet.new(title: Str) -> Sheet {
  var sheet = Sheet { title }
  sheet.write(title, :title)
  sheet
}

pub fn Sheet.write(edit self, text: Str, style: Style) {
  font = font_of(@setting, style)
  for line in @setting.lines(text, style) {
    @parts.push(@centered(line, vec2(@width / 2.0, @filled + font.size), style))
    @filled += font.size * @setting.leading
  }

  @filled += font.size * @setting.text_gap
}

// Adds a picture, shrunk if it's wider than the column.
pub fn Sheet.show(edit self, picture: Picture) {
  scale = min(1.0, @column / picture.size.x)
  @show_centered(picture, scale, picture.size.y * scale)
}

fn Sheet.show_centered(edit self, picture: Picture, scale: F64, height: F64) {
  spare = vec2(@width, height) - picture.size * scale
  @place(picture, vec2(spare.x / 2.0, @filled + spare.y / 2.0), scale)
  @filled += height + @setting.heap_gap
}

// Draws a picture with its top left corner at `at`.
fn Sheet.place(edit self, picture: Picture, at: Point, scale: F64) {
  scale_in_book: F64? = if @is_in_book { scale } else { none }
  drawn = rope.draw(picture.pile, picture.looks, scale_in_book)
  @parts.push(placed(placed(drawn, picture.corner * -1.0, 1.0), at, scale))
}

// Adds figures side by side, in as many rows as they need. Each has to fit in the column.
pub fn Sheet.show_figures(edit self, figures: [Figure], scale: F64) {
  var first = 0
  while first < figures.size {
    var end = first + 1
    while end < figures.size and @row_width(figures[first..=end], scale) <= @column { end += 1 }
    @show_row(figures[first..end], scale)
    first = end
  }
}

fn Sheet.figure_width(self, figure: Figure, scale: F64) -> F64 {
  caption_width = F64(figure.caption.size) * font_of(@setting, :caption).size * 0.6
  max(figure.picture.size.x * scale, caption_width) + 24.0
}

fn Sheet.row_width(self, figures: [Figure], scale: F64) -> F64 {
  figures.sum(figure => @figure_width(figure, scale))
}

fn Sheet.show_row(edit self, figures: [Figure], scale: F64) {
  var height = 0.0, left = (@width - @row_width(figures, scale)) / 2.0
  for figure in figures { height = max(height, figure.picture.size.y * scale) }
  for figure in figures {
    middle = vec2(left + @figure_width(figure, scale) / 2.0, @filled + height / 2.0)
    @place(figure.picture, middle - figure.picture.size * (scale / 2.0), scale)
    @parts.push(
      @centered(figure.caption, vec2(middle.x, @filled + height + @setting.drop), :caption)
    )
    left += @figure_width(figure, scale)
  }

  @filled += height + @setting.row_gap
}

// Returns the SVG file. It opens `zoom` times as large as the page's own units.
pub fn Sheet.svg(self, zoom: F64) -> Text {
  height = @filled + margin / 2.0
  page: Html = """
    <svg xmlns="http://www.w3.org/2000/svg" width="{number(page_width * zoom)}" height="{number(height * zoom)}" viewBox="0 0 {number(page_width)} {number(height)}" font-family="Georgia, 'Times New Roman', serif">
    <title>{@title}</title>
    <rect width="100%" height="100%" fill="#fffdf7"/>
    {@parts}</svg>

    """
  page.xml()
}

// Returns a page of a book as SVG. The heap gets the room that `write_above` and `write_below`
// leave it. Returns none if its ropes would then be thinner than `thinnest_rope`.
pub fn on_paper(
  stock: Paper,
  heading: Str,
  title: Str,
  heap: Picture,
  thinnest_rope: Int,
  write_above: fn(edit Sheet),
  write_below: fn(edit Sheet),
) -> Html? {
  // The page is all column, as the margins lie outside it.
  var page = Sheet {
    title,
    width: F64(stock.width),
    column: F64(stock.width),
    setting: stock.setting,
    is_in_book: true,
    filled: 0.0,
  }

  page.write(heading, :heading)
  page.write(title, :title)
  write_above(edit page)

  room = Extent { width: stock.width, height: stock.height - page.height_without_heap(write_below) }
  needed = Extent { width: rounded_up(heap.size.x), height: rounded_up(heap.size.y) }
  scale = try paper.heap_scale(needed, room, thinnest_rope)
  page.show_centered(heap, F64(scale) / 1000.0, F64(room.height))
  write_below(edit page)

  """
    <svg xmlns="http://www.w3.org/2000/svg" width="{millimeters(stock.width)}mm" height="{millimeters(stock.height)}mm" viewBox="0 0 {stock.width} {stock.height}" font-family="Georgia, 'Times New Roman', serif">
    <title>{title}</title>
    {page.parts}</svg>
    """
}

// What goes below a heap has to be measured before the heap can be sized, and can't be placed until
// after. So it's written first on a copy of the page, which is thrown away.
fn Sheet.height_without_heap(self, write_below: fn(edit Sheet)) -> Int {
  var trial = Sheet { ..self, filled: @filled + @setting.heap_gap }
  write_below(edit trial)
  rounded_up(trial.filled)
}

fn rounded_up(length: F64) -> Int {
  length.ceil().to_int() else panic("a page's lengths are finite")
}

fn millimeters(units: Int) -> Text { paper.in_millimeters(units).to_fixed(3) }

fn Sheet.centered(self, line: Str, at: Point, style: Style) -> Html {
  """
    <text x="{number(at.x)}" y="{number(at.y)}" font-size="{number(font_of(@setting, style).size)}" font-weight="{style.weight}" text-anchor="middle" fill="{ink}">{line}</text>

    """
}

fn placed(svg: Html, at: Point, scale: F64) -> Html {
  """
    <g transform="translate({number(at.x)} {number(at.y)}) scale({scale.to_fixed(4)})">
    {svg}</g>

    """
}
