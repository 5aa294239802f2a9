// A book's two files, and its list.
import markup
import ./choice { Entry }
import ./letters
import ./pages
import ./paper { Paper }

pub data Book { seed: Int, entries: List<Entry> }

pub fn Book.list(self) -> Text {
  var list = "Book seed {@seed}\n"
  for index, entry in @entries {
    answer = letters.answer_letter(entry.made)
    list.add(
      "{index + 1}. {entry.command()}: cut {answer}, false overlaps {entry.false_overlaps}\n"
    )
  }

  list
}

pub fn Book.puzzles(self, stock: Paper) -> Text {
  @html("Which Ring to Cut?", stock, (entry, number) => {
    pages.puzzle_on_paper(entry.made, entry.command(), number, stock)
  })
}

pub fn Book.keys(self, stock: Paper) -> Text {
  @html("Keys to Which Ring to Cut?", stock, (entry, number) => {
    pages.key_on_paper(entry.made, entry.command(), number, stock)
  })
}

fn Book.html(self, title: Str, stock: Paper, draw: fn(Entry, Int) -> Html?) -> Text {
  var sections = List<Html>()
  for index, entry in @entries {
    page = draw(entry, index + 1) else panic("the book was found to fit its paper")
    sections.push("<section>\n{page}\n</section>\n")
  }

  document: Html = """
    <!doctype html>
    <html lang="en">
    <head>
    <meta charset="utf-8">
    <title>{title}</title>
    {stock.stylesheet()}
    </head>
    <body>
    {sections}</body>
    </html>

    """
  document.into_text()
}
