import ./book_plan
import ./maker
import ./reader { between, read_page, sections }
import ./samples { book_of }

const mixed_plan = "2: 3 2\nrings 6 2 --seed 1\n3: 3 3 3"

test "puzzle N, key N and line N are all of the puzzle that their command gives alone" {
  stock = each(Paper.all)
  book = book_of(mixed_plan, 1)
  (puzzles, keys) = (sections(book.puzzles(stock)), sections(book.keys(stock)))
  list = book.list().lines()
  expect puzzles.size == 6 and keys.size == 6 and list.size == 7

  for index, svg in puzzles {
    (page, key) = (read_page(svg), read_page(keys[index]))
    command = page.lines[page.lines.size - 1].text
    [line] = book_plan.read(command) else panic("the foot isn't a command")
    :named(seed) = line.source else panic("the foot has no seed")
    made = maker.make(line.lengths, seed)
    alone = read_page(pages.puzzle_page(made, command))
    key_alone = read_page(pages.key_page(made, command))

    expect page.words() == "Puzzle {index + 1} {alone.words()}"
    expect page.heap() == alone.heap()
    expect key.words() == "Key to Puzzle {index + 1} {key_alone.words()}"
    expect key.heap() == key_alone.heap()
    answer = key_alone.lines[0].text.trim_prefix("Cut Ring ")
    expect list[index + 1].starts_with("{index + 1}. {command}: cut {answer}, ")
  }
}

test "the puzzles' file holds no answers" {
  html = book_of(mixed_plan, 1).puzzles(each(Paper.all))
  for hint in ["Cut Ring", "Cutting", "Key", "#d42a1e", "#ffe97a", "<!--", "data-", " id="] {
    expect not html.contains(hint)
  }

  // Nor does the order of the source tell how the heap was built.
  for svg in sections(html) {
    expect read_page(svg).groups[0].rings.filter_map(ring => ring.tag?.center.x).is_sorted()
  }
}

test "each of a book's files asks for its paper, and needs no other file" {
  (stock, size) =
    each((Paper.a4, "A4 portrait"), (Paper.letter, "letter portrait"), (Paper.a5, "A5 portrait"))
  book = book_of("1: 1 1", 0)
  for html in [book.puzzles(stock), book.keys(stock)] {
    expect html.starts_with("<!doctype html>") and html.ends_with("</html>\n")
    expect between(html, "size: ", ";") == size
    expect between(html, "viewBox=\"", "\"") == "0 0 {stock.width} {stock.height}"
    expect not ["href", "src=", "url(", "@import", "<script"].any(link => html.contains(link))
  }
}
