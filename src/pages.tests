import codec
import sha256
import ./counter
import ./legible
import ./links { Length, Links }
import ./maker
import ./reader {
  Drawn, Group, Page, between, painted_crossings, painted_links, read_page, read_rings,
}
import ./samples { Upto5, Upto6, venn }
import ./svg { number }

test "the puzzle's page asks its question, and letters each ring once" {
  page = puzzle_page(maker.make([3, 3, 3], each(0..5)), "a <note>")
  expect page.contains("three separate") and page.contains("a &lt;note&gt;")
  expect read_rings(page).filter_map(ring => ring.letter).join("") == "ABCDEFGHIJ"
}

test "a ring's letter and color depend on where it lies, and not on its place in the stack" {
  rings = maker.make([2, 3, 4], each(0..5)).pile.rings
  upturned =
    plain_looks(rings.reversed()).map(look => Look { ..look, ring: rings.size - 1 - look.ring })
  expect upturned == plain_looks(rings)
}

test "rings that cross get different colors, and so do the key's chains" {
  expect Set.of(plain_looks(venn()).map(look => look.color)).size == 3
  expect Set.of(key_looks(maker.make([1, 2, 3, 4], 0)).map(look => look.color)).size == 5
}

// Measures the paint. The limits allow half a pixel and half a degree for the rounding in the SVG.
fn expect_readable(drawn: [Drawn]) {
  circles = drawn.map(ring => ring.circle)
  for crossing in painted_crossings(drawn) {
    turn =
      circles[crossing.over].angle_of(crossing.at) - circles[crossing.under].angle_of(crossing.at)
    expect 44.5 <= turn.to_degrees().floor_mod(180.0) <= 135.5
    expect circles.count(circle => circle.distance_to(crossing.at) < 31.5) == 2
  }

  // Each letter fits on its disc, which sits on its own rope and touches no other rope or disc.
  tags = drawn.map(ring => ring.tag else panic("a ring has no letter"))
  for at, tag in tags {
    expect drawn[at].holds_its_letter()
    expect circles[at].distance_to(tag.center) < 0.5
    expect circles.count(circle => circle.distance_to(tag.center) < tag.radius + 12.0) == 1
    expect tags[..at].all(other => (other.center - tag.center).length() > other.radius + tag.radius)
  }
}

// The picture has to show a plain chain: neighbors are linked, and no other rings touch.
fn expect_plain_chain(drawn: [Drawn]) {
  expect_readable(drawn)
  passes = painted_crossings(drawn).map(crossing => (crossing.over, crossing.under))
  expect passes.sorted()
    == List.filled_by(drawn.size - 1, at => Int(at)).flat_map(at => [(at, at + 1), (at + 1, at)])
}

// Returns the text that's written just below a picture.
fn caption_of(group: Group, page: Page) -> Text {
  middle = group.area.low.mix(group.area.high, 0.5)
  below = page.lines.filter(line => {
    line.area.low.y > group.area.high.y and line.area.low.x < middle.x < line.area.high.x
  })

  (below.min_by(line => line.area.low.y) else panic("there's no caption")).text
}

const definition = "A chain is a single line of linked rings, with no fork and no loop."

// Returns the key's sentences about the other cuts.
fn other_cuts_named(key: Page) -> List<Text> {
  key.lines.map(line => line.text).filter(text => text.contains("Cutting"))
}

// What a reader makes of a puzzle's page. Rings are numbered in the order that they're drawn.
data Solved { lengths: List<Length>, shown: List<Drawn>, links: Links, answer: Int }

fn solve(page: Page, lengths: [Length]) -> Solved {
  shown = page.groups[0].rings
  links = painted_links(shown)
  answer = links.only_answer(lengths) else panic("the picture has no single answer")
  expect links.is_one_piece()
  Solved { lengths, shown, links, answer }
}

// A giveaway passes this too. Its suspects are counted in outlines.tests.
fn expect_false_overlaps_hold_it_together(solved: Solved) {
  overlaps = Pile { rings: solved.shown.map(ring => ring.circle) }.overlaps()
  expect Links(solved.shown.size, overlaps).is_one_piece(without: solved.answer)
  expect overlaps.any(((a, b)) => not solved.links.partners_of(a).has(b))
}

fn expect_no_ring_is_highlighted(heap: Group) {
  expect heap.glows.is_empty() and heap.rings.all(ring => ring.color != answer_color)
}

// The rings are written in the order of their letters, which is from left to right.
fn expect_letters_in_order(shown: [Drawn]) {
  expect shown.filter_map(ring => ring.letter)
    == List.filled_by(shown.size, at => letters.letter(at))
  expect shown.filter_map(ring => ring.tag).map(tag => tag.center.x).is_sorted()
}

fn expect_answer_is_named(svg: Str, key: Page, solved: Solved) {
  letter = solved.shown[solved.answer].letter else panic("a ring has no letter")
  expect between(svg, "<title>Cut Ring ", "<") == letter
  expect key.words().contains("No other cut leaves {wording.pieces(solved.lengths)}.")
  expect key.words().contains("With ring {letter} pulled out") == (solved.lengths.size > 1)
}

// Every other cut that a reader could defend by counting has to be answered, and rightly.
fn expect_other_cuts_are_named(key: Page, solved: Solved) {
  var sentences = List<Text>()
  for cut, ring in solved.shown {
    left = counter.count_after(solved.links, cut)
    if cut == solved.answer or left.sizes != solved.lengths.map(length => Int(length)).sorted() {
      continue
    }

    expect left.has_loop or left.has_fork
    letter = ring.letter else panic("a ring has no letter")
    fault = if left.has_loop { "a loop" } else { "a fork" }
    sentences.push("Cutting {letter} leaves the right numbers of rings, but with {fault}.")
  }

  expect other_cuts_named(key) == sentences
}

fn expect_same_heap(heap: Group, shown: [Drawn]) {
  expect heap.rings.size == shown.size
  for at, ring in heap.rings {
    expect ring.outlines == shown[at].outlines and ring.letter == shown[at].letter
  }
}

fn expect_answer_is_highlighted(heap: Group, solved: Solved) {
  answer = solved.shown[solved.answer].circle
  [glow] = heap.glows else panic("one ring has to glow")
  expect (glow.center - answer.center).length() < 0.5
  expect (glow.radius - answer.radius).abs() < 0.5
  for at, ring in heap.rings { expect (ring.color == answer_color) == (at == solved.answer) }
}

// Returns the freed chains, which follow the key's heap, each in a picture of its own. Their rings
// are found in the heap by their letters, and have to have the same colors there.
fn read_freed_chains(key: Page) -> List<Chain> {
  heap = key.groups[0].rings
  key.groups[1..].map(group => group.rings.map(ring => {
    at = heap.find_where(in_heap => in_heap.letter == ring.letter) else panic("an unknown letter")
    expect ring.color == heap[at].color
    Int(at)
  }))
}

fn expect_freed_chains_are_plain_and_captioned(key: Page, chain_count: Int) {
  for turn, group in key.groups[1..] {
    expect_plain_chain(group.rings)
    expect caption_of(group, key)
      == if chain_count == 1 { "What's left" } else { wording.ordinal(turn + 1) }
  }
}

// Each is one of the chains that are still in the heap, and none of the others lies on it.
fn expect_chains_lift_off(freed: [Chain], solved: Solved) {
  crossings = painted_crossings(solved.shown)
  var rest = solved.links.chains_after(solved.answer) else panic("the answer leaves chains")
  for chain in freed {
    rest.remove(
      rest.find_where(left => left == chain or left == chain.reversed()) else panic("no such chain")
    )
    for crossing in crossings {
      expect not (chain.has(crossing.under) and rest.any(later => later.has(crossing.over)))
    }
  }

  expect rest.is_empty()
}

// Solves the printed puzzle as a reader would, and then holds the key to that.
fn expect_key_is_right(lengths: [Length], seed: Int) {
  made = maker.make(lengths, seed)
  page = read_page(puzzle_page(made, ""))
  expect page.words().contains("to leave {wording.pieces(lengths)}. Which ring? {definition}")
  expect_tidy(page)
  expect_readable(page.groups[0].rings)
  expect_letters_in_order(page.groups[0].rings)
  expect_no_ring_is_highlighted(page.groups[0])
  solved = solve(page, lengths)
  expect_false_overlaps_hold_it_together(solved)

  svg = key_page(made, "")
  key = read_page(svg)
  expect_tidy(key)
  expect_answer_is_named(svg, key, solved)
  expect_other_cuts_are_named(key, solved)
  expect_same_heap(key.groups[0], solved.shown)
  expect_answer_is_highlighted(key.groups[0], solved)
  expect_freed_chains_are_plain_and_captioned(key, lengths.size)
  expect_chains_lift_off(read_freed_chains(key), solved)
}

test "the key agrees with a reader who solves a printed puzzle of three chains" (
  seed: u16,
  first: Upto5,
  second: Upto5,
  third: Upto5,
) {
  expect_key_is_right([first, second, third], seed)
}

test "the key agrees with a reader who has to leave two chains" (
  seed: u16,
  first: Upto5,
  second: Upto5,
) {
  expect_key_is_right([first, second], seed)
}

test "the key agrees with a reader on a short chain and a long one, where counting often misleads" (
  seed: u16,
  short: Upto5,
  extra: Upto5,
) {
  expect_key_is_right([short, short + extra + 1], seed)
}

test "the key agrees with a reader when the heap has a loop" {
  cases: List<List<Length>> = [[4], [5], [8], [1, 2], [3, 4]]
  lengths = each(cases)
  var loops = 0
  for seed in 0..6 {
    expect_key_is_right(lengths, seed)

    // A heap with as many links as rings has a loop.
    pile = maker.make(lengths, seed).pile
    if pile.clasps.size == pile.rings.size { loops += 1 }
  }

  expect loops > 0
}

test "the key agrees with a reader when the letters run past Z, in long chains or many" {
  set_time_limit(120s)
  cases: List<List<Length>> = [[26], [13, 40], [1, 1, 2, 2, 3, 3, 3, 4, 4, 5, 6]]
  expect_key_is_right(each(cases), each(1, 2))
}

test "a key can name several rings, with both faults, and AA comes after Y" {
  expect_key_is_right([30], 9)
  sentences = other_cuts_named(read_page(key_page(maker.make([30], 9), "")))
  expect sentences.filter_map(sentence => between(sentence, " ", " ")) == ["H", "R", "Y", "AA"]
}

test "the legend shows a link, and a pair that isn't one, and says which is which" {
  page = read_page(puzzle_page(maker.make([1, 1], 0), ""))
  [_, linked, lying] = page.groups else panic("the page has a heap and two samples")
  expect caption_of(linked, page) == "Linked: over, then under"
  expect painted_crossings(linked.rings).map(crossing => crossing.over) == [0, 1]
  expect caption_of(lying, page) == "Not linked: over both times"
  expect painted_crossings(lying.rings).map(crossing => crossing.over) == [0, 0]
}

test "a chain that's laid out is legible, and only its neighbors touch" {
  length = each(1, 2, 9, 10, 11, 45)
  pile = laid_out(length, each(9, 14))
  expect legible.is_legible(pile.rings)
  expect pile.overlaps() == List.filled_by(length - 1, place => (Int(place), place + 1))
  expect pile.links().is_one_piece()
}

fn expect_nothing_collides(page: Page) {
  areas = page.groups.map(group => group.area) + page.lines.map(line => line.area)
  for at, area in areas {
    expect page.area.holds(area)
    for earlier in areas[..at] { expect area.gap_to(earlier) > 0.0 }
  }

  // Pictures are far enough apart not to look linked.
  for at, group in page.groups {
    for earlier in page.groups[..at] { expect group.area.gap_to(earlier.area) >= 2.0 * 12.0 }
  }
}

fn expect_tidy(page: Page) {
  expect_nothing_collides(page)

  // The heap's ropes open at their full width.
  expect (page.groups[0].scale * page.zoom - 1.0).abs() < 0.01
}

test "every picture and line of text is on the page, and clear of the others" {
  set_time_limit(120s)
  cases: List<List<Length>> = [[1, 1], [9], [3, 3, 3], [1, 2, 3, 4, 5, 6], [9, 10, 25], [2, 90]]
  made = maker.make(each(cases), 1)
  expect_tidy(read_page(puzzle_page(made, "a long note ".repeat(20))))
  expect_tidy(read_page(key_page(made, "a long note ".repeat(20))))
}

// Sums up where each lettered ring lies, and which passes over which at each crossing.
fn fingerprint(made: Puzzle) -> Text {
  looks = plain_looks(made.pile.rings)
  names = List.filled_by(looks.size, ring => letter_of(ring, looks))
  places = looks.map(look => {
    ring = made.pile.rings[look.ring]
    [ring.center.x, ring.center.y, ring.radius].map(value => number(value)).join(" ")
  })

  passes = made.pile.crossings().map(crossing => {
    "{names[crossing.over]} over {names[crossing.under]} at {number(crossing.at.x)}"
  })

  digest = codec.hex(sha256.sha256((places + passes.sorted()).join("\n")))
  "{names[made.answer]} {digest.first_bytes(12)}"
}

// Puzzles have been printed from these seeds, and their keys may be wanted later.
test "a seed keeps its heap, its letters and its answer" {
  set_time_limit(120s)
  cases: List<List<Length>> = [[4], [2, 6], [3, 3, 3], [1, 2, 3, 4, 5, 6], List.filled(13, 3)]
  expect cases.map(lengths => fingerprint(maker.make(lengths, 1)))
    == ["E 37128a4fa86d", "G 0e224c150f2d", "G 62bb3d954bed", "G 4de25e74a93a", "P 6af733ca53a3"]
}

test "the puzzle says what a chain is, and the key why a cut with the right numbers is wrong" {
  cases: List<(List<Length>, Int, Text, List<(Text, Text)>)> = [
    ([2, 6], 1, "G", [("F", "loop")]),
    ([3, 5], 2, "C", [("F", "fork")]),
    ([4], 0, "B", [("C", "loop"), ("E", "loop")]),
    ([3, 3, 3], 1, "G", []),
  ]

  (lengths, seed, answer, others) = each(cases)
  made = maker.make(lengths, seed)
  key = read_page(key_page(made, ""))
  expect key.lines[0].text == "Cut Ring {answer}"
  expect other_cuts_named(key) == others.map(((ring, fault)) => {
    "Cutting {ring} leaves the right numbers of rings, but with a {fault}."
  })

  expect read_page(puzzle_page(made, "")).words().contains("Which ring? {definition}")
}

fn rope_millimeters(group: Group, page: Page) -> F64 { 12.0 * group.scale * page.zoom }

fn expect_letters_of_6_points(page: Page) {
  for group in page.groups {
    for area in group.rings.filter_map(ring => ring.lettering) {
      expect (area.high.y - area.low.y) * group.scale * page.zoom * 72.0 / 25.4 >= 6.0
    }
  }
}

test "the rings' letters can be read in an A5 key, and past Z on A4" {
  small_key = key_on_paper(maker.make([5, 5, 5], 1), "", 1, :a5)
  large = maker.make([6, 6, 6, 6, 6], 1)
  for svg in [small_key, puzzle_on_paper(large, "", 1, :a4), key_on_paper(large, "", 1, :a4)] {
    expect_letters_of_6_points(read_page((svg else panic("it doesn't fit")).text()))
  }
}

// Each size of text on A4, and what it becomes on A5.
const sizes_on_a5: List<(F64, F64)> = [
  (44.0, 25.0),
  (28.0, 18.0),
  (23.0, 17.2),
  (19.0, 13.0),
  (14.0, 12.0),
]

// The size of each word, since lines may break in other places.
fn word_sizes(page: Page) -> List<F64> {
  page.lines.flat_map(line => List.filled(line.text.words().count(), line.font_size))
}

fn expect_text_suits_a5(page: Page, single: Page, heading: Str) {
  on_a4 = List.filled(heading.words().count(), 28.0) + word_sizes(single)
  expect word_sizes(page)
    == on_a4.filter_map(size => sizes_on_a5.first_where(pair => pair.0 == size)?.1)
  for at, size in word_sizes(page) {
    is_caption_or_foot = on_a4[at] < 23.0
    expect size * page.zoom * 72.0 / 25.4 >= if is_caption_or_foot { 6.0 } else { 9.0 }
  }
}

table size_in_millimeters(stock: Paper) -> (F64, F64) {
  :a4     => (210.0, 297.0)
  :letter => (215.9, 279.4)
  :a5     => (148.0, 210.0)
}

fn expect_same_text(page: Page, single: Page, heading: Str, stock: Paper) {
  expect page.words() == "{heading} {single.words()}"
  expect page.lines.min_by(line => line.area.low.y)?.text == heading
  if stock == :a5 {
    expect_text_suits_a5(page, single, heading)
  } else {
    expect page.lines.map(line => line.font_size)
      == [28.0] + single.lines.map(line => line.font_size)
  }
}

fn expect_same_pictures(page: Page, single: Page) {
  expect page.heap() == single.heap()
  expect page.groups[0].glows == single.groups[0].glows
  expect page.groups.map(group => group.rings.map(ring => (ring.letter, ring.color)))
    == single.groups.map(group => group.rings.map(ring => (ring.letter, ring.color)))
}

fn expect_page_suits_its_paper(page: Page, stock: Paper) {
  (width, height) = size_in_millimeters(stock)
  margins = (vec2(width, height) - page.area.high * page.zoom) * 0.5
  expect 12.0 <= margins.x < 13.0 and 12.0 <= margins.y < 13.0
  expect (page.zoom - 0.185).abs() < 1e-9
}

// The least room between lines of text that have a heap between them.
const heap_spacing = 24.0 + 23.0

// The heap has the thickest ropes, or is within 6 mm of both sides or of what's above and below.
// The foot is at the bottom of the page.
fn expect_heap_fills_its_room(page: Page) {
  heap = page.groups[0].area
  others = page.groups[1..].map(group => group.area) + page.lines.map(line => line.area)
  above = others.map(area => area.high.y).filter(y => y < heap.low.y).max() else panic("no title")
  below = others.map(area => area.low.y).filter(y => y > heap.high.y).min() else panic("no foot")
  spare = vec2(page.area.high.x, below - above) - (heap.high - heap.low)
  expect rope_millimeters(page.groups[0], page) > 2.99
    or min(spare.x, spare.y - heap_spacing) * page.zoom < 12.0
  expect (page.area.high.y - page.lines[page.lines.size - 1].area.high.y) * page.zoom < 3.0
}

// Holds a page of a book to the page that the puzzle has alone, and to the paper.
fn expect_printable(svg: Html, alone: Str, heading: Str, stock: Paper, thinnest: F64) {
  (page, single) = (read_page(svg.text()), read_page(alone))
  expect_same_text(page, single, heading, stock)
  expect_same_pictures(page, single)
  expect_nothing_collides(page)
  expect_readable(page.groups[0].rings)
  expect_letters_of_6_points(page)
  expect page.groups.all(group => thinnest <= rope_millimeters(group, page) <= 3.0)
  expect_page_suits_its_paper(page, stock)
  expect_heap_fills_its_room(page)
}

// Returns whether the puzzle and its key both fit.
fn expect_printable_if_it_fits(lengths: [Length], seed: Int, stock: Paper) -> Bool {
  made = maker.make(lengths, seed)
  note = "rings {"1 ".repeat(19)}11 --seed {Int.min_value()}"
  page = puzzle_on_paper(made, note, 100, stock)
  if page is some(svg) {
    expect_printable(svg, puzzle_page(made, note), "Puzzle 100", stock, 1.5)
  }

  key = key_on_paper(made, note, 100, stock) else return false
  expect_printable(key, key_page(made, note), "Key to Puzzle 100", stock, 1.2)
  for group in read_page(key.text()).groups[1..] { expect_plain_chain(group.rings) }
  page is not none
}

test "on A4 and letter, a page keeps all that it has, and its heap uses the room that's left" {
  set_time_limit(120s)
  cases: List<List<Length>> = [
    [1, 1],
    [2, 6],
    [3, 3, 3],
    [12],
    [2, 18],
    [30],
    [10, 10, 10],
    List.filled(12, 1),
  ]

  expect expect_printable_if_it_fits(each(cases), 1, each(Paper.a4, Paper.letter))
}

test "on A5, a page keeps all that it has, and its heap uses the room that's left" {
  set_time_limit(120s)
  cases: List<(List<Length>, Int)> = [
    ([1, 1], 1),
    ([2, 6], 1),
    ([3, 3, 3], 10),
    ([1, 2, 3, 4], 1),
    ([12], 1),
    ([20], 0),
    ([2, 18], 11),
    (List.filled(8, 1), 1),
  ]

  (lengths, seed) = each(cases)
  expect expect_printable_if_it_fits(lengths, seed, :a5)
}

test "a page is printable even if its letters lie as close together as they can" {
  set_time_limit(120s)
  cases: List<(List<Length>, Int)> = [([15, 15], 159), ([10, 10, 10], 169), ([30], 133)]
  (lengths, seed) = each(cases)
  expect expect_printable_if_it_fits(lengths, seed, each(Paper.a4, Paper.letter))
}

test "on A5, what a chain is takes two even lines" {
  svg = puzzle_on_paper(maker.make([1, 1], 0), "", 1, :a5) else panic("it doesn't fit")
  expect read_page(svg.text()).lines.any(line => line.text == "rings, with no fork and no loop.")
}

test "the usual puzzle fits on A5, and so does its key" {
  set_time_limit(120s)
  expect expect_printable_if_it_fits([3, 3, 3], each(0..30), :a5)
}

test "whatever is put on paper is printable" (seed: u16, lengths: [Upto6; 5], stock: Paper) {
  set_time_limit(120s)
  _ = expect_printable_if_it_fits(
    lengths[..2 + seed % 4].map(length => Length(length)),
    seed,
    stock,
  )
}

test "a heap that needs thinner ropes isn't put on paper" {
  made = maker.make(List.filled(15, 2), 0)
  stock = each(Paper.all)
  expect puzzle_on_paper(made, "", 1, stock) is none and key_on_paper(made, "", 1, stock) is none
}

test "a page's number changes nothing but its heading, so it has no say in what fits" {
  made = maker.make([2, 3], 1)
  stock = each(Paper.all)
  pages_numbered = [1, 100].map(number => {
    [puzzle_on_paper(made, "", number, stock), key_on_paper(made, "", number, stock)].map(
      svg => (svg else panic("it doesn't fit")).text().replace("Puzzle {number}<", "Puzzle<")
    )
  })

  expect pages_numbered[0] == pages_numbered[1]
}
