// Turns a settled layout into rows of cells, with its running heads and page numbers.
import ./book { Block, Book, Reference, Symbol, Word, heading_over, symbols_of }
import ./braille { Cell, CellOrBlank, blank }
import ./format { Format, Place }
import ./lines { Line, fits, symbols_in }
import ./pages { Page, carries_on, lines_on, rows_for }
import ./rooms { Rooms, measure, no_rooms, room_for, span, symbol_room }
import ./settle { Layout, is_finished }

// The fewest blanks between a running head and the page number.
const head_gap = 3

pub type Row = List<CellOrBlank>

// One side of a sheet.
pub data PrintedPage { top: Row, body: List<Row> }

// Both ways to write the number of a target's page, which is in `volume`.
data Number { volume: Size, plain: Row, full: Row }

pub spec fn without_blanks(row: [u8]) -> [u8] { row.filter(cell => cell != blank) }

// Symbols as they're embossed in volume `here`, where `numbers` has the page number for each label.
spec fn spelled(symbols: [Symbol], numbers: [Number], here: Size) -> [u8] {
  symbols.flat_map(symbol => spelling(symbol, numbers, here))
}

spec fn spelling(symbol: Symbol, numbers: [Number], here: Size) -> [u8] {
  match symbol {
    :cell(cell) => [cell]
    :reference(reference) => without_blanks(number_for(reference, numbers, here))
  }
}

spec fn number_for(reference: Reference, numbers: [Number], here: Size) -> [CellOrBlank] {
  number = numbers.get(reference.label) else return []
  if number.volume == here { number.plain } else { number.full }
}

spec fn have_room(symbols: [Symbol], numbers: [Number], here: Size, rooms: Rooms) -> Bool {
  every symbol in symbols {
    if symbol is :reference(reference) {
      number_for(reference, numbers, here).size <= room_for(reference, rooms)
    }
  }
}

spec fn is_inside(page: PrintedPage, format: Format) -> Bool {
  1 + page.body.size <= format.height
    and page.top.size <= format.width
    and every row in page.body { row.size <= format.width }
}

// The rows have exactly the page's symbols, in order, apart from blanks.
spec fn shows(body: [Row], lines: [Line], numbers: [Number], here: Size) -> Bool {
  body.flat_map(row => without_blanks(row)) == spelled(symbols_in(lines), numbers, here)
}

spec fn has_head_and_number(top: [u8], head: [Word], number: [u8]) -> Bool {
  top.ends_with(number)
    and without_blanks(top) == spelled(symbols_of(head), [], 0) + without_blanks(number)
}

// The title that belongs at the top of a page, which the page's first line decides. There's none
// on the page where that heading starts.
spec fn title_for(blocks: [Block], pages: [Page], at: Int) -> [Word] {
  first = pages[at].lines[0].block
  heading = heading_over(blocks, first) else return []
  runs_on = at > 0 and pages[at - 1].lines.last()?.block == first
  if heading == first and not runs_on { [] } else { blocks[heading].words }
}

// A volume's own contents heads each of its pages but the first. A blank page has no title.
spec fn title_at(blocks: [Block], layout: Layout, place: Place) -> [Word] {
  volume = layout.volumes[place.volume]
  if place.page >= volume.contents.size {
    at = volume.book_page(place.page) else return []
    return title_for(blocks, layout.pages, at)
  }

  if place.page == 0 { [] } else { volume.listing[0].words }
}

// The head is the start of the title, and stops only at a word that wouldn't fit.
spec fn is_cut_to_fit(head: [Word], title: [Word], room: Int) -> Bool {
  head.is_prefix_of(title)
    and (head.size == title.size or span(title[..head.size + 1], no_rooms) > room)
}

pub spec fn are_printed_from(
  printed: [List<PrintedPage>],
  book: Book,
  format: Format,
  layout: Layout,
) -> Bool {
  opaque

  printed.size == layout.volumes.size
    and every here, pages in printed { is_volume_from(pages, here, book, format, layout) }
}

spec fn is_volume_from(
  pages: [PrintedPage],
  here: Size,
  book: Book,
  format: Format,
  layout: Layout,
) -> Bool {
  pages.size == layout.volumes[here].size() and every at, page in pages {
    is_printed_from(page, Place { volume: here, page: at }, book, format, layout)
  }
}

spec fn is_printed_from(
  page: PrintedPage,
  place: Place,
  book: Book,
  format: Format,
  layout: Layout,
) -> Bool {
  head = running_head(book, format, layout, place)
  is_inside(page, format)
    and has_head_and_number(page.top, head, format.top_number(place, layout.volumes.size > 1))
    and shows(
      page.body,
      layout.page(place).lines,
      numbers_of(layout.target_places, format),
      place.volume,
    )
    and page.body.is_empty() == layout.is_blank(place)
    and (not layout.is_blank(place) or head.is_empty())
}

// The pages of each volume.
pub fn print(book: Book, format: Format, layout: Layout) -> List<List<PrintedPage>> {
  proved require is_finished(layout, book, format)
  claim are_printed_from(result, book, format, layout)

  numbers = numbers_of(layout.target_places, format)
  var printed = List<List<PrintedPage>>()
  for here, volume in layout.volumes {
    var pages = List<PrintedPage>()
    for page in 0..volume.size() {
      pages.push(print_page(book, format, layout, numbers, Place { volume: here, page }))
    }

    printed.push(pages)
  }

  printed
}

fn print_page(
  book: Book,
  format: Format,
  layout: Layout,
  numbers: [Number],
  place: Place,
) -> PrintedPage {
  proved require is_finished(layout, book, format)
    and numbers == numbers_of(layout.target_places, format)
  proved require place.volume < layout.volumes.size
    and place.page < layout.volumes[place.volume].size()
  claim is_printed_from(result, place, book, format, layout)

  proof settle.every_page_fits(layout, book, format, place)
  number = as_row(format.top_number(place, layout.volumes.size > 1))
  lines = layout.page(place).lines
  PrintedPage {
    top: top_row(running_head(book, format, layout, place), number, format.width),
    body: body_rows(lines, numbers, place.volume, proof_only(layout.rooms), format.width),
  }
}

fn numbers_of(target_places: [Place], format: Format) -> List<Number> {
  claim result.size == target_places.size
  claim every label, place in target_places {
    result[label].volume == place.volume
      and result[label].plain == format.number(place.page)
      and result[label].full == format.full_number(place)
  }

  target_places.map(place => Number {
    volume: place.volume,
    plain: as_row(format.number(place.page)),
    full: as_row(format.full_number(place)),
  })
}

fn as_row(cells: [Cell]) -> Row {
  claim result == cells

  cells.map(cell => CellOrBlank(cell))
}

// The page's title, or as many of its first words as fit.
pub fn running_head(book: Book, format: Format, layout: Layout, place: Place) -> List<Word> {
  spec number = format.top_number(place, layout.volumes.size > 1)
  claim is_cut_to_fit(
    result,
    title_at(book.blocks, layout, place),
    format.width - head_gap - number.size,
  )
  claim result.is_empty() or span(result, no_rooms) + head_gap + number.size <= format.width

  heading = heading_at(book, layout, place) else return []
  title = heading.words
  room = format.width - format.top_number(place, layout.volumes.size > 1).size - head_gap
  var count = 0
  while count < title.size and measure(title[..count + 1], no_rooms) <= room { count += 1 }

  copy title[..count]
}

// The heading that gives a page its running head.
pub fn heading_at(book: Book, layout: Layout, place: Place) -> read Block? {
  volume = layout.volumes[place.volume]
  match volume.origin(place.page) {
    :own_contents(at) => if at == 0 { none } else { volume.listing[0] }
    :book(at) => book.blocks[try continued_heading(book, layout.pages, at)]
    :blank => none
  }
}

// The heading that a page's first line comes under, if it started on an earlier page.
fn continued_heading(book: Book, pages: [Page], at: Size) -> Size? {
  spec opening = pages[at].lines[0].block
  spec is_story = book.blocks[opening].kind is :paragraph | :chapter | :section

  // A reader in the story is never told that she's in the contents, or in a chapter that has ended
  // or hasn't begun.
  claim if is_story and result is some(named) {
    named <= opening
      and book.blocks[named].kind == :chapter
      and every later in named + 1..=opening { book.blocks[later].kind != :chapter }
  }

  // Nor is she left with no heading, once a chapter has begun.
  claim if result is none and book.blocks[opening].kind is :paragraph | :section {
    every before in 0..opening { book.blocks[before].kind != :chapter }
  }

  first = pages[at].first_block()
  heading = try book.headings[first]
  if heading == first and not carries_on(at, pages) { none } else { heading }
}

// The head is centered, unless that would bring it too near the number.
fn top_row(head: [Word], number: [CellOrBlank], width: Size) -> Row {
  proved require number.size <= width
  proved require head.is_empty() or span(head, no_rooms) + head_gap + number.size <= width
  claim result.size == width and has_head_and_number(result, head, number)

  var row = Row()
  if not head.is_empty() {
    spare = width - measure(head, no_rooms)
    row = print_words(
      head,
      min(spare / 2, spare - head_gap - number.size),
      [],
      0,
      proof_only(no_rooms),
    )
  }

  row + blanks(width - number.size - row.size) + number
}

fn body_rows(
  lines: [Line],
  numbers: [Number],
  here: Size,
  rooms: ProofOnly<Rooms>,
  width: Size,
) -> List<Row> {
  proved require every line in lines {
    fits(line, width, rooms) and have_room(symbols_of(line.words), numbers, here, rooms)
  }

  claim 1 + result.size == rows_for(lines)
  claim every row in result { row.size <= width }
  claim shows(result, lines, numbers, here)

  var rows = List<Row>()
  for at, line in lines {
    if at > 0 and line.has_blank_above { rows.push([]) }
    row = print_words(line.words, line.indent, numbers, here, rooms)
    rows.push(if line.ends_entry() { align_number(row, width) } else { row })
  }

  rows
}

// Moves an entry's page number to the right margin, in case it didn't need all of its room.
fn align_number(row: [CellOrBlank], width: Size) -> Row {
  claim result.size == width and without_blanks(result) == without_blanks(row)

  at = row.find_last(blank) else panic("an entry has a blank before its page number")
  row[..at] + blanks(width - row.size) + row[at..]
}

// A number that's shorter than its room leaves no gap. The line just ends earlier.
fn print_words(
  words: [Word],
  indent: Size,
  numbers: [Number],
  here: Size,
  rooms: ProofOnly<Rooms>,
) -> Row {
  proved require have_room(symbols_of(words), numbers, here, rooms)
  claim result.size <= indent + span(words, rooms)
  claim without_blanks(result) == spelled(symbols_of(words), numbers, here)

  var row = blanks(indent)
  for at, word in words {
    if at > 0 { row.append(blanks(word.gap)) }
    row.append(print_symbols(word.symbols, numbers, here, rooms))
  }

  row
}

fn print_symbols(symbols: [Symbol], numbers: [Number], here: Size, rooms: ProofOnly<Rooms>) -> Row {
  proved require have_room(symbols, numbers, here, rooms)
  claim result.size <= symbols.sum(symbol => symbol_room(symbol, rooms))
  claim without_blanks(result) == spelled(symbols, numbers, here)

  var row = Row()
  for at, symbol in symbols {
    invariant row.size <= symbols[..at].sum(each => symbol_room(each, rooms))
    invariant without_blanks(row) == spelled(symbols[..at], numbers, here)

    match symbol {
      :cell(cell) => row.push(cell)
      :reference(reference) => {
        number = numbers[reference.label]
        row.extend(if number.volume == here { number.plain } else { number.full })
      }
    }
  }

  row
}

fn blanks(count: Size) -> Row {
  claim result.size == count and without_blanks(result).is_empty()

  List.filled(count, blank)
}
