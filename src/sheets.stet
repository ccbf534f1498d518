// Turns a settled layout into rows of cells, with its running heads and page numbers.
import ./book { Block, Book, Symbol, Word, heading_over, symbols_of }
import ./braille { Cell, CellOrBlank, blank }
import ./format { Format }
import ./lines { Line, fits, symbols_in }
import ./pages { Page, lines_on, rows_for }
import ./rooms { Rooms, measure, no_rooms, room_for, span, symbol_room }
import ./settle { Layout, is_finished }

// The fewest blanks between a running head and the page number.
const head_gap = 3

pub type Row = List<CellOrBlank>

pub data Sheet { top: Row, body: List<Row> }

pub spec fn without_blanks(row: [u8]) -> [u8] { row.filter(cell => cell != blank) }

// Symbols as they're embossed, where `numbers` has the page number for each label.
spec fn spelled(symbols: [Symbol], numbers: [Row]) -> [u8] {
  symbols.flat_map(symbol => spelling(symbol, numbers))
}

spec fn spelling(symbol: Symbol, numbers: [Row]) -> [u8] {
  match symbol {
    :cell(cell) => [cell]
    :reference(reference) => without_blanks(numbers.get(reference.label) else [])
  }
}

spec fn have_room(numbers: [Row], rooms: Rooms) -> Bool {
  numbers.size == rooms.by_label.size
    and every label, number in numbers { number.size <= rooms.by_label[label] }
}

spec fn is_inside(sheet: Sheet, format: Format) -> Bool {
  1 + sheet.body.size <= format.height
    and sheet.top.size <= format.width
    and every row in sheet.body { row.size <= format.width }
}

// The rows have exactly the page's symbols, in order, apart from blanks.
spec fn shows(body: [Row], lines: [Line], numbers: [Row]) -> Bool {
  body.flat_map(row => without_blanks(row)) == spelled(symbols_in(lines), numbers)
}

spec fn has_head_and_number(top: [u8], head: [Word], number: [u8]) -> Bool {
  top.ends_with(number)
    and without_blanks(top) == spelled(symbols_of(head), []) + without_blanks(number)
}

// The title that belongs at the top of a page, which the page's first line decides. There's none
// on the page where that heading starts.
spec fn title_for(blocks: [Block], pages: [Page], at: Int) -> [Word] {
  first = pages[at].lines[0].block
  heading = heading_over(blocks, first) else return []
  runs_on = at > 0 and pages[at - 1].lines.last()?.block == first
  if heading == first and not runs_on { [] } else { blocks[heading].words }
}

// The head is the start of the title, and stops only at a word that wouldn't fit.
spec fn is_cut_to_fit(head: [Word], title: [Word], room: Int) -> Bool {
  head.is_prefix_of(title)
    and (head.size == title.size or span(title[..head.size + 1], no_rooms) > room)
}

pub spec fn are_printed_from(sheets: [Sheet], book: Book, format: Format, layout: Layout) -> Bool {
  sheets.size == layout.pages.size and every at, sheet in sheets {
    head = running_head(book, format, layout.pages, at)
    is_inside(sheet, format)
      and has_head_and_number(sheet.top, head, format.number(at))
      and shows(sheet.body, layout.pages[at].lines, numbers_of(layout.found, format))
  }
}

pub fn print(book: Book, format: Format, layout: Layout) -> List<Sheet> {
  proved require is_finished(layout, book, format)
  claim are_printed_from(result, book, format, layout)

  numbers = numbers_of(layout.found, format)
  var sheets = List<Sheet>()
  for at, page in layout.pages {
    sheets.push(Sheet {
      top: top_row(
        running_head(book, format, layout.pages, at),
        number_row(at, format),
        format.width,
      ),
      body: body_rows(page.lines, numbers, proof_only(layout.rooms), format.width),
    })
  }

  sheets
}

fn numbers_of(found: [Size], format: Format) -> List<Row> {
  claim result.size == found.size
  claim every label, page in found { result[label] == format.number(page) }

  found.map(page => number_row(page, format))
}

fn number_row(page: Size, format: Format) -> Row {
  claim result == format.number(page)

  format.number(page).map(cell => CellOrBlank(cell))
}

// The page's title, or as many of its first words as fit.
pub fn running_head(book: Book, format: Format, pages: [Page], at: Size) -> List<Word> {
  claim is_cut_to_fit(
    result,
    title_for(book.blocks, pages, at),
    format.width - head_gap - format.number(at).size,
  )

  claim result.is_empty()
    or span(result, no_rooms) + head_gap + format.number(at).size <= format.width

  heading = continued_heading(book, pages, at) else return []
  title = book.blocks[heading].words
  room = format.width - format.number(at).size - head_gap
  var count = 0
  while count < title.size and measure(title[..count + 1], no_rooms) <= room { count += 1 }

  copy title[..count]
}

// The heading that a page's first line comes under, if it started on an earlier page.
pub fn continued_heading(book: Book, pages: [Page], at: Size) -> Size? {
  spec opening = pages[at].lines[0].block
  spec is_story = book.blocks[opening].kind is :paragraph | :chapter | :section

  // A reader in the story is never told that she's in the contents, or in a chapter that has ended
  // or hasn't begun.
  claim if is_story and result is some(named) {
    named <= opening
      and book.blocks[named].kind == :chapter
      and every later in named + 1..=opening { book.blocks[later].kind != :chapter }
  }

  // Nor is she left with no heading, once a chapter has begun.
  claim if result is none and book.blocks[opening].kind is :paragraph | :section {
    every before in 0..opening { book.blocks[before].kind != :chapter }
  }

  first = pages[at].lines[0].block
  heading = try book.headings[first]
  starts_block = at == 0 or pages[at - 1].lines.last()?.block != first
  if heading == first and starts_block { none } else { heading }
}

// The head is centered, unless that would bring it too near the number.
fn top_row(head: [Word], number: [CellOrBlank], width: Size) -> Row {
  proved require number.size <= width
  proved require head.is_empty() or span(head, no_rooms) + head_gap + number.size <= width
  claim result.size == width and has_head_and_number(result, head, number)

  var row = Row()
  if not head.is_empty() {
    spare = width - measure(head, no_rooms)
    row = print_words(
      head,
      min(spare / 2, spare - head_gap - number.size),
      [],
      proof_only(no_rooms),
    )
  }

  row + blanks(width - number.size - row.size) + number
}

fn body_rows(lines: [Line], numbers: [Row], rooms: ProofOnly<Rooms>, width: Size) -> List<Row> {
  proved require have_room(numbers, rooms)
  proved require every line in lines { fits(line, width, rooms) }
  claim 1 + result.size == rows_for(lines)
  claim every row in result { row.size <= width }
  claim shows(result, lines, numbers)

  var rows = List<Row>()
  for at, line in lines {
    if at > 0 and line.has_blank_above { rows.push([]) }
    row = print_words(line.words, line.indent, numbers, rooms)
    rows.push(if line.ends_entry() { align_number(row, width) } else { row })
  }

  rows
}

// Moves an entry's page number to the right margin, in case it didn't need all of its room.
fn align_number(row: [CellOrBlank], width: Size) -> Row {
  claim result.size == width and without_blanks(result) == without_blanks(row)

  at = row.find_last(blank) else panic("an entry has a blank before its page number")
  row[..at] + blanks(width - row.size) + row[at..]
}

// A number that's shorter than its room leaves no gap. The line just ends earlier.
fn print_words(words: [Word], indent: Size, numbers: [Row], rooms: ProofOnly<Rooms>) -> Row {
  proved require have_room(numbers, rooms)
  claim result.size <= indent + span(words, rooms)
  claim without_blanks(result) == spelled(symbols_of(words), numbers)

  var row = blanks(indent)
  for at, word in words {
    if at > 0 { row.append(blanks(word.gap)) }
    row.append(print_symbols(word.symbols, numbers, rooms))
  }

  row
}

fn print_symbols(symbols: [Symbol], numbers: [Row], rooms: ProofOnly<Rooms>) -> Row {
  proved require have_room(numbers, rooms)
  claim result.size <= symbols.sum(symbol => symbol_room(symbol, rooms))
  claim without_blanks(result) == spelled(symbols, numbers)

  var row = Row()
  for at, symbol in symbols {
    invariant row.size <= symbols[..at].sum(each => symbol_room(each, rooms))
    invariant without_blanks(row) == spelled(symbols[..at], numbers)

    match symbol {
      :cell(cell) => row.push(cell)
      :reference(reference) => row.extend(numbers[reference.label])
    }
  }

  row
}

fn blanks(count: Size) -> Row {
  claim result.size == count and without_blanks(result).is_empty()

  List.filled(count, blank)
}
