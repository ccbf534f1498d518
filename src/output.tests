// Proofreads the finished files of made-up books as a reader would. The proofreader is written from
// the rules in NOTES.md, and calls none of the program's code.
import ./format { Format }
import ./helpers { read_number }
import ./lengths
import ./markup
import ./note
import ./numbering { Numbering }
import ./printing
import ./settle
import ./writer { Contents, Due, Extra, Start, Step, Title, long_book, small_format, write }

const number_cells = ascii_set("ABCDEFGHIJ0123456789VXLM")

type Proofreader {
  due: List<Due>,
  next: Int = 0,
  chapter: Title? = none,
  contents: Title? = none,
  lines_cut_short: Set<Int> = Set(),
  pages_of_targets: Map<Int, Int> = Map(),
  numbers_given: List<(Int, Int)> = [],
}

fn Proofreader.read_row(edit self, row: [u8], page: Int, is_first_row: Bool) {
  var at = 0
  while at < row.size {
    due = @due[@next]
    start = row.skip(at, ascii_set(if due.what is :entry_number(_) { " \"" } else { " " }))
    if due.what is :entry_number(_) {
      expect 0 < at < start
    } else if at > 0 {
      expect due.gap == start - at
    }

    if due.target is some(target) { @pages_of_targets[target] = page }
    if due.title is some(title) {
      expect is_first_row and at == 0
      if due.is_in_contents { @contents = title } else { @chapter = title }
    }

    match due.what {
      :letter(letter) => {
        expect row[start] == letter
        at = start + 1
      }
      :number_of(target) | :entry_number(target) => {
        at = row.skip(start + 1, number_cells)
        @numbers_given.push((target, read_number(row[start..at])))
      }
    }

    @next += 1
  }
}

// What comes next, under the top line, decides the running head.
fn Proofreader.read_top(edit self, row: Str, page: Int, width: Int) {
  (before, some(number)) = row.cut_last(' ') else panic("a page number has blanks before it")
  expect read_number(number) == page

  due = @due[@next]
  heading = if due.is_in_contents { @contents } else { @chapter }
  var head = ""
  if due.title is none and heading is some(title) {
    head = copy title.text
    while head.size + 3 + number.size > width {
      head.truncate(head.find_last(' ') else 0)
      _ = @lines_cut_short.add(title.source_line)
    }
  }

  expect before.trim() == head
}

// The raised dots of each cell, in the order of Braille ASCII.
const raised_dots = """
  0 2346 5 3456 1246 146 12346 3 12356 23456 16 346 6 36 46 34
  356 2 23 25 256 26 235 2356 236 35 156 56 126 123456 345 1456
  4 1 12 14 145 15 124 1245 125 24 245 13 123 134 1345 135
  1234 12345 1235 234 2345 136 1236 2456 1346 13456 1356 246 1256 12456 45 456
  """

// Unicode gives each dot a bit.
const patterns: List<Int> = raised_dots.words().map(dots => {
  0x2800 + dots.bytes.sum(dot => if dot == '0' { 0 } else { 1 << Int(dot - '1') })
})

fn read_cells(row: Str, code: Code) -> Text {
  if code == :brf { return row }
  var cells = ""
  for character in row.chars {
    at = patterns.find(Int(character)) else panic("a screen's rows hold only six-dot patterns")
    cells.push_char(Char(u8(32 + at)))
  }

  cells
}

// The rows of each page, in Braille ASCII.
fn read_pages(bytes: [u8], code: Code) -> List<List<Text>> {
  file = bytes.utf8() else panic("the file is UTF-8")
  row_end = if code == :brf { "\r\n" } else { "\n" }
  page_end = "{row_end}\u{c}"
  expect file.ends_with(page_end)
  file.trim_suffix(page_end)
    .split_text(page_end)
    .map(page => { page.split_text(row_end).map(row => read_cells(row, code)) })
}

fn proofread(pages: [List<Text>], message: Str, due: [Due], format: Format) {
  var reader = Proofreader { due: copy due }, page = Int(format.first_page)
  for rows in pages {
    expect 2 <= rows.size <= format.height and rows.all(row => row.size <= format.width)
    reader.read_top(rows[0], page, format.width)
    for at, row in rows[1..] { reader.read_row(row, page, at == 0) }
    page += 1
  }

  expect reader.next == due.size
  for (target, number) in reader.numbers_given {
    expect reader.pages_of_targets.get(target) == number
  }

  (_, named) = message.cut_text("Running heads cut short:")
  expect (named else "")
    == reader.lines_cut_short.map(line => "\n  the heading at line {line}").join("")
}

fn check(steps: [Step], contents: Contents, format: Format) -> settle.Layout {
  made = write(steps, contents)
  book = markup.parse(made.source, format.numbering)
  layout = settle.settle(book, format)
  printed = printing.print(book, format, layout)[0]
  pages = read_pages(encode(printed, :brf), :brf)
  proofread(pages, note.settled(book, format, layout), made.due, format)
  expect read_pages(encode(printed, :unicode), :unicode) == pages
  layout
}

test "every cell reads back from either code" {
  code = each(Code.brf, Code.unicode)
  cells = Text(List.filled_by(63, at => u8('!' + at)).utf8_lossy())
  book = markup.parse(each(cells, cells.lower_ascii(), braille.to_unicode(cells)))
  format = Format { width: 65 }
  file = encode(printing.print(book, format, settle.settle(book, format))[0], code)
  expect read_pages(file, code) == [["#A".pad_start(65), "  {cells}"]]
}

// False if a page's number was too long. model.tests checks just when that's so.
fn is_proofread(steps: [Step], contents: Contents, format: Format) -> Bool {
  _ = check(steps, contents, format) catch lengths.NumberTooLong(long) {
    expect format.first_page + long.place.page >= 888
    return false
  }

  true
}

test "a reader finds all of the text, and every number and running head is right" (
  steps: List<Step>,
  contents: Contents,
  numbering: Numbering,
  start: Start,
  extra_width: Extra,
  extra_height: Extra,
) {
  _ = is_proofread(steps, contents, small_format(numbering, start, extra_width, extra_height))
}

test "a book can outgrow the numbers that its lines have room for" {
  contents = Contents { after: 0, first: 1, second: none }
  steps = List.filled(200, Step.section(7, 7))
  expect not is_proofread(steps, contents, small_format(:lower, :seven, 0, 0))
}

test "so does a reader of long books with roman numerals, many of which flip" {
  var flipped = 0
  for seed in 0..40 {
    contents = Contents { after: 0, first: 2, second: none }
    layout = check(long_book(seed), contents, Format { width: 18, height: 4, numbering: :roman })
    if not layout.reserved_for.is_empty() { flipped += 1 }
  }

  expect flipped >= 10
}
