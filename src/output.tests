// Makes up books, and proofreads the finished file as a reader would. The proofreader is written
// from the rules in NOTES.md, and calls none of the program's code.
import random
import ./format { Format }
import ./helpers { read_number }
import ./markup
import ./note
import ./numbering { Numbering }
import ./settle
import ./sheets

type Short = Int where 1 <= it <= 7
type Long = Int where 8 <= it <= 40

type Step =
  | word(Short)
  | long_word(Long)
  | reference(target: u8, is_joined: Bool)
  | mark(is_joined: Bool)
  | wide_gap(Short)
  | paragraph
  | chapter(Short, Long?)
  | section(Short, Short)

// How many steps come before the contents, and the lengths of the words in its title.
data Contents { after: u8, first: Short, second: Long? }

data Title { text: Text, source_line: Int }

// What the reader should come to next, and after how many blanks. A block starts with none.
data Due {
  gap: Int?,
  what: What,
  target: Int? = none,
  title: Title? = none,  // The first cell of a chapter or the contents has this.
  is_in_contents: Bool = false,
}

type What = letter(u8) | number_of(Int) | entry_number(Int)

// None of these is part of a page number in any style.
const letters = "KNOPQRSTUWYZ"

type Writer {
  source: Text = "",
  due: List<Due> = [],
  entries: List<Due> = [],
  entries_at: Size = 0,
  targets: Int = 0,
  gap: Int? = none,
}

fn Writer.letters(edit self, count: Int) {
  for _ in 0..count {
    letter = letters[@due.size % letters.size]
    @source.push(letter)
    @due.push(Due { gap: @gap, what: :letter(letter) })
    @gap = 0
  }
}

fn Writer.blanks(edit self, count: Int) {
  if @gap == 0 { (@source, @gap) = (@source + " ".repeat(count), count) }
}

fn Writer.end_block(edit self) { (@source, @gap) = (@source + "\n\n", none) }

fn Writer.heading(edit self, keyword: Str, first: Int, second: Int?) {
  @end_block()
  @source.add("\{{keyword} t{@targets}}")
  (start, title_start) = (@due.size, @source.size)
  @letters(first)
  if second is some(count) {
    @blanks(1)
    @letters(count)
  }

  if keyword == "contents" {
    for edit due in @due[start..] { due.is_in_contents = true }
    @entries_at = @due.size
  } else {
    @entries.extend(@due[start..])
    @entries.push(Due { gap: none, what: :entry_number(@targets) })
  }

  @due[start].target = @targets
  if keyword != "section" {
    @due[start].title = Title { text: @source[title_start..], source_line: @source.lines().size }
  }

  @targets += 1
  @end_block()
}

fn write(steps: [Step], contents: Contents) -> Writer {
  target_count = 1 + steps.count(step => step is :mark(_) | :chapter(_, _) | :section(_, _))
  var writer = Writer {}
  for at in 0..=steps.size {
    if at == Int(contents.after) % (steps.size + 1) {
      writer.heading("contents", contents.first, contents.second)
    }

    step = steps.get(at) else break
    match step {
      :word(count) => {
        writer.blanks(1)
        writer.letters(count)
      }
      :long_word(count) => {
        writer.blanks(1)
        writer.letters(count)
      }
      :reference(target, is_joined) => {
        if not is_joined { writer.blanks(1) }
        writer.source.add("\{ref t{target % target_count}}")
        writer.due.push(Due { gap: writer.gap, what: :number_of(target % target_count) })
        writer.gap = 0
      }
      :mark(is_joined) => {
        if not is_joined { writer.blanks(1) }
        writer.source.add("\{mark t{writer.targets}}")
        writer.letters(1)
        writer.due[writer.due.size - 1].target = writer.targets
        writer.targets += 1
      }
      :wide_gap(count) => writer.blanks(count)
      :paragraph => writer.end_block()
      :chapter(first, second) => writer.heading("chapter", first, second)
      :section(first, second) => writer.heading("section", first, second)
    }
  }

  entries = writer.entries.map(due => Due { ..due, is_in_contents: true })
  writer.due = writer.due[..writer.entries_at] + entries + writer.due[writer.entries_at..]
  writer
}

const number_cells = ascii_set("ABCDEFGHIJ0123456789VXLM")

type Proofreader {
  due: List<Due>,
  next: Int = 0,
  chapter: Title? = none,
  contents: Title? = none,
  lines_cut_short: Set<Int> = Set(),
  pages_of_targets: Map<Int, Int> = Map(),
  numbers_given: List<(Int, Int)> = [],
}

fn Proofreader.read_row(edit self, row: [u8], page: Int, is_first_row: Bool) {
  var at = 0
  while at < row.size {
    due = @due[@next]
    start = row.skip(at, ascii_set(if due.what is :entry_number(_) { " \"" } else { " " }))
    if due.what is :entry_number(_) {
      expect 0 < at < start
    } else if at > 0 {
      expect due.gap == start - at
    }

    if due.target is some(target) { @pages_of_targets[target] = page }
    if due.title is some(title) {
      expect is_first_row and at == 0
      if due.is_in_contents { @contents = title } else { @chapter = title }
    }

    match due.what {
      :letter(letter) => {
        expect row[start] == letter
        at = start + 1
      }
      :number_of(target) | :entry_number(target) => {
        at = row.skip(start + 1, number_cells)
        @numbers_given.push((target, read_number(row[start..at])))
      }
    }

    @next += 1
  }
}

// What comes next, under the top line, decides the running head.
fn Proofreader.read_top(edit self, row: Str, page: Int, width: Int) {
  (before, some(number)) = row.cut_last(' ') else panic("a page number has blanks before it")
  expect read_number(number) == page

  due = @due[@next]
  heading = if due.is_in_contents { @contents } else { @chapter }
  var head = ""
  if due.title is none and heading is some(title) {
    head = copy title.text
    while head.size + 3 + number.size > width {
      head.truncate(head.find_last(' ') else 0)
      _ = @lines_cut_short.add(title.source_line)
    }
  }

  expect before.trim() == head
}

// The raised dots of each cell, in the order of Braille ASCII.
const raised_dots = """
  0 2346 5 3456 1246 146 12346 3 12356 23456 16 346 6 36 46 34
  356 2 23 25 256 26 235 2356 236 35 156 56 126 123456 345 1456
  4 1 12 14 145 15 124 1245 125 24 245 13 123 134 1345 135
  1234 12345 1235 234 2345 136 1236 2456 1346 13456 1356 246 1256 12456 45 456
  """

// Unicode gives each dot a bit.
const patterns: List<Int> = raised_dots.words().map(dots => {
  0x2800 + dots.bytes.sum(dot => if dot == '0' { 0 } else { 1 << Int(dot - '1') })
})

fn read_cells(row: Str, code: Code) -> Text {
  if code == :brf { return row }
  var cells = ""
  for character in row.chars {
    at = patterns.find(Int(character)) else panic("a screen's rows hold only six-dot patterns")
    cells.push_char(Char(u8(32 + at)))
  }

  cells
}

// The rows of each page, in Braille ASCII.
fn read_pages(bytes: [u8], code: Code) -> List<List<Text>> {
  file = bytes.utf8() else panic("the file is UTF-8")
  row_end = if code == :brf { "\r\n" } else { "\n" }
  page_end = "{row_end}\u{c}"
  expect file.ends_with(page_end)
  file.trim_suffix(page_end)
    .split_text(page_end)
    .map(page => { page.split_text(row_end).map(row => read_cells(row, code)) })
}

fn proofread(pages: [List<Text>], message: Str, due: [Due], format: Format) {
  var reader = Proofreader { due: copy due }, page = Int(format.first_page)
  for rows in pages {
    expect 2 <= rows.size <= format.height and rows.all(row => row.size <= format.width)
    reader.read_top(rows[0], page, format.width)
    for at, row in rows[1..] { reader.read_row(row, page, at == 0) }
    page += 1
  }

  expect reader.next == due.size
  for (target, number) in reader.numbers_given {
    expect reader.pages_of_targets.get(target) == number
  }

  (_, named) = message.cut_text("Running heads cut short:")
  expect (named else "")
    == reader.lines_cut_short.map(line => "\n  the heading at line {line}").join("")
}

fn check(steps: [Step], contents: Contents, format: Format) -> settle.Layout {
  writer = write(steps, contents)
  book = markup.parse(writer.source, format.numbering)
  layout = settle.settle(book, format)
  printed = sheets.print(book, format, layout)
  pages = read_pages(encode(printed, :brf), :brf)
  proofread(pages, note.settled(book, format, layout), writer.due, format)
  expect read_pages(encode(printed, :unicode), :unicode) == pages
  layout
}

test "every cell reads back from either code" {
  code = each(Code.brf, Code.unicode)
  cells = Text(List.filled_by(63, at => u8('!' + at)).utf8_lossy())
  book = markup.parse(each(cells, cells.lower_ascii(), braille.to_unicode(cells)))
  format = Format { width: 65 }
  file = encode(sheets.print(book, format, settle.settle(book, format)), code)
  expect read_pages(file, code) == [["#A".pad_start(65), "  {cells}"]]
}

// Each of these is just before the numbers change length.
table Start  | page: Int {
  one        | 1
  seven      | 7
  seventeen  | 17
  ninety_six | 96
}

type Extra = Int where 0 <= it <= 10

test "a reader finds all of the text, and every number and running head is right" (
  steps: List<Step>,
  contents: Contents,
  numbering: Numbering,
  start: Start,
  extra_width: Extra,
  extra_height: Extra,
) {
  // The lines are wide enough for any page number below 888.
  width = extra_width + if numbering == :roman { 18 } else { 10 }
  format = Format { width, height: 2 + extra_height, numbering, first_page: start.page }
  _ = check(steps, contents, format)
}

test "so does a reader of long books with roman numerals, many of which flip" {
  var flipped = 0
  for seed in 0..40 {
    var rng = random.new(seed)
    steps = List.filled_by(400, _ => match rng.below(20) {
      0..=4 => Step.reference(u8(rng.below(256)), rng.below(3) == 0)
      5 | 6 => Step.mark(rng.below(3) == 0)
      7 | 8 => Step.paragraph
      9 if rng.below(3) == 0 => Step.section(3, 1 + rng.below(7))
      else => Step.word(1 + rng.below(7))
    })

    contents = Contents { after: 0, first: 2, second: none }
    layout = check(steps, contents, Format { width: 18, height: 4, numbering: :roman })
    if not layout.reserved_for.is_empty() { flipped += 1 }
  }

  expect flipped >= 10
}
