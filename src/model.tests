// A slow and plain paginator, written from README.md and NOTES.md, which the program has to match
// cell for cell, and word for word in its note. It starts from what the writer meant, and calls
// neither the program nor Python.
import ./format { Format }
import ./lengths
import ./markup
import ./note
import ./numbering { Numbering }
import ./output
import ./search { KeepsFlipping }
import ./settle
import ./sheets
import ./writer { Contents, Due, Extra, Start, Step, Style, long_book, small_format, write }

data Part { style: Style, source_line: Int, text: List<Due>, leads_to: Int? = none }

fn parts_of(due: [Due]) -> List<Part> {
  var parts = List<Part>()
  for each in due {
    if each.opens is some(opening) {
      parts.push(Part { style: opening.style, source_line: opening.source_line, text: [] })
    }

    edit part = parts[parts.size - 1]
    if each.what is :entry_number(target) { part.leads_to = target } else { part.text.push(each) }
  }

  parts
}

fn Part.is_heading(self) -> Bool { @style is :chapter | :section | :contents }
fn Part.starts_page(self) -> Bool { @style is :chapter | :contents }

fn Part.indent(self, is_first_line: Bool) -> Int {
  match @style {
    :paragraph => if is_first_line { 2 } else { 0 }
    :chapter | :contents => 0
    :section => 4
    :chapter_entry => if is_first_line { 0 } else { 4 }
    :section_entry => if is_first_line { 2 } else { 4 }
  }
}

const roman_places = [
  ["", "C", "CC", "CCC", "CD", "D", "DC", "DCC", "DCCC", "CM"],
  ["", "X", "XX", "XXX", "XL", "L", "LX", "LXX", "LXXX", "XC"],
  ["", "I", "II", "III", "IV", "V", "VI", "VII", "VIII", "IX"],
]

fn number(page: Int, format: Format) -> Text {
  n = format.first_page + page
  match format.numbering {
    :lower => "#{n}"
    :upper => "#" + "{n}".bytes.map(digit => "{Char("JABCDEFGHI"[digit - '0'])}").join("")
    :roman => ";"
      + "M".repeat(n / 1000)
      + roman_places[0][n / 100 % 10]
      + roman_places[1][n / 10 % 10]
      + roman_places[2][n % 10]
  }
}

// The text on one line, where `numbers` has what to print for each target.
fn spell(text: [Due], numbers: [Text]) -> Text {
  var cells = ""
  for each in text {
    if not cells.is_empty() { cells.add(" ".repeat(each.gap else 0)) }
    match each.what {
      :letter(letter) => cells.push_char(Char(letter))
      :number_of(target) | :entry_number(target) => cells.add(numbers[target])
    }
  }

  cells
}

// Where a part may be broken: before each word, and wherever one outgrows a line of its own.
fn break_points(part: Part, width: Int, fillers: [Text]) -> List<Int> {
  var points = List<Int>(), start = 0
  for at in 1..part.text.size {
    room = width - part.indent(start == 0)
    if part.text[at].gap != 0 or spell(part.text[start..at + 1], fillers).size > room {
      points.push(at)
      start = at
    }
  }

  points + [part.text.size]
}

fn wrap(part: Part, page_width: Int, fillers: [Text]) -> List<List<Due>> {
  width = page_width - if part.leads_to is some(target) { fillers[target].size + 1 } else { 0 }
  var lines = List<List<Due>>(), start = 0, used = 0
  for end in break_points(part, width, fillers) {
    piece = part.text[start..end]
    size = spell(piece, fillers).size

    // The pieces of a divided word are spaced as words when lines are chosen.
    longer = used + max(piece[0].gap else 0, 1) + size
    if start > 0 and longer <= width {
      lines[lines.size - 1].extend(piece)
      used = longer
    } else {
      lines.push(copy piece)
      used = part.indent(start == 0) + size
    }

    start = end
  }

  lines
}

data Row { part: Int, text: List<Due>, is_first: Bool, is_last: Bool }

fn has_blank_above(row: Row, parts: [Part]) -> Bool {
  if not row.is_first or row.part == 0 { return false }
  (above, part) = (parts[row.part - 1], parts[row.part])
  part.is_heading() or above.starts_page() or (above.leads_to is not none and part.leads_to is none)
}

fn may_start_page(row: Row, parts: [Part]) -> Bool {
  if row.is_first {
    not parts[row.part - 1].is_heading()
  } else {
    parts[row.part].style == :paragraph
  }
}

// Adds a row at a time. When one overflows its page, the rows that stay with it move on too.
fn fill(rows: [Row], parts: [Part], height: Int) -> List<List<Row>> {
  var pages = List<List<Row>>()
  for row in rows {
    if pages.is_empty() or (row.is_first and parts[row.part].starts_page()) { pages.push([]) }
    pages[pages.size - 1].push(row)
    loop {
      edit page = pages[pages.size - 1]
      if 1 + page.size + page[1..].count(each => has_blank_above(each, parts)) <= height { break }
      at = page[1..].find_last_where(each => may_start_page(each, parts)) else page.size - 2
      moved = page.split_off(at + 1)
      pages.push(moved)
    }
  }

  pages
}

data Pass {
  rooms: List<Int>,
  lines: List<List<List<Due>>>,
  pages: List<List<Row>>,
  found: List<Int>,
}

fn lay_out(parts: [Part], rooms: [Int], format: Format) -> Pass {
  fillers = rooms.map(room => "=".repeat(room))
  lines = parts.map(part => wrap(part, format.width, fillers))
  var rows = List<Row>(), found = List.filled(rooms.size, 0)
  for part, own in lines {
    for at, text in own {
      rows.push(Row { part, text, is_first: at == 0, is_last: at == own.size - 1 })
    }
  }

  pages = fill(rows, parts, format.height)
  for at, page in pages {
    for target in page.flat_map(row => row.text.filter_map(each => each.target)) {
      found[target] = at
    }
  }

  Pass { rooms: copy rooms, lines, pages, found }
}

data Blamed { target: Int, part: Int, pages: List<Int> }

fn blame(parts: [Part], flip: [Pass]) -> List<Blamed> {
  var blamed = List<Blamed>()
  for at, part in parts {
    has_mark = part.text.any(each => each.target is not none)
    shapes = flip.map(pass => pass.lines[at].map(line => if has_mark { line.size } else { 0 }))
    cited =
      part.text.filter_map(each => if each.what is :number_of(target) { target } else { none })
    for target in Set.of(if part.leads_to is some(only) { [only] } else { cited }) {
      if Set.of(shapes).size > 1 and Set.of(flip.map(pass => pass.rooms[target])).size > 1 {
        pages = Set.of(flip.map(pass => pass.found[target])).keys().sorted()
        blamed.push(Blamed { target, part: at, pages })
      }
    }
  }

  blamed
}

data Flip { blamed: List<Blamed>, is_circle: Bool }

data Model {
  parts: List<Part>,
  format: Format,
  passes: List<Pass> = [],
  flips: List<Flip> = [],
  refused_at: Int? = none,  // The first page whose number is too long.
}

fn paginate(due: [Due], format: Format) -> Model {
  var model = Model { parts: parts_of(due), format }, since = 0, idle_passes = 0
  var least = List.filled(due.count(each => each.target is not none), 0)
  var rooms = least.map(_ => Int(number(0, format).size))
  loop {
    pass = lay_out(model.parts, rooms, format)
    model.passes.push(pass)
    for page in 0..pass.pages.size {
      if number(page, format).size > format.width - 6 { return Model { ..model, refused_at: page } }
    }

    rooms = List.filled_by(least.size, at => max(least[at], number(pass.found[at], format).size))
    if rooms == pass.rooms { return model }
    if rooms.sum() <= pass.rooms.sum() { idle_passes += 1 }

    recent = model.passes[since..]
    repeated = recent.find_where(earlier => earlier.rooms == rooms)
    if repeated is none and idle_passes < 20 { continue }
    flip = recent[(repeated else recent.size / 2)..]
    blamed = blame(model.parts, flip)
    for each in blamed {
      least[each.target] = flip.map(earlier => earlier.rooms[each.target]).max() else 0
      rooms[each.target] = max(rooms[each.target], least[each.target])
    }

    model.flips.push(Flip { blamed, is_circle: repeated is not none })
    (since, idle_passes) = (model.passes.size, 0)
  }
}

fn Model.last(self) -> Pass { @passes[@passes.size - 1] }

// The heading whose title belongs at the top of the page that starts with this row.
fn Model.heading_over(self, row: Row) -> Int? {
  part = @parts[row.part]
  if part.starts_page() and row.is_first { return none }
  style: Style = if part.text[0].is_in_contents { :contents } else { :chapter }
  @parts[..row.part + 1].find_last_where(each => each.style == style)
}

fn Model.running_head(self, first: Row, page: Int) -> Text {
  var head = spell(@parts[@heading_over(first) else return ""].text, [])
  while head.size + 3 + number(page, @format).size > @format.width {
    head.truncate(head.find_last(' ') else 0)
  }

  head
}

fn Model.top_line(self, first: Row, page: Int) -> Text {
  (head, own) = (@running_head(first, page), number(page, @format))
  indent = min((@format.width - head.size) / 2, @format.width - own.size - 3 - head.size)
  (" ".repeat(indent) + head).pad_end(@format.width - own.size) + own
}

fn Model.line(self, row: Row, numbers: [Text], rooms: [Int]) -> Text {
  (part, text) = (@parts[row.part], spell(row.text, numbers))
  indent = if part.starts_page() {
    (@format.width - text.size) / 2
  } else {
    part.indent(row.is_first)
  }

  var line = " ".repeat(indent) + text
  if row.is_last and part.leads_to is some(target) {
    dots = @format.width - line.size - rooms[target] - 2
    if dots >= 2 { line.add(" " + "\"".repeat(dots)) }
    line = line.pad_end(@format.width - numbers[target].size) + numbers[target]
  }

  line
}

fn Model.file(self) -> Text {
  last = @last()
  numbers = last.found.map(page => number(page, @format))
  var file = ""
  for page, rows in last.pages {
    file.add("{@top_line(rows[0], page)}\r\n")
    for at, row in rows {
      if at > 0 and has_blank_above(row, @parts) { file.add("\r\n") }
      file.add("{@line(row, numbers, last.rooms)}\r\n")
    }

    file.add("\u{c}")
  }

  file
}

fn Model.page_list(self, pages: [Int], separator: Str) -> Text {
  pages.map(page => "{@format.first_page + page}").join(separator)
}

fn listed(items: [Text]) -> Text { items.map(item => "\n  {item}").join("") }

fn section(title: Str, items: [Text]) -> Text {
  if items.is_empty() { "" } else { "\n{title}{listed(items)}" }
}

fn Model.culprits(self, flips: [Flip], names: [Text]) -> List<Text> {
  var items = List<Text>()
  for each in flips.flat_map(flip => flip.blamed) {
    part = @parts[each.part]
    what = if part.style == :paragraph {
      "the reference to {names[each.target]} in the paragraph at line {part.source_line}"
    } else {
      "the contents entry for {names[each.target]}"
    }

    _ = items.push_unique("{what}: page {@page_list(each.pages, " or ")}")
  }

  items
}

fn Model.shifts(self, names: [Text]) -> List<Text> {
  var items = List<Text>()
  for target, name in names {
    pages = @passes.map(pass => pass.found[target]).chunks_by(page => page).map(run => run[0])
    if pages.size > 1 { items.push("{name}: page {@page_list(pages, " -> ")}") }
  }

  items
}

fn Model.divided_words(self) -> List<Text> {
  var items = List<Text>()
  for page, rows in @last().pages {
    for row in rows.filter(each => each.text[0].gap == 0) {
      part = @parts[row.part]
      what = if part.is_heading() {
        "heading"
      } else if part.style == :paragraph {
        "paragraph"
      } else {
        "contents entry for the heading"
      }

      _ = items.push_unique(
        "a word in the {what} at line {part.source_line}: page {@page_list([page], "")}"
      )
    }
  }

  items
}

fn Model.heads_cut_short(self) -> List<Text> {
  var items = List<Text>()
  for page, rows in @last().pages {
    heading = @parts[@heading_over(rows[0]) else continue]
    if @running_head(rows[0], page) != spell(heading.text, []) {
      _ = items.push_unique("the heading at line {heading.source_line}")
    }
  }

  items
}

fn Model.note(self, names: [Text]) -> Text {
  (pages, passes, shifts) = (@last().pages.size, @passes.size, @shifts(names))
  "{pages.with_noun("page", "pages")}, settled in {passes.with_noun("pass", "passes")}."
    + (if shifts.is_empty() { " Nothing shifted." } else { "" })
    + section("Shifted between passes:", shifts)
    + section("The layout kept flipping, so room was reserved for:", @culprits(@flips, names))
    + section("Divided, as longer than the line:", @divided_words())
    + section("Running heads cut short:", @heads_cut_short())
}

fn compare(steps: [Step], contents: Contents, format: Format) -> Model {
  made = write(steps, contents)
  model = paginate(made.due, format)
  book = markup.parse(made.source, format.numbering)
  if model.refused_at is some(page) {
    expect settle.settle(book, format) fails lengths.NumberTooLong(long) and long.place.page == page
    return model
  }

  layout = settle.settle(book, format)
  expect output.encode(sheets.print(book, format, layout)[0], :brf).into_text_lossy()
    == model.file()

  names = List.filled_by(made.target_lines.size, at => "t{at} (line {made.target_lines[at]})")
  expect note.settled(book, format, layout) == model.note(names)
  if model.flips.is_empty() {
    expect settle.settle(book, format, :stop) == layout
  } else {
    expect settle.settle(book, format, :stop) fails KeepsFlipping(flip)
      and note.flipping(book, format, flip)
        == "the layout keeps flipping, because of:{listed(model.culprits(model.flips[..1], names))}"
  }

  model
}

test "the program agrees with the model" (
  steps: List<Step>,
  contents: Contents,
  numbering: Numbering,
  start: Start,
  extra_width: Extra,
  extra_height: Extra,
) {
  _ = compare(steps, contents, small_format(numbering, start, extra_width, extra_height))
}

const in_front = Contents { after: 0, first: 2, second: none }
const roman = Format { width: 18, height: 2, numbering: :roman }

test "they agree on long books, whose references and entries flip in circles" {
  var blamed_entries = 0, blamed_references = 0
  for seed in 0..40 {
    model = compare(long_book(seed), in_front, Format { ..roman, height: 2 + seed % 4 })
    for each in model.flips.flat_map(flip => flip.blamed) {
      is_entry = model.parts[each.part].leads_to is not none
      if is_entry { blamed_entries += 1 } else { blamed_references += 1 }
    }
  }

  expect blamed_entries >= 10 and blamed_references >= 10
}

test "they agree on longer ones, which wander without repeating" {
  seed = each(0..3)
  steps = [seed, seed + 100, seed + 200].flat_map(each => long_book(each))
  model = compare(steps.filter(step => step is not :section(_, _)), in_front, roman)
  expect model.flips.any(flip => not flip.is_circle)
}

test "they agree that a book has outgrown its page numbers" {
  steps = List.filled(5, Step.chapter(1, none))
  expect compare(steps, in_front, Format { width: 10, first_page: 996 }).refused_at == 4
}
