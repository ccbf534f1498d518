// A slow and plain paginator, written from README.md and NOTES.md, which the program has to match
// cell for cell, and word for word in its note. It starts from what the writer meant, and calls
// neither the program nor Python.
import ./format { Format, Place }
import ./lengths
import ./markup
import ./note
import ./numbering { Numbering }
import ./output
import ./printing
import ./search { KeepsFlipping, OnFlip }
import ./settle
import ./writer {
  Contents, Due, Extra, PageLimit, Start, Step, Style, chaptered_book, in_volumes, long_book,
  small_format, write,
}

data Part { style: Style, source_line: Int, text: List<Due>, leads_to: Int? = none, id: Int = 0 }

fn parts_of(due: [Due]) -> List<Part> {
  var parts = List<Part>()
  for each in due {
    if each.opens is some(opening) {
      parts.push(Part { style: opening.style, source_line: opening.source_line, text: [] })
    }

    edit part = parts[parts.size - 1]
    if each.what is :entry_number(target) {
      (part.leads_to, part.id) = (target, each.id)
    } else {
      part.text.push(each)
    }
  }

  parts
}

fn Part.is_heading(self) -> Bool { @style is :chapter | :section | :contents }
fn Part.starts_page(self) -> Bool { @style is :chapter | :contents }

fn Part.indent(self, is_first_line: Bool) -> Int {
  match @style {
    :paragraph => if is_first_line { 2 } else { 0 }
    :chapter | :contents => 0
    :section => 4
    :chapter_entry => if is_first_line { 0 } else { 4 }
    :section_entry => if is_first_line { 2 } else { 4 }
  }
}

const roman_places = [
  ["", "C", "CC", "CCC", "CD", "D", "DC", "DCC", "DCCC", "CM"],
  ["", "X", "XX", "XXX", "XL", "L", "LX", "LXX", "LXXX", "XC"],
  ["", "I", "II", "III", "IV", "V", "VI", "VII", "VIII", "IX"],
]

fn number(page: Int, format: Format) -> Text {
  n = format.first_page + page
  match format.numbering {
    :lower => "#{n}"
    :upper => "#" + "{n}".bytes.map(digit => "{Char("JABCDEFGHI"[digit - '0'])}").join("")
    :roman => ";"
      + "M".repeat(n / 1000)
      + roman_places[0][n / 100 % 10]
      + roman_places[1][n / 10 % 10]
      + roman_places[2][n % 10]
  }
}

fn full_number(place: Place, format: Format) -> Text {
  style: Numbering = if format.numbering == :lower { :lower } else { :upper }
  "V{number(place.volume, Format { numbering: style })}P{number(place.page, format)}"
}

// The room for each target's number, and for each reference that was full, by its id.
data Rooms { plain: List<Int>, full: Map<Int, Int> = Map() }

// The id of an entry in a volume's own contents.
const own = -1

fn Rooms.at(self, target: Int, id: Int) -> Int { max(@plain[target], @full.get(id) else 0) }
fn Rooms.total(self) -> Int { @plain.sum() + @full.values().sum() }

fn Rooms.measure(self, text: [Due]) -> Int {
  spell(text, (target, id) => "=".repeat(@at(target, id))).size
}

fn spell_title(text: [Due]) -> Text { spell(text, (_, _) => panic("a title has no references")) }

// The text on one line, where `printed` gives the number for a target and a reference's id.
fn spell(text: [Due], printed: fn(Int, Int) -> Text) -> Text {
  var cells = ""
  for each in text {
    if not cells.is_empty() { cells.add(" ".repeat(each.gap else 0)) }
    match each.what {
      :letter(letter) => cells.push_char(Char(letter))
      :number_of(target) | :entry_number(target) => cells.add(printed(target, each.id))
    }
  }

  cells
}

// Where a part may be broken: before each word, and wherever one outgrows a line of its own.
fn break_points(part: Part, width: Int, rooms: Rooms) -> List<Int> {
  var points = List<Int>(), start = 0
  for at in 1..part.text.size {
    room = width - part.indent(start == 0)
    if part.text[at].gap != 0 or rooms.measure(part.text[start..at + 1]) > room {
      points.push(at)
      start = at
    }
  }

  points + [part.text.size]
}

fn wrap(part: Part, page_width: Int, rooms: Rooms) -> List<List<Due>> {
  width = page_width - if part.leads_to is some(target) { rooms.at(target, part.id) + 1 } else { 0 }
  var lines = List<List<Due>>(), start = 0, used = 0
  for end in break_points(part, width, rooms) {
    piece = part.text[start..end]
    size = rooms.measure(piece)

    // The pieces of a divided word are spaced as words when lines are chosen.
    longer = used + max(piece[0].gap else 0, 1) + size
    if start > 0 and longer <= width {
      lines[lines.size - 1].extend(piece)
      used = longer
    } else {
      lines.push(copy piece)
      used = part.indent(start == 0) + size
    }

    start = end
  }

  lines
}

data Row {
  part: Int,
  text: List<Due>,
  is_first: Bool,
  is_last: Bool,
  has_blank_above: Bool,
  may_start_page: Bool,
  is_own: Bool,
}

// The rows of the chosen parts, one after another.
fn rows_of(chosen: [Int], parts: [Part], rooms: Rooms, width: Int, is_own: Bool) -> List<Row> {
  var rows = List<Row>()
  for done, index in chosen {
    (above, part) = (parts[chosen[max(done - 1, 0)]], parts[index])
    is_set_off = part.is_heading()
      or above.starts_page()
      or (above.leads_to is not none and part.leads_to is none)
    lines = wrap(if is_own { Part { ..part, id: own } } else { part }, width, rooms)
    for at, text in lines {
      rows.push(Row {
        part: index,
        text,
        is_first: at == 0,
        is_last: at == lines.size - 1,
        has_blank_above: at == 0 and is_set_off,
        may_start_page: if at == 0 { not above.is_heading() } else { part.style == :paragraph },
        is_own,
      })
    }
  }

  rows
}

type Page = List<Row>

fn starts_page(row: Row, parts: [Part]) -> Bool { row.is_first and parts[row.part].starts_page() }

// Adds a row at a time. When one overflows its page, the rows that stay with it move on too.
fn fill(rows: [Row], parts: [Part], height: Int) -> List<Page> {
  var pages = List<Page>()
  for row in rows {
    if pages.is_empty() or starts_page(row, parts) { pages.push([]) }
    pages[pages.size - 1].push(row)
    loop {
      edit page = pages[pages.size - 1]
      if 1 + page.size + page[1..].count(each => each.has_blank_above) <= height { break }
      at = page[1..].find_last_where(each => each.may_start_page) else page.size - 2
      moved = page.split_off(at + 1)
      pages.push(moved)
    }
  }

  pages
}

fn targets_on(rows: [Row]) -> List<Int> {
  rows.filter(row => not row.is_own).flat_map(row => row.text.filter_map(each => each.target))
}

// A later volume that has these pages.
fn with_contents(pages: [Page], parts: [Part], rooms: Rooms, format: Format) -> List<Page> {
  here = pages.flat_map(page => targets_on(page))
  chosen = List.filled_by(parts.size, at => at).filter(at => {
    parts[at].style == :contents or (parts[at].leads_to is some(target) and here.has(target))
  })

  if chosen.size <= 1 { return copy pages }
  fill(rows_of(chosen, parts, rooms, format.width, true), parts, format.height) + pages
}

// The fronts are the first page, the third and so on.
fn with_blanks(pages: [Page], parts: [Part], format: Format) -> List<Page> {
  var sides = List<Page>()
  for page in pages {
    is_on_back = (sides.size + 1) % 2 == 0
    if format.two_sided and is_on_back and starts_page(page[0], parts) { sides.push([]) }
    sides.push(page)
  }

  sides
}

// Tries each number of pages, from the most down.
fn bind(pages: [Page], parts: [Part], rooms: Rooms, format: Format) -> List<List<Page>> {
  limit = format.volume_pages else return [with_blanks(pages, parts, format)]
  var volumes = List<List<Page>>(), rest = pages
  while not rest.is_empty() {
    choices = List.filled_by(min(limit, rest.size) + 1, count => {
      if volumes.is_empty() {
        with_blanks(rest[..count], parts, format)
      } else {
        with_blanks(with_contents(rest[..count], parts, rooms, format), parts, format)
      }
    })

    var count = max(choices.find_last_where(choice => choice.size <= limit) else 0, 1)
    if count < rest.size and not starts_page(rest[count][0], parts) {
      start = rest[..count].find_last_where(page => starts_page(page[0], parts)) else 0
      if F64(choices[start].size) >= F64(limit) / 2.0 { count = start }
    }

    volumes.push(choices[count])
    rest = rest[count..]
  }

  volumes
}

// `rows` leaves out the volumes' own contents.
data Pass { rooms: Rooms, rows: List<List<Row>>, volumes: List<List<Page>>, found: List<Place> }

fn Pass.places(self) -> List<Place> {
  var places = List<Place>()
  for volume, pages in @volumes {
    places.append(List.filled_by(pages.size, page => Place { volume, page }))
  }

  places
}

fn Pass.page(self, place: Place) -> read Page { @volumes[place.volume][place.page] }

fn Pass.top_number(self, place: Place, format: Format) -> Text {
  if @volumes.size > 1 and place.page == 0 {
    full_number(place, format)
  } else {
    number(place.page, format)
  }
}

fn lay_out(parts: [Part], rooms: Rooms, format: Format) -> Pass {
  rows = rows_of(List.filled_by(parts.size, at => at), parts, rooms, format.width, false)
  var pass = Pass {
    rooms,
    rows: rows.chunks_by(row => row.part).map(run => copy run),
    volumes: bind(fill(rows, parts, format.height), parts, rooms, format),
    found: List.filled(rooms.plain.size, Place { volume: 0, page: 0 }),
  }

  for place in pass.places() {
    for target in targets_on(pass.page(place)) { pass.found[target] = place }
  }

  pass
}

// The target and the id of each page number in a row.
fn cited(row: Row, parts: [Part]) -> List<(Int, Int)> {
  part = parts[row.part]
  if row.is_last and part.leads_to is some(target) {
    return [(target, if row.is_own { own } else { part.id })]
  }

  row.text.filter_map(each => if each.what is :number_of(target) {
    (target, each.id)
  } else {
    none
  })
}

data Blamed { target: Int, id: Int, part: Int, pages: List<Place> }

fn blame(parts: [Part], flip: [Pass]) -> List<Blamed> {
  volumes = flip.flat_map(pass => pass.volumes.map(pages => pages.flat_map(page => page)))
  own_sizes = volumes.flat_map(rows => {
    rows.filter(row => row.is_own).chunks_by(row => row.part).map(run => (run[0].part, run.size))
  })

  cut = volumes.map(rows => rows[rows.size - 1]).filter(row => not row.is_last).map(row => row.part)
  var blamed = List<Blamed>()
  for at, part in parts {
    is_delicate = cut.has(at) or part.text.any(each => each.target is not none)
    shapes = flip.map(pass => pass.rows[at].map(row => if is_delicate { row.text.size } else { 0 }))
    var suspects = List<(Int, Int)>()
    if Set.of(shapes).size > 1 {
      suspects = flip[0].rows[at].flat_map(row => cited(row, parts))
    }

    if part.leads_to is some(target) and Set.of(own_sizes.filter(each => each.0 == at)).size > 1 {
      suspects.push((target, own))
    }

    for (target, id) in suspects {
      if Set.of(flip.map(pass => pass.rooms.at(target, id))).size > 1 {
        pages = Set.of(flip.map(pass => pass.found[target])).keys().sorted()
        blamed.push(Blamed { target, id, part: at, pages })
      }
    }
  }

  blamed
}

data Flip { blamed: List<Blamed>, is_circle: Bool, has_volumes: Bool }

data Model {
  parts: List<Part>,
  format: Format,
  passes: List<Pass> = [],
  flips: List<Flip> = [],
  refused_at: Place? = none,  // The first page whose number is too long.
}

fn paginate(due: [Due], format: Format) -> Model {
  var model = Model { parts: parts_of(due), format }, since = 0, idle_passes = 0
  var least = List.filled(due.count(each => each.target is not none), 0)
  var rooms = Rooms { plain: least.map(_ => Int(number(0, format).size)) }
  loop {
    pass = lay_out(model.parts, rooms, format)
    model.passes.push(pass)
    for place in pass.places() {
      if pass.top_number(place, format).size > format.width - 6 {
        return Model { ..model, refused_at: place }
      }
    }

    rooms = Rooms {
      plain: List.filled_by(
        least.size,
        at => max(least[at], number(pass.found[at].page, format).size),
      ),
    }

    for place in pass.places() {
      for (target, id) in pass.page(place).flat_map(row => cited(row, model.parts)) {
        if pass.found[target].volume == place.volume { continue }
        rooms.full[id] = full_number(pass.found[target], format).size
        if rooms.full[id] > format.width - 6 {
          return Model { ..model, refused_at: pass.found[target] }
        }
      }
    }

    if rooms == pass.rooms { return model }
    if rooms.total() <= pass.rooms.total() { idle_passes += 1 }

    recent = model.passes[since..]
    repeated = recent.find_where(earlier => earlier.rooms == rooms)
    if repeated is none and idle_passes < 20 { continue }
    flip = recent[(repeated else recent.size / 2)..]
    blamed = blame(model.parts, flip)
    for each in blamed {
      for earlier in flip {
        least[each.target] = max(least[each.target], earlier.rooms.at(each.target, each.id))
      }

      rooms.plain[each.target] = max(rooms.plain[each.target], least[each.target])
    }

    has_volumes = flip.any(earlier => earlier.volumes.size > 1)
    model.flips.push(Flip { blamed, is_circle: repeated is not none, has_volumes })
    (since, idle_passes) = (model.passes.size, 0)
  }
}

fn Model.last(self) -> read Pass { @passes[@passes.size - 1] }
fn Model.has_volumes(self) -> Bool { @passes.any(pass => pass.volumes.size > 1) }

// The chapter or the contents that a row belongs to.
fn Model.owner(self, row: Row) -> Int? {
  style: Style = if @parts[row.part].text[0].is_in_contents { :contents } else { :chapter }
  @parts[..row.part + 1].find_last_where(each => each.style == style)
}

// The heading whose title belongs at the top of a page.
fn Model.heading_over(self, place: Place) -> Int? {
  first = try @last().page(place).first()
  if starts_page(first, @parts) { none } else { @owner(first) }
}

fn Model.running_head(self, place: Place) -> Text {
  var head = spell_title(@parts[@heading_over(place) else return ""].text)
  while head.size + 3 + @last().top_number(place, @format).size > @format.width {
    head.truncate(head.find_last(' ') else 0)
  }

  head
}

fn Model.top_line(self, place: Place) -> Text {
  (head, top) = (@running_head(place), @last().top_number(place, @format))
  indent = min((@format.width - head.size) / 2, @format.width - top.size - 3 - head.size)
  (" ".repeat(indent) + head).pad_end(@format.width - top.size) + top
}

fn Model.number_of(self, target: Int, volume: Int) -> Text {
  place = @last().found[target]
  if place.volume == volume { number(place.page, @format) } else { full_number(place, @format) }
}

fn Model.line(self, row: Row, volume: Int) -> Text {
  (part, text) = (@parts[row.part], spell(row.text, (target, _) => @number_of(target, volume)))
  indent = if part.starts_page() {
    (@format.width - text.size) / 2
  } else {
    part.indent(row.is_first)
  }

  var line = " ".repeat(indent) + text
  if part.leads_to is not none and cited(row, @parts).first() is some((target, id)) {
    dots = @format.width - line.size - @last().rooms.at(target, id) - 2
    if dots >= 2 { line.add(" " + "\"".repeat(dots)) }
    printed = @number_of(target, volume)
    line = line.pad_end(@format.width - printed.size) + printed
  }

  line
}

fn Model.files(self) -> List<Text> {
  var files = @last().volumes.map(_ => Text(""))
  for place in @last().places() {
    edit file = files[place.volume]
    file.add("{@top_line(place)}\r\n")
    for at, row in @last().page(place) {
      if at > 0 and row.has_blank_above { file.add("\r\n") }
      file.add("{@line(row, place.volume)}\r\n")
    }

    file.add("\u{c}")
  }

  files
}

fn Model.overfull_volume(self) -> Int? {
  limit = try @format.volume_pages
  @last().volumes.find_where(pages => pages.size > limit)
}

// The line of the first paragraph in which a V would follow a roman page number.
fn Model.run_on_line(self) -> Int? {
  if @format.numbering != :roman { return none }
  for part in @parts {
    for at in 1..part.text.size {
      touches = part.text[at - 1].what is :number_of(_) and part.text[at].gap == 0
      if touches and @last().rooms.full.has(part.text[at].id) { return part.source_line }
    }
  }

  none
}

fn Model.page_list(self, places: [Place], separator: Str, has_volumes: Bool) -> Text {
  items = places.map(place => {
    (if has_volumes { "volume {place.volume + 1}, page " } else { "" })
      + "{@format.first_page + place.page}"
  })

  (if has_volumes { "" } else { "page " }) + items.join(separator)
}

fn listed(items: [Text]) -> Text { items.map(item => "\n  {item}").join("") }

fn section(title: Str, items: [Text]) -> Text {
  if items.is_empty() { "" } else { "\n{title}{listed(items)}" }
}

fn Model.culprits(self, flips: [Flip], names: [Text], has_volumes: Bool) -> List<Text> {
  var items = List<Text>()
  for each in flips.flat_map(flip => flip.blamed) {
    part = @parts[each.part]
    what = if part.style == :paragraph {
      "the reference to {names[each.target]} in the paragraph at line {part.source_line}"
    } else {
      "the contents entry for {names[each.target]}"
    }

    _ = items.push_unique("{what}: {@page_list(each.pages, " or ", has_volumes)}")
  }

  items
}

fn Model.shifts(self, names: [Text]) -> List<Text> {
  var items = List<Text>()
  for target, name in names {
    pages = @passes.map(pass => pass.found[target]).chunks_by(page => page).map(run => run[0])
    if pages.size > 1 {
      items.push("{name}: {@page_list(pages, " -> ", @has_volumes())}")
    }
  }

  items
}

fn Model.divided_words(self) -> List<Text> {
  var items = List<Text>()
  for place in @last().places() {
    for row in @last().page(place).filter(each => each.text[0].gap == 0) {
      part = @parts[row.part]
      what = if part.is_heading() {
        "heading"
      } else if part.style == :paragraph {
        "paragraph"
      } else {
        "contents entry for the heading"
      }

      page = @page_list([place], "", @has_volumes())
      _ = items.push_unique("a word in the {what} at line {part.source_line}: {page}")
    }
  }

  items
}

fn Model.heads_cut_short(self) -> List<Text> {
  var items = List<Text>()
  for place in @last().places() {
    heading = @parts[@heading_over(place) else continue]
    if @running_head(place) != spell_title(heading.text) {
      _ = items.push_unique("the heading at line {heading.source_line}")
    }
  }

  items
}

fn Model.blank_pages(self) -> Text {
  count = @last().volumes.sum(pages => pages.count(page => page.is_empty()))
  if @format.two_sided { "\nBlank pages added: {count}" } else { "" }
}

fn Model.volume_list(self) -> Text {
  if @format.volume_pages is none { return "" }
  var text = ""
  for at, pages in @last().volumes {
    text.add("\nVolume {at + 1}: {pages.size.with_noun("page", "pages")}")
  }

  text
}

// The volumes go through the embosser as one job, which turns the sheet after every page.
fn Model.side_warning(self) -> Text {
  var is_front = true
  for at, pages in @last().volumes {
    if @format.two_sided and not is_front {
      return "\nWarning: emboss each volume by itself, or volume {at + 1} will start on a back."
    }

    for _ in pages { is_front = not is_front }
  }

  ""
}

fn Model.cut_chapters(self, names: [Text]) -> List<Text> {
  owners = @last().volumes.flat_map(pages => {
    Set.of(
      pages.flat_map(page => page.filter(row => not row.is_own).filter_map(row => @owner(row)))
    ).keys()
  })

  cut = Set.of(owners.filter(owner => owners.count(each => each == owner) > 1)).keys().sorted()
  cut.filter_map(owner => @parts[owner].text[0].target).map(target => names[target])
}

fn Model.note(self, names: [Text]) -> Text {
  (pages, passes, shifts) = (@last().places().size, @passes.size, @shifts(names))
  "{pages.with_noun("page", "pages")}, settled in {passes.with_noun("pass", "passes")}."
    + (if shifts.is_empty() { " Nothing shifted." } else { "" })
    + @blank_pages()
    + @volume_list()
    + @side_warning()
    + section("Cut between volumes:", @cut_chapters(names))
    + section("Shifted between passes:", shifts)
    + section(
      "The layout kept flipping, so room was reserved for:",
      @culprits(@flips, names, @has_volumes()),
    )
    + section("Divided, as longer than the line:", @divided_words())
    + section("Running heads cut short:", @heads_cut_short())
}

// Returns the model of the run that reserves room.
fn compare(steps: [Step], contents: Contents, format: Format) -> Model {
  made = write(steps, contents)
  whole = Model { ..paginate(made.due, Format { ..format, volume_pages: none }), format }
  bound = if format.volume_pages is none { whole } else { paginate(made.due, format) }
  fits = whole.refused_at is none
    and format.volume_pages is some(limit)
    and whole.last().places().size <= limit
  compare_run(made, if fits and whole.flips.is_empty() { whole } else { bound }, :stop)
  model = if fits { whole } else { bound }
  compare_run(made, model, :reserve)
  model
}

fn compare_run(made: writer.Writer, model: Model, on_flip: OnFlip) {
  format = model.format
  book = markup.parse(made.source, format.numbering)
  names = List.filled_by(made.target_lines.size, at => "t{at} (line {made.target_lines[at]})")
  if on_flip == :stop and model.flips.first() is some(first) {
    culprits = model.culprits([first], names, first.has_volumes)
    expect settle.settle(book, format, on_flip) fails KeepsFlipping(flip)
      and note.flipping(book, format, flip)
        == "the layout keeps flipping, because of:{listed(culprits)}"
  } else if model.refused_at is some(place) {
    expect settle.settle(book, format, on_flip) fails lengths.NumberTooLong(long)
      and long.place == place
  } else if model.overfull_volume() is some(volume) {
    expect settle.settle(book, format, on_flip) fails settle.NoRoom(crowded)
      and crowded.volume == volume
  } else if model.run_on_line() is some(line) {
    expect settle.settle(book, format, on_flip) fails settle.RunsOn(paragraph)
      and paragraph.line == line
  } else {
    layout = settle.settle(book, format, on_flip)
    printed = printing.print(book, format, layout)
    expect printed.map(volume => output.encode(volume, :brf).into_text_lossy()) == model.files()
    expect note.settled(book, format, layout) == model.note(names)
  }
}

test "the program agrees with the model" (
  steps: List<Step>,
  contents: Contents,
  numbering: Numbering,
  start: Start,
  extra_width: Extra,
  extra_height: Extra,
) {
  _ = compare(steps, contents, small_format(numbering, start, extra_width, extra_height))
}

const in_front = Contents { after: 0, first: 2, second: none }
const roman = Format { width: 18, height: 2, numbering: :roman }

test "they agree on long books, whose references and entries flip in circles" {
  var blamed_entries = 0, blamed_references = 0
  for seed in 0..40 {
    model = compare(long_book(seed), in_front, Format { ..roman, height: 2 + seed % 4 })
    for each in model.flips.flat_map(flip => flip.blamed) {
      is_entry = model.parts[each.part].leads_to is not none
      if is_entry { blamed_entries += 1 } else { blamed_references += 1 }
    }
  }

  expect blamed_entries >= 10 and blamed_references >= 10
}

test "they agree on longer ones, which wander without repeating" {
  seed = each(0..3)
  steps = [seed, seed + 100, seed + 200].flat_map(each => long_book(each))
  model = compare(steps.filter(step => step is not :section(_, _)), in_front, roman)
  expect model.flips.any(flip => not flip.is_circle)
}

test "they agree that a book has outgrown its page numbers" {
  steps = List.filled(5, Step.chapter(1, none))
  expect compare(steps, in_front, Format { width: 10, first_page: 996 }).refused_at?.page == 4
}

test "they agree on books in volumes" (
  steps: List<Step>,
  contents: Contents,
  numbering: Numbering,
  start: Start,
  extra_width: Extra,
  extra_height: Extra,
  page_limit: PageLimit,
) {
  format = small_format(numbering, start, extra_width, extra_height)
  _ = compare(steps, contents, in_volumes(format, page_limit))
}

// The seed also chooses the size of the pages, their numbers and where the contents stands.
fn compare_long_book(seed: Int, volume_pages: Int, two_sided: Bool) -> Model {
  format = Format {
    width: 16 + seed % 11,
    height: 2 + seed % 4,
    numbering: Numbering.all[seed % 3],
    first_page: 1 + seed % 7,
    two_sided,
  }

  contents = Contents { ..in_front, after: u8(seed % 5 * 50) }
  compare(chaptered_book(seed), contents, in_volumes(format, volume_pages))
}

test "they agree on long books in volumes, many of which flip" {
  set_time_limit(120s)
  var flipped = 0, blamed_own_entries = 0
  for seed in 600..660 {
    model = compare_long_book(seed, volume_pages: 4 + seed % 13, two_sided: false)
    if not model.flips.is_empty() { flipped += 1 }
    blamed_own_entries += model.flips.count(flip => flip.blamed.any(each => each.id == own))
  }

  expect flipped >= 10 and blamed_own_entries >= 3
}

test "they agree on two-sided books, whole or in volumes" (
  steps: List<Step>,
  contents: Contents,
  numbering: Numbering,
  start: Start,
  extra_width: Extra,
  extra_height: Extra,
  page_limit: PageLimit?,
) {
  format = Format { ..small_format(numbering, start, extra_width, extra_height), two_sided: true }
  _ = compare(steps, contents, page_limit.map(limit => in_volumes(format, limit)) else format)
}

test "they agree on long two-sided books, many of which flip" {
  set_time_limit(120s)
  var flipped = 0, blanks = 0
  for seed in 0..40 {
    model = compare_long_book(seed, volume_pages: 5 + seed % 13, two_sided: true)
    if not model.flips.is_empty() { flipped += 1 }
    blanks += model.last().places().count(place => model.last().page(place).is_empty())
  }

  expect flipped >= 5 and blanks >= 50
}
