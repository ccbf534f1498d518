// Tells the transcriber what happened, in terms of her own file.
import ./book { Block, Book, Target }
import ./flips { Culprit }
import ./format { Format, Place }
import ./lengths { NumberTooLong }
import ./printing
import ./saving { Saved }
import ./search { KeepsFlipping }
import ./settle { Layout }

// How pages are mentioned.
data Style { first_page: Int, has_volumes: Bool }

fn Style.page(self, place: Place) -> Text {
  page = "page {@first_page + place.page}"
  if @has_volumes { "volume {place.volume + 1}, {page}" } else { page }
}

fn Style.pages(self, places: [Place], separator: Str) -> Text {
  if @has_volumes { return places.map(place => @page(place)).join(separator) }
  "page " + places.map(place => "{@first_page + place.page}").join(separator)
}

pub fn settled(book: Book, format: Format, layout: Layout, saved: Saved = :one_stream) -> Text {
  style = Style { first_page: format.first_page, has_volumes: layout.had_volumes }
  pages = layout.places().size.with_noun("page", "pages")
  var note = "{pages}, settled in {layout.passes.size.with_noun("pass", "passes")}."
  moves = shifts(book, style, layout)
  if moves.is_empty() { note.add(" Nothing shifted.") }

  if format.two_sided {
    note.add("\nBlank pages added: {layout.volumes.sum(volume => volume.blank_count())}")
  }

  if format.volume_pages is not none {
    for at, volume in layout.volumes {
      note.add("\nVolume {at + 1}: {volume.size().with_noun("page", "pages")}")
    }
  }

  match saved {
    :one_stream => if format.two_sided and first_volume_on_back(layout) is some(at) {
      note.add("\nWarning: emboss each volume by itself, or volume {at + 1} will start on a back.")
    }
    :own_files(leftovers) => for name in leftovers {
      note.add("\nWarning: {name} isn't part of this edition, so don't emboss it.")
    }
  }

  add_section(edit note, "Cut between volumes:", cut_chapters(book, layout))
  add_section(edit note, "Shifted between passes:", moves)
  reserved = layout.reserved_for.map(culprit => describe_culprit(book, style, culprit))
  add_section(edit note, "The layout kept flipping, so room was reserved for:", reserved)
  add_section(edit note, "Divided, as longer than the line:", divided_words(book, style, layout))
  add_section(edit note, "Running heads cut short:", shortened_heads(book, format, layout))
  note
}

pub fn flipping(book: Book, format: Format, flip: KeepsFlipping) -> Text {
  style = Style { first_page: format.first_page, has_volumes: flip.has_volumes }
  items = flip.culprits.map(culprit => describe_culprit(book, style, culprit))
  "the layout keeps flipping, because of:{indented(items)}"
}

pub fn too_long(format: Format, number: NumberTooLong) -> Text {
  style = Style { first_page: format.first_page, has_volumes: number.has_volumes }
  "{style.page(number.place)} needs a wider line for its number"
}

fn add_section(edit note: Text, title: Str, items: [Text]) {
  if not items.is_empty() { note.add("\n{title}{indented(items)}") }
}

// Puts each item on a line of its own, and leaves out repeats.
fn indented(items: [Text]) -> Text { Set.of(items).map(item => "\n  {item}").join("") }

// If they're embossed as one job, that's the volume after the first with an odd count of pages.
fn first_volume_on_back(layout: Layout) -> Int? {
  odd = try layout.volumes.find_where(volume => volume.size() % 2 == 1)
  if odd + 1 < layout.volumes.size { odd + 1 } else { none }
}

// Each chapter whose lines are in more than one volume, and the contents if its are.
fn cut_chapters(book: Book, layout: Layout) -> List<Text> {
  if layout.volumes.size == 1 { return [] }
  var first_volumes = Map<Size, Int>(), cut = Set<Size>()
  for at, volume in layout.volumes {
    for page in layout.pages[volume.start..volume.end] {
      for line in page.lines {
        heading = book.headings[line.block] else continue
        if first_volumes.get_or_insert(heading, at) != at { _ = cut.add(heading) }
      }
    }
  }

  // No other target is on a heading's line.
  targets = Map.of(book.targets, target => (target.source_line, target))
  cut.keys().sorted().map(heading => describe_target(targets[book.blocks[heading].source_line]))
}

// Each heading and mark that changed page, in the order of the book.
fn shifts(book: Book, style: Style, layout: Layout) -> List<Text> {
  labels = List.filled_by(book.targets.size, label => label)
  labels.sorted_by(label => book.targets[label].position).filter_map(label => {
    var visited = layout.passes.map(places => places[label])
    visited.dedup()
    if visited.size == 1 { return none }
    "{describe_target(book.targets[label])}: {style.pages(visited, " -> ")}"
  })
}

fn divided_words(book: Book, style: Style, layout: Layout) -> List<Text> {
  var items = List<Text>()
  for place in layout.places() {
    volume = layout.volumes[place.volume]
    blocks = if volume.origin(place.page) is :own_contents(_) {
      volume.listing
    } else {
      book.blocks
    }

    for line in layout.page(place).lines {
      // Only the later parts of a divided word have no gap.
      if line.words[0].gap > 0 { continue }
      block = describe_block(blocks[line.block])
      items.push("a word in {block}: {style.page(place)}")
    }
  }

  items
}

fn shortened_heads(book: Book, format: Format, layout: Layout) -> List<Text> {
  var items = List<Text>()
  for place in layout.places() {
    title = printing.heading_at(book, layout, place) else continue
    if printing.running_head(book, format, layout, place).size < title.words.size {
      items.push("the heading at line {title.source_line}")
    }
  }

  items
}

fn describe_culprit(book: Book, style: Style, culprit: Culprit) -> Text {
  target = describe_target(book.targets[culprit.reference.label])
  block = book.blocks[culprit.block]
  pages = style.pages(culprit.pages, " or ")
  if block.leads_to is not none { return "the contents entry for {target}: {pages}" }
  "the reference to {target} in {describe_block(block)}: {pages}"
}

fn describe_block(block: Block) -> Text {
  what = match block.kind {
    :paragraph => "the paragraph"
    :chapter | :section | :contents => "the heading"
    :chapter_entry | :section_entry => "the contents entry for the heading"
  }

  "{what} at line {block.source_line}"
}

fn describe_target(target: Target) -> Text {
  if target.name is some(name) {
    "{name} (line {target.source_line})"
  } else {
    "the heading at line {target.source_line}"
  }
}
