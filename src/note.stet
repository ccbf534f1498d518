// Tells the transcriber what happened, in terms of her own file.
import ./book { Block, Book, Target }
import ./flips { Culprit }
import ./format { Format, Place }
import ./settle { Layout }
import ./sheets

pub fn settled(book: Book, format: Format, layout: Layout) -> Text {
  pages = layout.places().size.with_noun("page", "pages")
  var note = "{pages}, settled in {layout.passes.size.with_noun("pass", "passes")}."
  moves = shifts(book, format, layout)
  if moves.is_empty() { note.add(" Nothing shifted.") }

  add_section(edit note, "Shifted between passes:", moves)
  reserved = layout.reserved_for.map(culprit => describe_culprit(book, format, culprit))
  add_section(edit note, "The layout kept flipping, so room was reserved for:", reserved)
  add_section(edit note, "Divided, as longer than the line:", divided_words(book, format, layout))
  add_section(edit note, "Running heads cut short:", shortened_heads(book, format, layout))
  note
}

pub fn flipping(book: Book, format: Format, culprits: [Culprit]) -> Text {
  items = culprits.map(culprit => describe_culprit(book, format, culprit))
  "the layout keeps flipping, because of:{indented(items)}"
}

fn add_section(edit note: Text, title: Str, items: [Text]) {
  if not items.is_empty() { note.add("\n{title}{indented(items)}") }
}

// Puts each item on a line of its own, and leaves out repeats.
fn indented(items: [Text]) -> Text { Set.of(items).map(item => "\n  {item}").join("") }

// Each heading and mark that changed page, in the order of the book.
fn shifts(book: Book, format: Format, layout: Layout) -> List<Text> {
  labels = List.filled_by(book.targets.size, label => label)
  labels.sorted_by(label => book.targets[label].position).filter_map(label => {
    var visited = layout.passes.map(found => found[label])
    visited.dedup()
    if visited.size == 1 { return none }
    "{describe_target(book.targets[label])}: page {page_list(visited, format, " -> ")}"
  })
}

fn divided_words(book: Book, format: Format, layout: Layout) -> List<Text> {
  var items = List<Text>()
  for place in layout.places() {
    volume = layout.volumes[place.volume]
    blocks = if place.page < volume.contents.size { volume.listing } else { book.blocks }
    for line in layout.page(place).lines {
      // Only the later parts of a divided word have no gap.
      if line.words[0].gap > 0 { continue }
      block = describe_block(blocks[line.block])
      items.push("a word in {block}: page {format.first_page + place.page}")
    }
  }

  items
}

fn shortened_heads(book: Book, format: Format, layout: Layout) -> List<Text> {
  var items = List<Text>()
  for place in layout.places() {
    title = sheets.heading_at(book, layout, place) else continue
    if sheets.running_head(book, format, layout, place).size < title.words.size {
      items.push("the heading at line {title.source_line}")
    }
  }

  items
}

fn describe_culprit(book: Book, format: Format, culprit: Culprit) -> Text {
  target = describe_target(book.targets[culprit.reference.label])
  block = book.blocks[culprit.block]
  pages = page_list(culprit.pages, format, " or ")
  if block.leads_to is not none { return "the contents entry for {target}: page {pages}" }
  "the reference to {target} in {describe_block(block)}: page {pages}"
}

fn describe_block(block: Block) -> Text {
  what = match block.kind {
    :paragraph => "the paragraph"
    :chapter | :section | :contents => "the heading"
    :chapter_entry | :section_entry => "the contents entry for the heading"
  }

  "{what} at line {block.source_line}"
}

fn describe_target(target: Target) -> Text {
  if target.name is some(name) {
    "{name} (line {target.source_line})"
  } else {
    "the heading at line {target.source_line}"
  }
}

fn page_list(pages: [Place], format: Format, separator: Str) -> Text {
  pages.map(place => "{format.first_page + place.page}").join(separator)
}
