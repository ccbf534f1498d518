// A book as the transcriber wrote it, before it has lines or pages.
import ./braille { Cell }

// An index into a book's targets.
pub type Label = u32

// Tells apart the references and entries of a book, since two that lead to the same target can be
// printed in different volumes, and so differ in length.
pub type Slot = u32

// The entries of the volumes' own contents share this one, since their numbers are always plain.
pub const own_slot: Slot = 0

// The number of the page that a target is on.
pub data Reference { label: Label, slot: Slot }

pub type Symbol = cell(Cell) | reference(Reference)

// `gap` counts the blanks before the word, which are left out at the start of a line.
pub data Word { gap: Size, symbols: List<Symbol> }

pub table Kind  | first_indent: Size | runover_indent: Size | is_heading: Bool | is_centered: Bool {
  paragraph     | 2                  | 0                    | false            | false
  chapter       | 0                  | 0                    | true             | true
  section       | 4                  | 4                    | true             | false
  contents      | 0                  | 0                    | true             | true
  chapter_entry | 0                  | 4                    | false            | false
  section_entry | 2                  | 4                    | false            | false
}

// A paragraph, a heading or an entry in the contents.
pub data Block {
  kind: Kind,
  words: List<Word>,
  division: Size,  // Each chapter and the contents starts a new one, on a new page.
  source_line: Int,
  has_marks: Bool,
  leads_to: Reference? = none,  // Only an entry has this.
}

pub fn Block.references(self) -> List<Reference> {
  claim every reference: Reference { result.has(reference) == refers_to(self, reference) }

  if @leads_to is some(reference) {
    [reference] + references_in(@words)
  } else {
    references_in(@words)
  }
}

pub fn references_in(words: [Word]) -> List<Reference> {
  claim every each: Reference { result.has(each) == symbols_of(words).has(:reference(each)) }

  var found = List<Reference>()
  for at, word in words {
    for done, symbol in word.symbols {
      invariant every each: Reference {
        seen = symbols_of(words[..at]) + word.symbols[..done]
        found.has(each) == seen.has(:reference(each))
      }

      if symbol is :reference(reference) { found.push(reference) }
    }
  }

  found
}

pub spec fn refers_to(block: Block, reference: Reference) -> Bool {
  block.leads_to == reference or symbols_of(block.words).has(:reference(reference))
}

// A heading or a mark. `position` counts the symbols of her text that come before it.
pub data Target { name: Text?, source_line: Int, position: Size }

pub type Book {
  pub readonly blocks: List<Block>,
  pub readonly headings: List<Size?>,  // For each block, the index of the one that it comes under.
  pub readonly targets: List<Target>,
  pub readonly slot_count: Size,
}
  claim @headings.size == @blocks.size
  claim every at, heading in @headings { heading == heading_over(@blocks, at) }
  claim lists_every_heading(@blocks, @targets)
  claim are_divided(@blocks)

pub fn Book.new(take blocks: List<Block>, take targets: List<Target>, slot_count: Size) -> Book {
  proved require lists_every_heading(blocks, targets) and are_divided(blocks)

  var headings = List<Size?>(), chapter: Size? = none, contents: Size? = none
  for at, block in blocks {
    invariant chapter == blocks[..at].find_last_where(each => each.kind == :chapter)
    invariant contents == blocks[..at].find_last_where(each => each.kind == :contents)

    if block.kind == :chapter { chapter = at }
    if block.kind == :contents { contents = at }
    headings.push(match block.kind {
      :contents | :chapter_entry | :section_entry => contents
      :paragraph | :chapter | :section => chapter
    })
  }

  Book { blocks, headings, targets, slot_count }
}

// The heading that a block comes under, or is. That's the contents' for that heading and its
// entries, and otherwise the latest chapter's.
pub spec fn heading_over(blocks: [Block], at: Int) -> Int? {
  if blocks[at].kind is :contents | :chapter_entry | :section_entry {
    blocks[..at + 1].find_last_where(block => block.kind == :contents)
  } else {
    blocks[..at + 1].find_last_where(block => block.kind == :chapter)
  }
}

// A heading, and how many symbols of her text come before it.
pub spec data Title { kind: Kind, start: Int, symbols: List<Symbol> }

pub spec fn titles_of(blocks: [Block]) -> [Title] {
  last = blocks.last() else return []
  earlier = blocks[..blocks.size - 1]
  if not last.kind.is_heading { return titles_of(earlier) }
  title = Title { kind: last.kind, start: text_of(earlier).size, symbols: symbols_of(last.words) }
  titles_of(earlier) + [title]
}

pub spec fn titles_to_list(blocks: [Block]) -> [Title] {
  titles_of(blocks).filter(title => title.kind != :contents)
}

// The contents' heading is followed by an entry for each chapter and section, in order. There are
// no other entries.
pub spec fn lists_every_heading(blocks: [Block], targets: [Target]) -> Bool {
  contents = blocks.find_where(block => block.kind == :contents) else return has_no_entries(blocks)
  titles = titles_to_list(blocks)
  end = contents + 1 + titles.size
  end <= blocks.size
    and has_no_entries(blocks[..contents + 1] + blocks[end..])
    and every at, title in titles { lists(blocks[contents + 1 + at], title, targets) }
}

pub spec fn has_no_entries(blocks: [Block]) -> Bool {
  every block in blocks {
    block.leads_to is none and block.kind is not :chapter_entry | :section_entry
  }
}

// The entry repeats this title, and leads to where it starts.
pub spec fn lists(entry: Block, title: Title, targets: [Target]) -> Bool {
  entry.kind == (if title.kind == :chapter { :chapter_entry } else { :section_entry })
    and symbols_of(entry.words) == title.symbols
    and entry.leads_to is some(reference)
    and reference.label < targets.size
    and targets[reference.label].position == title.start
}

// A chapter or the contents is never in the same division as anything before it.
pub spec fn are_divided(blocks: [Block]) -> Bool {
  every later, block in blocks {
    if block.kind is :chapter | :contents {
      every at in 0..later { blocks[at].division < block.division }
    }
  }
}

// The symbols of some words, in order and without the blanks.
pub spec fn symbols_of(words: [Word]) -> [Symbol] { words.flat_map(word => word.symbols) }

// Her text: all that she wrote, in order and without the blanks. Entries in the contents are
// copies.
pub spec fn text_of(blocks: [Block]) -> [Symbol] { blocks.flat_map(block => own_text(block)) }

pub spec fn own_text(block: Block) -> [Symbol] {
  if block.leads_to is none { symbols_of(block.words) } else { [] }
}
