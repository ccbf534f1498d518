// A book as the transcriber wrote it, before it has lines or pages.
import ./braille { Cell }

// An index into a book's targets.
pub type Label = u32

// One of her cells, or the number of the page that a target is on.
pub type Symbol = cell(Cell) | reference(Label)

// `gap` counts the blanks before the word, which are left out at the start of a line.
pub data Word { gap: Size, symbols: List<Symbol> }

pub table Kind | first_indent: Size | runover_indent: Size | is_heading: Bool | is_centered: Bool {
  paragraph    | 2                  | 0                    | false            | false
  chapter      | 0                  | 0                    | true             | true
  section      | 4                  | 4                    | true             | false
}

// A paragraph or a heading.
pub data Block {
  kind: Kind,
  words: List<Word>,
  chapter: Size,  // An index into the book's titles.
  source_line: Int,
  has_marks: Bool,
}

// The labels that a block refers to, once each.
pub fn Block.references(self) -> List<Label> {
  var labels = Set<Label>()
  for word in @words {
    for symbol in word.symbols {
      if symbol is :reference(label) { labels.add(label) }
    }
  }

  labels.keys()
}

// A heading or a mark. `position` counts the symbols of her text that come before it.
pub data Target { name: Text?, source_line: Int, position: Size }

pub data Title { words: List<Word>, source_line: Int }

pub data Book {
  blocks: List<Block>,
  titles: List<Title>,  // The first has no words, and is for what comes before any chapter.
  targets: List<Target>,
}

// The symbols of some words, in order and without the blanks.
pub spec fn symbols_of(words: [Word]) -> [Symbol] { words.flat_map(word => word.symbols) }

// Her text: all that she wrote, in order and without the blanks.
pub spec fn text_of(blocks: [Block]) -> [Symbol] {
  blocks.flat_map(block => symbols_of(block.words))
}
