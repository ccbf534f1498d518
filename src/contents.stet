// Builds the contents from a book's headings.
import ./book { Block, Kind, Label, Symbol, Word, symbols_of, text_of }
import ./braille { Cell }

const guide_dot: Cell = '"'

// A single dot between two blanks would read as a word.
const fewest_guide_dots = 2

// A chapter or a section, which gets an entry of this kind.
pub data Listed { heading: Size, label: Label, kind: Kind }

// Adds the entries after the contents' own heading, which is `blocks[at]`.
pub fn insert(edit blocks: List<Block>, at: Size, listed: [Listed]) {
  claim text_of(blocks) == text_of(old blocks)

  entries = listed.map(each => Block {
    ..blocks[each.heading],
    kind: each.kind,
    division: blocks[at].division,
    leads_to: each.label,
  })

  rest = blocks.split_off(at + 1)
  blocks.append(entries)
  blocks.append(rest)
}

// An entry reads as its title, any guide dots and then one page number.
pub spec fn is_entry_for(symbols: [Symbol], title: [Symbol], label: Label) -> Bool {
  title.size < symbols.size
    and title.is_prefix_of(symbols)
    and symbols[symbols.size - 1] == :reference(label)
    and every at in title.size..symbols.size - 1 { symbols[at] == :cell(guide_dot) }
}

// What follows an entry's title: `gap` cells of blanks and guide dots, and then its page number.
pub fn leader(label: Label, gap: Size) -> List<Word> {
  claim is_entry_for(symbols_of(result), [], label)

  number: List<Symbol> = [:reference(label)]
  dots = gap - 2
  if dots < fewest_guide_dots { return [Word { gap, symbols: number }] }
  [
    Word { gap: 1, symbols: List.filled(dots, Symbol.cell(guide_dot)) },
    Word { gap: 1, symbols: number },
  ]
}
