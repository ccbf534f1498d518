// Builds the contents from a book's headings.
import ./book {
  Block, Kind, Reference, Symbol, Target, Word, are_divided, has_no_entries, lists_every_heading,
  symbols_of, text_of, titles_of, titles_to_list,
}
import ./braille { Cell }

const guide_dot: Cell = '"'

// A single dot between two blanks would read as a word.
const fewest_guide_dots = 2

// A chapter or a section, which gets an entry of this kind.
pub data Listed { heading: Size, reference: Reference, kind: Kind }

// Each chapter and section is listed once, in order.
pub spec fn are_listed(listed: [Listed], blocks: [Block]) -> Bool {
  titles = titles_to_list(blocks)
  listed.size == titles.size and every at, each in listed {
    each.heading < blocks.size
      and symbols_of(blocks[each.heading].words) == titles[at].symbols
      and each.kind == if titles[at].kind == :chapter { :chapter_entry } else { :section_entry }
  }
}

pub spec fn lead_to_titles(listed: [Listed], blocks: [Block], targets: [Target]) -> Bool {
  titles = titles_to_list(blocks)
  listed.size == titles.size and every at, each in listed {
    each.reference.label < targets.size
      and targets[each.reference.label].position == titles[at].start
  }
}

// Adds the entries after the contents' own heading, which is `blocks[at]`.
pub fn insert(edit blocks: List<Block>, at: Size, listed: [Listed]) {
  proved require blocks.find_where(block => block.kind == :contents) == at
  proved require has_no_entries(blocks) and are_divided(blocks) and are_listed(listed, blocks)
  claim text_of(blocks) == text_of(old blocks) and titles_of(blocks) == titles_of(old blocks)
  claim are_divided(blocks)
  claim every targets: List<Target> {
    if lead_to_titles(listed, old blocks, targets) { lists_every_heading(blocks, targets) }
  }

  entries = listed.map(each => Block {
    ..blocks[each.heading],
    kind: each.kind,
    division: blocks[at].division,
    leads_to: each.reference,
  })

  rest = blocks.split_off(at + 1)
  proof entries_are_not_titles(blocks, entries, rest)
  blocks.append(entries)
  blocks.append(rest)
}

proof fn entries_are_not_titles(before: [Block], entries: [Block], after: [Block]) {
  require every entry in entries { entry.leads_to is not none and not entry.kind.is_heading }
  decreases entries.size + after.size
  claim titles_of(before + entries + after) == titles_of(before + after)

  prove text_of(entries).is_empty()

  if after.size > 0 {
    entries_are_not_titles(before, entries, after[..after.size - 1])
  } else if entries.size > 0 {
    entries_are_not_titles(before, entries[..entries.size - 1], [])
  }
}

// An entry reads as its title, any guide dots and then one page number.
pub spec fn is_entry_for(symbols: [Symbol], title: [Symbol], reference: Reference) -> Bool {
  title.size < symbols.size
    and title.is_prefix_of(symbols)
    and symbols[symbols.size - 1] == :reference(reference)
    and every at in title.size..symbols.size - 1 { symbols[at] == :cell(guide_dot) }
}

// What follows an entry's title: `gap` cells of blanks and guide dots, and then its page number.
pub fn leader(reference: Reference, gap: Size) -> List<Word> {
  claim is_entry_for(symbols_of(result), [], reference)

  number: List<Symbol> = [:reference(reference)]
  dots = gap - 2
  if dots < fewest_guide_dots { return [Word { gap, symbols: number }] }
  [
    Word { gap: 1, symbols: List.filled(dots, Symbol.cell(guide_dot)) },
    Word { gap: 1, symbols: number },
  ]
}
