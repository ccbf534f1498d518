// Sets a book's blocks as lines, and says how they may be spread over pages.
import ./book { Block, Reference, Symbol, Word, own_text, symbols_of, text_of }
import ./contents { is_entry_for }
import ./format { Width }
import ./rooms { Rooms, measure, measure_symbol, span }
import ./wrap { Margins }

pub data Line {
  words: List<Word>,
  indent: Size,
  block: Size,
  division: Size,
  is_entry: Bool,
  has_blank_above: Bool,  // The blank line is left out at the top of a page.
  stays_with_previous: Bool,
}

// A heading has no references, so the only one in an entry is its page number.
pub fn Line.ends_entry(self) -> Bool {
  @is_entry and @words.last() is some(word) and word.symbols.last() is some(:reference(_))
}

pub spec fn symbols_in(lines: [Line]) -> [Symbol] { lines.flat_map(line => symbols_of(line.words)) }

// The same, without the entries in the contents.
pub spec fn text_in(lines: [Line]) -> [Symbol] {
  lines.flat_map(line => if line.is_entry { [] } else { symbols_of(line.words) })
}

pub spec fn fits(line: Line, width: Int, rooms: Rooms) -> Bool {
  line.indent + span(line.words, rooms) <= width
}

pub spec fn has_its_division(line: Line, blocks: [Block]) -> Bool {
  line.block < blocks.size and line.division == blocks[line.block].division
}

pub spec fn lines_from(block: Int, lines: [Line]) -> [Line] {
  lines.filter(line => line.block == block)
}

// These lines hold all of a block and nothing else, except that an entry gains its page number.
pub spec fn is_set_from(lines: [Line], block: Block) -> Bool {
  (every line in lines { line.is_entry == (block.leads_to is not none) })
    and if block.leads_to is some(reference) {
      is_entry_for(symbols_in(lines), symbols_of(block.words), reference)
    } else {
      symbols_in(lines) == symbols_of(block.words)
    }
}

// Each block has lines of its own, and they're in the order of the blocks.
pub spec fn follow_blocks(lines: [Line], blocks: [Block]) -> Bool {
  (every at, block in blocks { is_set_from(lines_from(at, lines), block) })
    and every later, line in lines {
      every at in 0..later { lines[at].block <= line.block }
    }
}

pub fn set_lines(blocks: [Block], width: Width, rooms: Rooms) -> List<Line> {
  claim if succeeds { text_in(result) == text_of(blocks) }
  claim if succeeds { follow_blocks(result, blocks) }
  claim if succeeds {
    every line in result { fits(line, width, rooms) and has_its_division(line, blocks) }
  }

  var lines = List<Line>()
  for at in 0..blocks.size {
    invariant every line in lines { line.block < at }
    invariant follow_blocks(lines, blocks[..at])

    added = set_block(blocks, at, width, rooms)
    prove every earlier in 0..at {
      lines_from(earlier, lines + added) == lines_from(earlier, lines)
    }

    lines.append(added)
  }

  lines
}

fn set_block(blocks: [Block], index: Size, width: Width, rooms: Rooms) -> List<Line> {
  claim if succeeds { text_in(result) == own_text(blocks[index]) }
  claim if succeeds {
    every line in result { line.block == index }
  }

  claim if succeeds { is_set_from(result, blocks[index]) }
  claim if succeeds {
    every line in result { fits(line, width, rooms) and has_its_division(line, blocks) }
  }

  block = blocks[index]
  kind = block.kind
  is_entry = block.leads_to is not none
  is_set_off = index > 0 and has_blank_between(blocks[index - 1], block)
  follows_heading = index > 0 and blocks[index - 1].kind.is_heading

  // An entry's title keeps clear of the column of page numbers.
  text_width = if block.leads_to is some(reference) {
    width - rooms.at(reference) - 1
  } else {
    width
  }

  margins = Margins {
    width: text_width,
    first_indent: kind.first_indent,
    runover_indent: kind.runover_indent,
  }

  wrapped = wrap.break_lines(divide_long_words(block.words, margins, rooms), margins, rooms)

  var lines = List<Line>()
  for at, words in wrapped {
    invariant symbols_in(lines) == symbols_of(wrapped[..at].flat_map(line => line))
    invariant every line in lines { line.is_entry == is_entry and fits(line, text_width, rooms) }
    invariant every line in lines { has_its_division(line, blocks) }

    lines.push(Line {
      words,
      indent: if kind.is_centered {
        (text_width - measure(words, rooms)) / 2
      } else {
        margins.indent(at)
      },
      block: index,
      division: block.division,
      is_entry,
      has_blank_above: at == 0 and is_set_off,
      stays_with_previous: if at == 0 { follows_heading } else { kind != :paragraph },
    })
  }

  if block.leads_to is some(reference) {
    last = lines.pop() else panic("a heading has at least one word")
    lines.push(with_page_number(last, reference, width, rooms))
  }

  lines
}

fn has_blank_between(above: Block, below: Block) -> Bool {
  ends_contents = above.leads_to is not none and below.leads_to is none
  below.kind.is_heading or above.kind.is_centered or ends_contents
}

// Finishes an entry's last line, with its number's room against the right margin.
fn with_page_number(line: Line, reference: Reference, width: Width, rooms: Rooms) -> Line {
  claim fits(result, width, rooms) and result == Line { ..line, words: result.words }
  claim is_entry_for(symbols_of(result.words), symbols_of(line.words), reference)

  gap = width - line.indent - measure(line.words, rooms) - rooms.at(reference)
  Line { ..line, words: line.words + contents.leader(reference, gap) }
}

// Cuts each word that's longer than its line into parts that fit. A page number is one symbol, so
// it's never cut.
fn divide_long_words(words: [Word], margins: Margins, rooms: Rooms) -> List<Word> {
  claim symbols_of(result) == symbols_of(words)

  var parts = List<Word>()
  for at, word in words {
    var start = 0, used = 0, gap = word.gap
    for end, symbol in word.symbols {
      invariant symbols_of(parts) == symbols_of(words[..at]) + word.symbols[..start]

      cells = measure_symbol(symbol, rooms)
      if used + cells > margins.width - margins.indent(parts.size) {
        parts.push(Word { gap, symbols: copy word.symbols[start..end] })
        (start, used, gap) = (end, 0, 0)
      }

      used += cells
    }

    parts.push(Word { gap, symbols: copy word.symbols[start..] })
  }

  parts
}
