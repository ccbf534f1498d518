// Sets a book's blocks as lines, and says how they may be spread over pages.
import ./book { Block, Symbol, Word, symbols_of, text_of }
import ./format { Width }
import ./rooms { measure, measure_symbol, span }
import ./wrap { Margins }

pub data Line {
  words: List<Word>,
  indent: Size,
  block: Size,
  chapter: Size,
  has_blank_above: Bool,  // The blank line is left out at the top of a page.
  stays_with_previous: Bool,
}

pub spec fn text_in(lines: [Line]) -> [Symbol] { lines.flat_map(line => symbols_of(line.words)) }

pub spec fn fits(line: Line, width: Int, rooms: [u16]) -> Bool {
  line.indent + span(line.words, rooms) <= width
}

pub fn set_lines(blocks: [Block], width: Width, rooms: [u16]) -> List<Line> {
  claim if succeeds { text_in(result) == text_of(blocks) }
  claim if succeeds {
    every line in result { fits(line, width, rooms) }
  }

  var lines = List<Line>()
  for at in 0..blocks.size {
    invariant text_in(lines) == text_of(blocks[..at])
    invariant every line in lines { fits(line, width, rooms) }

    lines.append(set_block(blocks, at, width, rooms))
  }

  lines
}

fn set_block(blocks: [Block], index: Size, width: Width, rooms: [u16]) -> List<Line> {
  claim if succeeds { text_in(result) == symbols_of(blocks[index].words) }
  claim if succeeds {
    every line in result { fits(line, width, rooms) }
  }

  block = blocks[index]
  kind = block.kind
  previous = blocks.get(index - 1)?.kind
  is_set_off = kind.is_heading or (previous?.is_centered else false)
  follows_heading = previous?.is_heading else false
  margins = Margins { width, first_indent: kind.first_indent, runover_indent: kind.runover_indent }
  wrapped = wrap.break_lines(divide_long_words(block.words, margins, rooms), margins, rooms)

  var lines = List<Line>()
  for at, words in wrapped {
    invariant text_in(lines) == symbols_of(wrapped[..at].flat_map(line => line))
    invariant every line in lines { fits(line, width, rooms) }

    lines.push(Line {
      words,
      indent: if kind.is_centered {
        (width - measure(words, rooms)) / 2
      } else {
        margins.indent(at)
      },
      block: index,
      chapter: block.chapter,
      has_blank_above: at == 0 and is_set_off,
      stays_with_previous: if at == 0 { follows_heading } else { kind.is_heading },
    })
  }

  lines
}

// Cuts each word that's longer than its line into parts that fit. A page number is one symbol, so
// it's never cut.
fn divide_long_words(words: [Word], margins: Margins, rooms: [u16]) -> List<Word> {
  claim symbols_of(result) == symbols_of(words)

  var parts = List<Word>()
  for at, word in words {
    invariant symbols_of(parts) == symbols_of(words[..at])

    var start = 0, used = 0, gap = word.gap
    for end, symbol in word.symbols {
      invariant 0 <= start <= end
      invariant symbols_of(parts) == symbols_of(words[..at]) + word.symbols[..start]

      cells = measure_symbol(symbol, rooms)
      if used + cells > margins.width - margins.indent(parts.size) {
        parts.push(Word { gap, symbols: copy word.symbols[start..end] })
        (start, used, gap) = (end, 0, 0)
      }

      used += cells
    }

    parts.push(Word { gap, symbols: copy word.symbols[start..] })
  }

  parts
}
