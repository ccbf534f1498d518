// Breaks a paragraph into lines. Python proposes the breaks, and they're checked here. The lines
// are then made from the book's own words, so nothing that Python returns is ever printed.
import ./book { Word }
import ./proposer { Proposer }
import ./rooms { Rooms, measure, measure_symbol, span }

pub data Margins { width: Int, first_indent: Size, runover_indent: Size }

pub fn Margins.indent(self, line: Int) -> Size {
  if line == 0 { @first_indent } else { @runover_indent }
}

pub table BadProposal | description: Str {
  too_wide            | "a line is too wide"
  changed             | "a line doesn't match the text"
  incomplete          | "the end of the text is missing"
}

// No word may be longer than the line that it would start.
pub fn break_lines(words: [Word], margins: Margins, rooms: Rooms) -> List<List<Word>> {
  claim if succeeds { result.flat_map(line => line) == words }
  claim if succeeds {
    every at, line in result { margins.indent(at) + span(line, rooms) <= margins.width }
  }

  text = draft(words, rooms)
  proposal = Proposer.propose(text, margins.width, margins.first_indent, margins.runover_indent)
  var lines = List<List<Word>>(), done = 0
  for proposed in proposal {
    invariant 0 <= done <= words.size and lines.flat_map(line => line) == words[..done]

    indent = margins.indent(lines.size)
    count = proposed.words().count()
    if count == 0 or count > words.size - done { fail BadProposal.changed }
    line = words[done..done + count]
    if proposed != " ".repeat(indent) + draft(line, rooms) { fail BadProposal.changed }
    if indent + measure(line, rooms) > margins.width { fail BadProposal.too_wide }
    lines.push(copy line)
    done += count
  }

  if done < words.size { fail BadProposal.incomplete }
  lines
}

// The words as Python sees them, with a full cell in each place that's kept for a page number.
fn draft(words: [Word], rooms: Rooms) -> Text {
  var text = ""
  for at, word in words {
    // The parts of a divided word have no gap, but textwrap only breaks at a blank.
    if at > 0 { text.add(" ".repeat(max(word.gap, 1))) }
    for symbol in word.symbols {
      match symbol {
        :cell(cell) => text.push(cell)
        :reference(_) => text.add("=".repeat(measure_symbol(symbol, rooms)))
      }
    }
  }

  text
}
