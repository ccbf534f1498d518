import ./helpers { even_rooms, shown }
import ./markup

const margins = Margins { width: 10, first_indent: 2, runover_indent: 0 }

fn wrapped(source: Str, room: u16 = 2) -> List<Text> {
  book = markup.parse(source)
  break_lines(book.blocks[0].words, margins, even_rooms(book, room)).map(line => shown(line))
}

test "a line takes the words that fit after its indent" {
  expect wrapped("AAA BBBB CCCCC DDDD E") == ["AAA BBBB", "CCCCC DDDD", "E"]
}

test "a reference that grows by one cell can add a line" {
  expect wrapped(`{mark a}AAAAA {ref a}`, room: 2) == [`AAAAA {0}`]
  expect wrapped(`{mark a}AAAAA {ref a}`, room: 3) == ["AAAAA", `{0}`]
}

test "blanks are kept, except where a line breaks" {
  expect wrapped("A   B                C") == ["A   B", "C"]
}

test "a line doesn't break at a cell that looks like a hyphen" {
  expect wrapped("AAA BBB-CCC") == ["AAA", "BBB-CCC"]
}

fn answer_to(proposal: [Text]) -> List<Text> {
  Proposer.propose.answer_next(copy proposal)
  wrapped("AAA BBB CCC")
}

test "any breaks are accepted if they fit" {
  expect answer_to(["  AAA", "BBB CCC"]) == ["AAA", "BBB CCC"]
}

test "a proposal that's too wide is refused" {
  expect answer_to(["  AAA BBB CCC"]) fails BadProposal.too_wide
}

test "a proposal that loses, doubles, reorders or changes anything is refused" {
  expect answer_to([]) fails BadProposal.incomplete
  expect answer_to(["  AAA BBB"]) fails BadProposal.incomplete
  expect answer_to(["  AAA BB", "CCC"]) fails BadProposal.changed
  expect answer_to(["  AAA BBB", "CCC", "CCC"]) fails BadProposal.changed
  expect answer_to(["  BBB AAA", "CCC"]) fails BadProposal.changed
  expect answer_to(["  AAA BBB", "C", "CC"]) fails BadProposal.changed
  expect answer_to(["  AAA BBB", "", "CCC"]) fails BadProposal.changed
  expect answer_to(["AAA BBB", "CCC"]) fails BadProposal.changed
}
