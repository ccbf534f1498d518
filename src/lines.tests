import ./helpers { shown }
import ./markup

fn lines_of(source: Str, room: u16 = 2) -> List<Line> {
  book = markup.parse(source)
  set_lines(book.blocks, 10, List.filled(book.targets.size, room))
}

fn texts(source: Str, room: u16 = 2) -> List<Text> {
  lines_of(source, room).map(line => " ".repeat(line.indent) + shown(line.words))
}

test "each kind of block has its own indents" {
  expect texts("\{chapter} AAAAAA BBBB\n\{section} CCC DDD\nEEE FFF GGG")
    == ["  AAAAAA", "   BBBB", "    CCC", "    DDD", "  EEE FFF", "GGG"]
}

test "headings are set off, and stay with what follows them" {
  lines = lines_of("\{chapter} AAAAAA BBBB\nC\n\nD\n\{section} E\nFFFFFF GGGG")
  expect lines.map(line => line.has_blank_above) == [false, false, true, false, true, false, false]
  expect lines.map(line => line.stays_with_previous)
    == [false, true, true, false, false, true, false]
}

test "a word is divided only if it's longer than its line" {
  expect texts("ABCDEFGH ABCDEFGHIJ") == ["  ABCDEFGH", "ABCDEFGHIJ"]
  expect texts("ABCDEFGHI") == ["  ABCDEFGH", "I"]
  expect texts("X ABCDEFGHIJKLMNOPQRSTUV Y") == ["  X", "ABCDEFGHIJ", "KLMNOPQRST", "UV Y"]
}

test "a page number inside a long word isn't divided" {
  expect texts(`X {mark a}ABCDEFGH{ref a}Z`, room: 3) == ["  X", "ABCDEFGH", `{0}Z`]
}
