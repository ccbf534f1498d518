import ./helpers { even_rooms, shown }
import ./markup

fn lines_of(source: Str, room: u16 = 2) -> List<Line> {
  book = markup.parse(source)
  set_lines(book.blocks, 10, even_rooms(book, room))
}

fn texts(source: Str, room: u16 = 2) -> List<Text> {
  lines_of(source, room).map(line => " ".repeat(line.indent) + shown(line.words))
}

test "each kind of block has its own indents" {
  expect texts("\{chapter} AAAAAA BBBB\n\{section} CCC DDD\nEEE FFF GGG")
    == ["  AAAAAA", "   BBBB", "    CCC", "    DDD", "  EEE FFF", "GGG"]
}

test "headings are set off, and stay with what follows them" {
  lines = lines_of("\{chapter} AAAAAA BBBB\nC\n\nD\n\{section} E\nFFFFFF GGGG")
  expect lines.map(line => line.has_blank_above) == [false, false, true, false, true, false, false]
  expect lines.map(line => line.stays_with_previous)
    == [false, true, true, false, false, true, false]
}

test "a word is divided only if it's longer than its line" {
  expect texts("ABCDEFGH ABCDEFGHIJ") == ["  ABCDEFGH", "ABCDEFGHIJ"]
  expect texts("ABCDEFGHI") == ["  ABCDEFGH", "I"]
  expect texts("X ABCDEFGHIJKLMNOPQRSTUV Y") == ["  X", "ABCDEFGHIJ", "KLMNOPQRST", "UV Y"]
}

test "a page number inside a long word isn't divided" {
  expect texts(`X {mark a}ABCDEFGH{ref a}Z`, room: 3) == ["  X", "ABCDEFGH", `{0}Z`]
}

test "two references to one target can have different rooms" {
  book = markup.parse("\{mark a}AAAAA \{ref a}\n\nBBBBB \{ref a}")
  var rooms = even_rooms(book, 2)
  rooms.by_slot[book.blocks[1].references()[0].slot] = 3
  expect set_lines(book.blocks, 10, rooms).map(line => shown(line.words))
    == [`AAAAA {0}`, "BBBBB", `{0}`]
}
