// What a transcriber's file says, for claims. None of it is built, and the reader in markup.stet is
// proved against it. It refuses nothing, since it's only asked about files that were accepted.
import ./book { Book, Kind, Symbol, Target, Title, text_of, titles_of }
import ./braille { cell_for }

// No symbol matches bytes that are unreadable, so a file that has any can't be accepted.
pub spec type Piece = cell(Int) | reference(List<u8>?) | target(List<u8>?) | unreadable

// The book has every cell and reference of the file, once and in order, and nothing else. Each
// name is given once in the file, and its target is just there.
pub spec fn is_read_from(book: Book, file: [u8]) -> Bool {
  pieces = pieces_on(lines_of(file))
  (text, written) = (text_of(book.blocks), text_among(pieces))
  text.size == written.size
    and (every at, symbol in text { is_read_as(written[at], symbol, book.targets) })
    and every target in book.targets {
      if target.name is some(name) { places_of(name, pieces) == [Int(target.position)] }
    }
}

spec fn is_read_as(piece: Piece, symbol: Symbol, targets: [Target]) -> Bool {
  match symbol {
    :cell(cell) => piece == :cell(cell)
    :reference(reference) => targets.get(reference.label) is some(target)
      and target.name is some(name)
      and piece == :reference(some(name.bytes))
  }
}

// A line that starts with a heading's tag, and the stretch of her text that's on it.
pub spec data HeadingLine { kind: Kind, start: Int, size: Int }

// The book's headings are the file's, and each has just the text of its line.
pub spec fn has_headings_of(book: Book, file: [u8]) -> Bool {
  stretches_of(titles_of(book.blocks)) == headings_on(lines_of(file))
}

pub spec fn stretches_of(titles: [Title]) -> [HeadingLine] {
  titles.map(title => HeadingLine {
    kind: title.kind,
    start: title.start,
    size: title.symbols.size,
  })
}

pub spec fn headings_on(lines: [List<u8>]) -> [HeadingLine] {
  last = lines.last() else return []
  earlier = lines[..lines.size - 1]
  headings_on(earlier) + heading_in(tidied(last), text_among(pieces_on(earlier)).size)
}

pub spec fn heading_in(line: [u8], start: Int) -> [HeadingLine] {
  keyword = opening_keyword(line)
  size = text_among(pieces_in(line)).size
  if keyword == "chapter" { return [HeadingLine { kind: :chapter, start, size }] }
  if keyword == "section" { return [HeadingLine { kind: :section, start, size }] }
  if keyword == "contents" { [HeadingLine { kind: :contents, start, size }] } else { [] }
}

// The keyword of the tag that a line starts with, or nothing.
spec fn opening_keyword(line: [u8]) -> [u8] {
  if line.starts_with("\{") { line[1..].cut('}').0.cut(' ').0 } else { [] }
}

pub spec fn lines_of(file: [u8]) -> [List<u8>] {
  (file.strip_prefix("\u{feff}") else file).parts('\n')
}

pub spec fn pieces_on(lines: [List<u8>]) -> [Piece] {
  lines.flat_map(line => pieces_on_line(tidied(line)))
}

// A line is only left out if it begins with exactly `{comment}`. Even then, it hides nothing that
// an editor could show on a later one.
pub spec fn pieces_on_line(line: [u8]) -> [Piece] {
  pieces_in(if line.starts_with("\{comment}") { later_lines(line) } else { line })
}

// All of the text from its first line break on.
pub spec fn later_lines(text: [u8]) -> [u8] {
  decreases text.size

  if text.is_empty() or starts_with_break(text) { text } else { later_lines(text[1..]) }
}

// Unicode's mandatory breaks, apart from LF.
spec fn starts_with_break(text: [u8]) -> Bool {
  text.starts_with("\u{b}")
    or text.starts_with("\u{c}")
    or text.starts_with("\r")
    or text.starts_with("\u{85}")
    or text.starts_with("\u{2028}")
    or text.starts_with("\u{2029}")
}

// A line without its ending or its outer blanks, and with one way of writing a blank.
pub spec fn tidied(line: [u8]) -> [u8] {
  (line.strip_suffix("\r") else line).replace("\u{2800}", " ").trim_chars(" ")
}

// Every character is a cell, unless it's a blank, or in a tag.
pub spec fn pieces_in(text: [u8]) -> [Piece] {
  decreases text.size

  if text.is_empty() { return [] }
  if text[0] == ' ' { return pieces_in(text[1..]) }
  if text[0] == '{' and text[1..].cut('}') is (inside, some(rest)) {
    (keyword, name) = inside.cut(' ')
    return [tag_piece(keyword, name)] + pieces_in(rest)
  }

  if not utf8_whole(text, 0) { return [Piece.unreadable] }
  [Piece.cell(cell_for(utf8_point(text, 0)))] + pieces_in(text[utf8_width(text[0])..])
}

// Some files use braces for cells, so whatever is between two may be her text unless it's a tag.
pub spec fn tag_piece(keyword: [u8], name: [u8]?) -> Piece {
  if name is some(written) and not is_spelled_as_name(written) { return :unreadable }
  if keyword == "ref" { return :reference(name) }
  is_heading = keyword == "chapter" or keyword == "section" or keyword == "contents"
  if is_heading or keyword == "mark" { :target(name) } else { :unreadable }
}

pub spec fn is_spelled_as_name(text: [u8]) -> Bool {
  every byte in text { byte is 'a'..='z' | 'A'..='Z' | '0'..='9' | '-' | '_' }
}

// The pieces that are printed.
pub spec fn text_among(pieces: [Piece]) -> [Piece] {
  pieces.filter(piece => piece is not :target(_))
}

// For each mark or heading with this name, how much text comes before it.
pub spec fn places_of(name: [u8], pieces: [Piece]) -> [Int] {
  last = pieces.last() else return []
  earlier = pieces[..pieces.size - 1]
  places_of(name, earlier)
    + if last == :target(some(name)) { [text_among(earlier).size] } else { [] }
}
