// Six-dot cells. They're held in Braille ASCII, the code that embossers read.

// A cell that has at least one dot.
pub type Cell = u8 where '!' <= it <= '_'

pub type CellOrBlank = u8 where ' ' <= it <= '_'

pub const blank: CellOrBlank = ' '

// Braille ASCII in the order of Unicode's braille patterns.
const by_dots = ` A1B'K2L@CIF/MSP"E3H9O6R^DJG>NTQ,*5<-U8V.%[$+X!&;:4\0Z7(_?W]#Y)=`
const first_pattern = 0x2800

// The Braille ASCII for a character that's a cell.
pub spec fn cell_for(code: Int) -> Int {
  if first_pattern <= code < first_pattern + 64 { return by_dots[code - first_pattern] }
  if 'a' <= code <= 'z' { code - 'a' + 'A' } else { code }
}

// Reads Braille ASCII, with letters in either case, or a Unicode pattern of up to six dots.
pub fn cell_of(character: Char) -> Cell? {
  claim if result is some(cell) { cell == cell_for(Int(character)) }

  code = Int(character)
  if character is 'a'..='z' { return Cell.of(code - Int('a') + Int('A')) }
  if by_dots.get(code - first_pattern) is some(byte) { return Cell.of(byte) }
  Cell.of(code)
}

// The text has a six-dot pattern for each of these cells, and nothing else.
pub spec fn are_patterns_of(text: [u8], cells: [u8]) -> Bool {
  codes = utf8_chars(text)
  is_utf8(text) and codes.size == cells.size and every at, code in codes {
    first_pattern <= code < first_pattern + 64 and cell_for(code) == cells[at]
  }
}

// Turns each cell, blank or not, into its Unicode pattern.
pub fn to_unicode(cells: [u8]) -> Text {
  claim are_patterns_of(result, cells) and every byte in result.bytes { byte >= 0x80 }

  var text = ""
  for at, cell in cells {
    invariant are_patterns_of(text, cells[..at]) and every byte in text.bytes { byte >= 0x80 }

    dots = by_dots.find(cell) else panic("rows hold only Braille ASCII")
    text.push_char(Char.of(u32(first_pattern + dots)) else panic("every pattern is a character"))
  }

  text
}
