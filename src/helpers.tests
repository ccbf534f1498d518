// What the tests of several modules share.
import ./book { Book, Word }
import ./rooms { Rooms }

table roman_value(letter: u8) -> Int {
  'I'  => 1
  'V'  => 5
  'X'  => 10
  'L'  => 50
  'C'  => 100
  'D'  => 500
  'M'  => 1000
  else => panic("not a roman digit")
}

// Reads a page number in any style, as a reader would.
pub fn read_number(cells: [u8]) -> Int {
  var number = 0
  for at in 1..cells.size {
    cell = cells[at]
    if cells[0] == ';' {
      is_subtracted = cells.get(at + 1) is some(next) and roman_value(next) > roman_value(cell)
      number += if is_subtracted { -roman_value(cell) } else { roman_value(cell) }
    } else {
      expect cells[0] == '#' and (cell.is_digit() or cell is 'A'..='J')
      number = number * 10 + if cell.is_digit() { cell - '0' } else { (cell - 'A' + 1) % 10 }
    }
  }

  number
}

// Shows words with their gaps, and a reference as its label in braces.
pub fn shown(words: [Word]) -> Text {
  var text = ""
  for at, word in words {
    if at > 0 { text.add(" ".repeat(word.gap)) }
    for symbol in word.symbols {
      text.add(match symbol {
        :cell(cell) => "{Char(u8(cell))}"
        :reference(reference) => "\{{reference.label}}"
      })
    }
  }

  text
}

// The same room for every number in a book.
pub fn even_rooms(book: Book, room: u16) -> Rooms {
  Rooms {
    by_label: List.filled(book.targets.size, room),
    by_slot: List.filled(book.slot_count, u16(0)),
  }
}

// With 11 cells, 2 lines and roman numerals from vii, this book has no exact layout. If the
// reference says viii, it takes a second line, which pushes its target to ix, which is short enough
// to pull it back.
pub const flipping_book = "AAAAA \{ref end}\n\n\{mark end}B"
