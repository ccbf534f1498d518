// Measures text before its page numbers are known. `rooms` has, for each label, how many cells to
// allow for its number.
import ./book { Label, Symbol, Word }

pub spec fn room_for(label: Label, rooms: [u16]) -> Int { rooms.get(label) else 0 }

pub spec fn symbol_room(symbol: Symbol, rooms: [u16]) -> Int {
  if symbol is :reference(label) { room_for(label, rooms) } else { 1 }
}

pub spec fn word_room(word: Word, rooms: [u16]) -> Int {
  word.symbols.sum(symbol => symbol_room(symbol, rooms))
}

// The cells that words take on one line, from the first cell with dots to the last.
pub spec fn span(words: [Word], rooms: [u16]) -> Int {
  if words.is_empty() { return 0 }
  words.sum(word => word.gap + word_room(word, rooms)) - words[0].gap
}

pub fn measure_symbol(symbol: Symbol, rooms: [u16]) -> u16 {
  claim result == symbol_room(symbol, rooms)

  if symbol is :reference(label) { rooms[label] } else { 1 }
}

pub fn measure(words: [Word], rooms: [u16]) -> Int {
  claim result == span(words, rooms)

  var cells = 0
  for at, word in words {
    invariant cells == span(words[..at], rooms)

    if at > 0 { cells += word.gap }
    cells += word.symbols.sum(symbol => Int(measure_symbol(symbol, rooms)))
  }

  cells
}
