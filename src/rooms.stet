// Measures text before its page numbers are known.
import ./book { Reference, Symbol, Word }

// How many cells to allow for each page number. A reference gets the more of its two.
pub data Rooms {
  by_label: List<u16>,  // For every reference to that target: its plain number, or what's reserved.
  by_slot: List<u16>,   // For that reference alone: its full number, or 0 if it's printed plain.
}

// For text that has no references.
pub const no_rooms = Rooms { by_label: [], by_slot: [] }

pub spec fn room_for(reference: Reference, rooms: Rooms) -> Int {
  max(rooms.by_label.get(reference.label) else 0, rooms.by_slot.get(reference.slot) else 0)
}

pub fn Rooms.at(self, reference: Reference) -> u16 {
  claim result == room_for(reference, self)

  max(@by_label[reference.label], @by_slot[reference.slot])
}

// Whether the reference leads to another volume. That's only certain once the layout has settled,
// since each pass has the rooms that the one before it measured.
pub fn Rooms.is_printed_in_full(self, reference: Reference) -> Bool { @by_slot[reference.slot] > 0 }

pub spec fn covers(rooms: [u16], least: [u16]) -> Bool {
  rooms.size == least.size and every at, room in rooms { least[at] <= room }
}

pub spec fn symbol_room(symbol: Symbol, rooms: Rooms) -> Int {
  if symbol is :reference(reference) { room_for(reference, rooms) } else { 1 }
}

pub spec fn word_room(word: Word, rooms: Rooms) -> Int {
  word.symbols.sum(symbol => symbol_room(symbol, rooms))
}

// The cells that words take on one line, from the first cell with dots to the last.
pub spec fn span(words: [Word], rooms: Rooms) -> Int {
  if words.is_empty() { return 0 }
  words.sum(word => word.gap + word_room(word, rooms)) - words[0].gap
}

pub fn measure_symbol(symbol: Symbol, rooms: Rooms) -> u16 {
  claim result == symbol_room(symbol, rooms)

  if symbol is :reference(reference) { rooms.at(reference) } else { 1 }
}

pub fn measure(words: [Word], rooms: Rooms) -> Int {
  claim result == span(words, rooms)

  var cells = 0
  for at, word in words {
    invariant cells == span(words[..at], rooms)

    if at > 0 { cells += word.gap }
    cells += word.symbols.sum(symbol => Int(measure_symbol(symbol, rooms)))
  }

  cells
}
