// Measures the page numbers that a pass came out with.
import ./book { Book, references_in, symbols_of }
import ./braille { Cell }
import ./format { Format, Place }
import ./lines { Line }
import ./pages { Page }
import ./rooms { Rooms }
import ./volumes { Volume }

pub data NumberTooLong { place: Place, has_volumes: Bool }

pub spec fn tops_fit(volumes: [Volume], format: Format) -> Bool {
  every at, volume in volumes {
    every page in 0..volume.size() {
      format.top_number(Place { volume: at, page }, volumes.size > 1).size <= format.width
    }
  }
}

pub spec fn full_numbers_fit(
  volumes: [Volume],
  pages: [Page],
  found: [Place],
  format: Format,
  by_slot: [u16],
) -> Bool {
  every at, volume in volumes {
    every page in 0..volume.size() {
      every line in volume.page(page, pages).lines { fit_in_line(line, at, found, format, by_slot) }
    }
  }
}

// Each reference that leads out of the line's volume has room for its full number.
pub spec fn fit_in_line(
  line: Line,
  here: Int,
  found: [Place],
  format: Format,
  by_slot: [u16],
) -> Bool {
  every symbol in symbols_of(line.words) {
    if symbol is :reference(reference)
        and found.get(reference.label) is some(place)
        and place.volume != here {
      format.full_number(place).size <= (by_slot.get(reference.slot) else 0)
    }
  }
}

// The length of each target's plain number, and of each reference that's printed in full.
pub fn measure(
  book: Book,
  format: Format,
  volumes: [Volume],
  pages: [Page],
  found: [Place],
) -> Rooms {
  claim if succeeds { result.by_label.size == found.size }
  claim if succeeds {
    every label, place in found { result.by_label[label] == format.number(place.page).size }
  }

  claim if succeeds { tops_fit(volumes, format) }
  claim if succeeds {
    full_numbers_fit(volumes, pages, found, format, result.by_slot)
  }

  has_volumes = volumes.size > 1

  // Every page prints its own number, so they all have to fit.
  for at, volume in volumes {
    for page in 0..volume.size() {
      place = Place { volume: at, page }
      _ = length_of(format.top_number(place, has_volumes), format)
        else fail NumberTooLong { place, has_volumes }
    }
  }

  var by_slot = List.filled(book.slot_count, u16(0))
  if has_volumes {
    for at, volume in volumes {
      for page in 0..volume.size() {
        measure_full(edit by_slot, volume.page(page, pages).lines, at, found, format)
      }
    }
  }

  Rooms { by_label: found.map(place => u16(format.number(place.page).size)), by_slot }
}

// `lines` are printed in `volume`.
fn measure_full(
  edit by_slot: List<u16>,
  lines: [Line],
  volume: Size,
  found: [Place],
  format: Format,
) {
  for line in lines {
    for reference in references_in(line.words) {
      place = found[reference.label]
      if place.volume == volume { continue }
      length = length_of(format.full_number(place), format)
        else fail NumberTooLong { place, has_volumes: true }
      by_slot[reference.slot] = max(by_slot[reference.slot], length)
    }
  }
}

// Returns none if the number is too long.
pub fn length_of(number: [Cell], format: Format) -> u16? {
  claim if result is some(length) { length == number.size <= format.width }

  if number.size > format.longest_number() { none } else { u16(number.size) }
}
