// Measures the page numbers that a pass came out with.
import ./book { Book, Reference, references_in, symbols_of }
import ./braille { Cell }
import ./format { Format, Place }
import ./lines { Line }
import ./pages { Page }
import ./rooms { Rooms, covers }
import ./volumes { Volume }

pub data NumberTooLong { place: Place, has_volumes: Bool }

pub spec fn tops_fit(volumes: [Volume], format: Format) -> Bool {
  every place: Place {
    if place.volume < volumes.size and place.page < volumes[place.volume].size() {
      top_fits(place, volumes.size, format)
    }
  }
}

pub spec fn top_fits(place: Place, volume_count: Int, format: Format) -> Bool {
  format.top_number(place, volume_count > 1).size <= format.width
}

pub spec fn full_numbers_fit(
  volumes: [Volume],
  pages: [Page],
  target_places: [Place],
  format: Format,
  by_slot: [u16],
) -> Bool {
  every at, volume in volumes {
    every page in 0..volume.size() {
      every line in lines_at(volume, page, pages) {
        fit_in_line(line, at, target_places, format, by_slot)
      }
    }
  }
}

pub proof fn fit_on_page(
  volumes: [Volume],
  pages: [Page],
  target_places: [Place],
  format: Format,
  by_slot: [u16],
  place: Place,
) {
  require full_numbers_fit(volumes, pages, target_places, format, by_slot)
  require place.volume < volumes.size, place.page < volumes[place.volume].size()
  claim every line in lines_at(volumes[place.volume], place.page, pages) {
    fit_in_line(line, place.volume, target_places, format, by_slot)
  }
}

pub spec fn lines_at(volume: Volume, at: Size, pages: [Page]) -> [Line] {
  if volume.contents.get(at) is some(page) { return page.lines }
  index = volume.book_page(at) else return []
  pages.get(index)?.lines else []
}

// Each reference that leads out of the line's volume has room for its full number.
pub spec fn fit_in_line(
  line: Line,
  here: Int,
  target_places: [Place],
  format: Format,
  by_slot: [u16],
) -> Bool {
  every symbol in symbols_of(line.words) {
    if symbol is :reference(reference) {
      fits_in_full(reference, here, target_places, format, by_slot)
    }
  }
}

spec fn fits_in_full(
  reference: Reference,
  here: Int,
  target_places: [Place],
  format: Format,
  by_slot: [u16],
) -> Bool {
  if target_places.get(reference.label) is some(place) and place.volume != here {
    format.full_number(place).size <= (by_slot.get(reference.slot) else 0)
  } else {
    true
  }
}

// The length of each target's plain number, and of each reference that's printed in full.
pub fn measure(
  book: Book,
  format: Format,
  volumes: [Volume],
  pages: [Page],
  target_places: [Place],
) -> Rooms {
  proved require every place in target_places { place.volume < volumes.size }
  claim if succeeds { result.by_label.size == target_places.size }
  claim if succeeds {
    every label, place in target_places { result.by_label[label] == format.number(place.page).size }
  }

  claim if succeeds { tops_fit(volumes, format) }
  claim if succeeds {
    full_numbers_fit(volumes, pages, target_places, format, result.by_slot)
  }

  check_tops(volumes, format)
  var by_slot = List.filled(book.slot_count, u16(0))
  if volumes.size > 1 {
    for at, volume in volumes {
      for page in 0..volume.size() {
        invariant full_numbers_fit(volumes[..at], pages, target_places, format, by_slot)
        invariant every done in 0..page {
          every line in lines_at(volume, done, pages) {
            fit_in_line(line, at, target_places, format, by_slot)
          }
        }

        measure_full(edit by_slot, volume.page(page, pages).lines, at, target_places, format)
      }
    }
  }

  Rooms { by_label: target_places.map(place => u16(format.number(place.page).size)), by_slot }
}

// Every page prints its own number, so they all have to fit.
fn check_tops(volumes: [Volume], format: Format) {
  claim if succeeds { tops_fit(volumes, format) }

  has_volumes = volumes.size > 1
  for at, volume in volumes {
    invariant every done: Place {
      if done.volume < at and done.page < volumes[done.volume].size() {
        top_fits(done, volumes.size, format)
      }
    }

    for page in 0..volume.size() {
      invariant every done: Place {
        if done.volume == at and done.page < page { top_fits(done, volumes.size, format) }
      }

      place = Place { volume: at, page }
      _ = length_of(format.top_number(place, has_volumes), format)
        else fail NumberTooLong { place, has_volumes }
    }
  }
}

// `lines` are printed in `volume`.
fn measure_full(
  edit by_slot: List<u16>,
  lines: [Line],
  volume: Size,
  target_places: [Place],
  format: Format,
) {
  claim covers(by_slot, old by_slot)
  claim if succeeds {
    every line in lines { fit_in_line(line, volume, target_places, format, by_slot) }
  }

  for line in lines {
    references = references_in(line.words)
    for count, reference in references {
      invariant every done in references[..count] {
        fits_in_full(done, volume, target_places, format, by_slot)
      }

      place = target_places[reference.label]
      if place.volume == volume { continue }
      length = length_of(format.full_number(place), format)
        else fail NumberTooLong { place, has_volumes: true }
      by_slot[reference.slot] = max(by_slot[reference.slot], length)
    }
  }
}

// Returns none if the number is too long.
pub fn length_of(number: [Cell], format: Format) -> u16? {
  claim if result is some(length) { length == number.size <= format.width }

  if number.size > format.longest_number() { none } else { u16(number.size) }
}
