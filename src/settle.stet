// Lays a book out again and again, until each page number takes the room that was left for it.
// promises.stet says what a finished layout guarantees, and proofs/ has the steps that show it.
part promises, proofs/settle, proofs/sides

import ./book { Block, Book, Word, text_of, titles_to_list }
import ./contents { is_entry_for }
import ./flips { Attempt, Culprit }
import ./format { Format, Place }
import ./lengths {
  NumberTooLong, full_numbers_fit, fit_in_line, length_of, lines_at, top_fits, tops_fit,
}
import ./lines { fits, follow_blocks, has_its_division, lines_from, set_lines, symbols_in }
import ./pages { Page, is_well_filled, lines_on, opens_with_heading, text_on }
import ./rooms { Rooms }
import ./search { KeepsFlipping, OnFlip, Search }
import ./volumes { Volume, bind, is_at, is_set, is_spaced, lists_just, place_of, share_out }
import ./wrap

pub data Layout {
  pages: List<Page>,  // All but the blank ones, and those of the volumes' own contents.
  volumes: List<Volume>,
  target_places: List<Place>,  // Where each target is.
  rooms: Rooms,
  passes: List<List<Place>>,  // What `target_places` was after each pass.
  reserved_for: List<Culprit>,
  had_volumes: Bool,  // Whether any pass had several.
}

pub fn Layout.page(self, place: Place) -> read Page {
  @volumes[place.volume].page(place.page, @pages)
}

// Every page of every volume, in order.
pub fn Layout.places(self) -> List<Place> {
  var places = List<Place>()
  for at, volume in @volumes {
    for page in 0..volume.size() { places.push(Place { volume: at, page }) }
  }

  places
}

// Not even one page fits beside this volume's own contents.
pub data NoRoom { volume: Size }

// In the paragraph at this line, a full number's V would be read as a digit of the number before
// it.
pub data RunsOn { line: Int }

pub fn settle(book: Book, format: Format, on_flip: OnFlip = :reserve) -> Layout {
  claim if succeeds { is_finished(result, book, format) }
  claim if fails KeepsFlipping(flip) { on_flip == :stop and flip.culprits.size > 0 }

  limit = format.volume_pages else return run_passes(book, format, on_flip)
  if undivided(book, format, on_flip) is some(whole) and whole.volumes[0].size() <= limit {
    return whole
  }

  layout = run_passes(book, format, on_flip)
  if layout.volumes.find_where(volume => volume.size() > limit) is some(volume) {
    fail NoRoom { volume }
  }

  if format.numbering.digits.has('V') and layout.volumes.size > 1 {
    for block in book.blocks {
      if block.words.any(word => runs_on(word, layout.rooms)) {
        fail RunsOn { line: block.source_line }
      }
    }
  }

  layout
}

// A book that fits in one volume keeps its pages, even if an early pass overflows it. One that
// can't be laid out whole may still do in volumes, whose pages have other numbers.
fn undivided(book: Book, format: Format, on_flip: OnFlip) -> Layout? {
  claim if succeeds and result is some(layout) {
    is_laid_out(layout, book, format) and layout.volumes.size == 1
  }

  run_passes(book, Format { ..format, volume_pages: none }, on_flip) catch e {
    match e {
      NumberTooLong(_) | KeepsFlipping(_) => none
      wrap.BadProposal(bad) => fail bad
    }
  }
}

// Each pass lays the whole book out, with the rooms that the search chose from the passes before.
fn run_passes(book: Book, format: Format, on_flip: OnFlip) -> Layout {
  claim if succeeds { is_laid_out(result, book, format) }
  claim if succeeds and format.volume_pages is none { result.volumes.size == 1 }
  claim if fails KeepsFlipping(flip) { on_flip == :stop and flip.culprits.size > 0 }

  guess = length_of(format.number(0), format)
    else fail NumberTooLong { place: Place { volume: 0, page: 0 }, has_volumes: false }

  var state = Search(book.targets.size, book.slot_count, guess), passes = List<List<Place>>()
  var had_volumes = false
  loop {
    rooms = state.rooms
    lines = set_lines(book.blocks, format.width, rooms)
    filled = pages.fill(lines, format.height)
    target_pages = pages.locate(book.targets, filled)
    bound = bind(book.blocks, filled, target_pages, format, rooms)
    target_places = target_pages.map(page => place_of(page, bound))
    proof volumes.lists_by_place(bound, book.blocks, target_pages, target_places, filled.size)
    measured = lengths.measure(book, format, bound, filled, target_places)
    passes.push(target_places)
    if bound.size > 1 { had_volumes = true }
    if state.is_settled(measured) {
      return Layout {
        pages: filled,
        volumes: bound,
        target_places,
        rooms,
        passes,
        reserved_for: state.culprits,
        had_volumes,
      }
    }

    attempt = Attempt {
      rooms,
      target_places,
      breaks: flips.breaks_of(lines, book.blocks.size),
      has_volumes: bound.size > 1,
      cut_blocks: volumes.cut_blocks(bound, filled),
      own_entries: volumes.own_entry_lines(bound),
    }

    state.advance(attempt, measured, book.blocks, on_flip)
  }
}

// Whether a full number comes directly after another page number.
fn runs_on(word: Word, rooms: Rooms) -> Bool {
  for at in 1..word.symbols.size {
    if word.symbols[at - 1] is :reference(_)
        and word.symbols[at] is :reference(next)
        and rooms.is_printed_in_full(next) {
      return true
    }
  }

  false
}
