// Lays a book out again and again, until each page number takes the room that was left for it.
part proofs/sides

import ./book { Block, Book, Word, text_of, titles_to_list }
import ./contents { is_entry_for }
import ./flips { Attempt, Culprit }
import ./format { Format, Place }
import ./lengths {
  NumberTooLong, full_numbers_fit, fit_in_line, length_of, lines_at, top_fits, tops_fit,
}
import ./lines { fits, follow_blocks, has_its_division, lines_from, set_lines, symbols_in }
import ./pages { Page, is_well_filled, lines_on, opens_with_heading, text_on }
import ./rooms { Rooms }
import ./search { KeepsFlipping, OnFlip, Search }
import ./volumes { Volume, bind, is_at, is_set, is_spaced, lists_just, place_of, share_out }
import ./wrap

pub data Layout {
  pages: List<Page>,  // All but the blank ones, and those of the volumes' own contents.
  volumes: List<Volume>,
  target_places: List<Place>,  // Where each target is.
  rooms: Rooms,
  passes: List<List<Place>>,  // What `target_places` was after each pass.
  reserved_for: List<Culprit>,
  had_volumes: Bool,  // Whether any pass had several.
}

pub fn Layout.page(self, place: Place) -> read Page {
  @volumes[place.volume].page(place.page, @pages)
}

pub spec fn Layout.is_blank(self, place: Place) -> Bool { @page(place).lines.is_empty() }

// Every page of every volume, in order.
pub fn Layout.places(self) -> List<Place> {
  var places = List<Place>()
  for at, volume in @volumes {
    for page in 0..volume.size() { places.push(Place { volume: at, page }) }
  }

  places
}

// Not even one page fits beside this volume's own contents.
pub data NoRoom { volume: Size }

// In the paragraph at this line, a full number's V would be read as a digit of the number before
// it.
pub data RunsOn { line: Int }

pub spec fn is_finished(layout: Layout, book: Book, format: Format) -> Bool {
  opaque

  is_laid_out(layout, book, format)
    and if format.volume_pages is some(limit) {
      every volume in layout.volumes { 1 <= volume.size() <= limit }
    } else {
      layout.volumes.size == 1
    }
}

pub spec fn is_laid_out(layout: Layout, book: Book, format: Format) -> Bool {
  text_on(layout.pages) == text_of(book.blocks)
    and follow_blocks(lines_on(layout.pages), book.blocks)
    and (every page in layout.pages { is_well_filled(page, format.height) })
    and (every line in lines_on(layout.pages) { fits(line, format.width, layout.rooms) })
    and (every line in lines_on(layout.pages) { has_its_division(line, book.blocks) })
    and share_out(layout.volumes, layout.pages.size)
    and (every at, volume in layout.volumes {
      is_set(volume, format, layout.rooms)
        and lists_just(volume, book.blocks, layout.target_places, at)
    })
    and (every volume in layout.volumes { is_spaced(volume, layout.pages, book.blocks, format) })
    and tops_fit(layout.volumes, format)
    and full_numbers_fit(
      layout.volumes, layout.pages, layout.target_places, format, layout.rooms.by_slot,
    )
    and layout.target_places.size == book.targets.size
    and layout.rooms.by_label.size == book.targets.size
    and every label, target in book.targets {
      is_at(target.position, layout.target_places[label], layout.volumes, layout.pages)
        and format.number(layout.target_places[label].page).size <= layout.rooms.by_label[label]
    }
}

// If there's a contents, each chapter and section has an entry on the pages, and that entry ends
// with the number of the page that the heading starts on.
pub proof fn entries_lead_to_their_headings(layout: Layout, book: Book, format: Format) {
  require is_finished(layout, book, format)
  claim if book.blocks.find_where(block => block.kind == :contents) is some(contents) {
    every at, title in titles_to_list(book.blocks) {
      entry = symbols_in(lines_from(contents + 1 + at, lines_on(layout.pages)))
      entry.last() is some(:reference(reference))
        and is_entry_for(entry, title.symbols, reference)
        and is_at(title.start, layout.target_places[reference.label], layout.volumes, layout.pages)
    }
  }
}

// Nothing is above the heading of a chapter or the contents on its page.
pub proof fn chapters_start_their_pages(layout: Layout, book: Book, format: Format, at: Size) {
  require is_finished(layout, book, format), at < layout.pages.size
  claim every line in layout.pages[at].lines {
    if book.blocks[line.block].kind is :chapter | :contents {
      layout.pages[at].lines[0].block == line.block
    }
  }

  prove lines_on(layout.pages)
    == lines_on(layout.pages[..at]) + layout.pages[at].lines + lines_on(layout.pages[at + 1..])
}

// Some line of the page is from the heading of a chapter or the book's contents, and no earlier
// page has any of that heading.
spec fn has_a_start(at: Int, all: [Page], blocks: [Block]) -> Bool {
  0 <= at < all.size and any line in all[at].lines {
    blocks.get(line.block) is some(block)
      and block.kind is :chapter | :contents
      and every earlier in lines_on(all[..at]) { earlier.block != line.block }
  }
}

spec fn Layout.has_start_at(self, place: Place, book: Book) -> Bool {
  @volumes[place.volume].book_page(place.page) is some(at) and has_a_start(at, @pages, book.blocks)
}

// Pages count from 0, so the fronts are the even ones. A volume's own contents starts on page 0.
pub proof fn chapters_start_on_fronts(layout: Layout, book: Book, format: Format, place: Place) {
  require is_finished(layout, book, format), place.volume < layout.volumes.size
  claim if format.two_sided and layout.has_start_at(place, book) { place.page % 2 == 0 }

  volume = layout.volumes[place.volume]
  if volume.book_page(place.page) is some(at) {
    starts_are_at_the_top(layout.pages, book, format, at)
  }
}

// A blank page is on a back, and a chapter or the contents starts on the next page of its volume.
pub proof fn blanks_stand_before_chapters(
  layout: Layout,
  book: Book,
  format: Format,
  place: Place,
) {
  require is_finished(layout, book, format)
  require place.volume < layout.volumes.size, place.page < layout.volumes[place.volume].size()
  require layout.is_blank(place)
  claim format.two_sided and place.page % 2 == 1
  claim place.page + 1 < layout.volumes[place.volume].size()
    and layout.has_start_at(Place { ..place, page: place.page + 1 }, book)

  volume = layout.volumes[place.volume]
  prove place.page >= volume.contents.size and volume.book_page(place.page) is none
  next = volume.offsets.partition_point(offset => offset < place.page)
  prove next < volume.offsets.size and volume.offsets[next] == place.page + 1
  starts_are_at_the_top(layout.pages, book, format, volume.start + next)
}

// Any page of any volume is blank or of the right size, and has room for the numbers that it
// prints.
pub proof fn every_page_fits(layout: Layout, book: Book, format: Format, place: Place) {
  require is_finished(layout, book, format)
  require place.volume < layout.volumes.size, place.page < layout.volumes[place.volume].size()
  claim top_fits(place, layout.volumes.size, format)
  claim layout.is_blank(place) or is_well_filled(layout.page(place), format.height)
  claim every line in layout.page(place).lines { fits(line, format.width, layout.rooms) }
  claim every line in layout.page(place).lines {
    fit_in_line(line, place.volume, layout.target_places, format, layout.rooms.by_slot)
  }

  claim layout.target_places.size == layout.rooms.by_label.size
    and every label, target in layout.target_places {
      format.number(target.page).size <= layout.rooms.by_label[label]
    }

  volume = layout.volumes[place.volume]
  prove full_numbers_fit(
    layout.volumes, layout.pages, layout.target_places, format, layout.rooms.by_slot,
  )
  lengths.fit_on_page(
    layout.volumes, layout.pages, layout.target_places, format, layout.rooms.by_slot, place,
  )
  prove layout.page(place).lines == lines_at(volume, place.page, layout.pages)
  if place.page < volume.contents.size {
    has_lines_of(volume.contents, place.page)
  } else if volume.book_page(place.page) is some(page) {
    has_lines_of(layout.pages, page)
  }
}

proof fn has_lines_of(all: [Page], at: Int) {
  require 0 <= at < all.size
  claim every line in all[at].lines { lines_on(all).has(line) }
}

pub fn settle(book: Book, format: Format, on_flip: OnFlip = :reserve) -> Layout {
  claim if succeeds { is_finished(result, book, format) }
  claim if fails KeepsFlipping(flip) { on_flip == :stop and flip.culprits.size > 0 }

  limit = format.volume_pages else return run_passes(book, format, on_flip)
  if undivided(book, format, on_flip) is some(whole) and whole.volumes[0].size() <= limit {
    return whole
  }

  layout = run_passes(book, format, on_flip)
  if layout.volumes.find_where(volume => volume.size() > limit) is some(volume) {
    fail NoRoom { volume }
  }

  if format.numbering.digits.has('V') and layout.volumes.size > 1 {
    for block in book.blocks {
      if block.words.any(word => runs_on(word, layout.rooms)) {
        fail RunsOn { line: block.source_line }
      }
    }
  }

  layout
}

// Whether a full number comes directly after another page number.
fn runs_on(word: Word, rooms: Rooms) -> Bool {
  for at in 1..word.symbols.size {
    if word.symbols[at - 1] is :reference(_)
        and word.symbols[at] is :reference(next)
        and rooms.is_printed_in_full(next) {
      return true
    }
  }

  false
}

// A book that fits in one volume keeps its pages, even if an early pass overflows it. One that
// can't be laid out whole may still do in volumes, whose pages have other numbers.
fn undivided(book: Book, format: Format, on_flip: OnFlip) -> Layout? {
  claim if succeeds and result is some(layout) {
    is_laid_out(layout, book, format) and layout.volumes.size == 1
  }

  run_passes(book, Format { ..format, volume_pages: none }, on_flip) catch e {
    match e {
      NumberTooLong(_) | KeepsFlipping(_) => none
      wrap.BadProposal(bad) => fail bad
    }
  }
}

fn run_passes(book: Book, format: Format, on_flip: OnFlip) -> Layout {
  claim if succeeds { is_laid_out(result, book, format) }
  claim if succeeds and format.volume_pages is none { result.volumes.size == 1 }
  claim if fails KeepsFlipping(flip) { on_flip == :stop and flip.culprits.size > 0 }

  guess = length_of(format.number(0), format)
    else fail NumberTooLong { place: Place { volume: 0, page: 0 }, has_volumes: false }

  var state = Search(book.targets.size, book.slot_count, guess), passes = List<List<Place>>()
  var had_volumes = false
  loop {
    rooms = state.rooms
    lines = set_lines(book.blocks, format.width, rooms)
    filled = pages.fill(lines, format.height)
    target_pages = pages.locate(book.targets, filled)
    bound = bind(book.blocks, filled, target_pages, format, rooms)
    target_places = target_pages.map(page => place_of(page, bound))
    proof volumes.lists_by_place(bound, book.blocks, target_pages, target_places, filled.size)
    measured = lengths.measure(book, format, bound, filled, target_places)
    passes.push(target_places)
    if bound.size > 1 { had_volumes = true }
    if state.is_settled(measured) {
      return Layout {
        pages: filled,
        volumes: bound,
        target_places,
        rooms,
        passes,
        reserved_for: state.culprits,
        had_volumes,
      }
    }

    attempt = Attempt {
      rooms,
      target_places,
      breaks: flips.breaks_of(lines, book.blocks.size),
      has_volumes: bound.size > 1,
      cut_blocks: volumes.cut_blocks(bound, filled),
      own_entries: volumes.own_entry_lines(bound),
    }

    state.advance(attempt, measured, book.blocks, on_flip)
  }
}
