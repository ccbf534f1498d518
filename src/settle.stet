// Lays a book out again and again, until each page number takes the room that was left for it.
import ./book { Book, text_of, titles_to_list }
import ./contents { is_entry_for }
import ./flips { Attempt, Culprit }
import ./format { Format }
import ./lines { fits, follow_blocks, has_its_division, lines_from, set_lines, symbols_in }
import ./pages { Page, is_on_page, is_well_filled, lines_on, text_on }
import ./rooms { Rooms }
import ./search { KeepsFlipping, OnFlip, Search }

pub data Layout {
  pages: List<Page>,
  found: List<Size>,  // The page of each target, counting from 0.
  rooms: Rooms,
  passes: List<List<Size>>,  // What `found` was after each pass.
  reserved_for: List<Culprit>,
}

pub data NumberTooLong { page: Size }

pub spec fn is_finished(layout: Layout, book: Book, format: Format) -> Bool {
  text_on(layout.pages) == text_of(book.blocks)
    and follow_blocks(lines_on(layout.pages), book.blocks)
    and (every page in layout.pages { is_well_filled(page, format.height) })
    and (every line in lines_on(layout.pages) { fits(line, format.width, layout.rooms) })
    and (every line in lines_on(layout.pages) { has_its_division(line, book.blocks) })
    and (every page in 0..layout.pages.size { format.number(page).size <= format.width })
    and layout.found.size == book.targets.size
    and layout.rooms.by_label.size == book.targets.size
    and every label, target in book.targets {
      is_on_page(target.position, layout.found[label], layout.pages)
        and format.number(layout.found[label]).size <= layout.rooms.by_label[label]
    }
}

// If there's a contents, each chapter and section has an entry on the pages, and that entry ends
// with the number of the page that the heading starts on.
pub proof fn entries_lead_to_their_headings(layout: Layout, book: Book, format: Format) {
  require is_finished(layout, book, format)
  claim if book.blocks.find_where(block => block.kind == :contents) is some(contents) {
    every at, title in titles_to_list(book.blocks) {
      entry = symbols_in(lines_from(contents + 1 + at, lines_on(layout.pages)))
      entry.last() is some(:reference(reference))
        and is_entry_for(entry, title.symbols, reference)
        and is_on_page(title.start, layout.found[reference.label], layout.pages)
    }
  }
}

// Nothing is above the heading of a chapter or the contents on its page.
pub proof fn chapters_start_their_pages(layout: Layout, book: Book, format: Format, at: Size) {
  require is_finished(layout, book, format), at < layout.pages.size
  claim every line in layout.pages[at].lines {
    if book.blocks[line.block].kind is :chapter | :contents {
      layout.pages[at].lines[0].block == line.block
    }
  }

  prove lines_on(layout.pages)
    == lines_on(layout.pages[..at]) + layout.pages[at].lines + lines_on(layout.pages[at + 1..])
}

pub fn settle(book: Book, format: Format, on_flip: OnFlip = :reserve) -> Layout {
  claim if succeeds { is_finished(result, book, format) }
  claim if fails KeepsFlipping(flip) { on_flip == :stop and flip.culprits.size > 0 }

  var state = Search(book.targets.size, book.slot_count, number_length(0, format))
  var passes = List<List<Size>>()
  loop {
    rooms = state.rooms
    lines = set_lines(book.blocks, format.width, rooms)
    filled = pages.fill(lines, format.height)
    found = pages.locate(book.targets, filled)
    lengths = Rooms {
      by_label: number_lengths(found, filled.size, format),
      by_slot: List.filled(book.slot_count, u16(0)),
    }

    passes.push(found)
    if state.is_settled(lengths) {
      return Layout { pages: filled, found, rooms, passes, reserved_for: state.culprits }
    }

    attempt = Attempt { rooms, found, breaks: flips.breaks_of(lines, book.blocks.size) }
    state.advance(attempt, lengths, book.blocks, on_flip)
  }
}

// The length of each target's number. Every page prints its own number, so they all have to fit.
fn number_lengths(found: [Size], page_count: Size, format: Format) -> List<u16> {
  claim if succeeds { result.size == found.size }
  claim if succeeds {
    every label, page in found { result[label] == format.number(page).size }
  }

  claim if succeeds {
    every page in 0..page_count { format.number(page).size <= format.width }
  }

  var lengths = List<u16>()
  for page in 0..page_count { lengths.push(number_length(page, format)) }

  found.map(page => lengths[page])
}

fn number_length(page: Size, format: Format) -> u16 {
  claim if succeeds { result == format.number(page).size <= format.width }

  length = format.number(page).size
  if length > format.longest_number() { fail NumberTooLong { page } }
  u16(length)
}
