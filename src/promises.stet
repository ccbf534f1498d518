// What a finished layout promises the transcriber. `settle` is proved to return one that
// `is_finished`, and each `pub proof fn` here is a promise that follows from that. Its `claim`
// lines are the promise, and the lines after them only cite steps in proofs/.
part of settle

pub spec fn is_finished(layout: Layout, book: Book, format: Format) -> Bool {
  opaque

  is_laid_out(layout, book, format)
    and if format.volume_pages is some(limit) {
      every volume in layout.volumes { 1 <= volume.size() <= limit }
    } else {
      layout.volumes.size == 1
    }
}

pub spec fn is_laid_out(layout: Layout, book: Book, format: Format) -> Bool {
  text_on(layout.pages) == text_of(book.blocks)
    and follow_blocks(lines_on(layout.pages), book.blocks)
    and (every page in layout.pages { is_well_filled(page, format.height) })
    and (every line in lines_on(layout.pages) { fits(line, format.width, layout.rooms) })
    and (every line in lines_on(layout.pages) { has_its_division(line, book.blocks) })
    and share_out(layout.volumes, layout.pages.size)
    and (every at, volume in layout.volumes {
      is_set(volume, format, layout.rooms)
        and lists_just(volume, book.blocks, layout.target_places, at)
    })
    and (every volume in layout.volumes { is_spaced(volume, layout.pages, book.blocks, format) })
    and tops_fit(layout.volumes, format)
    and full_numbers_fit(
      layout.volumes, layout.pages, layout.target_places, format, layout.rooms.by_slot,
    )
    and layout.target_places.size == book.targets.size
    and layout.rooms.by_label.size == book.targets.size
    and every label, target in book.targets {
      is_at(target.position, layout.target_places[label], layout.volumes, layout.pages)
        and format.number(layout.target_places[label].page).size <= layout.rooms.by_label[label]
    }
}

// If there's a contents, each chapter and section has an entry on the pages, and that entry ends
// with the number of the page that the heading starts on.
pub proof fn entries_lead_to_their_headings(layout: Layout, book: Book, format: Format) {
  require is_finished(layout, book, format)
  claim if book.blocks.find_where(block => block.kind == :contents) is some(contents) {
    every at, title in titles_to_list(book.blocks) {
      entry = symbols_in(lines_from(contents + 1 + at, lines_on(layout.pages)))
      entry.last() is some(:reference(reference))
        and is_entry_for(entry, title.symbols, reference)
        and is_at(title.start, layout.target_places[reference.label], layout.volumes, layout.pages)
    }
  }
}

// Nothing is above the heading of a chapter or the contents on its page.
pub proof fn chapters_start_their_pages(layout: Layout, book: Book, format: Format, at: Size) {
  require is_finished(layout, book, format), at < layout.pages.size
  claim every line in layout.pages[at].lines {
    if book.blocks[line.block].kind is :chapter | :contents {
      layout.pages[at].lines[0].block == line.block
    }
  }

  lines_around(layout.pages, at)
}

// Pages count from 0, so the fronts are the even ones. A volume's own contents starts on page 0.
pub proof fn chapters_start_on_fronts(layout: Layout, book: Book, format: Format, place: Place) {
  require is_finished(layout, book, format), place.volume < layout.volumes.size
  claim if format.two_sided and layout.has_start_at(place, book) { place.page % 2 == 0 }

  start_is_at_the_top(layout, book, format, place)
}

// A blank page is on a back, and a chapter or the contents starts on the next page of its volume.
pub proof fn blanks_stand_before_chapters(
  layout: Layout,
  book: Book,
  format: Format,
  place: Place,
) {
  require is_finished(layout, book, format)
  require place.volume < layout.volumes.size, place.page < layout.volumes[place.volume].size()
  require layout.is_blank(place)
  claim format.two_sided and place.page % 2 == 1
  claim place.page + 1 < layout.volumes[place.volume].size()
    and layout.has_start_at(Place { ..place, page: place.page + 1 }, book)

  blank_is_before_a_heading(layout, book, format, place)
  start_is_at_the_top(layout, book, format, Place { ..place, page: place.page + 1 })
}

pub spec fn Layout.is_blank(self, place: Place) -> Bool { @page(place).lines.is_empty() }

// Some line of the page is from the heading of a chapter or the book's contents, and no earlier
// page has any of that heading.
spec fn has_a_start(at: Int, all: [Page], blocks: [Block]) -> Bool {
  0 <= at < all.size and any line in all[at].lines {
    blocks.get(line.block) is some(block)
      and block.kind is :chapter | :contents
      and every earlier in lines_on(all[..at]) { earlier.block != line.block }
  }
}

spec fn Layout.has_start_at(self, place: Place, book: Book) -> Bool {
  @volumes[place.volume].book_page(place.page) is some(at) and has_a_start(at, @pages, book.blocks)
}
