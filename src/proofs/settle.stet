// Steps from what holds of a layout's lines to what holds of one of its pages.
part of settle

// Any page of any volume is blank or of the right size, and has room for the numbers that it
// prints. The proof of printing.stet starts from this.
pub proof fn every_page_fits(layout: Layout, book: Book, format: Format, place: Place) {
  require is_finished(layout, book, format)
  require place.volume < layout.volumes.size, place.page < layout.volumes[place.volume].size()
  claim top_fits(place, layout.volumes.size, format)
  claim layout.is_blank(place) or is_well_filled(layout.page(place), format.height)
  claim every line in layout.page(place).lines { fits(line, format.width, layout.rooms) }
  claim every line in layout.page(place).lines {
    fit_in_line(line, place.volume, layout.target_places, format, layout.rooms.by_slot)
  }

  claim layout.target_places.size == layout.rooms.by_label.size
    and every label, target in layout.target_places {
      format.number(target.page).size <= layout.rooms.by_label[label]
    }

  volume = layout.volumes[place.volume]
  prove full_numbers_fit(
    layout.volumes, layout.pages, layout.target_places, format, layout.rooms.by_slot,
  )
  lengths.fit_on_page(
    layout.volumes, layout.pages, layout.target_places, format, layout.rooms.by_slot, place,
  )
  prove layout.page(place).lines == lines_at(volume, place.page, layout.pages)
  if place.page < volume.contents.size {
    has_lines_of(volume.contents, place.page)
  } else if volume.book_page(place.page) is some(page) {
    has_lines_of(layout.pages, page)
  }
}

proof fn has_lines_of(all: [Page], at: Int) {
  require 0 <= at < all.size
  claim every line in all[at].lines { lines_on(all).has(line) }
}

proof fn lines_around(all: [Page], at: Int) {
  require 0 <= at < all.size
  claim lines_on(all) == lines_on(all[..at]) + all[at].lines + lines_on(all[at + 1..])
}
