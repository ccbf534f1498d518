// Why chapters start on fronts, and blank pages only stand before them. Volumes are spaced by
// what's at the top of each page, while the promises speak of where a heading starts.
part of settle

spec fn Layout.opens_with_heading_at(self, place: Place, book: Book) -> Bool {
  @volumes[place.volume].book_page(place.page) is some(at)
    and opens_with_heading(at, @pages, book.blocks)
}

proof fn blank_is_before_a_heading(layout: Layout, book: Book, format: Format, place: Place) {
  require is_finished(layout, book, format)
  require place.volume < layout.volumes.size, place.page < layout.volumes[place.volume].size()
  require layout.is_blank(place)
  claim format.two_sided and place.page % 2 == 1
  claim place.page + 1 < layout.volumes[place.volume].size()
    and layout.opens_with_heading_at(Place { ..place, page: place.page + 1 }, book)

  volume = layout.volumes[place.volume]
  prove place.page >= volume.contents.size and volume.book_page(place.page) is none
  next = volume.offsets.partition_point(offset => offset < place.page)
  prove next < volume.offsets.size and volume.offsets[next] == place.page + 1
}

proof fn start_is_at_the_top(layout: Layout, book: Book, format: Format, place: Place) {
  require is_finished(layout, book, format), place.volume < layout.volumes.size
  claim layout.has_start_at(place, book) == layout.opens_with_heading_at(place, book)

  volume = layout.volumes[place.volume]
  if volume.book_page(place.page) is some(at) { first_line_decides(layout.pages, book, format, at) }
}

// Looking at the top of each page finds every start of a chapter or the contents, and no other.
proof fn first_line_decides(all: [Page], book: Book, format: Format, at: Int) {
  require 0 <= at < all.size, follow_blocks(lines_on(all), book.blocks)
  require every page in all { is_well_filled(page, format.height) }
  require every line in lines_on(all) { has_its_division(line, book.blocks) }
  claim has_a_start(at, all, book.blocks) == opens_with_heading(at, all, book.blocks)

  (before, here) = (lines_on(all[..at]), all[at].lines)
  prove lines_on(all) == before + here + lines_on(all[at + 1..])

  // Lines are in the order of their blocks, so a heading that began earlier ends the page before.
  if at > 0 { prove before == lines_on(all[..at - 1]) + all[at - 1].lines }
}
