// Why looking at the top of each page finds every start of a chapter or the contents, and no other.
part of settle

proof fn starts_are_at_the_top(all: [Page], book: Book, format: Format, at: Int) {
  require 0 <= at < all.size, follow_blocks(lines_on(all), book.blocks)
  require every page in all { is_well_filled(page, format.height) }
  require every line in lines_on(all) { has_its_division(line, book.blocks) }
  claim has_a_start(at, all, book.blocks) == opens_with_heading(at, all, book.blocks)

  (before, here) = (lines_on(all[..at]), all[at].lines)
  prove lines_on(all) == before + here + lines_on(all[at + 1..])

  // Lines are in the order of their blocks, so a heading that began earlier ends the page before.
  if at > 0 { prove before == lines_on(all[..at - 1]) + all[at - 1].lines }
}
