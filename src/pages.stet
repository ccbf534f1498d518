// Fills pages with lines, and finds the page that each target is on.
import ./book { Block, Symbol, Target }
import ./format { Height }
import ./lines { Line, text_in }

pub data Page { lines: List<Line> }

pub fn Page.first_block(self) -> Size { @lines[0].block }

pub spec fn lines_on(pages: [Page]) -> [Line] { pages.flat_map(page => page.lines) }

pub spec fn text_on(pages: [Page]) -> [Symbol] { text_in(lines_on(pages)) }

// The rows that a page takes: its top line, its lines and the blank ones between them.
pub spec fn rows_for(lines: [Line]) -> Int {
  if lines.is_empty() { return 1 }
  1 + lines.size + lines[1..].count(line => line.has_blank_above)
}

// A page isn't empty or too long, and all of its lines are from one division of the book.
pub spec fn is_well_filled(page: Page, height: Int) -> Bool {
  page.lines.size > 0
    and rows_for(page.lines) <= height
    and every line in page.lines { line.division == page.lines[0].division }
}

// The symbol at this position in her text is on this page, counting from 0.
pub spec fn is_on_page(position: Int, page: Int, pages: [Page]) -> Bool {
  0 <= page < pages.size
    and text_on(pages[..page]).size <= position < text_on(pages[..page + 1]).size
}

pub fn fill(lines: [Line], height: Height) -> List<Page> {
  claim lines_on(result) == lines
  claim every page in result { is_well_filled(page, height) }

  var pages = List<Page>(), done = 0
  while done < lines.size {
    rest = lines[done..]
    count = lines_for_page(rest, height)
    pages.push(Page { lines: copy rest[..count] })
    done += count
  }

  pages
}

// Takes as many lines as fit, less any that should stay with the next one. If that would leave the
// page empty, they're parted anyway.
fn lines_for_page(lines: [Line], height: Height) -> Size {
  require lines.size > 0
  claim 1 <= result <= lines.size and rows_for(lines[..result]) <= height
  claim every line in lines[..result] { line.division == lines[0].division }

  var count = 1, rows = 2
  while count < lines.size and lines[count].division == lines[0].division {
    invariant 1 <= count <= lines.size and rows == rows_for(lines[..count]) and rows <= height

    rows += if lines[count].has_blank_above { 2 } else { 1 }
    if rows > height {
      last_break = lines[..count + 1].find_last_where(line => not line.stays_with_previous)
      return if last_break is some(at) and at > 0 { at } else { count }
    }

    count += 1
  }

  count
}

// The page's first line is from the heading of a chapter or the contents, and the line before
// isn't.
pub spec fn opens_with_heading(at: Int, pages: [Page], blocks: [Block]) -> Bool {
  pages.get(at) is some(page)
    and page.lines.first() is some(line)
    and blocks.get(line.block) is some(block)
    and block.kind is :chapter | :contents
    and (at == 0 or pages[at - 1].lines.last()?.block != line.block)
}

// Whether a page's first line carries on a block that began on an earlier page.
pub fn carries_on(at: Size, pages: [Page]) -> Bool {
  at > 0 and pages[at - 1].lines.last()?.block == pages[at].first_block()
}

// For each page, whether a chapter or the contents starts on it.
pub fn find_starts(pages: [Page], blocks: [Block]) -> List<Bool> {
  claim result.size == pages.size
  claim every at, is_start in result { is_start == opens_with_heading(at, pages, blocks) }

  List.filled_by(pages.size, at => {
    blocks[pages[at].first_block()].kind is :chapter | :contents and not carries_on(at, pages)
  })
}

// Returns the page of each target, counting from 0.
pub fn locate(targets: [Target], pages: [Page]) -> List<Size> {
  claim result.size == targets.size
  claim every label, target in targets { is_on_page(target.position, result[label], pages) }

  var ends = List<Int>(), total = 0
  for at, page in pages {
    invariant ends.size == at and total == text_on(pages[..at]).size
    invariant every before, end in ends { end == text_on(pages[..before + 1]).size }

    total += count_text(page.lines)
    ends.push(total)
  }

  targets.map(target => page_at(target.position, ends))
}

fn page_at(position: Size, ends: [Int]) -> Size {
  claim result < ends.size and position < ends[result]
  claim result == 0 or ends[result - 1] <= position

  page = ends.partition_point(end => end <= position)
  if page == ends.size { panic("a target is at one of the book's symbols") }
  page
}

fn count_text(lines: [Line]) -> Int {
  claim result == text_in(lines).size

  lines.sum(line => if line.is_entry { 0 } else { line.words.sum(word => word.symbols.size) })
}
