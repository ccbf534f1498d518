// Shares a book's pages out among volumes, gives each later volume its own contents, and slips in
// the blank pages of a two-sided book.
part proofs/volumes

import ./book { Block, Label, Reference, own_slot }
import ./format { Format, Place, VolumePages }
import ./lines { fits, follow_blocks, set_lines }
import ./pages {
  Page, carries_on, fill, find_starts, is_on_page, is_well_filled, lines_on, opens_with_heading,
}
import ./rooms { Rooms }

// A volume has its own contents, if any, and then the book's pages from `start` up to `end`. Any
// page that their offsets skip is blank.
pub data Volume {
  start: Size,
  end: Size,
  offsets: List<Size>,        // For each of those, how many of the volume's pages come before it.
  listing: List<Block> = [],  // The heading and entries that `contents` is set from.
  contents: List<Page> = [],
}

pub fn Volume.size(self) -> Int {
  if @offsets.last() is some(last) { last + 1 } else { 0 }
}

pub fn Volume.blank_count(self) -> Size { @size() - @contents.size - @offsets.size }

// Which of the book's pages is this page of the volume, if any is.
pub fn Volume.book_page(self, at: Size) -> Int? {
  claim if result is some(page) { @offsets.get(page - @start) == at }
  claim if are_in_order(@offsets, @contents.size) {
    every index, offset in @offsets {
      if offset == at { result == @start + index }
    }
  }

  index = @offsets.partition_point(offset => offset < at)
  if @offsets.get(index) == at { @start + index } else { none }
}

// What a page of a volume is, with its index in the volume's own contents or in the book's pages.
pub type Origin = own_contents(Size) | book(Size) | blank

pub fn Volume.origin(self, at: Size) -> Origin {
  if at < @contents.size { return :own_contents(at) }
  if @book_page(at) is some(page) { :book(page) } else { :blank }
}

const blank_page = Page { lines: [] }

// A page of the volume, where `pages` are the book's.
pub fn Volume.page(self, at: Size, pages: [Page]) -> read Page {
  match @origin(at) {
    :own_contents(page) => @contents[page]
    :book(page) => pages[page]
    :blank => blank_page
  }
}

// Each of the book's pages is in one volume, in order, and each volume has at least one.
pub spec fn share_out(volumes: [Volume], page_count: Int) -> Bool {
  (volumes.last()?.end else 0) == page_count and every at, volume in volumes {
    volume.start == (if at == 0 { 0 } else { volumes[at - 1].end })
      and volume.start < volume.end <= page_count
      and every earlier in volumes[..at] { earlier.end <= volume.start }
  }
}

// Read in order, the volumes have each of the book's pages once.
pub proof fn volumes_hold_every_page(volumes: [Volume], pages: [Page]) {
  require share_out(volumes, pages.size)
  decreases volumes.size
  claim volumes.flat_map(volume => pages[volume.start..volume.end]) == pages

  if volumes.last() is some(last) {
    volumes_hold_every_page(volumes[..volumes.size - 1], pages[..last.start])
  }
}

// The book's pages follow the volume's own contents, and each other. The only gaps are in a
// two-sided book, of one page, where a chapter or the contents would have started on a back.
pub spec fn is_spaced(volume: Volume, pages: [Page], blocks: [Block], format: Format) -> Bool {
  volume.offsets.size == volume.end - volume.start
    and are_in_order(volume.offsets, volume.contents.size)
    and every at, offset in volume.offsets {
      offset == offset_for(
        if at == 0 { volume.contents.size } else { volume.offsets[at - 1] + 1 },
        format.two_sided and opens_with_heading(volume.start + at, pages, blocks),
      )
    }
}

spec fn offset_for(next: Int, needs_front: Bool) -> Int {
  if needs_front { next + next % 2 } else { next }
}

spec fn are_in_order(offsets: [Size], used: Int) -> Bool {
  every later, offset in offsets {
    used <= offset and every at in 0..later { offsets[at] < offset }
  }
}

// A volume's own contents has all of its listing and nothing else, on pages of the right size.
pub spec fn is_set(volume: Volume, format: Format, rooms: Rooms) -> Bool {
  follow_blocks(lines_on(volume.contents), volume.listing)
    and (every page in volume.contents { is_well_filled(page, format.height) })
    and every line in lines_on(volume.contents) {
      fits(line, format.width, rooms) and line.block < volume.listing.size
    }
}

// The first volume has no contents of its own. In another, that has the book's title for it, and
// the entries that lead to that volume and no others. If there are none, it's left out.
pub spec fn lists_just(volume: Volume, blocks: [Block], target_places: [Place], here: Int) -> Bool {
  lists(volume, blocks, blocks.filter(block => leads_into(block, target_places, here)))
}

spec fn leads_into(block: Block, target_places: [Place], volume: Int) -> Bool {
  block.leads_to is some(entry) and target_places.get(entry.label)?.volume == volume
}

pub spec fn lists_its_pages(volume: Volume, blocks: [Block], target_pages: [Size]) -> Bool {
  lists(
    volume,
    blocks,
    blocks.filter(block => leads_between(block, target_pages, volume.start, volume.end)),
  )
}

spec fn leads_between(block: Block, target_pages: [Size], start: Int, end: Int) -> Bool {
  block.leads_to is some(entry)
    and target_pages.get(entry.label) is some(page)
    and start <= page < end
}

spec fn lists(volume: Volume, blocks: [Block], entries: [Block]) -> Bool {
  heading = blocks.first_where(block => block.kind == :contents)
  if volume.start == 0 or heading is none or entries.is_empty() { return volume.listing.is_empty() }
  volume.listing.first() == heading and are_copies(volume.listing[1..], entries)
}

spec fn are_copies(copies: [Block], entries: [Block]) -> Bool {
  (every entry in entries { copies.has(own_entry(entry)) }) and every each in copies {
    any entry in entries { each == own_entry(entry) }
  }
}

// The entry as a volume's own contents has it.
fn own_entry(entry: Block) -> Block {
  reference = entry.leads_to else return entry
  Block { ..entry, leads_to: Reference { label: reference.label, slot: own_slot } }
}

// What a volume's own contents and its blank pages are made from.
data Binder {
  format: Format,
  rooms: Rooms,
  heading: Block?,
  entries: List<List<Block>>,  // For each page, those of the headings that start on it.
  starts: List<Bool>,          // For each page, whether a chapter or the contents starts on it.
}

// `target_pages` has each target's index in `pages`. A volume takes one page even if that makes it
// too large, since the next pass may find room.
pub fn bind(
  blocks: [Block],
  pages: [Page],
  target_pages: [Size],
  format: Format,
  rooms: Rooms,
) -> List<Volume> {
  require pages.size > 0
  claim if succeeds { share_out(result, pages.size) }
  claim if succeeds and format.volume_pages is none { result.size == 1 }
  claim if succeeds {
    every volume in result {
      is_set(volume, format, rooms) and lists_its_pages(volume, blocks, target_pages)
    }
  }

  claim if succeeds {
    every volume in result { is_spaced(volume, pages, blocks, format) }
  }

  starts = find_starts(pages, blocks)
  limit = format.volume_pages
    else return [Volume { start: 0, end: pages.size, offsets: offsets_after(0, starts, format) }]
  heading = copy blocks.first_where(block => block.kind == :contents)
  entries = entries_by_page(blocks, target_pages, pages.size)
  binder = Binder { format, rooms, heading, entries, starts }
  var volumes = List<Volume>(), done = 0
  while done < pages.size {
    // Each volume starts where the one before it ended.
    invariant done <= pages.size and share_out(volumes, done)

    volume = binder.next_volume(done, limit)
    proof lists_what_starts_there(binder, volume, blocks, target_pages)
    done = volume.end
    volumes.push(volume)
  }

  volumes
}

fn entries_by_page(blocks: [Block], target_pages: [Size], page_count: Size) -> List<List<Block>> {
  claim result.size == page_count and are_by_page(result, blocks, target_pages)

  var entries = List.filled(page_count, List<Block>())
  for at, block in blocks {
    invariant entries.size == page_count and are_by_page(entries, blocks[..at], target_pages)

    if block.leads_to is some(reference) {
      entries[target_pages[reference.label]].push(own_entry(block))
    }
  }

  entries
}

// Takes all that fits, and then gives back the start of a chapter if half a volume is left.
fn Binder.next_volume(self, start: Size, limit: VolumePages) -> Volume {
  proved require start < @starts.size == @entries.size
  claim if succeeds { result.start == start and @made(result) }

  fullest = @fullest_volume(start, start + min(limit, @starts.size - start), limit)
  if fullest.end == @starts.size { return fullest }
  end = last_break(@starts, start, fullest.end) else return fullest
  if end == fullest.end { return fullest }
  shorter = @volume(start, end)
  if 2 * shorter.size() >= limit { shorter } else { fullest }
}

// The last page after `start`, and up to `end`, that starts a chapter or the contents.
fn last_break(starts: [Bool], start: Size, end: Size) -> Size? {
  claim if result is some(at) { start < at <= end }

  for at in reverse start + 1..end + 1 {
    if starts[at] { return at }
  }

  none
}

// More pages never make a contents shorter, so this can search by halves.
fn Binder.fullest_volume(self, start: Size, latest_end: Size, limit: Int) -> Volume {
  proved require start < latest_end <= @entries.size
  claim if succeeds { result.start == start and @made(result) }

  var fullest = @volume(start, start + 1), too_far = latest_end + 1
  while fullest.end + 1 < too_far {
    invariant fullest.start == start and @made(fullest) and too_far <= latest_end + 1

    tried = @volume(start, (fullest.end + too_far) / 2)
    if tried.size() <= limit { fullest = tried } else { too_far = tried.end }
  }

  fullest
}

fn Binder.volume(self, start: Size, end: Size) -> Volume {
  proved require start < end <= @entries.size
  claim if succeeds {
    result.start == start and result.end == end and @made(result)
  }

  var listing = List<Block>()
  if start > 0 and @heading is some(heading) {
    entries = @entries[start..end].flat_map(on_page => on_page)
    if not entries.is_empty() { listing = [heading] + entries }
  }

  contents = fill(set_lines(listing, @format.width, @rooms), @format.height)
  offsets = offsets_after(contents.size, @starts[start..end], @format)
  Volume { start, end, offsets, listing, contents }
}

// Where some of the book's pages go in a volume whose first `used` pages are taken. One that
// starts a chapter or the contents skips the back of a sheet, which has an odd offset.
fn offsets_after(used: Size, starts: [Bool], format: Format) -> List<Size> {
  claim are_offsets_for(result, used, starts, format)

  var offsets = List<Size>(), next = used
  for at, is_start in starts {
    invariant next == if at == 0 { used } else { offsets[at - 1] + 1 }

    if format.two_sided and is_start and next % 2 == 1 { next += 1 }
    offsets.push(next)
    next += 1
  }

  offsets
}

// The symbol at this position in her text is on this page of this volume.
pub spec fn is_at(position: Int, place: Place, volumes: [Volume], pages: [Page]) -> Bool {
  volumes.get(place.volume) is some(volume)
    and volume.contents.size <= place.page < volume.size()
    and volume.book_page(place.page) is some(page)
    and is_on_page(position, page, pages)
}

// Where one of the book's pages is bound.
pub fn place_of(page: Size, volumes: [Volume]) -> Place {
  claim if share_out(volumes, volumes.last()?.end else 0) { is_place_of(result, page, volumes) }

  at = volumes.partition_point(volume => volume.end <= page)
  Place { volume: at, page: volumes[at].offsets[page - volumes[at].start] }
}

pub spec fn is_place_of(place: Place, page: Int, volumes: [Volume]) -> Bool {
  volumes.get(place.volume) is some(volume)
    and volume.start <= page < volume.end
    and volume.offsets.get(page - volume.start) == place.page
}

// The blocks that end one volume and carry on in the next.
pub fn cut_blocks(volumes: [Volume], pages: [Page]) -> Set<Size> {
  Set.of(volumes[1..].filter_map(volume => {
    if carries_on(volume.start, pages) { pages[volume.start].first_block() } else { none }
  }))
}

// How many lines each entry takes in the volumes' own contents.
pub fn own_entry_lines(volumes: [Volume]) -> Map<Label, Int> {
  var counts = Map<Label, Int>()
  for volume in volumes {
    for page in volume.contents {
      for line in page.lines {
        if volume.listing[line.block].leads_to is some(entry) { counts.increment(entry.label) }
      }
    }
  }

  counts
}
