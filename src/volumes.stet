// Shares a book's pages out among volumes, and gives each later volume its own contents.
import ./book { Block, Label, Reference, own_slot }
import ./format { Format, Place }
import ./lines { fits, follow_blocks, set_lines }
import ./pages { Page, fill, is_on_page, is_well_filled, lines_on }
import ./rooms { Rooms }

// A volume has its own contents, if any, and then the book's pages from `start` up to `end`.
pub data Volume {
  start: Size,
  end: Size,
  listing: List<Block> = [],  // The heading and entries that `contents` is set from.
  contents: List<Page> = [],
}

pub fn Volume.size(self) -> Int { @contents.size + @end - @start }

// A page of the volume, where `pages` are the book's.
pub fn Volume.page(self, at: Size, pages: [Page]) -> read Page {
  if at < @contents.size { @contents[at] } else { pages[@start + at - @contents.size] }
}

// Each of the book's pages is in one volume, in order, and each volume has at least one.
pub spec fn share_out(volumes: [Volume], page_count: Int) -> Bool {
  (volumes.last()?.end else 0) == page_count and every at, volume in volumes {
    volume.start == (if at == 0 { 0 } else { volumes[at - 1].end })
      and volume.start < volume.end <= page_count
  }
}

// The entry as a volume's own contents has it.
pub fn own_entry(entry: Block, reference: Reference) -> Block {
  Block { ..entry, leads_to: Reference { label: reference.label, slot: own_slot } }
}

// What a volume's own contents is made from.
data Binder {
  format: Format,
  rooms: Rooms,
  heading: Block?,
  entries: List<List<Block>>,  // For each page, those of the headings that start on it.
}

// `found` has the page of each target. A volume takes one page even if that makes it too large,
// since the next pass may find room.
pub fn bind(
  blocks: [Block],
  pages: [Page],
  found: [Size],
  format: Format,
  rooms: Rooms,
) -> List<Volume> {
  require pages.size > 0
  claim if succeeds { share_out(result, pages.size) }
  claim if succeeds and format.volume_pages is none { result.size == 1 }

  limit = format.volume_pages else return [Volume { start: 0, end: pages.size }]
  heading = copy blocks.first_where(block => block.kind == :contents)
  binder = Binder { format, rooms, heading, entries: entries_by_page(blocks, found, pages.size) }
  var volumes = List<Volume>(), done = 0
  while done < pages.size {
    volume = binder.next_volume(done, pages, limit)
    done = volume.end
    volumes.push(volume)
  }

  volumes
}

fn entries_by_page(blocks: [Block], found: [Size], page_count: Size) -> List<List<Block>> {
  var entries = List.filled(page_count, List<Block>())
  for block in blocks {
    if block.leads_to is some(reference) {
      entries[found[reference.label]].push(own_entry(block, reference))
    }
  }

  entries
}

// Takes all that fits, and then gives back the start of a chapter if half a volume is left.
fn Binder.next_volume(self, start: Size, pages: [Page], limit: Int) -> Volume {
  fullest = @fullest_volume(start, start + min(limit, pages.size - start), limit)
  if fullest.end == pages.size { return fullest }
  end = last_break(pages, start, fullest.end) else return fullest
  if end == fullest.end { return fullest }
  shorter = @volume(start, end)
  if 2 * shorter.size() >= limit { shorter } else { fullest }
}

// The last page after `start`, and up to `end`, that starts a chapter or the contents.
fn last_break(pages: [Page], start: Size, end: Size) -> Size? {
  for at in reverse start + 1..end + 1 {
    if pages[at].lines[0].division != pages[at - 1].lines[0].division { return at }
  }

  none
}

// More pages never make a contents shorter, so this can search by halves.
fn Binder.fullest_volume(self, start: Size, latest_end: Size, limit: Int) -> Volume {
  var fullest = @volume(start, start + 1), too_far = latest_end + 1
  while fullest.end + 1 < too_far {
    tried = @volume(start, (fullest.end + too_far) / 2)
    if tried.size() <= limit { fullest = tried } else { too_far = tried.end }
  }

  fullest
}

fn Binder.volume(self, start: Size, end: Size) -> Volume {
  if start == 0 { return Volume { start, end } }
  entries = @entries[start..end].flat_map(on_page => on_page)
  if @heading is some(heading) and not entries.is_empty() {
    listing = [heading] + entries
    contents = fill(set_lines(listing, @format.width, @rooms), @format.height)
    return Volume { start, end, listing, contents }
  }

  Volume { start, end }
}

// The symbol at this position in her text is on this page of this volume.
pub spec fn is_at(position: Int, place: Place, volumes: [Volume], pages: [Page]) -> Bool {
  volumes.get(place.volume) is some(volume)
    and volume.contents.size <= place.page < volume.contents.size + volume.end - volume.start
    and is_on_page(position, volume.start + place.page - volume.contents.size, pages)
}

// Where one of the book's pages is bound.
pub fn place_of(page: Size, volumes: [Volume]) -> Place {
  at = volumes.partition_point(volume => volume.end <= page)
  Place { volume: at, page: volumes[at].contents.size + page - volumes[at].start }
}

// The blocks that end one volume and carry on in the next.
pub fn cut_blocks(volumes: [Volume], pages: [Page]) -> Set<Size> {
  Set.of(volumes[1..].filter_map(volume => {
    first = pages[volume.start].lines[0].block
    if pages[volume.start - 1].lines.last()?.block == first { first } else { none }
  }))
}

// How many lines each entry takes in the volumes' own contents.
pub fn own_entry_lines(volumes: [Volume]) -> Map<Label, Int> {
  var counts = Map<Label, Int>()
  for volume in volumes {
    for page in volume.contents {
      for line in page.lines {
        if volume.listing[line.block].leads_to is some(entry) { counts.increment(entry.label) }
      }
    }
  }

  counts
}
