// Why each volume's own contents lists just the headings that start in it, and why its blank
// pages are where they belong.
part of volumes

spec fn are_by_page(entries: [List<Block>], blocks: [Block], target_pages: [Size]) -> Bool {
  every page, copies in entries {
    are_copies(copies, blocks.filter(block => leads_between(block, target_pages, page, page + 1)))
  }
}

spec fn are_offsets_for(offsets: [Size], used: Int, starts: [Bool], format: Format) -> Bool {
  offsets.size == starts.size and are_in_order(offsets, used) and every at, offset in offsets {
    offset == offset_for(
      if at == 0 { used } else { offsets[at - 1] + 1 },
      format.two_sided and starts[at],
    )
  }
}

// The volume is made from the binder's heading, entries and starts.
spec fn Binder.made(self, volume: Volume) -> Bool {
  is_set(volume, @format, @rooms)
    and volume.start < volume.end <= @entries.size
    and volume.listing == @listing(volume.start, volume.end)
    and volume.end <= @starts.size
    and are_offsets_for(
      volume.offsets,
      volume.contents.size,
      @starts[volume.start..volume.end],
      @format,
    )
}

spec fn Binder.listing(self, start: Int, end: Int) -> [Block] {
  entries = @entries[start..end].flat_map(on_page => on_page)
  if start > 0 and @heading is some(heading) and not entries.is_empty() {
    [heading] + entries
  } else {
    []
  }
}

proof fn lists_what_starts_there(
  binder: Binder,
  volume: Volume,
  blocks: [Block],
  target_pages: [Size],
) {
  require binder.made(volume), are_by_page(binder.entries, blocks, target_pages)
  require binder.heading == blocks.first_where(block => block.kind == :contents)
  claim lists_its_pages(volume, blocks, target_pages)

  copies_add_up(binder.entries, blocks, target_pages, volume.start, volume.end)
}

proof fn copies_add_up(
  entries: [List<Block>],
  blocks: [Block],
  target_pages: [Size],
  start: Int,
  end: Int,
) {
  require are_by_page(entries, blocks, target_pages), 0 <= start <= end <= entries.size
  decreases end
  claim are_copies(
    entries[start..end].flat_map(on_page => on_page),
    blocks.filter(block => leads_between(block, target_pages, start, end)),
  )

  if start < end {
    copies_add_up(entries, blocks, target_pages, start, end - 1)
    copies_join(
      entries[start..end - 1].flat_map(on_page => on_page),
      entries[end - 1],
      blocks.filter(block => leads_between(block, target_pages, start, end - 1)),
      blocks.filter(block => leads_between(block, target_pages, end - 1, end)),
      blocks.filter(block => leads_between(block, target_pages, start, end)),
    )
  }
}

proof fn copies_join(
  copies: [Block],
  more_copies: [Block],
  entries: [Block],
  more: [Block],
  all: [Block],
) {
  require are_copies(copies, entries), are_copies(more_copies, more)
  require every entry in all { entries.has(entry) or more.has(entry) }
  require every entry in entries { all.has(entry) }
  require every entry in more { all.has(entry) }
  claim are_copies(copies + more_copies, all)
}

pub proof fn lists_by_place(
  volumes: [Volume],
  blocks: [Block],
  target_pages: [Size],
  target_places: [Place],
  page_count: Int,
) {
  require share_out(volumes, page_count), target_places.size == target_pages.size
  require every label, page in target_pages { is_place_of(target_places[label], page, volumes) }
  require every volume in volumes { lists_its_pages(volume, blocks, target_pages) }
  claim every at, volume in volumes { lists_just(volume, blocks, target_places, at) } by {
    prove every block in blocks {
      leads_into(block, target_places, at)
        == leads_between(block, target_pages, volume.start, volume.end)
    }
  }
}
