// Notices that a layout keeps flipping, and works out which references are responsible.
import ./book { Block, Label, Reference, own_slot, refers_to, symbols_of }
import ./format { Place }
import ./lines { Line, lines_from }
import ./rooms { Rooms, room_for }

// One pass that didn't settle the book.
pub data Attempt {
  rooms: Rooms,
  target_places: List<Place>,  // Where each target is.
  breaks: List<List<Size>>,    // For each block, how many symbols are on each of its lines.
  has_volumes: Bool = false,
  cut_blocks: Set<Size> = Set(),         // Those that lie in two volumes.
  own_entries: Map<Label, Int> = Map(),  // How many lines each takes in its volume's own contents.
}

// A reference whose changing length moves lines, and the pages that its target was seen on.
pub data Culprit { reference: Reference, block: Size, pages: List<Place> }

// Between some two passes the reference changes length, and it's somewhere that lines move.
spec fn is_responsible(reference: Reference, at: Int, blocks: [Block], flip: [Attempt]) -> Bool {
  0 <= at < blocks.size and is_suspect(reference, at, blocks[at], flip) and any one in flip {
    any other in flip {
      room_for(reference, one.rooms) != room_for(reference, other.rooms)
    }
  }
}

spec fn is_suspect(reference: Reference, at: Size, block: Block, flip: [Attempt]) -> Bool {
  (refers_to(block, reference) and has_moving_lines(block, at, flip))
    or (block.leads_to?.label == reference.label
      and reference.slot == own_slot
      and has_moving_entry(reference.label, flip))
}

// Between some two passes the block gains or loses a line, or it breaks at other places and has a
// mark or is ever cut between volumes.
spec fn has_moving_lines(block: Block, at: Size, flip: [Attempt]) -> Bool {
  is_delicate = block.has_marks or any attempt in flip { attempt.cut_blocks.has(at) }
  any one in flip {
    any other in flip {
      (before, after) = (one.breaks.get(at) else [], other.breaks.get(at) else [])
      before.size != after.size or (is_delicate and before != after)
    }
  }
}

// Between some two passes that list it in a volume's own contents, its entry gains or loses a line.
spec fn has_moving_entry(label: Label, flip: [Attempt]) -> Bool {
  any one in flip {
    any other in flip {
      one.own_entries.get(label) is some(before)
        and other.own_entries.get(label) is some(after)
        and before != after
    }
  }
}

// Every reference that's responsible is named and no other, with just the pages that it led to.
pub spec fn are_culprits_of(culprits: [Culprit], blocks: [Block], flip: [Attempt]) -> Bool {
  are_responsible(culprits, blocks, flip) and leave_none_out(culprits, blocks.size, blocks, flip)
}

spec fn are_responsible(culprits: [Culprit], blocks: [Block], flip: [Attempt]) -> Bool {
  every culprit in culprits {
    is_responsible(culprit.reference, culprit.block, blocks, flip)
      and are_pages_of(culprit.pages, culprit.reference.label, flip)
  }
}

spec fn leave_none_out(culprits: [Culprit], end: Int, blocks: [Block], flip: [Attempt]) -> Bool {
  every at in 0..end {
    every reference: Reference {
      if is_responsible(reference, at, blocks, flip) { names(culprits, reference, at) }
    }
  }
}

spec fn are_pages_of(pages: [Place], label: Label, flip: [Attempt]) -> Bool {
  (every page in pages {
    any attempt in flip { attempt.target_places.get(label) == page }
  })
    and every attempt in flip {
      attempt.target_places.get(label) is some(page) and pages.has(page)
    }
}

spec fn names(culprits: [Culprit], reference: Reference, at: Int) -> Bool {
  any culprit in culprits { culprit.reference == reference and culprit.block == at }
}

pub fn breaks_of(lines: [Line], block_count: Size) -> List<List<Size>> {
  claim result.size == block_count
  claim every at, counts in result {
    counts == lines_from(at, lines).map(line => symbols_of(line.words).size)
  }

  var breaks = List.filled(block_count, List<Size>())
  for done, line in lines {
    invariant breaks.size == block_count and every at, counts in breaks {
      counts == lines_from(at, lines[..done]).map(each => symbols_of(each.words).size)
    }

    breaks[line.block].push(count_symbols(line))
  }

  breaks
}

fn count_symbols(line: Line) -> Size {
  claim result == symbols_of(line.words).size

  line.words.sum(word => word.symbols.size)
}

// Returns the first attempt of the flip, if there is one. A layout depends only on its rooms, so
// rooms that were tried before will lead round the same circle. But a circle can be far too long to
// wait for, so once patience has run out, the later half of the attempts stands in for it.
pub fn find_flip(attempts: [Attempt], next_rooms: Rooms, is_out_of_patience: Bool) -> Size? {
  claim (result is not none)
    == (is_out_of_patience or attempts.any(attempt => attempt.rooms == next_rooms))
  claim if result is some(start) and not is_out_of_patience { attempts[start].rooms == next_rooms }

  if attempts.find_where(attempt => attempt.rooms == next_rooms) is some(at) { return at }
  if is_out_of_patience { attempts.size / 2 } else { none }
}

// Many references may change length in a flip. This leaves out those that only follow along,
// because their paragraphs take the same lines either way.
pub fn blame(blocks: [Block], flip: [Attempt]) -> List<Culprit> {
  claim are_culprits_of(result, blocks, flip)
  claim every culprit in result { culprit.reference.label < flip[0].rooms.by_label.size }

  first = flip[0]
  var culprits = List<Culprit>()
  for at, block in blocks {
    references = suspects(block, at, flip)
    for done, reference in references {
      invariant every earlier in references[..done] {
        if is_responsible(earlier, at, blocks, flip) { names(culprits, earlier, at) }
      }

      if flip.all(attempt => attempt.rooms.at(reference) == first.rooms.at(reference)) { continue }
      culprits.push(Culprit { reference, block: at, pages: pages_seen(reference.label, flip) })
    }
  }

  culprits
}

fn pages_seen(label: Label, flip: [Attempt]) -> List<Place> {
  claim are_pages_of(result, label, flip)

  var pages = flip.map(attempt => attempt.target_places[label]).sorted()
  pages.dedup()
  pages
}

fn suspects(block: Block, at: Size, flip: [Attempt]) -> List<Reference> {
  claim every each: Reference { result.has(each) == is_suspect(each, at, block, flip) }

  var references = if moves_lines(block, at, flip) { block.references() } else { List<Reference>() }
  if block.leads_to is some(entry) and moves_entry(entry.label, flip) {
    references.push(Reference { label: entry.label, slot: own_slot })
  }

  references
}

// Breaking a block at other places can only change a number if it gains or loses a line, or if a
// mark can cross to another page, or a reference to another volume.
fn moves_lines(block: Block, at: Size, flip: [Attempt]) -> Bool {
  claim result == has_moving_lines(block, at, flip)

  first = flip[0].breaks[at]
  if block.has_marks or flip.any(attempt => attempt.cut_blocks.has(at)) {
    flip.any(attempt => attempt.breaks[at] != first)
  } else {
    flip.any(attempt => attempt.breaks[at].size != first.size)
  }
}

fn moves_entry(label: Label, flip: [Attempt]) -> Bool {
  claim result == has_moving_entry(label, flip)

  listing = flip.first_where(attempt => attempt.own_entries.has(label)) else return false
  first = listing.own_entries[label]
  flip.any(attempt => attempt.own_entries.get(label) is some(count) and count != first)
}
