// Notices that a layout keeps flipping, and works out which references are responsible.
import ./book { Block, Label, Reference, refers_to, symbols_of }
import ./format { Place }
import ./lines { Line, lines_from }
import ./rooms { Rooms, room_for }

// One pass that didn't settle the book.
pub data Attempt {
  rooms: Rooms,
  found: List<Place>,        // The page of each target.
  breaks: List<List<Size>>,  // For each block, how many symbols are on each of its lines.
}

// A reference whose changing length moves lines, and the pages that its target was seen on.
pub data Culprit { reference: Reference, block: Size, pages: List<Place> }

// Between some two passes the reference changes length, and between some two its block gains or
// loses a line, or has a mark and breaks at other places.
spec fn is_responsible(reference: Reference, at: Int, blocks: [Block], flip: [Attempt]) -> Bool {
  0 <= at < blocks.size
    and refers_to(blocks[at], reference)
    and (any one in flip {
      any other in flip {
        room_for(reference, one.rooms) != room_for(reference, other.rooms)
      }
    })
    and any one in flip {
      any other in flip {
        (before, after) = (one.breaks.get(at) else [], other.breaks.get(at) else [])
        before.size != after.size or (blocks[at].has_marks and before != after)
      }
    }
}

// Every reference that's responsible is named and no other, with just the pages that it led to.
pub spec fn are_culprits_of(culprits: [Culprit], blocks: [Block], flip: [Attempt]) -> Bool {
  are_responsible(culprits, blocks, flip) and leave_none_out(culprits, blocks.size, blocks, flip)
}

spec fn are_responsible(culprits: [Culprit], blocks: [Block], flip: [Attempt]) -> Bool {
  every culprit in culprits {
    is_responsible(culprit.reference, culprit.block, blocks, flip)
      and are_pages_of(culprit.pages, culprit.reference.label, flip)
  }
}

spec fn leave_none_out(culprits: [Culprit], end: Int, blocks: [Block], flip: [Attempt]) -> Bool {
  every at in 0..end {
    every reference: Reference {
      if is_responsible(reference, at, blocks, flip) { names(culprits, reference, at) }
    }
  }
}

spec fn are_pages_of(pages: [Place], label: Label, flip: [Attempt]) -> Bool {
  (every page in pages {
    any attempt in flip { attempt.found.get(label) == page }
  }) and every attempt in flip { attempt.found.get(label) is some(page) and pages.has(page) }
}

spec fn names(culprits: [Culprit], reference: Reference, at: Int) -> Bool {
  any culprit in culprits { culprit.reference == reference and culprit.block == at }
}

pub fn breaks_of(lines: [Line], block_count: Size) -> List<List<Size>> {
  claim result.size == block_count
  claim every at, counts in result {
    counts == lines_from(at, lines).map(line => symbols_of(line.words).size)
  }

  var breaks = List.filled(block_count, List<Size>())
  for done, line in lines {
    invariant breaks.size == block_count and every at, counts in breaks {
      counts == lines_from(at, lines[..done]).map(each => symbols_of(each.words).size)
    }

    breaks[line.block].push(count_symbols(line))
  }

  breaks
}

fn count_symbols(line: Line) -> Size {
  claim result == symbols_of(line.words).size

  line.words.sum(word => word.symbols.size)
}

// Returns the first attempt of the flip, if there is one. A layout depends only on its rooms, so
// rooms that were tried before will lead round the same circle. But a circle can be far too long to
// wait for, so once patience has run out, the later half of the attempts stands in for it.
pub fn find_flip(attempts: [Attempt], next_rooms: Rooms, is_out_of_patience: Bool) -> Size? {
  claim (result is not none)
    == (is_out_of_patience or attempts.any(attempt => attempt.rooms == next_rooms))
  claim if result is some(start) and not is_out_of_patience { attempts[start].rooms == next_rooms }

  if attempts.find_where(attempt => attempt.rooms == next_rooms) is some(at) { return at }
  if is_out_of_patience { attempts.size / 2 } else { none }
}

// Many references may change length in a flip. This leaves out those that only follow along,
// because their paragraphs take the same lines either way.
pub fn blame(blocks: [Block], flip: [Attempt]) -> List<Culprit> {
  claim are_culprits_of(result, blocks, flip)

  first = flip[0]
  var culprits = List<Culprit>()
  for at, block in blocks {
    invariant are_responsible(culprits, blocks, flip) and leave_none_out(culprits, at, blocks, flip)

    if not flip.any(attempt => moves_lines(block, first.breaks[at], attempt.breaks[at])) {
      continue
    }

    references = block.references()
    for done, reference in references {
      invariant are_responsible(culprits, blocks, flip)
        and leave_none_out(culprits, at, blocks, flip)
      invariant every earlier in references[..done] {
        if is_responsible(earlier, at, blocks, flip) { names(culprits, earlier, at) }
      }

      if flip.all(attempt => attempt.rooms.at(reference) == first.rooms.at(reference)) { continue }
      culprits.push(Culprit { reference, block: at, pages: pages_seen(reference.label, flip) })
    }
  }

  culprits
}

fn pages_seen(label: Label, flip: [Attempt]) -> List<Place> {
  claim are_pages_of(result, label, flip)

  var pages = flip.map(attempt => attempt.found[label]).sorted()
  pages.dedup()
  pages
}

// Breaking a block at other places can only change a page if it has a mark, or gains or loses a
// line.
fn moves_lines(block: Block, before: [Size], after: [Size]) -> Bool {
  if block.has_marks { before != after } else { before.size != after.size }
}
