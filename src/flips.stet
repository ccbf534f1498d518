// Notices that a layout keeps flipping, and works out which references are responsible.
import ./book { Block, Label }
import ./lines { Line }

// One pass that didn't settle the book.
pub data Attempt {
  rooms: List<u16>,
  found: List<Size>,         // The page of each target.
  breaks: List<List<Size>>,  // For each block, how many symbols are on each of its lines.
}

// A reference whose changing length moves lines, and the pages that its target was seen on.
pub data Culprit { label: Label, block: Size, pages: List<Size> }

pub fn breaks_of(lines: [Line], block_count: Size) -> List<List<Size>> {
  var breaks = List.filled(block_count, List<Size>())
  for line in lines {
    breaks[line.block].push(line.words.sum(word => word.symbols.size))
  }

  breaks
}

// Returns the first attempt of the flip, if there is one. A layout depends only on its rooms, so
// rooms that were tried before will lead round the same circle. But a circle can be far too long to
// wait for, so once patience has run out, the later half of the attempts stands in for it.
pub fn find_flip(attempts: [Attempt], next_rooms: [u16], is_out_of_patience: Bool) -> Size? {
  claim if is_out_of_patience { result is not none }

  if attempts.find_where(attempt => attempt.rooms == next_rooms) is some(at) { return at }
  if is_out_of_patience { attempts.size / 2 } else { none }
}

// Many references may change length in a flip. This leaves out those that only follow along,
// because their paragraphs take the same lines either way.
pub fn blame(blocks: [Block], flip: [Attempt]) -> List<Culprit> {
  first = flip[0]
  var culprits = List<Culprit>()
  for at, block in blocks {
    if not flip.any(attempt => moves_lines(block, first.breaks[at], attempt.breaks[at])) {
      continue
    }

    for label in block.references() {
      if flip.all(attempt => attempt.rooms[label] == first.rooms[label]) { continue }
      var pages = flip.map(attempt => attempt.found[label]).sorted()
      pages.dedup()
      culprits.push(Culprit { label, block: at, pages })
    }
  }

  culprits
}

// Breaking a block at other places can only change a page if it has a mark, or gains or loses a
// line.
fn moves_lines(block: Block, before: [Size], after: [Size]) -> Bool {
  if block.has_marks { before != after } else { before.size != after.size }
}
