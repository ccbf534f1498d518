// Chooses how much room the next pass leaves for each page number.
import ./book { Block }
import ./flips { Attempt, Culprit, are_culprits_of }
import ./rooms { Rooms, covers, room_for }

// How many passes may go by without the numbers getting longer overall, before that counts as a
// flip. The other passes need no limit, since numbers can't get longer forever.
const patience = 20

pub type OnFlip = reserve | stop

pub data KeepsFlipping { culprits: List<Culprit>, has_volumes: Bool }

pub type Search {
  pub readonly rooms: Rooms,
  pub readonly culprits: List<Culprit> = [],  // The references that room was reserved for.
  reserved: List<u16>,                        // The least room that each label gets.
  attempts: List<Attempt> = [],               // The passes since room was last reserved.
  patience_left: Size = patience,
}
  claim @patience_left > 0
  claim covers(@rooms.by_label, @reserved)
    and every attempt in @attempts { covers(attempt.rooms.by_label, @reserved) }

// The first pass guesses that every number has the same length.
pub fn Search.new(label_count: Size, slot_count: Size, guess: u16) -> Search {
  claim result.rooms.by_label.size == label_count

  rooms = Rooms {
    by_label: List.filled(label_count, guess),
    by_slot: List.filled(slot_count, u16(0)),
  }

  Search { rooms, reserved: List.filled(label_count, u16(0)) }
}

// `lengths` are those of the numbers that a pass with the current rooms came out with.
pub fn Search.is_settled(self, lengths: Rooms) -> Bool {
  require lengths.by_label.size == @rooms.by_label.size
  claim if result {
    covers(@rooms.by_label, lengths.by_label) and @rooms.by_slot == lengths.by_slot
  }

  // A book whose numbers all take just their room is never laid out again.
  claim if lengths == @rooms { result }

  @rooms == rooms_for(lengths, @reserved)
}

// Moves on from a pass that didn't settle the book.
pub fn Search.advance(
  edit self,
  take attempt: Attempt,
  lengths: Rooms,
  blocks: [Block],
  on_flip: OnFlip,
) {
  require lengths.by_label.size == @rooms.by_label.size
  proved require attempt.rooms == @rooms
  claim @rooms.by_label.size == old @rooms.by_label.size
  claim if succeeds { is_nearer_the_end(self, old self) }
  claim if on_flip == :reserve { succeeds }
  claim if on_flip == :stop { @reserved == old @reserved }

  // A stop names some references, and they're the ones responsible in the latest passes.
  claim if fails KeepsFlipping(flip) {
    passes = old @attempts + [old attempt]
    flip.culprits.size > 0
      and any start in 0..passes.size { are_culprits_of(flip.culprits, blocks, passes[start..]) }
  }

  // No room is reserved for a reference without its being named.
  claim every label, room in @reserved {
    room == old @reserved[label] or any culprit in @culprits { culprit.reference.label == label }
  }

  @attempts.push(attempt)
  next = rooms_for(lengths, @reserved)
  patience_left = if headroom(next) < headroom(@rooms) {
    @patience_left
  } else {
    @patience_left - 1
  }

  start = flips.find_flip(@attempts, next, patience_left == 0) else {
    (@rooms, @patience_left) = (next, patience_left)
    return
  }

  culprits = flips.blame(blocks, @attempts[start..])
  if culprits.is_empty() { panic("pages only move when some reference changes length") }
  if on_flip == :stop {
    fail KeepsFlipping { culprits, has_volumes: @attempts[start..].any(each => each.has_volumes) }
  }

  reserved = reserve(@reserved, culprits, @attempts[start..])

  // A culprit took two lengths in the flip, so the longer is more than was reserved for it.
  proof more_room_leaves_less(reserved, @reserved, culprits[0].reference.label)
  @culprits.append(culprits)
  @attempts.clear()
  (@rooms, @reserved, @patience_left) = (rooms_for(lengths, reserved), reserved, patience)
}

// None of these three counts can be negative, so a search can't get nearer the end forever.
pub spec fn is_nearer_the_end(after: Search, before: Search) -> Bool {
  if after.reserved != before.reserved { return unused(after.reserved) < unused(before.reserved) }
  if after.patience_left != before.patience_left {
    return after.patience_left < before.patience_left
  }

  all_unused(after.rooms) < all_unused(before.rooms)
}

// Gives each culprit's target the most room that the culprit took during the flip.
fn reserve(reserved: [u16], culprits: [Culprit], flip: [Attempt]) -> List<u16> {
  proved require every attempt in flip { covers(attempt.rooms.by_label, reserved) }
  proved require every culprit in culprits { culprit.reference.label < reserved.size }
  claim covers(result, reserved)
  claim every culprit in culprits {
    every attempt in flip {
      room_for(culprit.reference, attempt.rooms) <= result[culprit.reference.label]
    }
  }

  claim every label, room in result {
    room == reserved[label] or any culprit in culprits { culprit.reference.label == label }
  }

  var more = copy reserved
  for culprit in culprits {
    label = culprit.reference.label
    for attempt in flip {
      more[label] = max(more[label], attempt.rooms.at(culprit.reference))
    }
  }

  more
}

fn rooms_for(lengths: Rooms, reserved: [u16]) -> Rooms {
  claim result.by_label.size == lengths.by_label.size and result.by_slot == lengths.by_slot
  claim every label, length in lengths.by_label {
    result.by_label[label] == max(length, reserved[label])
  }

  plain = lengths.by_label
  Rooms {
    by_label: List.filled_by(plain.size, label => max(plain[label], reserved[label])),
    by_slot: lengths.by_slot,
  }
}

spec fn unused(rooms: [u16]) -> Int {
  claim result >= 0

  rooms.sum(room => 65_535 - room)
}

spec fn all_unused(rooms: Rooms) -> Int { unused(rooms.by_label) + unused(rooms.by_slot) }

proof fn more_room_leaves_less(more: [u16], less: [u16], label: Int) {
  require covers(more, less), 0 <= label < more.size, less[label] < more[label]
  claim unused(more) < unused(less)
}

// How much these rooms could still grow.
fn headroom(rooms: Rooms) -> Int {
  claim result == all_unused(rooms)

  rooms.by_label.sum(room => Int(u16.max_value() - room))
    + rooms.by_slot.sum(room => Int(u16.max_value() - room))
}
