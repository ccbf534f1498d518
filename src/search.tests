import ./format { Place }
import ./helpers { even_rooms }
import ./markup

const first_page = Place { volume: 0, page: 0 }
const one_reference = markup.parse(`{mark a}A {ref a}`)

// Feeds a search lengths that never repeat, and go up and down by turns. Returns how many passes
// it took to be stopped.
fn passes_until_stopped() -> Int {
  var state = Search(1, one_reference.slot_count, 100)
  for pass in 1..100 {
    length = u16(if pass % 2 == 0 { 100 + pass } else { 100 - pass })
    attempt = Attempt {
      rooms: state.rooms,
      target_places: [first_page],
      breaks: [List.filled(1 + pass % 2, Size(1))],
    }

    state.advance(attempt, even_rooms(one_reference, length), one_reference.blocks, :stop) catch e {
      expect e.culprits == [
        Culprit {
          reference: one_reference.blocks[0].references()[0],
          block: 0,
          pages: [first_page],
        },
      ]
      return pass
    }
  }

  panic("the search was never stopped")
}

test "a layout that wanders without repeating counts as flipping" {
  expect passes_until_stopped() == 2 * patience - 1
}

test "numbers that only get longer never count as flipping" {
  var state = Search(1, one_reference.slot_count, 1)
  for length in 2..100 {
    state.advance(
      Attempt { rooms: state.rooms, target_places: [first_page], breaks: [] },
      even_rooms(one_reference, u16(length)),
      [],
      :stop,
    )
  }

  expect state.is_settled(even_rooms(one_reference, 99))
}
