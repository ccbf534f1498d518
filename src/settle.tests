import ./book { Reference }
import ./helpers { flipping_book }
import ./markup

const roman = Format { width: 11, height: 2, numbering: :roman, first_page: 7 }

fn settled(source: Str, format: Format, on_flip: OnFlip = :stop) -> Layout {
  settle(markup.parse(source), format, on_flip)
}

test "a book whose numbers are all short takes one pass" {
  expect settled("\{ref a}\n\n\{mark a}A", Format { height: 2 }).passes == [[1]]
}

test "a reference that grows moves another target, whose reference grows in turn" {
  source = "AAAAA \{ref b}\n\nAAAAA \{ref a}\n\n\{mark a}A\n\n\{mark b}B"
  layout = settled(source, Format { width: 10, height: 2, first_page: 7 })
  expect layout.passes == [[3, 2], [4, 3], [5, 4]] and layout.rooms.by_label == [3, 3]
}

test "a flip is noticed, and its reference is named" {
  expect settled(flipping_book, roman) fails KeepsFlipping {
    culprits: [Culprit { reference: Reference { label: 0, slot: 1 }, block: 0, pages: [1, 2] }],
  }
}

test "references that only follow a flip aren't named" {
  source = "AAAAA \{ref end}\n\n\{mark end}\{ref end}\n\n\{mark x}X \{ref x}"
  expect settled(source, roman) fails KeepsFlipping {
    culprits: [Culprit { reference: Reference { label: 0, slot: 1 }, block: 0, pages: [1, 2] }],
  }
}

test "reserving room settles a flip" {
  layout = settled(flipping_book, roman, :reserve)
  expect layout.passes == [[2], [1], [2], [2]] and layout.rooms.by_label == [5]
  expect layout.reserved_for
    == [Culprit { reference: Reference { label: 0, slot: 1 }, block: 0, pages: [1, 2] }]
}

test "two flips in one book are both settled" {
  source = "AAAAAA \{ref a}\n\n\{mark a}B\n\nAAAAA \{ref b}\n\n" + "C\n\n".repeat(7) + "\{mark b}D"
  layout = settled(source, Format { ..roman, width: 12 }, :reserve)
  expect layout.reserved_for.map(culprit => culprit.reference.label) == [0, 1]
}

test "a page number that's too long for the line is refused" {
  format = Format { width: 10, height: 2, first_page: 999 }
  expect settled("A", format).pages.size == 1
  expect settled("A\n\nB", format) fails NumberTooLong { page: 1 }
}
