import ./book { Reference, own_slot }
import ./helpers { flipping_book }
import ./markup

const roman = Format { width: 11, height: 2, numbering: :roman, first_page: 7 }

fn settled(source: Str, format: Format, on_flip: OnFlip = :stop) -> Layout {
  settle(markup.parse(source), format, on_flip)
}

// Pages of the first volume.
fn at(numbers: [Size]) -> List<Place> { numbers.map(page => Place { volume: 0, page }) }

test "a book whose numbers are all short takes one pass" {
  expect settled("\{ref a}\n\n\{mark a}A", Format { height: 2 }).passes == [at([1])]
}

test "a reference that grows moves another target, whose reference grows in turn" {
  source = "AAAAA \{ref b}\n\nAAAAA \{ref a}\n\n\{mark a}A\n\n\{mark b}B"
  layout = settled(source, Format { width: 10, height: 2, first_page: 7 })
  expect layout.passes == [at([3, 2]), at([4, 3]), at([5, 4])] and layout.rooms.by_label == [3, 3]
}

const first_reference = Culprit {
  reference: Reference { label: 0, slot: 1 },
  block: 0,
  pages: at([1, 2]),
}

test "a flip is noticed, and its reference is named" {
  expect settled(flipping_book, roman) fails KeepsFlipping(flip)
    and flip.culprits == [first_reference]
}

test "references that only follow a flip aren't named" {
  source = "AAAAA \{ref end}\n\n\{mark end}\{ref end}\n\n\{mark x}X \{ref x}"
  expect settled(source, roman) fails KeepsFlipping(flip) and flip.culprits == [first_reference]
}

test "reserving room settles a flip" {
  layout = settled(flipping_book, roman, :reserve)
  expect layout.passes == [at([2]), at([1]), at([2]), at([2])] and layout.rooms.by_label == [5]
  expect layout.reserved_for == [first_reference]
}

test "two flips in one book are both settled" {
  source = "AAAAAA \{ref a}\n\n\{mark a}B\n\nAAAAA \{ref b}\n\n" + "C\n\n".repeat(7) + "\{mark b}D"
  layout = settled(source, Format { ..roman, width: 12 }, :reserve)
  expect layout.reserved_for.map(culprit => culprit.reference.label) == [0, 1]
}

test "a page number that's too long for the line is refused" {
  format = Format { width: 10, height: 2, first_page: 999 }
  expect settled("A", format).pages.size == 1
  expect settled("A\n\nB", format) fails NumberTooLong {
    place: Place { volume: 0, page: 1 },
    has_volumes: false,
  }
}

test "a book that fits in one volume keeps its pages, though its first pass overflows" {
  source = "AAAAAAA \{ref a}\n\n\{mark a}B"
  format = Format { width: 14, height: 2, numbering: :roman, first_page: 8 }
  whole = settled(source, format, :reserve)
  expect whole.passes[0] == at([2]) and whole.pages.size == 2
  expect settled(source, Format { ..format, volume_pages: 2 }) == whole
}

test "a book whose numbers are too long for it whole can still be bound" {
  format = Format { width: 13, height: 2, numbering: :roman }
  source = "A\n\n".repeat(40)
  expect settled(source, format) fails NumberTooLong(_)
  expect settled(source, Format { ..format, volume_pages: 20 }).volumes.size == 2
}

test "a full number has the same limit as a plain one, but only where it's printed" {
  format = Format { width: 12, height: 2, volume_pages: 10 }
  source = "A\n\n".repeat(9) + "\{mark ten}A\n\nA "
  expect settled(source, format).volumes.size == 2
  expect settled(source + "\{ref ten}", format) fails NumberTooLong {
    place: Place { volume: 0, page: 9 },
    has_volumes: true,
  }

  expect settled(source, Format { ..format, width: 11 }) fails NumberTooLong {
    place: Place { volume: 0, page: 0 },
    has_volumes: true,
  }
}

test "a volume whose own contents leaves no room for a page is refused" {
  source = "\{contents} T\n\{chapter} A"
  expect settled(source, Format { volume_pages: 1 }) fails NoRoom { volume: 1 }
}

// In full, the reference goes over to the next volume, where it's plain and so comes back.
test "a reference that crosses between volumes is responsible, though it adds no line" {
  source = "X\n\nAAAAA \{ref z} BBBB\n\n\{mark z}Z"
  format = Format { width: 12, height: 2, volume_pages: 2 }
  expect settled(source, format) fails KeepsFlipping(flip)
    and flip.culprits.map(culprit => culprit.block) == [1]
  expect settled(source, format, :reserve).rooms.by_label == [6]
}

// With room for viii, the entry takes a second line, which pushes its chapter to ix.
test "an entry in a volume's own contents can be responsible" {
  source = "\{contents} T\n" + "A\n\n".repeat(4) + "\{chapter} AAAAAAAAAAAA BBBBBBBBBBBB\nX"
  format = Format { width: 30, height: 2, numbering: :roman, first_page: 6, volume_pages: 7 }
  expect settled(source, format) fails KeepsFlipping(flip)
    and flip.culprits.map(culprit => culprit.reference.slot) == [own_slot]
  expect settled(source, format, :reserve).volumes.map(volume => volume.contents.size) == [0, 3]
}

test "a full number's V can't run into a roman numeral" {
  format = Format { width: 20, height: 2, numbering: :roman, volume_pages: 1 }
  source = "\{mark a}A\n\n\{mark b}B "
  expect settled(source + `{ref b}{ref a}`, format) fails RunsOn { line: 3 }
  expect settled(source + `{ref a}{ref b}`, format).volumes.size == 2
  expect settled(source + `{ref b}-{ref a}`, format).volumes.size == 2
  expect settled(source + `{ref b}{ref a}`, Format { ..format, numbering: :upper }).volumes.size
    == 2
}

test "a book only fits in one volume if its blank pages do" {
  (source, format) = ("\{chapter} A\n\{chapter} B", Format { two_sided: true })
  expect settled(source, Format { ..format, volume_pages: 3 }) == settled(source, format)
  expect settled(source, Format { ..format, volume_pages: 2 }).volumes.map(each => each.size())
    == [1, 1]
}

test "a volume is refused if the blank page after its own contents leaves no room" {
  (source, format) = ("\{contents} T\n\{chapter} A\n\{chapter} B", Format { volume_pages: 2 })
  expect settled(source, format).volumes.size == 2
  expect settled(source, Format { ..format, two_sided: true }) fails NoRoom { volume: 1 }
}

test "a blank page's number has to fit too" {
  format = Format { ..roman, width: 10, two_sided: true }
  expect settled("\{chapter} A\n\{chapter} B", format) fails NumberTooLong(long)
    and long.place.page == 1
}

// With room for viii, the reference takes another page, and a blank one moves the chapter to x.
test "a blank page can come and go in a flip" {
  source = "X\n\nAAAAA \{ref end}\n\{chapter end} B"
  format = Format { ..roman, first_page: 6, two_sided: true }
  expect settled(source, format) fails KeepsFlipping(flip)
    and flip.culprits.map(culprit => culprit.pages) == [at([2, 4])]
  expect settled(source, format, :reserve).target_places == at([4])
}
