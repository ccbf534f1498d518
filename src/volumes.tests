import ./helpers { even_rooms, shown }
import ./markup
import ./pages { locate }

// At this height a chapter's heading, the contents' heading, an entry and a paragraph each take a
// page.
fn bound(source: Str, limit: Int, height: Int = 2, two_sided: Bool = false) -> List<Volume> {
  (book, format) = (markup.parse(source), Format { height, volume_pages: limit, two_sided })
  rooms = even_rooms(book, 2)
  filled = fill(set_lines(book.blocks, format.width, rooms), format.height)
  bind(book.blocks, filled, locate(book.targets, filled), format, rooms)
}

// The sizes of the volumes, for chapters with these numbers of pages.
fn sizes(chapters: [Int], limit: Int, two_sided: Bool = false) -> List<Int> {
  source = chapters.map(count => "\{chapter} C\n" + "A\n\n".repeat(count - 1)).join("")
  bound(source, limit, two_sided: two_sided).map(volume => volume.size())
}

test "a volume is full if the book ends there, or a chapter starts next" {
  expect sizes([3, 1], 4) == [4]
  expect sizes([3, 1, 2], 4) == [4, 2]
  expect sizes([1, 2], Int.max_value()) == [3]
}

test "a volume gives back the last chapter that starts in it, if it keeps half" {
  expect sizes([2, 3], 4) == [2, 3]
  expect sizes([3, 1, 4], 6) == [4, 4]
  expect sizes([3, 3], 5) == [3, 3]
}

test "otherwise the chapter is cut" {
  expect sizes([1, 4], 4) == [4, 1]
  expect sizes([2, 4], 5) == [5, 1]
  expect sizes([7], 3) == [3, 3, 1]
  expect sizes([2], 1) == [1, 1]
}

test "a volume can end before the contents, but not before a section" {
  expect bound("A\n\nA\n\{contents} T\nA\n\nA", 4).map(volume => volume.end) == [2, 5]
  expect bound("A\n\nA\n\{section} S\nA\n\nA", 4).map(volume => volume.end) == [4, 5]
}

fn titles(volume: Volume) -> List<Text> { volume.listing.map(block => shown(block.words)) }

test "each later volume lists what starts in it, and counts those pages" {
  source = "\{contents} T\n\{chapter} A\n\{chapter} B\n\{section} S\n\{chapter} C\n\{chapter} D"
  volumes = bound(source, 3, height: 25)
  expect volumes.map(volume => titles(volume)) == [[], ["T", "C", "D"]]
  expect bound(source, 2, height: 25).map(volume => titles(volume))
    == [[], ["T", "B", "S"], ["T", "C"], ["T", "D"]]
  expect place_of(4, volumes) == Place { volume: 1, page: 2 }
}

test "a volume stops short of a heading that it has no room to list" {
  source = "\{contents} T\n" + "A\n\n".repeat(4) + "\{section} S\nA"
  expect bound(source, 4).map(volume => (volume.contents.size, volume.size()))
    == [(0, 4), (0, 2), (2, 4)]
}

test "its own contents counts toward the half that a volume keeps" {
  source = "\{contents} T\n" + "A\n\n".repeat(3) + "\{chapter} B\n\{chapter} C\nA\n\nA"
  expect bound(source, 6).map(volume => volume.size()) == [6, 3, 5]
}

test "a volume takes one page, even if its contents leaves no room" {
  expect bound("\{contents} T\n\{chapter} A", 2).map(volume => volume.size()) == [2, 3]
}

test "a blank page takes room in a volume, and never ends or opens one" {
  expect sizes([1, 1, 1], 5, two_sided: true) == [5]
  expect sizes([1, 1, 1], 4, two_sided: true) == [3, 1]
  expect sizes([1, 1, 1], 3, two_sided: true) == [3, 1]
  expect sizes([1, 1, 1], each(1, 2), two_sided: true) == [1, 1, 1]
}

test "each volume counts its fronts from its own first page" {
  expect sizes([4, 1], 3, two_sided: true) == [3, 3]
  expect sizes([5, 1], 3, two_sided: true) == [3, 3]
}

test "only the blank pages that stay in a volume count toward its half" {
  expect sizes([1, 2, 6], 8, two_sided: true) == [4, 6]
  expect sizes([3, 6], 8, two_sided: true) == [8, 2]
}

test "the book's contents starts on a front after a volume's own" {
  source = "A\n\n".repeat(12) + "\{contents} T\n\{section} S"
  second = bound(source, 4, height: 4, two_sided: true)[1]
  expect second.contents.size == 1 and second.offsets == [2, 3] and second.blank_count() == 1
  expect List.filled_by(3, at => second.origin(at))
    == [:own_contents(0), :blank, :book(second.start)]
}
