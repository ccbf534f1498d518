import ./helpers { even_rooms, shown }
import ./lines { set_lines }
import ./markup

fn pages_of(source: Str, height: Height) -> List<Page> {
  book = markup.parse(source)
  fill(set_lines(book.blocks, 10, even_rooms(book, 2)), height)
}

fn texts(source: Str, height: Height) -> List<Text> {
  pages_of(source, height).map(page => page.lines.map(line => shown(line.words)).join("/"))
}

test "a page is filled, apart from its top line" {
  expect texts("A\n\nB\n\nC\n\nD\n\nE", 3) == ["A/B", "C/D", "E"]
}

test "a chapter starts a new page" {
  expect texts("A\n\{chapter} B\n\{chapter} C\nD", 25) == ["A", "B", "C/D"]
}

test "a blank line takes a row, except at the top of a page" {
  expect texts("A\n\{section} B\nC\n\nD", 5) == ["A/B/C", "D"]
  expect texts("A\n\nB\n\{section} C\nD", 3) == ["A/B", "C/D"]
}

test "a heading isn't left at the foot of a page" {
  expect texts("A\n\{section} B\nC", 4) == ["A", "B/C"]
  expect texts("A\n\{section} B\n\{section} C\nD", 6) == ["A", "B/C/D"]
}

test "a heading that's longer than a page is spread over several" {
  expect texts("\{section} AAAA BBBB CCCC\nD", 3) == ["AAAA/BBBB", "CCCC/D"]
}

test "a target is on the page of its own cell, even in a divided word" {
  source = "\{mark a}ABCDEFG\{mark b}H\{mark c}IJ\n\{section d} K"
  expect locate(markup.parse(source).targets, pages_of(source, 2)) == [0, 0, 1, 2]
}

test "a page carries on from the one before only if they share a paragraph or a heading" {
  pages = pages_of("AAAAAAAA BBBB\n\nC\n\{section} DDDD EEEE", 2)
  expect List.filled_by(pages.size, at => carries_on(at, pages))
    == [false, true, false, false, true]
}
