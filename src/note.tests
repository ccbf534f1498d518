import ./helpers { flipping_book }
import ./markup
import ./settle

fn note_for(source: Str, format: Format) -> Text {
  book = markup.parse(source)
  settled(book, format, settle.settle(book, format))
}

test "each target that moved is listed with its pages" {
  source =
    "\{mark still}AAAAA \{ref b}\n\nAAAAA \{ref a}\n\n\{mark a}A\n\{chapter b} B\n\{section} C"
  expect note_for(source, Format { width: 10, height: 2, first_page: 7 }) == """
    7 pages, settled in 3 passes.
    Shifted between passes:
      a (line 5): page 9 -> 10 -> 11
      b (line 6): page 10 -> 11 -> 12
      the heading at line 7: page 11 -> 12 -> 13
    """
}

test "reserved room is reported" {
  format = Format { width: 11, height: 2, numbering: :roman, first_page: 7 }
  expect note_for(flipping_book, format) == """
    3 pages, settled in 4 passes.
    Shifted between passes:
      end (line 3): page 9 -> 8 -> 9
    The layout kept flipping, so room was reserved for:
      the reference to end (line 3) in the paragraph at line 1: page 8 or 9
    """
}

test "divided words and shortened running heads are reported" {
  source = "\{chapter} AAAA BBBB\nC\n\nDDDDDDDDDDDDDDDDDDDDDDDDD"
  expect note_for(source, Format { width: 10, height: 4 }) == """
    2 pages, settled in 1 pass. Nothing shifted.
    Divided, as longer than the line:
      a word in the paragraph at line 4: page 2
    Running heads cut short:
      the heading at line 1
    """
}

test "the volumes are listed, with each chapter that was cut, and pages come with their volume" {
  source = "\{chapter one} A\nAAAAA \{ref two}\n\{chapter} B\nB\n\{chapter two} C\nCCCCCCCCCCC"
  expect note_for(source, Format { width: 12, height: 2, volume_pages: 2 }) == """
    8 pages, settled in 2 passes.
    Volume 1: 2 pages
    Volume 2: 1 page
    Volume 3: 2 pages
    Volume 4: 2 pages
    Volume 5: 1 page
    Cut between volumes:
      one (line 1)
      two (line 5)
    Shifted between passes:
      the heading at line 3: volume 2, page 1 -> volume 3, page 1
      two (line 5): volume 3, page 1 -> volume 4, page 1
    Divided, as longer than the line:
      a word in the paragraph at line 6: volume 5, page 1
    """
}

test "a single volume is listed, and its pages are mentioned without it" {
  expect note_for("AAAAAAAAA", Format { width: 10, volume_pages: 1 }) == """
    1 page, settled in 1 pass. Nothing shifted.
    Volume 1: 1 page
    Divided, as longer than the line:
      a word in the paragraph at line 1: page 1
    """
}

test "blank pages are counted for the whole book, and in each count of pages" {
  expect note_for("\{chapter} A\n".repeat(5), Format { volume_pages: 4, two_sided: true }) == """
    7 pages, settled in 1 pass. Nothing shifted.
    Blank pages added: 2
    Volume 1: 3 pages
    Volume 2: 3 pages
    Volume 3: 1 page
    Warning: emboss each volume by itself, or volume 2 will start on a back.
    """
}
