import ./helpers { flipping_book }
import ./markup
import ./settle

fn note_for(source: Str, format: Format) -> Text {
  book = markup.parse(source)
  settled(book, format, settle.settle(book, format))
}

test "each target that moved is listed with its pages" {
  source =
    "\{mark still}AAAAA \{ref b}\n\nAAAAA \{ref a}\n\n\{mark a}A\n\{chapter b} B\n\{section} C"
  expect note_for(source, Format { width: 10, height: 2, first_page: 7 }) == """
    7 pages, settled in 3 passes.
    Shifted between passes:
      a (line 5): page 9 -> 10 -> 11
      b (line 6): page 10 -> 11 -> 12
      the heading at line 7: page 11 -> 12 -> 13
    """
}

test "reserved room is reported" {
  format = Format { width: 11, height: 2, numbering: :roman, first_page: 7 }
  expect note_for(flipping_book, format) == """
    3 pages, settled in 4 passes.
    Shifted between passes:
      end (line 3): page 9 -> 8 -> 9
    The layout kept flipping, so room was reserved for:
      the reference to end (line 3) in the paragraph at line 1: page 8 or 9
    """
}

test "divided words and shortened running heads are reported" {
  source = "\{chapter} AAAA BBBB\nC\n\nDDDDDDDDDDDDDDDDDDDDDDDDD"
  expect note_for(source, Format { width: 10, height: 4 }) == """
    2 pages, settled in 1 pass. Nothing shifted.
    Divided, as longer than the line:
      a word in the paragraph at line 4: page 2
    Running heads cut short:
      the heading at line 1
    """
}
