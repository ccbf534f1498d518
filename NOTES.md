# Notes

## Open questions
- **Should a book that's only slow to settle count as flipping?** Here it does, after 20 passes that
  leave the numbers no longer. That stops, or reserves room in, some books that would have settled
  exactly, such as one of 2,400 pages in roman numerals whose 36,000 references all point back. The
  alternative is to wait while the first page that changes keeps moving later. With no limit, that
  book settles in 49 passes, against 58 with room reserved.
- **Should a stop name a reference that only follows the flip?** Here it does, if its paragraph gains
  or loses a line, even when that comes after every mark and heading and so can't move one. The
  alternative is to name only those that come before some target that moves, for a shorter list.
- **Should an entry's word be divided when it would fit beside the word before it?** Here it can be, if
  it's too long for a runover line. At 16 cells, the entry for `A BBBBBBBBBBB` carries two cells
  over, though all of it would fit on one line. The alternative is to try the line that's begun first.

## Rules that must always hold
1. No cell of my text is lost, doubled or reordered, even in a word longer than the line.
2. Every reference and every entry in the contents gives the number of the page that it points to.
3. No line is wider than my page, and no page has more lines than I said.
4. A running head names the chapter that its page belongs to, and the contents' title heads only a
   page that carries on the contents.
5. No page that belongs to a chapter, other than its first, goes without a head when the title's
   first word fits.
6. The program never goes round forever. It settles the book, or stops and names the references.
7. If anything is wrong, even in what Python proposes, I get no pages instead of wrong ones.

## Other rules
- A paragraph starts in cell 3 and runs over in cell 1. A section's heading is in cell 5, after a
  blank line. The heading of a chapter or the contents is centered, with a blank line after it.
- A heading is one line of the source, and can't hold a mark or a reference.
- A heading stays on a page with the line after it, and an entry's lines stay together, unless
  they're longer than a page.
- The first line under a page's top line decides its running head. If that line is the contents'
  heading or an entry, the head is the contents' title, even where other text follows on the page.
  Otherwise it's the title of the latest chapter before that line, and with no chapter there's no head.
- The page on which a chapter or the contents starts has no running head.
- A running head is centered, or moved left to keep three blanks before the page number.
- A running head that doesn't fit loses whole words from its end. The note names each heading whose
  title was cut short on some page, and no other.
- Text after the contents follows on the same page, and carries on any chapter that the contents is in.
- A book has contents only if it asks for them, and at most once. An entry's title keeps clear of its
  page number, and guide dots are left out where fewer than two would fit.
- Blanks inside a line of the source are kept, so two between words stay two. The end of a line stands
  in for the blanks at which it breaks, and blanks at either end of a source line are left out.
- A word is divided only if it's longer than the line that it would start, after the indent. A page
  number is never divided.
- A divided word gets no hyphen. The note names its paragraph, heading or entry, once for each page
  on which the word carries on, so that she can divide it herself.
- The pieces of a divided word are wrapped as if they were words, so the first can end a line that
  has already begun.
- A mark needs some text after it in its paragraph. Where it stands between blanks, only those after
  it count.
- A reference can't be followed directly by a cell that's a digit in the chosen style, since it would
  read as another page. In `lower` that includes most punctuation, so put an indicator between them.
- The lower-case forms `` ` ``, `{`, `|`, `}` and `~` aren't read as cells, since braces are markup.
  They're refused, as are tabs, form feeds, eight-dot cells and a book with no text.
- A line of the source ends with LF or CR LF. Any other line break, such as CR alone, a form feed or
  U+2028, is refused even in a comment, where it could hide her text.
- A page number may take all but six cells of a line. A longer one, in any pass, stops the program.
- The first pass guesses that every number is as long as the first page's. The note's shifts are
  measured from that pass, and its page numbers are in print digits whatever the style.
- The layout counts as flipping when a pass would repeat an earlier one, or when 20 passes since room
  was last reserved have left the numbers no longer overall. The flip is then the passes of the
  circle, or else the later half of those since room was last reserved.
- A reference is responsible for a flip if its length changes, and its paragraph or entry gains or
  loses a line, or has a mark and breaks at other places.
- Room is reserved in every reference and entry that leads to the same mark or heading as one that's
  responsible. It leaves no hole in a paragraph, and the line just ends a little earlier. It counts
  toward a word's length, so a word that would have fitted without it can be divided.
- `--out` is replaced whole or not at all, and can't be the book itself.
