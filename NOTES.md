# Notes

## Rules that must always hold
1. No cell of my text is lost, doubled or reordered, even in a word longer than the line. Read in
   order, the volumes hold every cell once. No cell is left out, unless its line begins with exactly
   `{comment}`.
2. Every reference and every entry in a contents leads to the right page of the right volume.
3. No line is wider than my page, and no page has more lines than I said.
4. A running head names the chapter that its page belongs to, and the contents' title heads only a
   page that carries on the contents. No page of a chapter, other than its first, goes without a head
   when the title's first word fits. A blank page belongs to no chapter.
5. The program never goes round forever. It settles the book, or stops and names the references.
6. If anything is wrong, even in what Python proposes, I get no pages instead of wrong ones.
7. No volume is empty, or has more pages than I said, counting the blank ones.
8. With `--two-sided`, every chapter and every contents starts on the front of a sheet. A blank page
   only ever stands on a back, directly before a chapter or my contents.
9. Neither a second run nor one Ctrl-C leaves my volumes part old and part new.

## Other rules
These are the ones that neither SPEC.md nor README.md gives.

### The book's file
- A line ends with LF or CR LF. Any other line break, such as CR alone, a form feed or U+2028, is
  refused even in a comment, where it could hide her text.
- Blanks at either end of a line count for nothing, so `{comment}` after leading blanks is a comment.
  Blanks inside a line are kept, so two between words stay two, unless the printed line breaks there.
- The lower-case forms `` ` ``, `{`, `|`, `}` and `~` aren't read as cells, since braces are markup.
  They're refused, as are tabs, eight-dot cells and a book with no text.
- A heading is one line of the file, and can't hold a mark or a reference.
- A book has a contents only if it asks for one, and at most once.
- A mark needs some text after it in its paragraph. Where it stands between blanks, only those after
  it count.
- A reference can't be followed directly by a cell that's a digit in the chosen style, since it would
  read as another page. In `lower` that includes most punctuation, so put an indicator between them.
  In `roman` it includes the `V` of a reference that's printed in full.

### Lines and pages
- A paragraph starts in cell 3 and runs over in cell 1. A section's heading is in cell 5, after a
  blank line. The heading of a chapter or the contents is centered, with a blank line after it.
- A heading stays on a page with the line after it, and an entry's lines stay together, unless
  they're longer than a page.
- An entry's title keeps clear of its page number, and guide dots are left out where fewer than two
  would fit.
- Text after the contents follows on the same page, and carries on any chapter that the contents is in.
- A running head is centered, or moved left to keep three blanks before the page's number, whether
  that's plain or full. If it still doesn't fit, it loses whole words from its end. The note names
  each heading whose title was cut short on some page, and no other.
- A word is divided only if it's longer than the line that it would start, after the indent. In an
  entry that's so even if it would fit on the line already begun. Its pieces get no hyphen, and are
  wrapped as if they were words, so the first can end a line that has already begun. The note names
  its paragraph, heading or entry, once for each page on which it carries on, so that she can divide
  it herself.
- A page number is never divided, and may take all but six cells of a line. A longer one, in any pass,
  stops the program. A full number only counts where it's printed.

### Passes and flips
- The first pass guesses that every number is as long as the first page's plain one, and the note's
  shifts are measured from it. Every pass has its blank pages, so a heading isn't listed as shifted
  just because one stands before it.
- The layout counts as flipping when a pass would repeat an earlier one, or when 20 passes since room
  was last reserved have left the numbers no longer overall. The flip is then the passes of the
  circle, or else the later half of those since room was last reserved. So a book that's only slow to
  settle counts as flipping.
- A reference is responsible for a flip if its length changes, and its paragraph or entry gains or
  loses a line, or breaks at other places and either has a mark or, in some pass, lies in two volumes.
  That can include one that only follows the flip. An entry in a volume's own contents counts too.
- Room is reserved in every reference and entry that leads to the same mark or heading as one that's
  responsible. It leaves no hole in a paragraph, and the line just ends a little earlier. It counts
  toward a word's length, so a word that would have fitted without it can be divided.

### Volumes
- The book is first laid out without `--volume-pages`. If that fails, or gives more than N pages with
  its blank ones, the passes start afresh in volumes, and the note only counts those.
- The half of N that a volume has to keep is counted once the pages have been given back. It includes
  the volume's own contents and the blank pages that stay in it, and not the one that stood before the
  chapter that it gives back. Half of 5 is 3 pages.
- The book's contents, or text before the first chapter, is cut between volumes as a chapter is. A
  later volume that holds the book's contents opens with its own like any other.
- Each reference is plain or full by the page that it's printed on, even if its paragraph or entry
  begins in another volume.
- A volume is refused if its own contents, any blank page after that and one more page don't fit. Only
  the settled layout is refused for that.

### The note
- Its page numbers are in print digits, whatever the style. It gives a page as `volume 2, page 13` if
  any pass had several volumes, and a stop does if any pass of the flip had.
- Its count of pages includes the volumes' own contents. `Blank pages added` is its second line, before
  the volumes.
- It names as cut each chapter whose lines are in more than one volume, and the book's contents if its
  lines are.
- Anything that has a later volume's name gets its warning, even a folder or a link that leads nowhere.

### Saving volumes
- `--out` itself may be the book, since that name isn't written.
- Volumes are refused, with exit 3, in a folder that can't be read or locked, since runs couldn't take
  turns there.
- Runs take turns by folder, so one also waits for a run that's saving another book there, for as long
  as that takes, even if it's suspended. After 10 seconds it says what it's waiting for.
- Every volume is written to a hidden file before any old one is replaced, and the old ones are put
  back if one then can't be.
- A volume's file may be a link to a file, which is then replaced. It can't be a pipe, a device, a
  link that leads nowhere or a link to another volume's file, which all exit with 3.
