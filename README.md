# Braille Book Paginator

Lays out a book that's already in braille, again and again, until its contents, running heads and
page references agree. It writes pages that are ready to emboss, and a note of what shifted. It
follows no official braille code.

## Running it
Build it with `stet build`, which needs Python 3.11 and a C compiler. That makes `tmp/main`, which
needs the folder `tmp/main.foreign` beside it.

    tmp/main sample/gull-rock.txt --width 30 --height 10 --out tmp/gull-rock.brf

The pages go to `--out`, or else to standard output. The note goes to standard error, and begins:

    14 pages, settled in 2 passes.
    Shifted between passes:
      arrival (line 8): page 3 -> 4

| Option | Default | |
|-|-|-|
| `--width`, `--height` | 40, 25 | Cells in a line, and lines on a page. The top line has the running head and the page number. |
| `--numbering` | `upper` | Page 12 is `#AB` in `upper`, `#12` in `lower` and `;XII` in `roman`. |
| `--first-page` | 1 | The number of the first page. |
| `--code` | `brf` | `brf` is Braille ASCII with CR LF, and `unicode` is for a screen. A form feed ends each page. |
| `--on-flip` | `reserve` | If the layout keeps flipping, `reserve` leaves room for the longer number, and `stop` names the references responsible. |

The sample flips at this size, since v is shorter than iv:

    tmp/main sample/gull-rock.txt --width 28 --height 11 --numbering roman --code unicode
    tmp/main sample/gull-rock.txt --width 28 --height 11 --numbering roman --on-flip stop

It exits with 1 for a mistake in the book or a page number that doesn't fit, 2 for a wrong option or
a book that can't be read, 3 if the pages can't be written, 4 if it stopped at a flip, and 5 if it
refused the lines that Python proposed. If Python itself dies, it exits with 101 and writes no pages.

## Marking up a book
Write cells in Braille ASCII, with letters in either case, or as six-dot Unicode braille. A blank
line ends a paragraph. A name has letters, digits, `-` and `_`.

| At the start of a line | |
|-|-|
| `{chapter NAME} ,TITLE` | Starts a page, and gives the running head. The name can be left out. |
| `{section NAME} ,TITLE` | A heading within a chapter. The name can be left out. |
| `{contents} ,TITLE` | Starts a page, and lists every chapter and section there. |
| `{comment} anything` | The line is left out. |

| In a paragraph | |
|-|-|
| `{mark NAME}` | Names the next cell. |
| `{ref NAME}` | Becomes the number of the page that the heading or mark starts on. |

## What's proved
These hold from the bytes of the book's file to the bytes that are written, in either code and
whatever Python's textwrap proposes. They're about a run that writes its pages. src/source.stet says
how the proofs understand the markup, and the claims in src/main.stet join the stages.

- Every cell with dots in the file, outside tags and comments, is printed once and in order, even in
  a word longer than the line. The contents and running heads are copies, and don't count.
- A reference prints the number of the page that its mark or heading starts on, which is the number
  at the top of that page. In `upper` and `lower`, that number has the right digits.
- The book's headings are the file's, each with the text of its line. If there's a contents, each
  chapter and section has one entry there, in order, with its title and the number of its own page.
- No line is wider than the page, and no page has too many lines. The file has just those lines and
  pages, and nothing else.
- A page's running head is the contents' title if its first line is part of the contents, and
  otherwise that of the latest chapter, with as many words as fit. There's none if no chapter has
  begun, or if that heading starts on the page.
- Each chapter and the contents starts a page.
- No pages are written unless the layout has settled, and they go where `--out` says.

These are proved of the step between passes.

- Each pass that doesn't settle the book uses up something finite, so the passes can't go on forever.
  That doesn't say how long a pass or Python takes.
- A stop names every reference that's responsible in some run of the latest passes and no other, with
  the pages that it led to. NOTES.md says what counts as responsible.
- Room is only reserved for the number of a mark or heading that's listed for the note. Every
  reference to it then gets that room, though the note lists only those responsible.

## What's checked on every run
- textwrap's lines are checked for width and content, and a wrong one stops the run.
- Each flip has at least one reference that's responsible. If it had none, the program would panic
  and write no pages.

## What's only tested
- That a good book gets its pages: that its markup is accepted, and textwrap's lines pass the check.
  So is most of what's refused, and the messages.
- Roman numerals, and the table that pairs Braille ASCII with Unicode's patterns.
- Blanks, indents, where paragraphs end, where lines and pages break, and where a running head stands
  in its line. The proofs ignore blanks, so they wouldn't notice two words that ran together.
- That the step between passes is taken after each one, with the `--on-flip` that was asked for.
- Which passes make up a flip, which paragraphs count as having a mark, and the words of the note and
  of a stop, including what shifted and the line numbers.
- The one line of src/main.stet that hands the proved bytes to the file, where a proof wouldn't see a
  second write, and that `--out` is replaced whole or not at all.

Made-up books are checked in three ways, by code that shares nothing with the program:
- src/output.tests reads the finished file as a reader would, in both codes.
- src/model.tests is a slow, plain paginator. The program has to match its pages, its note and the
  references that it names, on books that flip in circles and books that wander.
- test/large.py proofreads the built program's largest books, one with about 4,000 pages.

A book of 1,200 pages takes about a second. With roman numerals, thousands of references and no
headings to absorb a shift, it can take over a hundred passes, and ten seconds or more.
