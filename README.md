# Braille Book Paginator

Lays out a book that's already in braille, again and again, until its contents, running heads and
page references agree. It writes pages that are ready to emboss, and a note of what shifted. It
follows no official braille code.

## Running it
Build it with `stet build`, which needs Python 3.11 and a C compiler. That makes `tmp/main`, which
needs the folder `tmp/main.foreign` beside it.

    tmp/main sample/gull-rock.txt --width 30 --height 10 --out tmp/gull-rock.brf

The pages go to `--out`, or else to standard output. The note goes to standard error, and begins:

    14 pages, settled in 2 passes.
    Shifted between passes:
      arrival (line 8): page 3 -> 4

| Option | Default | |
|-|-|-|
| `--width`, `--height` | 40, 25 | Cells in a line, and lines on a page. The top line has the running head and the page number. |
| `--numbering` | `upper` | Page 12 is `#AB` in `upper`, `#12` in `lower` and `;XII` in `roman`. |
| `--first-page` | 1 | The number of the first page. |
| `--code` | `brf` | `brf` is Braille ASCII with CR LF, and `unicode` is for a screen. A form feed ends each page. |
| `--on-flip` | `reserve` | If the layout keeps flipping, `reserve` leaves room for the longer number, and `stop` names the references responsible. |

The sample flips at this size, since v is shorter than iv:

    tmp/main sample/gull-rock.txt --width 28 --height 11 --numbering roman --code unicode
    tmp/main sample/gull-rock.txt --width 28 --height 11 --numbering roman --on-flip stop

It exits with 1 for a mistake in the book or a page number that doesn't fit, 2 for a wrong option or
a book that can't be read, 3 if the pages can't be written, 4 if it stopped at a flip, and 5 if it
refused the lines that Python proposed.

## Marking up a book
Write cells in Braille ASCII, with letters in either case, or as six-dot Unicode braille. A blank
line ends a paragraph. A name has letters, digits, `-` and `_`.

| At the start of a line | |
|-|-|
| `{chapter NAME} ,TITLE` | Starts a page, and gives the running head. The name can be left out. |
| `{section NAME} ,TITLE` | A heading within a chapter. The name can be left out. |
| `{contents} ,TITLE` | Starts a page, and lists every chapter and section there. |
| `{comment} anything` | The line is left out. |

| In a paragraph | |
|-|-|
| `{mark NAME}` | Names the next cell. |
| `{ref NAME}` | Becomes the number of the page that the heading or mark starts on. |

## What's proved
These hold from the book as it was read to the rows of each page, whatever Python's textwrap
proposes. Its lines are checked for width and content on every call, and a wrong one stops the run.

- Every cell with dots in the text is printed once and in order, even in a word longer than the line.
  The contents and running heads are copies, and don't count.
- A reference prints the number of the page that holds its target, which is the number at the top of
  that page. So does an entry in the contents.
- No line is wider than the page, and no page has too many lines.
- A page's running head is the contents' title if its first line is part of the contents, and
  otherwise that of the latest chapter, with as many words as fit. There's none if no chapter has
  begun, or if that heading starts on the page.
- No page runs on past a forced break. Forcing one before each chapter and the contents is only tested.
- Each pass that doesn't settle the book uses up something finite, so the passes can't go on forever.
  That's proved of the step between passes, and doesn't say how long a pass or Python takes.
- No pages are written unless the layout has settled.

## What's only tested
- Reading the markup, which includes where each target is.
- That the contents has an entry for each heading, which points to that heading.
- How numbers are spelled, and turning rows into the file.
- Blanks, indents, where lines and pages break, and where a running head stands in its line.
- That textwrap's lines pass the check, so that a good book does get its pages.
- Which references are named for a flip, and the rest of the note. That reserving adds some room is
  checked on every flip.

Two proofreaders that share no code with the program read the finished files of made-up books, the
largest with about 4,000 pages. A book of 1,200 pages takes about a second.
