# Braille Book Paginator

Lays out a book that's already in braille, again and again, until its contents, running heads and
page references agree. It writes pages that are ready to emboss, and a note of what shifted. It
follows no official braille code.

## Running it
Build it with `stet build`, which needs Python 3.11 and a C compiler. That makes `tmp/main`, which
needs the folder `tmp/main.foreign` beside it.

    tmp/main sample/gull-rock.txt --width 30 --height 10 --out tmp/gull-rock.brf

The pages go to `--out`, or else to standard output. The note goes to standard error, and begins:

    14 pages, settled in 2 passes.
    Shifted between passes:
      arrival (line 8): page 3 -> 4

| Option | Default | |
|-|-|-|
| `--width`, `--height` | 40, 25 | Cells in a line, and lines on a page. The top line has the running head and the page number. |
| `--numbering` | `upper` | Page 12 is `#AB` in `upper`, `#12` in `lower` and `;XII` in `roman`. |
| `--first-page` | 1 | The number of the first page. |
| `--volume-pages` | | Binds the book in volumes of at most this many pages. See below. |
| `--two-sided` | | Starts each chapter and contents on the front of a sheet. It takes no value. See below. |
| `--code` | `brf` | `brf` is Braille ASCII with CR LF, and `unicode` is for a screen. A form feed ends each page. |
| `--on-flip` | `reserve` | If the layout keeps flipping, `reserve` leaves room for the longer number, and `stop` names the references responsible. |

The sample flips at this size, since v is shorter than iv:

    tmp/main sample/gull-rock.txt --width 28 --height 11 --numbering roman --code unicode
    tmp/main sample/gull-rock.txt --width 28 --height 11 --numbering roman --on-flip stop

It exits with 1 for a mistake in the book, a page number that doesn't fit or a volume with no room
beside its contents, 2 for a wrong option, a book that can't be read or output that would overwrite
it, 3 if the pages can't be written, 4 if it stopped at a flip, and 5 if it refused the lines that
Python proposed. If Python itself dies, it exits with 101 and writes no pages.

## Volumes
    tmp/main sample/gull-rock.txt --width 30 --height 10 --volume-pages 6 --out tmp/gull.brf

This writes `tmp/gull-1.brf`, `tmp/gull-2.brf` and so on, and no `tmp/gull.brf`. The number goes
before the last dot of the file's name, or else at its end. If any volume can't be written, the old
files stay as they were. Without `--out`, the volumes are printed one after another.

Runs that save volumes in the same folder take turns, however `--out` is spelled, and the last leaves
its whole edition. A run that was killed holds up no other.

`--out` always names a file, never a folder. So `--out shelf` writes `shelf-1` beside a folder called
`shelf`, and not in it. To put the volumes in that folder, write `--out shelf/gull.brf`. Since they may
go in any folder, package.stet allows the program to write anywhere.

- A book that has at most N pages without the option keeps those pages, as one volume.
- Otherwise each volume takes as many pages as fit, counting its own contents and any blank pages. If
  that ends inside a chapter, it gives back pages to end before the last chapter or contents that
  starts in it, provided that it keeps half of N. If it wouldn't, the chapter is cut, and carries on
  under its running head.
- Each volume numbers its pages from `--first-page`. The full number of volume 2, page 13 is
  `V#BP#AC`, or `V#2P#13` in `lower` and `V#BP;XIII` in `roman`. It's printed at the top of each
  volume's first page, and in each reference or entry that leads to another volume.
- The book's contents lists the whole book. If there is one, each volume after the first also opens
  with its own, for the chapters and sections that start in it, unless none does.
- The note lists the volumes and the chapters that were cut. It warns of every file that has the
  name of a later volume, in order of number, and leaves them all alone.

## Stopping it
After one Ctrl-C, an ordinary kill or a closed terminal, you have all of your old files or all of the
new ones, and no hidden file. It stops at once, unless it has begun to save files. Then it finishes,
and prints its note first. Either way its exit code is that signal's, such as 130 for Ctrl-C. Exit 0
always means that the files are the new ones.

A forced kill, a second Ctrl-C, a stalled disk or a power cut may still leave some volumes old and some
new, though each is whole, and hidden files. Run it again before you emboss, and then remove any files
called `.paginate-*`.

## Embossing on both sides
    tmp/main sample/gull-rock.txt --width 30 --height 10 --two-sided --out tmp/gull-rock.brf

The fronts are the first, third, fifth page and so on of the book, or of each volume, whatever
`--first-page` is. Where a chapter or the contents would start on a back, one blank page goes before it.

- Nothing else gets one: not a section, a chapter that carries on from the volume before, or the end of
  a book or a volume.
- A blank page is counted and numbered like any other. It has only its top line, with no running head.
- The note has a line such as `Blank pages added: 18`, for the whole book, even if that's 0.
- Without `--out`, nothing is printed between volumes. So if any but the last has an odd count of pages,
  the note warns you to emboss each by itself, and names the first that would start on a back.

## Marking up a book
Write cells in Braille ASCII, with letters in either case, or as six-dot Unicode braille. A blank
line ends a paragraph. A name has letters, digits, `-` and `_`.

| At the start of a line | |
|-|-|
| `{chapter NAME} ,TITLE` | Starts a page, and gives the running head. The name can be left out. |
| `{section NAME} ,TITLE` | A heading within a chapter. The name can be left out. |
| `{contents} ,TITLE` | Starts a page, and lists every chapter and section there. |
| `{comment} anything` | The line is left out. Anything else inside the braces, as in `{comment check}`, is refused. |

| In a paragraph | |
|-|-|
| `{mark NAME}` | Names the next cell. |
| `{ref NAME}` | Becomes the number of the page that the heading or mark starts on. |

## What's proved
These hold for any run that writes its pages, from the bytes of the book's file to the bytes that are
handed over to be saved, with either `--code` and whatever Python's textwrap proposes. Saving them is
only tested. The proofs ignore blanks, so they wouldn't notice two words that ran together.
src/source.stet says how they understand the markup, and the claims in src/main.stet join the stages.

- Every cell with dots in the file, outside tags and comments, is printed once and in order, even in
  a word longer than the line, and when the volumes are read in order. A line is only a comment if it
  begins with exactly `{comment}`, after any blanks. Contents and running heads are copies, and don't
  count.
- No volume is empty. Without `--volume-pages` there's just one.
- A reference prints the number of the page that its mark or heading starts on: the plain number in
  that page's volume, and the full one in any other.
- Each page has its number at the top, in full on a volume's first page if there are several volumes.
  Every number has the right digits, though roman numerals are only tested.
- The book's headings are the file's, each with the text of its line. If the book has a contents, each
  chapter and section has one entry there, in order, with its title and a reference to its page.
- If the book has a contents, each later volume in which a chapter or section starts opens with its
  own, under the same title and on pages to itself. No other volume does. Its entries are only tested.
- No line is wider than the page, and no page has too many lines. The output has just those lines and
  pages, and nothing else.
- A page's running head is the contents' title if its first line is part of a contents, and
  otherwise that of the latest chapter, with as many words as fit. There's none if no chapter has
  begun, if that heading starts on the page, or if the page is blank.
- Each chapter and contents starts a page. With `--two-sided` that page is a front, as long as each
  volume is embossed by itself.
- A blank page only ever stands on a back, directly before a chapter or the contents in the same volume.
  It has just its top line, with nothing but its number. Without `--two-sided` no page is blank.
- No pages are written unless the layout has settled. Without `--volume-pages`, they go where `--out`
  says.

A pass lays the book out once. These are proved of the step that decides what to do after a pass that
didn't settle it. NOTES.md says when a reference counts as responsible for a flip.

- The passes can't go on forever. That doesn't say how long a pass or Python takes.
- A stop at a flip names every reference that's responsible and no other, with the pages that it led
  to. Choosing which of the latest passes make up the flip is only tested.
- Whenever room is reserved for the number of a mark or heading, every reference to it gets that room,
  and at least one is listed for the note. That the list keeps those of earlier flips is only tested.

## What's checked on every run
- textwrap's lines are checked for width and content, and a wrong one stops the run.
- No volume has more pages than `--volume-pages`, counting blank ones. If one has, the run is refused.
- Each flip has at least one reference that's responsible. If it had none, the program would panic
  and write no pages.

## What's only tested
- That a good book gets its pages: that its markup is accepted, and textwrap's lines pass the check.
  So is most of what's refused, and the messages.
- Roman numerals, and the table that pairs Braille ASCII with Unicode's patterns.
- Blanks, indents, where paragraphs end, where lines and pages break, and where a running head stands
  in its line.
- Where volumes end, that one is only refused when no page fits beside its contents, and that a book
  which fits in one keeps its pages.
- That a volume's own contents has one entry for each heading that starts in it, in order, with that
  heading's title and page.
- That a full number's `V` never follows a roman numeral.
- The names of the volumes' files, that each gets its own volume, that none is the book, and that
  they're replaced all together or not at all.
- That two runs take turns. One is paused before each of its file operations, while the other runs.
- What Ctrl-C, a kill or a closed terminal leaves. Each is tried before every file operation.
- That the deciding step follows each pass that didn't settle, with the `--on-flip` that was asked for.
- What that step is told: which paragraphs have a mark or lie in two volumes, and how many lines a
  volume's own entries took.
- The words of the note and of a stop, including what shifted, the line numbers, the count of blank
  pages, and the warnings of stale files and of a volume that would start on a back.
- The two lines of src/main.stet that hand the proved bytes to the file, where a proof wouldn't see a
  second write, and that `--out` is replaced whole or not at all.

Made-up books are checked in three ways, by code that shares nothing with the program:
- src/output.tests reads the finished file as a reader would, in both codes.
- src/model.tests is a slow, plain paginator. The program has to match its pages, its note and the
  references that it names, on books that flip in circles, books that wander, books in volumes and
  two-sided books.
- test/large.py proofreads the built program's largest books, one with about 4,000 pages, both whole
  and in volumes, on one side and on two.

A book of 1,200 pages takes about a second. With roman numerals, thousands of references and no
headings to absorb a shift, it can take over a hundred passes, and ten seconds or more. With
`--volume-pages` it takes about twice as long, since the book is first laid out whole.
