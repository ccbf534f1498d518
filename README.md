# Braille Book Paginator

This program makes pages that are ready to emboss from a book that you've already transcribed into
braille. You mark the headings and the page references, and it adds the page numbers, the running heads
and the contents. It follows no official braille code.

A reference that grows by one cell can push a line onto the next page, and so make other references
wrong. The program therefore lays the book out again and again until all of the numbers agree, and then
gives you a note of what shifted. Each of those layouts is called a *pass*.

It asks textwrap, which comes with Python, where to break the lines of each paragraph. It checks those
lines before it uses them, and only takes the breaks from them, never the cells.

## A first book
You need Stet, Python 3.11 and a C compiler. Run `stet build` once in this folder. That makes the
program, `tmp/main`, which needs the folder `tmp/main.foreign` beside it.

This is sample/two-hens.txt. It's written in Braille ASCII, where `,` is the capital sign and `4` is a
period. The parts in braces are markup.

```
{contents} ,CONTENTS

{chapter} ,THE ,HENS
,MARA HAD TWO HENS4 ,ONE IS LOST ON PAGE {ref lost}4

{chapter} ,THE ,STORM
,THE WIND ROSE AT DUSK AND BLEW ALL NIGHT4

{mark lost},BY DAWN THE BROWN HEN WAS GONE4
```

This command lays it out on small pages, with 24 cells in a line and 5 lines on a page:

```
tmp/main sample/two-hens.txt --width 24 --height 5 --out tmp/two-hens.brf
```

The file tmp/two-hens.brf then has these four pages, which are shown here with dashes between them. They
are numbered `#A` to `#D`. The reference has become `#D`, and the last page has a running head.

```
                      #A
       ,CONTENTS

,THE ,HENS """""""""" #B
,THE ,STORM """"""""" #C
------------------------
                      #B
       ,THE ,HENS

  ,MARA HAD TWO HENS4
,ONE IS LOST ON PAGE #D4
------------------------
                      #C
      ,THE ,STORM

  ,THE WIND ROSE AT DUSK
AND BLEW ALL NIGHT4
------------------------
      ,THE ,STORM     #D
  ,BY DAWN THE BROWN HEN
WAS GONE4
```

The note goes to standard error, so you see it on the screen:

```
4 pages, settled in 1 pass. Nothing shifted.
```

## Marking up a book
Write cells in Braille ASCII, with letters in either case, or as six-dot Unicode braille. A blank
line ends a paragraph. A name is made of letters, digits, `-` and `_`.

| At the start of a line | What it does |
|-|-|
| `{chapter NAME} ,TITLE` | It starts a page, and gives the running head. The name can be left out. |
| `{section NAME} ,TITLE` | It makes a heading within a chapter. The name can be left out. |
| `{contents} ,TITLE` | It starts a page, and lists every chapter and section there. |
| `{comment} anything` | It leaves the line out. Anything else inside the braces, as in `{comment check}`, is refused. |

| In a paragraph | What it does |
|-|-|
| `{mark NAME}` | It names the next cell. |
| `{ref NAME}` | It becomes the number of the page that the heading or mark starts on. |

NOTES.md has the finer rules, such as the indents and how a long word is divided.

## Options
| Option | Default | What it sets |
|-|-|-|
| `--out` | standard output | The file for the pages. It's replaced whole or not at all, and can't be the book itself. |
| `--width`, `--height` | 40, 25 | The cells in a line, and the lines on a page. The top line has the running head and the page number. |
| `--numbering` | `upper` | The style of the numbers. Page 12 is `#AB` in `upper`, `#12` in `lower` and `;XII` in `roman`. |
| `--first-page` | 1 | The number of the first page. |
| `--code` | `brf` | How cells are written. `brf` is Braille ASCII with CR LF, and `unicode` is for a screen. A form feed ends each page. |
| `--on-flip` | `reserve` | What to do if the layout keeps flipping, as the next section explains. |
| `--volume-pages` | | The most pages in a volume, if you want the book bound in volumes. |
| `--two-sided` | | Whether each chapter and contents starts on the front of a sheet. It takes no value. |

## When pages shift or flip
The longer sample needs a second pass at this size:

    tmp/main sample/gull-rock.txt --width 30 --height 10 --out tmp/gull-rock.brf

Its note lists each heading and mark that moved, and begins like this:

    14 pages, settled in 2 passes.
    Shifted between passes:
      arrival (line 8): page 3 -> 4

Sometimes the passes go back and forth between layouts, which is called a *flip*. For example, a
reference to page iv may push its own target to page v, which is shorter and so pulls it back. The
program then reserves room for the longer number, and the note says so. With `--on-flip stop`, it stops
and names the references that are responsible. These two commands show both:

    tmp/main sample/gull-rock.txt --width 28 --height 11 --numbering roman --code unicode
    tmp/main sample/gull-rock.txt --width 28 --height 11 --numbering roman --on-flip stop

A book of 1,200 pages takes about a second. With roman numerals, thousands of references and no
headings to absorb a shift, it can take over a hundred passes, and ten seconds or more. With
`--volume-pages` it takes about twice as long, since the book is first laid out whole.

## Volumes
    tmp/main sample/gull-rock.txt --width 30 --height 10 --volume-pages 6 --out tmp/gull.brf

This writes `tmp/gull-1.brf`, `tmp/gull-2.brf` and so on, and no `tmp/gull.brf`. The number goes
before the last dot of the file's name, or else at its end. Without `--out`, the volumes are printed
one after another.

`--out` always names a file, never a folder. So `--out shelf` writes `shelf-1` beside a folder called
`shelf`, and not in it. To put the volumes in that folder, write `--out shelf/gull.brf`. Since they may
go in any folder, package.stet allows the program to write anywhere.

With `--volume-pages N`, the book is bound by these rules:
- A book that has at most N pages without the option keeps those pages, as one volume.
- Otherwise each volume takes as many pages as fit, counting its own contents and any blank pages. If
  that ends inside a chapter, it gives back pages to end before the last chapter or contents that
  starts in it, provided that it keeps half of N. If it wouldn't, the chapter is cut, and carries on
  under its running head.
- Each volume numbers its pages from `--first-page`. A *full* number gives the volume too, so volume 2,
  page 13 is `V#BP#AC`, or `V#2P#13` in `lower` and `V#BP;XIII` in `roman`. It's printed at the top of
  each volume's first page, and in each reference or entry that leads to another volume.
- The book's contents lists the whole book. If there is one, each volume after the first also opens
  with its own, for the chapters and sections that start in it, unless none does.
- The note lists the volumes and the chapters that were cut. It warns of every file that has the
  name of a later volume, in order of number, and leaves them all alone.

## Embossing on both sides
    tmp/main sample/gull-rock.txt --width 30 --height 10 --two-sided --out tmp/gull-rock.brf

The fronts are the first, third, fifth page and so on of the book, or of each volume, whatever
`--first-page` is. Where a chapter or the contents would start on a back, one blank page goes before it.

- No blank page goes before a section, or before a chapter that carries on from the volume before, or
  at the end of a book or a volume.
- A blank page is counted and numbered like any other. It has only its top line, with no running head.
- The note has a line such as `Blank pages added: 18`, for the whole book, even if that's 0.
- Without `--out`, nothing is printed between volumes. So if any but the last has an odd count of pages,
  the note warns you to emboss each by itself, and names the first that would start on a back.

## If something goes wrong
The program says what's wrong, and its exit code tells a script which kind of trouble it was.

| Code | What happened |
|-|-|
| 0 | The pages were written, and any files are the new ones. |
| 1 | The book has a mistake, a page number doesn't fit, or a volume has no room beside its contents. |
| 2 | An option is wrong, the book can't be read, or the pages would overwrite it. |
| 3 | The pages couldn't be written. If any volume can't be, the old files stay as they were. |
| 4 | The layout kept flipping, and you had asked the program to stop. |
| 5 | The lines that Python proposed didn't pass the check. |
| 101 | Python itself died, and no pages were written. |

You can stop a run. After one Ctrl-C, an ordinary kill or a closed terminal, you have all of your old
files or all of the new ones, and no hidden file. The program stops at once, unless it has begun to save
files. Then it finishes, and prints its note first. Either way its exit code is that signal's, such as
130 for Ctrl-C.

A forced kill, a second Ctrl-C, a stalled disk or a power cut may still leave some volumes old and some
new, though each is whole. It may leave hidden files too. Run the program again before you emboss, and
then remove any files called `.paginate-*`.

Runs that save volumes in the same folder take turns, however `--out` is spelled, and the last leaves
its whole edition. A run that was killed holds up no other.

## What's proved
A proof covers every book, while a test only covers the books that it tries. The following hold for any
run that writes its pages, with either `--code` and whatever textwrap proposes. They reach from your
book's file to the finished pages, just before those are saved. The proofs ignore blanks, so they
wouldn't notice two words that ran together.

- Every cell with dots in the file, outside tags and comments, is printed once and in order, even in
  a word longer than the line, and when the volumes are read in order. A line is only a comment if it
  begins with exactly `{comment}`, after any blanks. Contents and running heads are copies, and don't
  count.
- A reference prints the number of the page that its mark or heading starts on. That's the plain number
  in that page's volume, and the full one in any other.
- Each page has its number at the top, in full on a volume's first page if there are several volumes.
  In `upper` and `lower`, every number has the right digits.
- The book's headings are the file's, each with the text of its line. If the book has a contents, each
  chapter and section has one entry there, in order, with its title and a reference to its page.
- No line is wider than the page, and no page has too many lines. The output has just those lines and
  pages, and nothing else.
- A page's running head is the contents' title if its first line is part of a contents, and
  otherwise that of the latest chapter, with as many words as fit. There's none if no chapter has
  begun, if that heading starts on the page, or if the page is blank.
- Each chapter and contents starts a page. With `--two-sided` that page is a front, as long as each
  volume is embossed by itself.
- A blank page only ever stands on a back, directly before a chapter or the contents in the same volume.
  It has just its top line, with nothing but its number. Without `--two-sided` no page is blank.
- No volume is empty. Without `--volume-pages` there's just one.
- If the book has a contents, each later volume in which a chapter or section starts opens with its
  own, under the same title and on pages to itself. No other volume does.
- No pages are written unless the layout has settled. Without `--volume-pages`, they go where `--out`
  says.

After a pass whose numbers don't agree, the program chooses whether to try again, reserve room or stop.
Three things are proved about that choice. NOTES.md says when a reference is responsible for a flip.

- It can't choose to try again forever. That doesn't say how long a pass or Python takes.
- When it stops, it names every reference that's responsible in the passes that it counts as the flip,
  and no other, with the pages that each led to.
- When it reserves room for the number of a mark or heading, every reference to it gets that room, and
  at least one is listed for the note.

## What's checked on every run
- The lines that textwrap proposes are checked for width and content, and a wrong one stops the run.
- No volume has more pages than `--volume-pages`, counting blank ones. If one has, the run is refused.
- Each flip has at least one reference that's responsible. If it had none, the program would stop with
  an internal error and write no pages.

## What's only tested
Tests show the following for the books that they try, but no proof does.

**Reading the book**
- A good book gets its pages, so its markup is accepted and textwrap's lines pass the check.
- A book or an option that's wrong is refused, with the right message.

**The pages**
- Roman numerals are right, and so is the table that pairs Braille ASCII with Unicode's patterns.
- The blanks and indents are right. Paragraphs end, lines and pages break, and running heads stand where
  the rules say.
- A full number's `V` never follows a roman numeral.
- Volumes end where the rules say, and a book that fits in one keeps its pages. A volume is only refused
  when no page fits beside its contents.
- A volume's own contents has one entry for each heading that starts in it, in order, with that
  heading's title and page.

**Flips and the note**
- The choice to try again, reserve room or stop is made after every pass whose numbers don't agree, with
  the `--on-flip` that you asked for.
- The right passes are counted as the flip.
- The facts that make a reference responsible are gathered correctly. They are which paragraphs have a
  mark or lie in two volumes, and how many lines each entry took in a volume's own contents.
- After several flips, the note still lists the references of the earlier ones.
- The note and the message at a stop are right. That includes what shifted, the line numbers, the count
  of blank pages, and the warnings of stale files and of a volume that would start on a back.

**Saving**
- The file gets the finished pages once and nothing else, and `--out` is replaced whole or not at all.
- Each volume goes to the file with its own number, none overwrites the book, and they're replaced all
  together or not at all.
- Two runs take turns. The tests pause one before each of its file operations, while the other runs.
- Ctrl-C, a kill or a closed terminal leaves all of the old files or all of the new. The tests try each
  before every file operation.

## For programmers
src/main.stet is the command, and its claims join the stages. It reads the book with markup.stet, lays it
out with settle.stet, turns that into rows of cells with printing.stet, and saves them with saving.stet.
source.stet says how the proofs understand the markup, and promises.stet says what a finished layout
guarantees. The files in src/proofs/ only hold steps of proofs.

To check a change, run `stet prove --thorough` and then `stet test --thorough --scripts`. src/main.tests
and src/scenes/ run the whole command on a simulated machine. Made-up books are checked in three more
ways, by code that shares nothing with the program:
- src/output.tests reads the finished file as a reader would, in both codes.
- src/model.tests is a slow, plain paginator. The program has to match its pages, its note and the
  references that it names, on books that flip in circles, books that wander, books in volumes and
  two-sided books.
- test/large.py proofreads the built program's largest books, one with about 4,000 pages, both whole
  and in volumes, on one side and on two.
