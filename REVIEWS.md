# Reviews

## 2027-01-06, at 2c58923
One bug was found, which is rare. None was found in the layout.

### Bug: two runs at once can leave a mixed edition, and both report success
    python3 -c "print('{contents} TOC'); print(('{chapter} ONE\n' + 'WORD ' * 2750 + '\n') * 40)" > tmp/novel.txt
    tmp/main tmp/novel.txt --volume-pages 60 --out tmp/g.brf &
    tmp/main tmp/novel.txt --volume-pages 60 --out tmp/g.brf --two-sided &
    wait

Repeat the two runs, and compare the 14 files with those that each run writes alone.

**The right answer** is 14 files from the same run, whether the other is replaced or refused. README.md
says that the volumes are replaced all together or not at all, and rule 2 of NOTES.md that every entry
leads to the right page of the right volume.

**The program** left some files from each run in 2 of 300 tries. Both runs exited with 0, and neither
gave a warning. In one, volumes 1 and 7 to 10 were one-sided and the rest two-sided, and 25 of the 40
entries in the contents led to a page on which no chapter starts. Another book, of 13 volumes, was
mixed in 1 of 20 tries. Books of 4 and 5 volumes never were, in 400.

### For the owner to decide
1. **Should Ctrl-C be able to leave a mixed edition?** NOTES.md allows that for a kill. Sent just after
   the first file was replaced, it left 1 new volume, 12 old ones and 25 hidden files, and printed
   nothing, in 3 of 3 tries. References between such volumes can be wrong. Later runs leave the hidden
   files there.
2. **Should two-sided volumes on standard output come with a warning?** Nothing goes between them, as the
   tickets ask, so a volume with an odd count of pages turns the next one over if they're embossed as
   one job. With the sample and `--width 30 --height 10 --volume-pages 5 --two-sided`, volume 3 starts
   on the tenth page, which is a back.
3. **Should the note name every file that's left from a longer edition?** With three volumes and an old
   `g-4.brf` and `g-5.brf`, it only warns against `g-4.brf`, as the ticket asks. If just `g-5.brf` is
   there, it gives no warning.
4. **Is three minutes acceptable for the slowest book?** One of 3,788 pages, with 12,000 references and no
   headings, took 183 s and 256 passes with `--numbering roman --volume-pages 150`, on a busy machine.
   It took 8 s in `upper`, and a like book with 40 chapters took 31 s in `roman`. README.md warns of
   such books, and it's an unlikely one, so it isn't counted as a bug.

### What was tried
- 25,793 made-up books on small pages, in each numbering, whole and in volumes of 1 to 20 pages, on one
  side and on two. A new proofreader checked the 18,903 that got pages, 777 of them after a flip: cells,
  references, both kinds of contents, page sizes and numbers, fronts, blank pages and the note's counts.
  The rest were refused or stopped at a flip, for a reason that the documents give. None panicked.
- Odd markup: marks beside blanks, comments and references, digits that touch a reference, a name given
  twice, byte-order marks, CR LF, empty chapters, and the program's own output as its book.
- Files: links to the book and to other files, links that lead nowhere, a pipe or a folder in a volume's
  place, names that aren't UTF-8, a full or closed standard output, and a `textwrap.py` in the working
  folder.
- Sizes: books of 600 to 3,800 pages, one paragraph of 1,176 pages, a word of two million cells,
  thousands of volumes, and the largest width, height and `--volume-pages`.
- What README.md calls proved, against the claims. Two slips in a scratch copy left all 199 claims
  proved, though the tests caught each. One gave a volume's own entries the wrong title and target, in
  `own_entry`, which the claims share with the code. The other made `Search.advance` forget the
  references of earlier flips. So those two jobs are only tested.

## 2027-01-06, at cc351c9
No new bug was found. This review looked where the one above didn't. The code is the same, so that
one's bug and questions are still open.

### For the owner to decide
1. **Should `{comment check}` be refused?** It looks like a note that ends at its brace, but the rest of
   its line is left out too, with no warning. A book with the three lines `ONE`,
   `{comment check} TWO THREE` and `FOUR` comes out as `ONE FOUR`. README.md only gives
   `{comment} anything`, and `{comment check this}` is refused.
2. **Is a range of pages clear enough when it crosses volumes?** In volume 2, `{ref a}-{ref b}` comes out
   as `V#AP#A-#A` if the two are on the first pages of volumes 1 and 2. Each number is as the ticket
   asks, but a reader may look for both in volume 1.
3. **Should `--out` be refused with `--volume-pages` if it's a folder?** With a folder called `shelf`,
   `--volume-pages 4 --out shelf` writes the sample to `shelf-1` and `shelf-2` beside it, and exits
   with 0. That follows the ticket, but README.md says that the volumes "may go to any folder that
   `--out` names", and the note doesn't name the files. `--out shelf/` exits with 3, as does a folder
   without the option.
4. **Should the note name a heading that's parted from its text?** That happens when a run of headings
   fills a page. At the default size, with a chapter, ten empty sections and then one with a two-line
   title, that title ends page 1 and its text starts page 2. Some heading has to end that page, so it
   isn't counted as a bug.

### What was tried
- 6,000 made-up books, half of them on pages of a real size, with long titles, runs of headings, several
  blanks between words, and marks and references inside words. A new proofreader checked the 5,967 that
  got pages for what's only tested: the blanks between words, indents, blank lines, where pages and
  volumes end, where a running head stands, and the note's lists of shifts, divided words, shortened
  heads and cut chapters. It also followed every reference. The other 33 were refused for a page number
  that didn't fit, or no room beside a contents.
- The 5,967 again with `--on-flip stop`. Each of the 237 that had flipped stopped, naming only references
  that its note had listed. The rest got the same pages.
- All 63 cells against iconv's table for Braille ASCII, both ways, and roman numerals up to 5,000.
- A dictionary, a hymnal, a textbook with an index, a word list and 8,000 short chapters, of up to 16,893
  pages, whole and in two-sided volumes. The slowest took 5 s.
- Trouble during the layout, whole and in volumes: Ctrl-C, a kill, Python killed or paused, the run
  suspended for up to 65 s, and the book overwritten. Trouble while saving: a file-size limit that only
  the largest file passes, and a folder put in the place of volume 3 of 102. Each left all the old files
  or all the new ones, and no hidden file. No Python outlived an interrupted run.
- Two runs at once with the same `--out` and no volumes, 200 times. The file was always one run's.
- 26 odd names for `--out`, odd and repeated options, a book from a pipe, a book cut short, a closed or
  full standard error, the program started through a link, and an empty or misleading environment.

A write-protected file and a disk that's really full still haven't been tried.
