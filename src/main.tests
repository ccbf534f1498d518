// These tests run the real main on a simulated machine. They cover the options, the markup and
// flips. Each other subject has a file in scenes/, and scenes/common.tests has what they all share.
import server/scenarios { read_file, run_command }
import ./helpers { flipping_book }
import ./proposer { Proposer }
import ./scenes/common { laid_out, refused, two_pages }

// The tests in scenes/ use this too. It has to be here, since no other file can name main.
pub fn with_book(source: Str, scene: fn()) {
  scenarios.run(main, autostart: false, files: [("book", source), ("old", "OLD")], scene)
}

test "pages are written for an embosser, or for a screen" with scenarios {
  with_book(two_pages, () => {
    expect run_command("book --width 10").stdout
      == "        #A\r\n  A #B\r\n\u{c}        #B\r\n    B\r\n\u{c}"

    on_screen = run_command("book --width 10 --numbering lower --first-page 4 --code unicode")
    expect on_screen.stdout.replace("\u{2800}", ".")
      == "........⠼⠲\n..⠁.⠼⠢\n\u{c}........⠼⠢\n....⠃\n\u{c}"
  })
}

test "a mistake in the book is reported, and nothing is written" with scenarios {
  with_book("A\n\{ref b}", () => {
    expect run_command("book --out old") == refused(1, "line 2: no heading or mark is named b")
    expect read_file("old") == "OLD"
  })
}

test "a comment doesn't hide a chapter whose lines have another ending" with scenarios {
  (ending, code) = each(("\r", "000D"), ("\u{c}", "000C"), ("\u{2028}", "2028"))
  pasted = ["\{comment} From the old disk", "\{chapter} TWO", "BBB"].join(ending)
  with_book("\{chapter} ONE\nAAA\n{pasted}\n", () => {
    expect run_command("book")
      == refused(1, "line 3: a comment can't hold U+{code}, so end its line with LF or CR LF")
  })
}

test "a note inside a comment's braces is refused, and doesn't swallow her text" with scenarios {
  (source, line, tag) = each(
    ("ONE\n\{comment check} TWO THREE\nFOUR\n", 2, `{comment check}`),
    ("ONE\n\n\{comment check}\nFOUR\n", 3, `{comment check}`),
    ("ONE\n\{comment check this} TWO\n", 2, `{comment check this}`),
  )

  with_book(source, () => {
    expect run_command("book --width 20 --height 5") == refused(
      1,
      "line {line}: there's no markup called {tag}. "
        + "To leave out a whole line, begin it with \{comment}",
    )
  })
}

test "a line that begins with a comment's bare tag is left out" with scenarios {
  with_book("ONE\n\{comment} check \{comment this} TWO\nFOUR\n", () => {
    expect laid_out("--height 5", width: 20).0 == [["                  #A", "  ONE FOUR"]]
  })
}

test "a book may mix both codes, and have a byte-order mark, CR LF and an indented comment"
    with scenarios {
  with_book("\u{feff}⠠⠁\u{2800}b  c\r\n  \{comment} check\r\nd\r\n\u{2800}\r\n#e\r\n", () => {
    (pages, message) = laid_out("--height 4", width: 14)
    expect pages == [["            #A", "  ,A B  C D", "  #E"]] and message.starts_with("1 page,")
  })
}

test "a word with a mark and a reference in it is divided, but not in the number" with scenarios {
  with_book("X KLMNOPQRST\{mark m}UVWXYZKLM\{ref m}ZZ Y\n", () => {
    (pages, message) = laid_out("--height 3", width: 10)
    expect pages == [["        #A", "  X", "KLMNOPQRST"], ["        #B", "UVWXYZKLM", "#BZZ Y"]]
    expect message.contains("a word in the paragraph at line 1: page 2")
  })
}

test "a refusal gives the line of the reference, and not of its mark" with scenarios {
  with_book("\{mark a}ONE\nSEE \{ref a}4\n", () => {
    expect run_command("book --numbering lower")
      == refused(1, "line 2: 4 would be read as part of the page number before it")
  })
}

test "a reference is checked against the numbering that was asked for" with scenarios {
  with_book(`{mark a}A {ref a}4`, () => {
    expect run_command("book").exit_code == 0
    expect run_command("book --numbering lower")
      == refused(1, "line 1: 4 would be read as part of the page number before it")
  })
}

test "a command that can't work is refused" with scenarios {
  with_book(two_pages, () => {
    expect run_command("x") == refused(2, `"x": no such file or folder`)
    expect run_command("book --out ./book") == refused(2, "--out would overwrite the book")
    expect read_file("book") == two_pages
    for option in ["--width 9", "--height 1", "--first-page 0", "--numbering greek"] {
      expect run_command("book {option}").exit_code == 2
    }

    expect run_command("book --width 10 --first-page 999")
      == refused(1, "page 1000 needs a wider line for its number")
    expect run_command("book --out no/pages").exit_code == 3
  })
}

const flipping_format = "--width 11 --height 2 --numbering roman --first-page 7"

test "a flip is settled by leaving room for the longer number" with scenarios {
  with_book(flipping_book, () => {
    expect run_command("book {flipping_format}").stdout
      == "       ;VII\r\n  AAAAA\r\n\u{c}      ;VIII\r\n;IX\r\n\u{c}        ;IX\r\n  B\r\n\u{c}"
  })
}

test "on request, a flip stops the program, which names the reference" with scenarios {
  with_book(flipping_book, () => {
    expect run_command("book {flipping_format} --on-flip stop") == refused(4, """
      the layout keeps flipping, because of:
        the reference to end (line 3) in the paragraph at line 1: page 8 or 9
      """)
  })
}

test "an entry in the contents can be responsible for a flip" with scenarios {
  with_book("\{contents} C\n\{chapter} AAAA BB", () => {
    result =
      run_command("book --width 12 --height 2 --numbering roman --first-page 6 --on-flip stop")
    expect result.stderr.ends_with("the contents entry for the heading at line 2: page 8 or 9\n")
  })
}

test "room is reserved for an entry that flips, and the note names it" with scenarios {
  with_book("\{contents} C\n\{chapter} AAAA BB\n", () => {
    (pages, message) = laid_out("--height 2 --numbering roman --first-page 6", width: 12)
    expect pages == [
      ["         ;VI", "     C"],
      ["    C   ;VII", "AAAA"],
      ["   C   ;VIII", "    BB   ;IX"],
      ["         ;IX", "  AAAA BB"],
    ]

    expect message.contains("the contents entry for the heading at line 2: page 8 or 9")
  })
}

test "a wrong answer from Python gives no pages" with scenarios {
  Proposer.propose.answer_next(["  A"])
  with_book(two_pages, () => {
    expect run_command("book")
      == refused(5, "textwrap's lines were refused: the end of the text is missing")
  })
}
