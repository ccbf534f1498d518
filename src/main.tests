// These tests run the real main on a simulated machine.
import server/scenarios { CommandResult, check_all_or_nothing, read_file, run_command }
import ./helpers { flipping_book }
import ./proposer { Proposer }

fn with_book(source: Str, scene: fn()) {
  scenarios.run(main, autostart: false, files: [("book", source), ("old", "OLD")], scene)
}

fn refused(exit_code: u8, message: Str) -> CommandResult {
  CommandResult { exit_code, stderr: "paginate: {message}\n" }
}

const two_pages = "A \{ref b}\n\{chapter b} B"

test "pages are written for an embosser, or for a screen" with scenarios {
  with_book(two_pages, () => {
    expect run_command("book --width 10").stdout
      == "        #A\r\n  A #B\r\n\u{c}        #B\r\n    B\r\n\u{c}"

    on_screen = run_command("book --width 10 --numbering lower --first-page 4 --code unicode")
    expect on_screen.stdout.replace("\u{2800}", ".")
      == "........⠼⠲\n..⠁.⠼⠢\n\u{c}........⠼⠢\n....⠃\n\u{c}"
  })
}

test "--out gets the same pages" with scenarios {
  with_book(two_pages, () => {
    result = run_command("book --out old")
    expect result == CommandResult { stderr: "2 pages, settled in 1 pass. Nothing shifted.\n" }
    expect read_file("old") == run_command("book").stdout
  })
}

test "whatever fails, --out has the old pages or all of the new ones" with scenarios {
  with_book(two_pages, () => check_all_or_nothing("book --out old"))
}

test "a mistake in the book is reported, and nothing is written" with scenarios {
  with_book("A\n\{ref b}", () => {
    expect run_command("book --out old") == refused(1, "line 2: no heading or mark is named b")
    expect read_file("old") == "OLD"
  })
}

test "a reference is checked against the numbering that was asked for" with scenarios {
  with_book(`{mark a}A {ref a}4`, () => {
    expect run_command("book").exit_code == 0
    expect run_command("book --numbering lower")
      == refused(1, "line 1: 4 would be read as part of the page number before it")
  })
}

test "a command that can't work is refused" with scenarios {
  with_book(two_pages, () => {
    expect run_command("x") == refused(2, `"x": no such file or folder`)
    expect run_command("book --out ./book") == refused(2, "--out would overwrite the book")
    expect read_file("book") == two_pages
    for option in ["--width 9", "--height 1", "--first-page 0", "--numbering greek"] {
      expect run_command("book {option}").exit_code == 2
    }

    expect run_command("book --width 10 --first-page 999")
      == refused(1, "page 1000 needs a wider line for its number")
    expect run_command("book --out no/pages").exit_code == 3
  })
}

const flipping_format = "--width 11 --height 2 --numbering roman --first-page 7"

test "a flip is settled by leaving room for the longer number" with scenarios {
  with_book(flipping_book, () => {
    expect run_command("book {flipping_format}").stdout
      == "       ;VII\r\n  AAAAA\r\n\u{c}      ;VIII\r\n;IX\r\n\u{c}        ;IX\r\n  B\r\n\u{c}"
  })
}

test "on request, a flip stops the program, which names the reference" with scenarios {
  with_book(flipping_book, () => {
    expect run_command("book {flipping_format} --on-flip stop") == refused(4, """
      the layout keeps flipping, because of:
        the reference to end (line 3) in the paragraph at line 1: page 8 or 9
      """)
  })
}

test "an entry in the contents can be responsible for a flip" with scenarios {
  with_book("\{contents} C\n\{chapter} AAAA BB", () => {
    result =
      run_command("book --width 12 --height 2 --numbering roman --first-page 6 --on-flip stop")
    expect result.stderr.ends_with("the contents entry for the heading at line 2: page 8 or 9\n")
  })
}

test "a wrong answer from Python gives no pages" with scenarios {
  Proposer.propose.answer_next(["  A"])
  with_book(two_pages, () => {
    expect run_command("book")
      == refused(5, "textwrap's lines were refused: the end of the text is missing")
  })
}
