// These tests run the real main on a simulated machine.
import server/scenarios { CommandResult, check_all_or_nothing, read_file, run_command }
import ./helpers { flipping_book }
import ./proposer { Proposer }

fn with_book(source: Str, scene: fn()) {
  scenarios.run(main, autostart: false, files: [("book", source), ("old", "OLD")], scene)
}

fn refused(exit_code: u8, message: Str) -> CommandResult {
  CommandResult { exit_code, stderr: "paginate: {message}\n" }
}

const two_pages = "A \{ref b}\n\{chapter b} B"

test "pages are written for an embosser, or for a screen" with scenarios {
  with_book(two_pages, () => {
    expect run_command("book --width 10").stdout
      == "        #A\r\n  A #B\r\n\u{c}        #B\r\n    B\r\n\u{c}"

    on_screen = run_command("book --width 10 --numbering lower --first-page 4 --code unicode")
    expect on_screen.stdout.replace("\u{2800}", ".")
      == "........⠼⠲\n..⠁.⠼⠢\n\u{c}........⠼⠢\n....⠃\n\u{c}"
  })
}

test "--out gets the same pages" with scenarios {
  with_book(two_pages, () => {
    result = run_command("book --out old")
    expect result == CommandResult { stderr: "2 pages, settled in 1 pass. Nothing shifted.\n" }
    expect read_file("old") == run_command("book").stdout
  })
}

test "whatever fails, --out has the old pages or all of the new ones" with scenarios {
  with_book(two_pages, () => check_all_or_nothing("book --out old"))
}

test "a mistake in the book is reported, and nothing is written" with scenarios {
  with_book("A\n\{ref b}", () => {
    expect run_command("book --out old") == refused(1, "line 2: no heading or mark is named b")
    expect read_file("old") == "OLD"
  })
}

test "a comment doesn't hide a chapter whose lines have another ending" with scenarios {
  (ending, code) = each(("\r", "000D"), ("\u{c}", "000C"), ("\u{2028}", "2028"))
  pasted = ["\{comment} From the old disk", "\{chapter} TWO", "BBB"].join(ending)
  with_book("\{chapter} ONE\nAAA\n{pasted}\n", () => {
    expect run_command("book")
      == refused(1, "line 3: a comment can't hold U+{code}, so end its line with LF or CR LF")
  })
}

test "a reference is checked against the numbering that was asked for" with scenarios {
  with_book(`{mark a}A {ref a}4`, () => {
    expect run_command("book").exit_code == 0
    expect run_command("book --numbering lower")
      == refused(1, "line 1: 4 would be read as part of the page number before it")
  })
}

test "a command that can't work is refused" with scenarios {
  with_book(two_pages, () => {
    expect run_command("x") == refused(2, `"x": no such file or folder`)
    expect run_command("book --out ./book") == refused(2, "--out would overwrite the book")
    expect read_file("book") == two_pages
    for option in ["--width 9", "--height 1", "--first-page 0", "--numbering greek"] {
      expect run_command("book {option}").exit_code == 2
    }

    expect run_command("book --width 10 --first-page 999")
      == refused(1, "page 1000 needs a wider line for its number")
    expect run_command("book --out no/pages").exit_code == 3
  })
}

const flipping_format = "--width 11 --height 2 --numbering roman --first-page 7"

test "a flip is settled by leaving room for the longer number" with scenarios {
  with_book(flipping_book, () => {
    expect run_command("book {flipping_format}").stdout
      == "       ;VII\r\n  AAAAA\r\n\u{c}      ;VIII\r\n;IX\r\n\u{c}        ;IX\r\n  B\r\n\u{c}"
  })
}

test "on request, a flip stops the program, which names the reference" with scenarios {
  with_book(flipping_book, () => {
    expect run_command("book {flipping_format} --on-flip stop") == refused(4, """
      the layout keeps flipping, because of:
        the reference to end (line 3) in the paragraph at line 1: page 8 or 9
      """)
  })
}

test "an entry in the contents can be responsible for a flip" with scenarios {
  with_book("\{contents} C\n\{chapter} AAAA BB", () => {
    result =
      run_command("book --width 12 --height 2 --numbering roman --first-page 6 --on-flip stop")
    expect result.stderr.ends_with("the contents entry for the heading at line 2: page 8 or 9\n")
  })
}

test "a wrong answer from Python gives no pages" with scenarios {
  Proposer.propose.answer_next(["  A"])
  with_book(two_pages, () => {
    expect run_command("book")
      == refused(5, "textwrap's lines were refused: the end of the text is missing")
  })
}

// The rows of each page that's written, and the note.
fn laid_out(options: Str) -> (List<List<Text>>, Text) {
  result = run_command("book --width 16 {options}")
  expect result.exit_code == 0 and result.stdout.ends_with("\r\n\u{c}")
  pages = result.stdout.trim_suffix("\r\n\u{c}").split_text("\r\n\u{c}")
  (pages.map(page => page.split_text("\r\n").map(row => Text(row))), result.stderr)
}

const story = "AAAAAA BBBBBB CCCCCC DDDDDD EEEEEE FFFFFF GGGGGG"

test "a booklet with no chapters has no running head after its contents" with scenarios {
  with_book("\{contents} TOC\n\{section} ONE\n{story}\n", () => {
    expect laid_out("--height 5").0 == [
      ["              #A", "      TOC", "", `  ONE """"""" #B`],
      ["              #B", "    ONE", "  AAAAAA BBBBBB", "CCCCCC DDDDDD", "EEEEEE FFFFFF"],
      ["              #C", "GGGGGG"],
    ]
  })
}

test "a preface between the contents and the first chapter has no running head" with scenarios {
  with_book("\{contents} TOC\n{story}\n\{chapter a} ONE\n{story}\nSEE \{ref a}\n", () => {
    expect laid_out("--height 5").0 == [
      ["              #A", "      TOC", "", `ONE """"""""" #C`],
      ["              #B", "  AAAAAA BBBBBB", "CCCCCC DDDDDD", "EEEEEE FFFFFF", "GGGGGG"],
      ["              #C", "      ONE", "", "  AAAAAA BBBBBB", "CCCCCC DDDDDD"],
      ["      ONE     #D", "EEEEEE FFFFFF", "GGGGGG SEE #C"],
    ]
  })
}

test "a chapter gets its running head back after the contents" with scenarios {
  with_book("\{chapter} ONE\nAAAAAA\n\{contents} TOC\n{story}\n\{chapter} TWO\nZZ\n", () => {
    expect laid_out("--height 5").0 == [
      ["              #A", "      ONE", "", "  AAAAAA"],
      ["              #B", "      TOC", "", `ONE """"""""" #A`, `TWO """"""""" #D`],
      ["      ONE     #C", "  AAAAAA BBBBBB", "CCCCCC DDDDDD", "EEEEEE FFFFFF", "GGGGGG"],
      ["              #D", "      TWO", "", "  ZZ"],
    ]
  })
}

test "a page that starts with an entry has the contents' title, whatever follows" with scenarios {
  sections = ["S\nAA", "T\nBB", "U\nCC", "V\nDD", "W\nEE"].map(text => "\{section} {text}\n")
  with_book("\{contents} TOC\n{sections.join("")}", () => {
    expect laid_out("--height 7").0 == [
      [
        "              #A",
        "      TOC",
        "",
        `  S """"""""" #B`,
        `  T """"""""" #C`,
        `  U """"""""" #C`,
        `  V """"""""" #D`,
      ],
      ["      TOC     #B", `  W """"""""" #D`, "", "    S", "  AA"],
      ["              #C", "    T", "  BB", "", "    U", "  CC"],
      ["              #D", "    V", "  DD", "", "    W", "  EE"],
    ]
  })
}

const first_heading_cut = "\nRunning heads cut short:\n  the heading at line 1\n"

test "the note names a chapter whose head is cut short after the contents" with scenarios {
  with_book("\{chapter} ONE TWO THREE\n\{contents} TOC\n{story}\n", () => {
    (pages, message) = laid_out("--height 4")
    expect pages == [
      ["              #A", " ONE TWO THREE"],
      ["              #B", "      TOC", "", "ONE TWO THREE #A"],
      ["    ONE TWO   #C", "  AAAAAA BBBBBB", "CCCCCC DDDDDD", "EEEEEE FFFFFF"],
      ["    ONE TWO   #D", "GGGGGG"],
    ]

    expect message.ends_with(first_heading_cut)
  })
}

test "the note names the contents if its own head is cut short" with scenarios {
  with_book("\{contents} THE LIST OF IT\n\{section} S\nAAAAAA BBBBBB CCCCCC\n", () => {
    (pages, message) = laid_out("--height 2 --numbering lower --first-page 7")
    expect pages == [
      ["              #7", " THE LIST OF IT"],
      ["THE LIST OF   #8", `  S """"""""" #9`],
      ["              #9", "    S"],
      ["             #10", "  AAAAAA BBBBBB"],
      ["             #11", "CCCCCC"],
    ]

    expect message.ends_with(first_heading_cut)
  })
}

test "the note doesn't name a contents that heads no page" with scenarios {
  with_book("\{contents} THE LIST OF IT\n{story}\n", () => {
    expect laid_out("--height 4").1 == "2 pages, settled in 1 pass. Nothing shifted.\n"
  })
}
