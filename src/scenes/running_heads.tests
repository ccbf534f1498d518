// Which title heads each page, and which the note says were cut short.
import server/scenarios
import ../main { with_book }
import ./common { laid_out }

const story = "AAAAAA BBBBBB CCCCCC DDDDDD EEEEEE FFFFFF GGGGGG"

const first_heading_cut = "\nRunning heads cut short:\n  the heading at line 1\n"

test "a booklet with no chapters has no running head after its contents" with scenarios {
  with_book("\{contents} TOC\n\{section} ONE\n{story}\n", () => {
    expect laid_out("--height 5").0 == [
      ["              #A", "      TOC", "", `  ONE """"""" #B`],
      ["              #B", "    ONE", "  AAAAAA BBBBBB", "CCCCCC DDDDDD", "EEEEEE FFFFFF"],
      ["              #C", "GGGGGG"],
    ]
  })
}

test "a preface between the contents and the first chapter has no running head" with scenarios {
  with_book("\{contents} TOC\n{story}\n\{chapter a} ONE\n{story}\nSEE \{ref a}\n", () => {
    expect laid_out("--height 5").0 == [
      ["              #A", "      TOC", "", `ONE """"""""" #C`],
      ["              #B", "  AAAAAA BBBBBB", "CCCCCC DDDDDD", "EEEEEE FFFFFF", "GGGGGG"],
      ["              #C", "      ONE", "", "  AAAAAA BBBBBB", "CCCCCC DDDDDD"],
      ["      ONE     #D", "EEEEEE FFFFFF", "GGGGGG SEE #C"],
    ]
  })
}

test "a chapter gets its running head back after the contents" with scenarios {
  with_book("\{chapter} ONE\nAAAAAA\n\{contents} TOC\n{story}\n\{chapter} TWO\nZZ\n", () => {
    expect laid_out("--height 5").0 == [
      ["              #A", "      ONE", "", "  AAAAAA"],
      ["              #B", "      TOC", "", `ONE """"""""" #A`, `TWO """"""""" #D`],
      ["      ONE     #C", "  AAAAAA BBBBBB", "CCCCCC DDDDDD", "EEEEEE FFFFFF", "GGGGGG"],
      ["              #D", "      TWO", "", "  ZZ"],
    ]
  })
}

test "a page that starts with an entry has the contents' title, whatever follows" with scenarios {
  sections = ["S\nAA", "T\nBB", "U\nCC", "V\nDD", "W\nEE"].map(text => "\{section} {text}\n")
  with_book("\{contents} TOC\n{sections.join("")}", () => {
    expect laid_out("--height 7").0 == [
      [
        "              #A",
        "      TOC",
        "",
        `  S """"""""" #B`,
        `  T """"""""" #C`,
        `  U """"""""" #C`,
        `  V """"""""" #D`,
      ],
      ["      TOC     #B", `  W """"""""" #D`, "", "    S", "  AA"],
      ["              #C", "    T", "  BB", "", "    U", "  CC"],
      ["              #D", "    V", "  DD", "", "    W", "  EE"],
    ]
  })
}

test "the note names a chapter whose head is cut short after the contents" with scenarios {
  with_book("\{chapter} ONE TWO THREE\n\{contents} TOC\n{story}\n", () => {
    (pages, message) = laid_out("--height 4")
    expect pages == [
      ["              #A", " ONE TWO THREE"],
      ["              #B", "      TOC", "", "ONE TWO THREE #A"],
      ["    ONE TWO   #C", "  AAAAAA BBBBBB", "CCCCCC DDDDDD", "EEEEEE FFFFFF"],
      ["    ONE TWO   #D", "GGGGGG"],
    ]

    expect message.ends_with(first_heading_cut)
  })
}

test "the note names the contents if its own head is cut short" with scenarios {
  with_book("\{contents} THE LIST OF IT\n\{section} S\nAAAAAA BBBBBB CCCCCC\n", () => {
    (pages, message) = laid_out("--height 2 --numbering lower --first-page 7")
    expect pages == [
      ["              #7", " THE LIST OF IT"],
      ["THE LIST OF   #8", `  S """"""""" #9`],
      ["              #9", "    S"],
      ["             #10", "  AAAAAA BBBBBB"],
      ["             #11", "CCCCCC"],
    ]

    expect message.ends_with(first_heading_cut)
  })
}

test "the note doesn't name a contents that heads no page" with scenarios {
  with_book("\{contents} THE LIST OF IT\n{story}\n", () => {
    expect laid_out("--height 4").1 == "2 pages, settled in 1 pass. Nothing shifted.\n"
  })
}
