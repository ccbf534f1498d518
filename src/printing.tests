import ./markup
import ./settle

fn printed(source: Str, format: Format) -> List<List<Text>> {
  book = markup.parse(source)
  print(book, format, settle.settle(book, format)).flat_map(volume => volume).map(page => {
    ([page.top] + page.body).map(row => row.map(cell => u8(cell)).into_text_lossy())
  })
}

test "a page has its number at the top right, and references are filled in" {
  source = "A 7\{ref b}7  Z\n\{section} S\nT\n\{chapter b} B"
  expect printed(source, Format { width: 12, first_page: 9 })
    == [["          #I", "  A 7#AJ7  Z", "", "    S", "  T"], ["         #AJ", "     B"]]
}

fn tops(source: Str, width: Int, two_sided: Bool = false) -> List<Text> {
  printed(source, Format { width, height: 2, two_sided }).map(rows => rows[0])
}

test "a running head is on each page of its chapter but the first" {
  expect tops("A\n\nA\n\{chapter} B\nX\n\{chapter} C\nY", 13) == [
    "           #A",
    "           #B",
    "           #C",
    "      B    #D",
    "           #E",
    "      C    #F",
  ]
}

test "a long running head moves left, and then loses whole words" {
  source = "\{chapter} AAAAAA BBB\nX"
  expect tops(source, 16)[1] == " AAAAAA BBB   #B"
  expect tops(source, 15)[1] == "AAAAAA BBB   #B"
  expect tops(source, 14)[1] == "   AAAAAA   #B"
  expect tops(source, 10)[1] == "        #B"
}

test "an entry leads to its page number, with guide dots if there's room for two" {
  source = "\{contents} C\nP\n\{chapter} AAAAAAA\n\{section} BBBBBB\n\{section} CCCC DDDD E"
  expect printed(source, Format { width: 14, first_page: 9 })[0] == [
    "            #I",
    "      C",
    "",
    `AAAAAAA "" #AJ`,
    "  BBBBBB   #AJ",
    "  CCCC",
    "    DDDD E #AJ",
    "",
    "  P",
  ]
}

test "longer numbers can lengthen the contents, which moves the chapters again" {
  rows =
    printed("\{contents} C\n\{chapter} AAAA BB", Format { width: 10, height: 2, first_page: 8 })
  expect rows.map(page => page[1]) == ["    C", "AAAA", "    BB #AA", " AAAA BB"]
}

test "an entry's number is at the margin, even with room to spare" {
  format = Format { width: 12, height: 2, numbering: :roman, first_page: 6 }
  expect printed("\{contents} C\n\{chapter} AAAA BB", format)[2] == ["   C   ;VIII", "    BB   ;IX"]
}

test "each reference is plain or full by its own page, even within a paragraph" {
  source = "\{mark a}AAAAAA \{ref a} \{ref a} \{ref b} \{mark b}B"
  expect printed(source, Format { width: 12, height: 2, volume_pages: 1 })
    == [["      V#AP#A", "  AAAAAA #A"], ["      V#BP#A", "V#AP#A #A B"]]
}

test "a volume's own contents has running heads, and the chapter's comes back after it" {
  source = "\{contents} T\n\{chapter} C\nA\n\nA\n\nA\n\{section} S"
  expect printed(source, Format { width: 12, height: 2, volume_pages: 7 })[7..]
    == [["      V#BP#A", "     T"], ["     T    #B", `  S """"" #C`], ["     C    #C", "    S"]]
}

test "a blank page has only its number, even where the chapter carries on after the contents" {
  source = "\{chapter} C\n\{contents} T\nA"
  expect printed(source, Format { width: 12, height: 2, two_sided: true }) == [
    ["          #A", "     C"],
    ["          #B"],
    ["          #C", "     T"],
    ["     T    #D", `C """"""" #A`],
    ["     C    #E", "  A"],
  ]
}

test "a section gets no blank page, and nor does the rest of a long heading" {
  expect tops("\{chapter} C\n\{section} S", 12, two_sided: true) == ["          #A", "     C    #B"]
  expect tops("\{chapter} C DDDDDDDDDDD", 12, two_sided: true) == ["          #A", "     C    #B"]
}
