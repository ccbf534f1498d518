import ./helpers { shown }

fn outline(source: Str) -> List<Text> {
  parse(source).blocks.map(block => "{block.source_line} {block.kind.name}: {shown(block.words)}")
}

fn refusal(source: [u8], numbering: Numbering = :upper) -> Text {
  _ = parse(source, numbering) catch e { return "{e.line}: {e.reason}" }
  "accepted"
}

test "a blank line or a heading ends a paragraph, and a comment doesn't" {
  expect outline("A\n\{comment} Café\nB\n \nC\n\{chapter} D E\nF\n\{section s}G")
    == ["1 paragraph: A B", "5 paragraph: C", "6 chapter: D E", "7 paragraph: F", "8 section: G"]
}

test "a comment can hold any character but a line break" {
  for code in 0..0x3000 {
    character = Char.of(u32(code)) else panic("these are all characters")
    is_accepted = refusal("A\n\{comment} B{character}C\r\n") == "accepted"
    expect is_accepted == (code is not 0x0b..=0x0d | 0x85 | 0x2028 | 0x2029)
  }
}

test "a comment's braces can hold nothing else, wherever they are" {
  tag = "\{comment{each(" ", "  a", " a", " a b", "\ta", ":a", "s", "⠁", " \{a")}}"
  expect refusal("A\n{each("", " ", "B ")}{tag}{each("", " C")}")
    == "2: there's no markup called {tag}. To leave out a whole line, begin it with \{comment}"
}

test "a comment's tag needs no blank after it, and may have some before it" {
  expect outline("A\n{each("", "  ", "\u{2800}")}\{comment}{each("", "B", "}")}\nC")
    == ["1 paragraph: A C"]
}

test "blanks are kept inside a line" {
  expect outline("  A   B  \n  C") == ["1 paragraph: A   B C"]
}

test "either code is read, with any line ending and a byte-order mark" {
  expect outline("\u{feff}⠠⠁\u{2800}b\r\n\u{2800}\r\n#c\r\n")
    == ["1 paragraph: ,A B", "3 paragraph: #C"]
}

test "each block belongs to the latest chapter" {
  book = parse("A\n\{chapter} B\n\{section} C\n\{chapter} D\nE")
  expect book.blocks.map(block => block.division) == [0, 1, 1, 2, 2]
  expect book.headings == [none, 1, 1, 3, 3]
}

test "a target is at the next symbol, and can be cited before or after" {
  source = "7\{ref b}7 \{mark a} XY\{mark c}Z\n\{chapter b} T\n\{ref a}"
  expect outline(source) == ["1 paragraph: 7\{0}7 XYZ", "2 chapter: T", "3 paragraph: \{1}"]
  expect parse(source).targets.map(target => (target.source_line, Int(target.position)))
    == [(2, 6), (1, 3), (1, 5)]
}

test "the contents lists every chapter and section, before it or after" {
  source = "\{chapter} A\n\{contents} C\nP\n\{section} S"
  expect outline(source) == [
    "1 chapter: A", "2 contents: C", "1 chapter_entry: A", "4 section_entry: S", "3 paragraph: P",
    "4 section: S",
  ]
  expect parse(source).blocks.map(block => block.division) == [1, 2, 2, 2, 2, 2]
  expect parse(source).headings == [0, 1, 1, 1, 0, 0]
  expect parse(source).blocks.filter_map(block => block.leads_to?.label) == [0, 2]
}

test "each mistake is refused with its line" {
  expect refusal("\n \n\{comment} A") == "1: the book has no text"
  expect refusal(concat(["A\n", [0xff]])) == "2: this line isn't UTF-8"
  expect refusal("A\tB") == "1: U+0009 isn't a six-dot braille cell"
  expect refusal("A\rB") == "1: U+000D isn't a six-dot braille cell"
  expect refusal("⡁") == "1: U+2841 isn't a six-dot braille cell"
  expect refusal("h|se") == `1: | isn't Braille ASCII, so write \ for that cell`
  expect refusal(`n{`) == `1: a { isn't closed on its line`
  expect refusal(`{page}`) == `1: there's no markup called {page}`
  expect refusal(`p{}s`) == `1: there's no markup called {}`
  expect refusal(`A {ref}`) == `1: {ref} needs a name`
  expect refusal(`{ref a b}`) == `1: {ref a b} needs a name that has only letters, digits, - and _`
  expect refusal(`{chapter a.b} C`)
    == `1: {chapter a.b} needs a name that has only letters, digits, - and _`
  expect refusal(`A {comment} B`) == `1: {comment} has to begin its line`
  expect refusal(`A {chapter} B`) == `1: {chapter} has to begin its line`
  expect refusal(`{chapter a}`) == "1: this heading has no text"
  expect refusal(`{section} A {mark b}B`) == "1: a heading can't have markup inside it"
  expect refusal("\{contents} A\n\{contents} B") == "2: the book already has its contents"
  expect refusal("A\n\{ref b}") == "2: no heading or mark is named b"
  expect refusal("\{mark a}A\n\{section a} B") == "2: this name is already used on line 1"
  expect refusal("A \{mark a}\n\nB") == "1: a mark needs some text after it in its paragraph"
}

test "a cell that would change a reference's number is refused" {
  expect refusal(`{mark a}{ref a}B`) == "1: B would be read as part of the page number before it"
  expect refusal(`{ref a}{mark a}B`) != "accepted"
  expect refusal(`{mark a}{ref a} B {ref a};B {ref a}4`) == "accepted"

  // A period is the same cell as a lower 4.
  expect refusal(`{mark a}{ref a}4`, :lower) != "accepted"
  expect refusal(`{mark a}{ref a}_4 {ref a}B`, :lower) == "accepted"
  expect refusal(`{mark a}{ref a}i`, :roman) != "accepted"
}

test "no input makes the reader panic" (source: Text, at: u8, byte: u8) {
  _ = refusal(source)
  var damaged = copy "\{chapter a} ⠁B\n\nC \{ref a}  \{mark b}D\n".bytes
  damaged[Int(at) % damaged.size] = byte
  _ = refusal(damaged)
}
