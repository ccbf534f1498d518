// Reads a transcriber's file. Markup is written in braces, which aren't Braille ASCII.
import ./book { Block, Book, Kind, Label, Symbol, Target, Word }
import ./braille
import ./contents { Listed }
import ./numbering { Numbering }

pub data Mistake { line: Int, reason: Text }

// A tag such as `{ref storm}`, and the rest of its line.
data Tag { keyword: Str, name: Str?, rest: Str }

// A reference may come before its target, whose position is none until then.
data Draft { name: Text?, source_line: Int, position: Size? = none }

type Reader {
  numbering: Numbering,
  line: Int = 0,
  blocks: List<Block> = [],
  division: Size = 0,
  drafts: List<Draft> = [],
  labels: Map<Text, Label> = Map(),
  position: Size = 0,
  contents_heading: Size? = none,
  listed: List<Listed> = [],
  // These describe the block that's being read.
  words: List<Word> = [],
  first_line: Int = 0,
  gap: Size = 1,
  has_marks: Bool = false,
  waiting_mark_line: Int? = none,
}

pub fn parse(source: [u8], numbering: Numbering = :upper) -> Book fails Mistake {
  var reader = Reader { numbering }
  for bytes in (source.strip_prefix("\u{feff}") else source).split('\n') {
    reader.line += 1
    text = bytes.utf8() else fail reader.mistake("this line isn't UTF-8")
    reader.read_line(text.trim_suffix("\r").replace("\u{2800}", " ").trim_chars(" "))
  }

  reader.end_block(:paragraph)
  if reader.blocks.is_empty() { fail Mistake { line: 1, reason: "the book has no text" } }
  if reader.contents_heading is some(at) { contents.insert(edit reader.blocks, at, reader.listed) }
  targets = reader.targets()
  Book(take reader.blocks, targets)
}

fn Reader.mistake(self, take reason: Text) -> Mistake { Mistake { line: @line, reason } }

fn Reader.read_line(edit self, text: Str) {
  if text.is_empty() { return @end_block(:paragraph) }
  if text.starts_with("\{") {
    tag = read_tag(text, @line)
    match tag.keyword {
      "comment" => return
      "contents" => return @read_heading(:contents, tag)
      "chapter" => return @read_heading(:chapter, tag)
      "section" => return @read_heading(:section, tag)
      else => {}
    }
  }

  @read_text(text, :paragraph)
}

const name_bytes = ascii_set_where(c => c.is_letter() or c.is_digit() or c is '-' | '_')

fn read_tag(text: Str, line: Int) -> Tag {
  (inside, some(rest)) = text[1..].cut('}')
    else fail Mistake { line, reason: "a \{ isn't closed on its line" }

  (keyword, name) = inside.cut(' ')
  if name is some(written) and not is_name(written) {
    fail Mistake { line, reason: "\{{inside}} needs a name that has only letters, digits, - and _" }
  }

  Tag { keyword, name, rest }
}

fn is_name(text: Str) -> Bool {
  not text.is_empty() and text.bytes.all(c => name_bytes.has(c))
}

fn Reader.read_heading(edit self, kind: Kind, tag: Tag) {
  @end_block(:paragraph)
  label = @add_target(tag.name)
  if kind == :contents {
    if @contents_heading is not none { fail @mistake("the book already has its contents") }
    @contents_heading = @blocks.size
  } else {
    entry: Kind = if kind == :chapter { :chapter_entry } else { :section_entry }
    @listed.push(Listed { heading: @blocks.size, label, kind: entry })
  }

  @read_text(tag.rest.trim_chars(" "), kind)
  if @words.is_empty() { fail @mistake("this heading has no text") }
  if kind != :section { @division += 1 }
  @end_block(kind)
}

fn Reader.read_text(edit self, text: Str, kind: Kind) {
  var rest = text
  @gap = 1
  while rest.chars.first() is some(character) {
    if character == ' ' {
      @gap = rest.skip(0, " ")
      rest = rest[@gap..]
    } else if character == '{' {
      if kind != :paragraph { fail @mistake("a heading can't have markup inside it") }
      tag = read_tag(rest, @line)
      @add_inline(tag)
      rest = tag.rest
    } else {
      cell = braille.cell_of(character) else fail @mistake(not_a_cell(character))
      if @touches_reference() and @numbering.digits.has(cell) {
        fail @mistake("{character} would be read as part of the page number before it")
      }

      @add_symbol(:cell(cell))
      rest = rest[character.utf8_size()..]
    }
  }
}

fn Reader.touches_reference(self) -> Bool {
  @gap == 0 and @words.last() is some(word) and word.symbols.last() is some(:reference(_))
}

fn not_a_cell(character: Char) -> Text {
  if character is '`' | '|' | '}' | '~' {
    "{character} isn't Braille ASCII, so write {Char(u8(Int(character) - 32))} for that cell"
  } else {
    "U+{Int(character).hex(4).upper_ascii()} isn't a six-dot braille cell"
  }
}

fn Reader.add_inline(edit self, tag: Tag) {
  match (tag.keyword, tag.name) {
    ("ref", some(name)) => @add_symbol(:reference(@label_for(name)))
    ("mark", some(_)) => {
      _ = @add_target(tag.name)
      @has_marks = true
      @waiting_mark_line = @line
    }
    ("ref" | "mark", none) => fail @mistake("\{{tag.keyword}} needs a name")
    ("contents" | "chapter" | "section" | "comment", _) =>
      fail @mistake("\{{tag.keyword}} has to begin its line")
    else => fail @mistake("there's no markup called \{{tag.keyword}}")
  }
}

fn Reader.add_symbol(edit self, symbol: Symbol) {
  if @words.is_empty() { @first_line = @line }
  if @gap > 0 { @words.push(Word { gap: @gap, symbols: [] }) }
  @words[@words.size - 1].symbols.push(symbol)
  @position += 1
  @gap = 0
  @waiting_mark_line = none
}

fn Reader.end_block(edit self, kind: Kind) {
  if @waiting_mark_line is some(line) {
    fail Mistake { line, reason: "a mark needs some text after it in its paragraph" }
  }

  if @words.is_empty() { return }
  @blocks.push(Block {
    kind,
    words: replace(edit @words, []),
    division: @division,
    source_line: @first_line,
    has_marks: replace(edit @has_marks, false),
  })
}

fn Reader.label_for(edit self, name: Str?) -> Label {
  if name is some(known) and @labels.get(known) is some(label) { return label }
  label = Label(@drafts.size)
  @drafts.push(Draft { name, source_line: @line })
  if name is some(new) { @labels[new] = label }
  label
}

// Adds a target at the next symbol.
fn Reader.add_target(edit self, name: Str?) -> Label {
  label = @label_for(name)
  if @drafts[label].position is not none {
    fail @mistake("this name is already used on line {@drafts[label].source_line}")
  }

  @drafts[label] = Draft { name, source_line: @line, position: @position }
  label
}

fn Reader.targets(self) -> List<Target> {
  @drafts.map(draft => {
    position = draft.position else {
      name = draft.name else panic("only a reference leaves a target without a position")
      fail Mistake { line: draft.source_line, reason: "no heading or mark is named {name}" }
    }

    Target { name: draft.name, source_line: draft.source_line, position }
  })
}
