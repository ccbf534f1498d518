// Reads a transcriber's file. Markup is written in braces, which aren't Braille ASCII.
part proofs/markup

import ./book {
  Block, Book, Kind, Label, Reference, Slot, Symbol, Target, Word, are_divided, has_no_entries,
  own_slot, symbols_of, text_of, titles_of, titles_to_list,
}
import ./braille
import ./contents { Listed, are_listed }
import ./numbering { Numbering }
import ./source {
  HeadingLine, Piece, has_headings_of, heading_in, headings_on, is_read_from, is_spelled_as_name,
  later_lines, lines_of, pieces_in, pieces_on, pieces_on_line, places_of, stretches_of, tag_piece,
  text_among,
}

pub data Mistake { line: Int, reason: Text }

// A tag such as `{ref storm}`, and the rest of its line. `inside` is all that's between its braces.
data Tag { inside: Str, keyword: Str, name: Str?, rest: Str }

// A reference may come before its target, whose position is none until then.
data Draft { name: Text?, source_line: Int, position: Size? = none }

type Reader {
  numbering: Numbering,
  line: Int = 0,
  blocks: List<Block> = [],
  division: Size = 0,
  drafts: List<Draft> = [],
  labels: Map<Text, Label> = Map(),
  position: Size = 0,
  slot_count: Size = own_slot + 1,
  contents_heading: Size? = none,
  listed: List<Listed> = [],
  // These describe the block that's being read.
  words: List<Word> = [],
  first_line: Int = 0,
  gap: Size = 1,
  has_marks: Bool = false,
  waiting_mark_line: Int? = none,
  pieces: ProofOnly<List<Piece>> = proof_only([]),  // All that has been read.
}
  claim has_text(text_of(@blocks) + symbols_of(@words), @drafts, text_among(@pieces))
  claim @position == text_among(@pieces).size
  claim are_indexed(@drafts, @labels)
  claim every name: Text {
    places_of(name, @pieces) == drafted_places(name, @drafts, @labels)
  }
  claim has_no_entries(@blocks)
  claim every block in @blocks { block.division <= @division }

pub fn parse(file: [u8], numbering: Numbering = :upper) -> Book fails Mistake {
  claim if succeeds { is_read_from(result, file) and has_headings_of(result, file) }

  spec lines = lines_of(file)
  var reader = Reader { numbering }
  for bytes in (file.strip_prefix("\u{feff}") else file).split('\n') {
    invariant 0 <= reader.line <= lines.size and _rest.remaining() == lines[reader.line..]
    invariant reader.pieces == pieces_on(lines[..reader.line])
    invariant reader.heading_lines() == headings_on(lines[..reader.line])
    invariant reader.knows_its_headings()

    reader.line += 1
    text = bytes.utf8() else fail reader.mistake("this line isn't UTF-8")
    reader.read_line(text.trim_suffix("\r").replace("\u{2800}", " ").trim_chars(" "))
  }

  reader.end_block(:paragraph)
  if reader.blocks.is_empty() { fail Mistake { line: 1, reason: "the book has no text" } }
  targets = reader.targets()
  var blocks = take reader.blocks
  if reader.contents_heading is some(at) { contents.insert(edit blocks, at, reader.listed) }
  Book(blocks, targets, reader.slot_count)
}

fn Reader.mistake(self, take reason: Text) -> Mistake { Mistake { line: @line, reason } }

fn Reader.read_line(edit self, text: Str) {
  proved require @knows_its_headings()
  claim if succeeds { @knows_its_headings() }
  claim if succeeds { @pieces == old @pieces + pieces_on_line(text) }
  claim if succeeds {
    @heading_lines() == (old self).heading_lines() + heading_in(text, old @position)
  }

  if text.is_empty() { return @end_block(:paragraph) }
  if text.starts_with(comment_tag) { return @check_comment(text) }
  if text.starts_with("\{") {
    tag = read_tag(text, @line)
    match tag.keyword {
      "contents" => return @read_heading(:contents, tag)
      "chapter" => return @read_heading(:chapter, tag)
      "section" => return @read_heading(:section, tag)
      else => {}
    }
  }

  @read_text(text, :paragraph)
}

// A line is only left out if it begins with exactly this, so that she can't lose one by a slip. A
// tag that only looks like it is refused.
const comment_tag = `{comment}`

// A tag such as `{comment check}` looks like a note that ends at its brace, so her text may follow.
fn Reader.refuse_if_almost_comment(self, tag: Tag) {
  if tag.inside.starts_with("comment") and tag.inside != "comment" {
    advice = "To leave out a whole line, begin it with {comment_tag}"
    fail @mistake("there's no markup called \{{tag.inside}}. {advice}")
  }
}

// An editor may show a new line after any of these, so a comment that had one could hide her text.
const line_breaks = ['\u{b}', '\u{c}', '\r', '\u{85}', '\u{2028}', '\u{2029}']

fn Reader.check_comment(self, text: Str) {
  claim if succeeds { later_lines(text).is_empty() }

  var rest = text
  while rest.chars.first() is some(character) {
    invariant later_lines(rest) == later_lines(text)

    if line_breaks.has(character) {
      fail @mistake(
        "a comment can't hold {code_point(character)}, so end its line with LF or CR LF"
      )
    }

    rest = rest[character.utf8_size()..]
  }
}

fn read_tag(text: Str, line: Int) -> Tag {
  proved require text.starts_with("\{")
  claim if succeeds {
    pieces_in(text) == [tag_piece(result.keyword, result.name)] + pieces_in(result.rest)
  }

  (inside, some(rest)) = text[1..].cut('}')
    else fail Mistake { line, reason: "a \{ isn't closed on its line" }

  (keyword, name) = inside.cut(' ')
  Tag { inside, keyword, name, rest }
}

fn Reader.check_name(self, tag: Tag) {
  claim if succeeds and tag.name is some(name) { is_spelled_as_name(name) }

  if tag.name is some(name) and not is_name(name) {
    fail @mistake("\{{tag.inside}} needs a name that has only letters, digits, - and _")
  }
}

const name_bytes = ascii_set_where(c => c.is_letter() or c.is_digit() or c is '-' | '_')

fn is_name(text: Str) -> Bool {
  not text.is_empty() and text.bytes.all(c => name_bytes.has(c))
}

fn Reader.read_heading(edit self, kind: Kind, tag: Tag) {
  proved require kind.is_heading and @knows_its_headings()
  claim if succeeds { @knows_its_headings() }
  claim if succeeds {
    @pieces == old @pieces + [Piece.target(tag.name)] + pieces_in(tag.rest)
  }

  claim if succeeds and tag.name is some(name) { is_spelled_as_name(name) }
  claim if succeeds {
    size = text_among(pieces_in(tag.rest)).size
    @heading_lines()
      == (old self).heading_lines() + [HeadingLine { kind, start: old @position, size }]
  }

  @check_name(tag)
  @end_block(:paragraph)
  label = @add_target(tag.name)
  if kind == :contents {
    if @contents_heading is not none { fail @mistake("the book already has its contents") }
    @contents_heading = @blocks.size
  } else {
    entry: Kind = if kind == :chapter { :chapter_entry } else { :section_entry }
    reference = new_reference(label, edit @slot_count)
    @listed.push(Listed { heading: @blocks.size, reference, kind: entry })
  }

  @read_text(tag.rest, kind)
  if @words.is_empty() { fail @mistake("this heading has no text") }
  if kind != :section { @division += 1 }
  @end_block(kind)
}

fn Reader.read_text(edit self, text: Str, kind: Kind) {
  claim keeps_places(@drafts, old @drafts)
  claim if succeeds { @pieces == old @pieces + pieces_in(text) }

  var rest = text
  @gap = 1
  while rest.chars.first() is some(character) {
    invariant @pieces + pieces_in(rest) == old @pieces + pieces_in(text)
    invariant keeps_places(@drafts, old @drafts)

    if character == ' ' {
      proof blanks_are_skipped(rest, rest.skip(0, " "))
      @gap = rest.skip(0, " ")
      rest = rest[@gap..]
    } else if character == '{' {
      if kind != :paragraph { fail @mistake("a heading can't have markup inside it") }
      tag = read_tag(rest, @line)
      @add_inline(tag)
      rest = tag.rest
    } else {
      cell = braille.cell_of(character) else fail @mistake(not_a_cell(character))
      if @touches_reference() and @numbering.digits.has(cell) {
        fail @mistake("{character} would be read as part of the page number before it")
      }

      @add_symbol(:cell(cell))
      rest = rest[character.utf8_size()..]
    }
  }
}

fn Reader.touches_reference(self) -> Bool {
  @gap == 0 and @words.last() is some(word) and word.symbols.last() is some(:reference(_))
}

fn not_a_cell(character: Char) -> Text {
  if character is '`' | '|' | '}' | '~' {
    "{character} isn't Braille ASCII, so write {Char(u8(Int(character) - 32))} for that cell"
  } else {
    "{code_point(character)} isn't a six-dot braille cell"
  }
}

fn code_point(character: Char) -> Text { "U+{Int(character).hex(4).upper_ascii()}" }

fn Reader.add_inline(edit self, tag: Tag) {
  claim if succeeds { @pieces == old @pieces + [tag_piece(tag.keyword, tag.name)] }

  @refuse_if_almost_comment(tag)
  @check_name(tag)
  match (tag.keyword, tag.name) {
    ("ref", some(name)) => {
      label = @label_for(name)
      @add_symbol(:reference(new_reference(label, edit @slot_count)))
    }
    ("mark", some(_)) => {
      _ = @add_target(tag.name)
      @has_marks = true
      @waiting_mark_line = @line
    }
    ("ref" | "mark", none) => fail @mistake("\{{tag.keyword}} needs a name")
    ("contents" | "chapter" | "section" | "comment", _) =>
      fail @mistake("\{{tag.keyword}} has to begin its line")
    else => fail @mistake("there's no markup called \{{tag.keyword}}")
  }
}

fn Reader.add_symbol(edit self, symbol: Symbol) {
  proved require is_known(symbol, @drafts)
  claim @pieces == old @pieces + [piece_for(symbol, old @drafts)]

  if @words.is_empty() { @first_line = @line }
  if @gap > 0 { @words.push(Word { gap: @gap, symbols: [] }) }
  @words[@words.size - 1].symbols.push(symbol)
  @pieces = proof_only(@pieces + [piece_for(symbol, @drafts)])
  @position += 1
  @gap = 0
  @waiting_mark_line = none
}

fn Reader.end_block(edit self, kind: Kind) {
  proved require kind is not :chapter_entry | :section_entry
  claim if succeeds and kind == :paragraph and (old self).knows_its_headings() {
    @knows_its_headings()
  }

  claim @pieces == old @pieces
  claim if succeeds { @words.is_empty() }

  if @waiting_mark_line is some(line) {
    fail Mistake { line, reason: "a mark needs some text after it in its paragraph" }
  }

  if @words.is_empty() { return }
  @blocks.push(Block {
    kind,
    words: replace(edit @words, []),
    division: @division,
    source_line: @first_line,
    has_marks: replace(edit @has_marks, false),
  })
}

fn Reader.label_for(edit self, name: Str?) -> Label {
  claim @pieces == old @pieces and result < @drafts.size and @drafts[result].name == name

  if name is some(known) and @labels.get(known) is some(label) { return label }
  label = Label(@drafts.size)
  @drafts.push(Draft { name, source_line: @line })
  if name is some(new) { @labels[new] = label }
  label
}

fn new_reference(label: Label, edit slot_count: Size) -> Reference {
  slot_count += 1
  Reference { label, slot: Slot(slot_count - 1) }
}

// Adds a target at the next symbol.
fn Reader.add_target(edit self, name: Str?) -> Label {
  claim if succeeds { @pieces == old @pieces + [Piece.target(name)] }

  label = @label_for(name)
  if @drafts[label].position is not none {
    fail @mistake("this name is already used on line {@drafts[label].source_line}")
  }

  @drafts[label] = Draft { name, source_line: @line, position: @position }
  @pieces = proof_only(@pieces + [Piece.target(name)])
  label
}

fn Reader.targets(self) -> List<Target> {
  claim if succeeds { result.size == @drafts.size }
  claim if succeeds {
    every label, draft in @drafts {
      result[label].name == draft.name and draft.position == result[label].position
    }
  }

  @drafts.map(draft => {
    position = draft.position else {
      name = draft.name else panic("only a reference leaves a target without a position")
      fail Mistake { line: draft.source_line, reason: "no heading or mark is named {name}" }
    }

    Target { name: draft.name, source_line: draft.source_line, position }
  })
}
