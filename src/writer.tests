// Makes up books, and remembers what a reader should find in them.
import random
import ./format { Format }
import ./numbering { Numbering }

pub type Short = Int where 1 <= it <= 7
pub type Long = Int where 8 <= it <= 40

pub type Step =
  | word(Short)
  | long_word(Long)
  | reference(target: u8, is_joined: Bool)
  | mark(is_joined: Bool)
  | wide_gap(Short)
  | line_break(has_comment: Bool)
  | paragraph
  | chapter(Short, Long?)
  | section(Short, Short)

// How many steps come before the contents, and the lengths of the words in its title.
pub data Contents { after: u8, first: Short, second: Long? }

pub data Title { text: Text, source_line: Int }

pub type Style = paragraph | chapter | section | contents | chapter_entry | section_entry

pub data Opening { style: Style, source_line: Int }

// What the reader should come to next, and after how many blanks. A block starts with none.
pub data Due {
  gap: Int?,
  what: What,
  opens: Opening? = none,  // The first cell of each block has this.
  target: Int? = none,
  title: Title? = none,  // The first cell of a chapter or the contents has this.
  is_in_contents: Bool = false,
  id: Int = 0,  // Its index among all that's due.
}

pub type What = letter(u8) | number_of(Int) | entry_number(Int)

// None of these is part of a page number in any style.
const letters = "KNOPQRSTUWYZ"

pub type Writer {
  pub source: Text = "",
  pub due: List<Due> = [],
  entries: List<Due> = [],
  entries_at: Size = 0,
  targets: Int = 0,
  pub target_lines: List<Int> = [],
  gap: Int? = none,
}

fn Writer.line(self) -> Int { @source.count("\n") + 1 }

fn Writer.add_due(edit self, what: What) {
  var due = Due { gap: @gap, what }
  if @gap is none {
    due.opens = Opening { style: :paragraph, source_line: @line() }
  }

  @due.push(due)
  @gap = 0
}

fn Writer.letters(edit self, count: Int) {
  for _ in 0..count {
    letter = letters[@due.size % letters.size]
    @source.push(letter)
    @add_due(:letter(letter))
  }
}

fn Writer.blanks(edit self, count: Int) {
  if @gap == 0 { (@source, @gap) = (@source + " ".repeat(count), count) }
}

fn Writer.end_block(edit self) { (@source, @gap) = (@source + "\n\n", none) }

fn Writer.heading(edit self, style: Style, first: Int, second: Int?) {
  @end_block()
  @source.add("\{{style.name} t{@targets}}")
  (start, title_start) = (@due.size, @source.size)
  @letters(first)
  if second is some(count) {
    @blanks(1)
    @letters(count)
  }

  @due[start].opens = Opening { style, source_line: @line() }
  if style == :contents {
    for edit due in @due[start..] { due.is_in_contents = true }
    @entries_at = @due.size
  } else {
    entry: Style = if style == :chapter { :chapter_entry } else { :section_entry }
    @entries.push(Due { ..@due[start], opens: Opening { style: entry, source_line: @line() } })
    @entries.extend(@due[start + 1..])
    @entries.push(Due { gap: none, what: :entry_number(@targets) })
  }

  @due[start].target = @targets
  if style != :section {
    @due[start].title = Title { text: @source[title_start..], source_line: @line() }
  }

  @target_lines.push(@line())
  @targets += 1
  @end_block()
}

pub fn write(steps: [Step], contents: Contents) -> Writer {
  target_count = 1 + steps.count(step => step is :mark(_) | :chapter(_, _) | :section(_, _))
  var writer = Writer {}
  for at in 0..=steps.size {
    if at == Int(contents.after) % (steps.size + 1) {
      writer.heading(:contents, contents.first, contents.second)
    }

    step = steps.get(at) else break
    match step {
      :word(count) => {
        writer.blanks(1)
        writer.letters(count)
      }
      :long_word(count) => {
        writer.blanks(1)
        writer.letters(count)
      }
      :reference(target, is_joined) => {
        if not is_joined { writer.blanks(1) }
        writer.source.add("\{ref t{target % target_count}}")
        writer.add_due(:number_of(target % target_count))
      }
      :mark(is_joined) => {
        if not is_joined { writer.blanks(1) }
        writer.source.add("\{mark t{writer.targets}}")
        writer.letters(1)
        writer.due[writer.due.size - 1].target = writer.targets
        writer.target_lines.push(writer.line())
        writer.targets += 1
      }
      :wide_gap(count) => writer.blanks(count)
      :line_break(has_comment) => if writer.gap is not none and not writer.source.ends_with("\n") {
        writer.source.add(if has_comment { "\n\{comment} K \{ref t0}\n" } else { "\n" })
        writer.gap = 1
      }
      :paragraph => writer.end_block()
      :chapter(first, second) => writer.heading(:chapter, first, second)
      :section(first, second) => writer.heading(:section, first, second)
    }
  }

  entries = writer.entries.map(due => Due { ..due, is_in_contents: true })
  writer.due = writer.due[..writer.entries_at] + entries + writer.due[writer.entries_at..]
  for id, edit due in writer.due { due.id = id }

  writer
}

// Each of these is just before the numbers change length.
pub table Start | page: Int {
  one           | 1
  seven         | 7
  seventeen     | 17
  ninety_six    | 96
}

pub type Extra = Int where 0 <= it <= 10

// The most pages in a volume.
pub type PageLimit = Int where 1 <= it <= 12

// Its lines are wider by what a full number adds, in up to nine volumes.
pub fn in_volumes(format: Format, volume_pages: Int) -> Format {
  Format { ..format, width: format.width + 4, volume_pages }
}

pub fn small_format(
  numbering: Numbering,
  start: Start,
  extra_width: Extra,
  extra_height: Extra,
) -> Format {
  // The lines are wide enough for any page number below 888.
  width = extra_width + if numbering == :roman { 18 } else { 10 }
  Format { width, height: 2 + extra_height, numbering, first_page: start.page }
}

// It's so full of references that it often flips, with roman numerals.
pub fn long_book(seed: Int) -> List<Step> {
  var rng = random.new(seed)
  List.filled_by(400, _ => match rng.below(20) {
    0..=4 => Step.reference(u8(rng.below(256)), rng.below(3) == 0)
    5 | 6 => Step.mark(rng.below(3) == 0)
    7 | 8 => Step.paragraph
    9 if rng.below(3) == 0 => Step.section(3, 1 + rng.below(7))
    else => Step.word(1 + rng.below(7))
  })
}

// Half of such a book, in chapters. Its references lead just ahead, so they're often near the end
// of a volume, and no two touch.
pub fn chaptered_book(seed: Int) -> List<Step> {
  var rng = random.new(seed), steps = List<Step>()
  for step in long_book(seed)[..200] {
    targets = steps.count(each => each is :mark(_) | :chapter(_, _) | :section(_, _))
    steps.push(match step {
      :reference(_, _) => Step.reference(u8(targets + rng.below(3)), false)
      :paragraph if rng.below(3) == 0 => Step.chapter(1 + rng.below(7), 8 + rng.below(4))
      else => step
    })
  }

  steps
}
