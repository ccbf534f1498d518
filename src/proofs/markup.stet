// What the reader keeps true as it goes. source.stet says what it has to end with.
part of markup

// This holds between lines, but not while a heading is being read.
spec fn Reader.knows_its_headings(self) -> Bool {
  titles = titles_to_list(@blocks)
  are_divided(@blocks)
    and @contents_heading == @blocks.find_where(block => block.kind == :contents)
    and are_listed(@listed, @blocks)
    and every at, each in @listed {
      label = each.reference.label
      label < @drafts.size and @drafts[label].position == titles[at].start
    }
}

spec fn Reader.heading_lines(self) -> [HeadingLine] { stretches_of(titles_of(@blocks)) }

// A target that has been placed never moves.
spec fn keeps_places(drafts: [Draft], before: [Draft]) -> Bool {
  before.size <= drafts.size and every label, draft in before {
    draft.position is none or drafts[label].position == draft.position
  }
}

spec fn has_text(text: [Symbol], drafts: [Draft], written: [Piece]) -> Bool {
  text.size == written.size and every at, symbol in text {
    is_known(symbol, drafts) and written[at] == piece_for(symbol, drafts)
  }
}

spec fn is_known(symbol: Symbol, drafts: [Draft]) -> Bool {
  if symbol is :reference(reference) {
    reference.label < drafts.size and drafts[reference.label].name is not none
  } else {
    true
  }
}

spec fn piece_for(symbol: Symbol, drafts: [Draft]) -> Piece {
  match symbol {
    :cell(cell) => :cell(cell)
    :reference(reference) => :reference(drafts.get(reference.label)?.name)
  }
}

spec fn are_indexed(drafts: [Draft], labels: Map<Text, Label>) -> Bool {
  (every name, label in labels { label < drafts.size and drafts[label].name == name })
    and every label, draft in drafts {
      if draft.name is some(name) { labels.get(name) is some(known) and known == label }
    }
}

spec fn drafted_places(name: Text, drafts: [Draft], labels: Map<Text, Label>) -> [Int] {
  label = labels.get(name) else return []
  if drafts.get(label) is some(draft) and draft.position is some(position) {
    [Int(position)]
  } else {
    []
  }
}

proof fn blanks_are_skipped(text: [u8], count: Int) {
  require 0 <= count <= text.size, every at in 0..count { text[at] == ' ' }
  claim pieces_in(text[count..]) == pieces_in(text)

  if count > 0 { blanks_are_skipped(text[1..], count - 1) }
}
