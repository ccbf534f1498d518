// Tells the transcriber what happened, in terms of her own file.
import ./book { Book, Target }
import ./flips { Culprit }
import ./format { Format }

pub fn flipping(book: Book, format: Format, culprits: [Culprit]) -> Text {
  var lines: List<Text> = ["the layout keeps flipping, because of:"]
  for culprit in culprits { lines.push("  {describe_culprit(book, format, culprit)}") }
  lines.join("\n")
}

fn describe_culprit(book: Book, format: Format, culprit: Culprit) -> Text {
  target = describe_target(book.targets[culprit.label])
  block = book.blocks[culprit.block]
  pages = page_list(culprit.pages, format, " or ")
  if block.leads_to is not none { return "the contents entry for {target}: page {pages}" }
  "the reference to {target} in the paragraph at line {block.source_line}: page {pages}"
}

fn describe_target(target: Target) -> Text {
  if target.name is some(name) {
    "{name} (line {target.source_line})"
  } else {
    "the heading at line {target.source_line}"
  }
}

fn page_list(pages: [Size], format: Format, separator: Str) -> Text {
  pages.map(page => "{format.first_page + page}").join(separator)
}
