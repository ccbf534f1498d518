// The file that goes to the embosser.
import ./braille { CellOrBlank, are_patterns_of }
import ./printing { Row, PrintedPage }

pub type Code = brf | unicode

const form_feed: u8 = 0x0c

// Cutting the file at its form feeds and line ends gives back just these rows.
pub spec fn is_file_of(file: [u8], pages: [PrintedPage], code: Code) -> Bool {
  parts = ended_parts(file, 0x0c)
  is_ended(file, 0x0c)
    and parts.size == pages.size
    and every at, page in pages { is_page_of(parts[at], [page.top] + page.body, code) }
}

spec fn is_page_of(bytes: [u8], rows: [Row], code: Code) -> Bool {
  lines = ended_parts(bytes, '\n')
  is_ended(bytes, '\n')
    and lines.size == rows.size
    and every at, row in rows { is_line_of(lines[at], row, code) }
}

spec fn is_line_of(line: [u8], row: [u8], code: Code) -> Bool {
  match code {
    :brf => line == row + ['\r']
    :unicode => are_patterns_of(line, row)
  }
}

spec fn is_ended(bytes: [u8], end: u8) -> Bool { bytes.is_empty() or bytes.last() == end }

spec fn ended_parts(bytes: [u8], end: u8) -> [List<u8>] {
  parts = bytes.parts(end)
  parts[..parts.size - 1]
}

// Every row ends a line, and every page ends with a form feed.
pub fn encode(pages: [PrintedPage], code: Code) -> List<u8> {
  claim is_file_of(result, pages, code)

  var file = List<u8>()
  for page in pages { add_ended(edit file, encode_page(page, code), form_feed) }

  file
}

fn encode_page(page: PrintedPage, code: Code) -> List<u8> {
  claim is_page_of(result, [page.top] + page.body, code) and not result.has(form_feed)

  var bytes = List<u8>()
  add_ended(edit bytes, encode_row(page.top, code), '\n')
  for row in page.body { add_ended(edit bytes, encode_row(row, code), '\n') }

  bytes
}

fn encode_row(row: [CellOrBlank], code: Code) -> List<u8> {
  claim is_line_of(result, row, code) and not result.has('\n') and not result.has(form_feed)

  match code {
    :brf => concat([row, "\r"])
    :unicode => braille.to_unicode(row).into_bytes()
  }
}

fn add_ended(edit bytes: List<u8>, part: [u8], end: u8) {
  proved require is_ended(bytes, end) and not part.has(end)
  claim bytes == old bytes + part + [end]
  claim ended_parts(bytes, end) == ended_parts(old bytes, end) + [part]

  proof if not bytes.is_empty() { parts_join(bytes[..bytes.size - 1], end, []) }

  bytes.extend(part)
  bytes.push(end)
}
