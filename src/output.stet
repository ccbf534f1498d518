// The file that goes to the embosser.
import ./braille { CellOrBlank, are_patterns_of }
import ./sheets { Row, Sheet }

pub type Code = brf | unicode

const form_feed: u8 = 0x0c

// Cutting the file at its form feeds and line ends gives back just these rows.
pub spec fn is_file_of(file: [u8], sheets: [Sheet], code: Code) -> Bool {
  pages = ended_parts(file, 0x0c)
  is_ended(file, 0x0c)
    and pages.size == sheets.size
    and every at, sheet in sheets { is_page_of(pages[at], [sheet.top] + sheet.body, code) }
}

spec fn is_page_of(page: [u8], rows: [Row], code: Code) -> Bool {
  lines = ended_parts(page, '\n')
  is_ended(page, '\n')
    and lines.size == rows.size
    and every at, row in rows { is_line_of(lines[at], row, code) }
}

spec fn is_line_of(line: [u8], row: [u8], code: Code) -> Bool {
  match code {
    :brf => line == row + ['\r']
    :unicode => are_patterns_of(line, row)
  }
}

spec fn is_ended(bytes: [u8], end: u8) -> Bool { bytes.is_empty() or bytes.last() == end }

spec fn ended_parts(bytes: [u8], end: u8) -> [List<u8>] {
  parts = bytes.parts(end)
  parts[..parts.size - 1]
}

// Every row ends a line, and every sheet ends with a form feed.
pub fn encode(sheets: [Sheet], code: Code) -> List<u8> {
  claim is_file_of(result, sheets, code)

  var file = List<u8>()
  for sheet in sheets { add_ended(edit file, encode_sheet(sheet, code), form_feed) }

  file
}

fn encode_sheet(sheet: Sheet, code: Code) -> List<u8> {
  claim is_page_of(result, [sheet.top] + sheet.body, code) and not result.has(form_feed)

  var page = List<u8>()
  add_ended(edit page, encode_row(sheet.top, code), '\n')
  for row in sheet.body { add_ended(edit page, encode_row(row, code), '\n') }

  page
}

fn encode_row(row: [CellOrBlank], code: Code) -> List<u8> {
  claim is_line_of(result, row, code) and not result.has('\n') and not result.has(form_feed)

  match code {
    :brf => concat([row, "\r"])
    :unicode => braille.to_unicode(row).into_bytes()
  }
}

fn add_ended(edit bytes: List<u8>, part: [u8], end: u8) {
  proved require is_ended(bytes, end) and not part.has(end)
  claim bytes == old bytes + part + [end]
  claim ended_parts(bytes, end) == ended_parts(old bytes, end) + [part]

  proof if not bytes.is_empty() { parts_join(bytes[..bytes.size - 1], end, []) }

  bytes.extend(part)
  bytes.push(end)
}
