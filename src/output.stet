// The file that goes to the embosser.
import ./braille
import ./sheets { Sheet }

pub type Code = brf | unicode

// Every row ends a line, and every sheet ends with a form feed.
pub fn encode(sheets: [Sheet], code: Code) -> List<u8> {
  var bytes = List<u8>()
  for sheet in sheets {
    add_row(edit bytes, sheet.top, code)
    for row in sheet.body { add_row(edit bytes, row, code) }
    bytes.push(0x0c)
  }

  bytes
}

fn add_row(edit bytes: List<u8>, row: [u8], code: Code) {
  match code {
    :brf => bytes.extend(concat([row, "\r\n"]))
    :unicode => bytes.extend("{braille.to_unicode(row)}\n")
  }
}
