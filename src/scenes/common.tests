// What the tests that run the whole command share.
import server/scenarios { CommandResult, run_command }

pub fn refused(exit_code: u8, message: Str) -> CommandResult {
  CommandResult { exit_code, stderr: "paginate: {message}\n" }
}

// The rows of each page that's written, and the note.
pub fn laid_out(options: Str, width: Int = 16) -> (List<List<Text>>, Text) {
  result = run_command("book --width {width} {options}")
  expect result.exit_code == 0 and result.stdout.ends_with("\r\n\u{c}")
  pages = result.stdout.trim_suffix("\r\n\u{c}").split_text("\r\n\u{c}")
  (pages.map(page => page.split_text("\r\n").map(row => Text(row))), result.stderr)
}

pub fn warnings(note_text: Str) -> List<Text> {
  note_text.lines().filter(line => line.starts_with("Warning")).map(line => Text(line))
}

// At 20 cells, each of these words takes a line.
pub fn full_lines(letter: Str, count: Int) -> Text {
  List.filled(count, letter.repeat(16)).join(" ")
}

// A page of five lines that has nothing under its top line but four of those words.
pub fn full_page(top: Str, letter: Str) -> List<Text> {
  [Text(top)] + List.filled(4, letter.repeat(16))
}

pub const two_pages = "A \{ref b}\n\{chapter b} B"
pub const two_chapters = "\{chapter} ONE\nAA\n\{chapter} TWO\nBB\n"
pub const into_files = "book --width 20 --height 5 --volume-pages 1 --out gull.brf"
pub const volume_one = "              V#AP#A\r\n        ONE\r\n\r\n  AA\r\n\u{c}"
pub const volume_two = "              V#BP#A\r\n        TWO\r\n\r\n  BB\r\n\u{c}"
