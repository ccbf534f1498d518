// How the volumes' files are named after --out.
part of saving

// The file for a volume, counting from 0. Returns none if `out` doesn't end in a file's name.
fn file_name(out: Str, volume: Size) -> Text? {
  if out[folder_of(out).size..] is "" | "." | ".." { return none }
  with_number(out, "{volume + 1}")
}

fn with_number(out: Str, number: Str) -> Text {
  (stem, extension) = out[folder_of(out).size..].cut_last('.')
  numbered = "{folder_of(out)}{stem}-{number}"
  if extension is some(ending) { "{numbered}.{ending}" } else { numbered }
}

// The number that stands where a volume's would. It's kept as text, since it may be of any length.
fn number_in(name: Str) -> Text? {
  number = try name.cut_last('.').0.cut_last('-').1
  if number.get(0) is some('1'..='9') and number.bytes.all(c => c.is_digit()) {
    number
  } else {
    none
  }
}

// All of a path up to its last slash, if it has one.
fn folder_of(file: Str) -> Str { file[..(file.find_last('/') else -1) + 1] }

// Each name here is made from --out, or is where a link with such a name leads.
fn path(name: Str) -> Path { system.any_path(name) }

fn folder_path(file: Str) -> Path {
  path(if file.has('/') { folder_of(file) } else { "./" })
}

// The files that are there under the names of later volumes, in order of number.
fn later_files(out: Str, volume_count: Size) -> List<Text> {
  last = "{volume_count}"
  numbers = Set.of(io.list_names(folder_path(out)).filter_map(name => number_in(name))).keys()
  later = numbers.filter(number => (number.size, number) > (last.size, last))
  names =
    later.sorted_by(number => (number.size, number[..])).map(number => with_number(out, number))

  // The disk decides which are there, since it may ignore case. A name that's too long is invalid.
  names.filter(name => io.exists(path(name)) catch io.Error { reason: :invalid, .. } { false })
}
