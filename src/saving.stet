// The files of a book's volumes, which are replaced all together or not at all.
part saving/replacing

import codec
import io
import system
import ./signals

// The file for a volume, counting from 0. Returns none if `out` doesn't end in a file's name.
pub fn file_name(out: Str, volume: Size) -> Text? {
  if out[folder_of(out).size..] is "" | "." | ".." { return none }
  with_number(out, "{volume + 1}")
}

fn with_number(out: Str, number: Str) -> Text {
  (stem, extension) = out[folder_of(out).size..].cut_last('.')
  numbered = "{folder_of(out)}{stem}-{number}"
  if extension is some(ending) { "{numbered}.{ending}" } else { numbered }
}

// The number that stands where a volume's would. It's kept as text, since it may be of any length.
fn number_in(name: Str) -> Text? {
  number = try name.cut_last('.').0.cut_last('-').1
  if number.get(0) is some('1'..='9') and number.bytes.all(c => c.is_digit()) {
    number
  } else {
    none
  }
}

// All of a path up to its last slash, if it has one.
fn folder_of(file: Str) -> Str { file[..(file.find_last('/') else -1) + 1] }

// Each name here is made from --out, or is where a link with such a name leads.
pub fn path(name: Str) -> Path { system.any_path(name) }

fn folder_path(file: Str) -> Path {
  path(if file.has('/') { folder_of(file) } else { "./" })
}

pub data NotSaved { message: Text }

// Returns the files that `out` would name for later volumes, which it leaves alone.
pub fn save(names: [Text], files: [List<u8>], out: Str) -> List<Text> fails NotSaved {
  require names.size == files.size

  {
    _locks = wait_for_turn(names)
    leftovers = later_files(out, names.size)  // The run before this one may have just left some.
    signals.held_during(() => replace_all(names, files))
    leftovers
  } catch io.Error(e) {
    fail NotSaved { message: "{e}" }
  }
}

fn later_files(out: Str, volume_count: Size) -> List<Text> {
  last = "{volume_count}"
  numbers = Set.of(io.list_names(folder_path(out)).filter_map(name => number_in(name))).keys()
  later = numbers.filter(number => (number.size, number) > (last.size, last))
  names =
    later.sorted_by(number => (number.size, number[..])).map(number => with_number(out, number))

  // The disk decides which are there, since it may ignore case. A name that's too long is invalid.
  names.filter(name => io.exists(path(name)) catch io.Error { reason: :invalid, .. } { false })
}

// Locks each folder that a volume will be saved in. That makes no file, and ends with the run.
fn wait_for_turn(names: [Text]) -> List<io.Lock> {
  var folders = Map<(Int, Int), Path>()
  for given in names {
    name = io.real_path(path(given)) catch io.Error { reason: :missing, .. } { copy given }
    stat = io.stat(folder_path(name)) else fail io.error(path(given), :missing)
    folders[(stat.device, stat.inode)] = folder_path(name)
  }

  // Every run takes them in the same order, so that no two wait for each other.
  folders.keys().sorted().map(id => io.lock(folders[id]))
}
