// Puts a book's pages where she asked for them, without ever overwriting the book.
part saving/names, saving/replacing

import codec
import io
import system
import ./output { Code, is_file_of }
import ./printing { PrintedPage }
import ./signals

// Either all the pages go to `out`, which is standard output if it's none, or each volume has a
// file of its own that's named after `out`.
pub type Destination = one_stream(out: Path?) | own_files(out: Text)

// How the pages were saved. `leftovers` are the files beside them that are from a longer edition.
pub type Saved = one_stream | own_files(leftovers: List<Text>)

// The book is this volume's file, or --out itself if that's none.
pub data OverwritesBook { volume_file: Text? }

pub data NotSaved { message: Text }

// A single file is checked against the book at once. The volumes' files have to wait for the
// layout, which says how many there are.
pub fn stream_to(out: Path?, book: Path) -> Destination {
  if out is some(file) { protect_book(book, file) }
  :one_stream(out)
}

fn protect_book(book: Path, file: Path, volume_file: Str? = none) {
  if io.is_same_file(book, file) { fail OverwritesBook { volume_file } }
}

pub fn save(
  take volumes: List<List<PrintedPage>>,
  code: Code,
  destination: Destination,
  book: Path,
) -> Saved fails OverwritesBook | NotSaved | io.Error {
  claim before save_volumes(files, _, _) { are_files_of(files, old volumes, code) }

  match destination {
    :one_stream(out) => {
      save_stream(output.encode(joined(volumes), code), out)
      :one_stream
    }
    :own_files(out) => :own_files(save_volumes(encode_each(volumes, code), out, book))
  }
}

// A signal would leave a hidden file beside a file that's being replaced. But it mustn't wait for a
// pipe or a device, which may never take the pages.
fn save_stream(bytes: [u8], out: Path?) {
  claim before add_pages(_, added) { added == bytes }

  if out is some(path) and io.stat(path)?.kind is none | some(:file) {
    signals.held_during(() => io.save_or_print(out, add => add_pages(add, bytes)))
  } else {
    io.save_or_print(out, add => add_pages(add, bytes))
  }
}

// A claim can name this call, though it can't name one of `add`.
fn add_pages(add: fn([u8]) fails io.Error, bytes: [u8]) { add(bytes) }

// Returns the names of the files that are left from a longer edition, which it leaves alone.
fn save_volumes(files: [List<u8>], out: Str, book: Path) -> List<Text> {
  var names = List<Text>()
  for at in 0..files.size {
    name = file_name(out, at) else fail NotSaved { message: "--out has to name a file" }
    protect_book(book, path(name), volume_file: name)
    names.push(name)
  }

  _locks = wait_for_turn(names)
  leftovers = later_files(out, names.size)  // The run before this one may have just left some.
  signals.held_during(() => replace_all(names, files))
  leftovers
}

// Locks each folder that a volume will be saved in. That makes no file, and ends with the run.
fn wait_for_turn(names: [Text]) -> List<io.Lock> {
  var folders = Map<(Int, Int), Path>()
  for given in names {
    name = io.real_path(path(given)) catch io.Error { reason: :missing, .. } { copy given }
    stat = io.stat(folder_path(name)) else fail io.error(path(given), :missing)
    folders[(stat.device, stat.inode)] = folder_path(name)
  }

  // Every run takes them in the same order, so that no two wait for each other.
  folders.keys().sorted().map(id => io.lock(folders[id]))
}

fn joined(take volumes: List<List<PrintedPage>>) -> List<PrintedPage> {
  claim result == (old volumes).flat_map(volume => volume)

  var all = List<PrintedPage>()
  for volume in take volumes { all.append(volume) }

  all
}

pub spec fn are_files_of(files: [List<u8>], volumes: [List<PrintedPage>], code: Code) -> Bool {
  files.size == volumes.size and every at, volume in volumes { is_file_of(files[at], volume, code) }
}

fn encode_each(volumes: [List<PrintedPage>], code: Code) -> List<List<u8>> {
  claim are_files_of(result, volumes, code)

  volumes.map(volume => output.encode(volume, code))
}
