// paginate BOOK [options]
//
// Lays out a braille book, and writes pages that are ready to emboss. A note of what shifted
// goes to standard error.
import cli
import io
import ./book { Book }
import ./format { FirstPage, Format, Height, VolumePages, Width }
import ./lengths
import ./markup
import ./note
import ./numbering { Numbering }
import ./output { Code, is_file_of }
import ./saving
import ./search { OnFlip }
import ./settle { Layout, is_finished }
import ./sheets { Sheet, are_printed_from }
import ./signals
import ./source { has_headings_of, is_read_from }
import ./wrap

// Nothing is written unless the layout has settled.
claim before io.save_or_print { settle.settle returned _ }
claim before saving.save { settle.settle returned _ }

// What's written is the book in her file, laid out and encoded as her options ask.
claim before add_pages(_, bytes) {
  any cli.read<Options>(_, _, _, _, _) returned options {
    any sheets.print(_, _, _) returned printed {
      is_her_book(printed, options)
        and is_file_of(bytes, printed.flat_map(volume => volume), options.code)
    }
  }
}

claim before saving.save(_, files, _) {
  any cli.read<Options>(_, _, _, _, _) returned options {
    any sheets.print(_, _, _) returned printed {
      is_her_book(printed, options) and are_files_of(files, printed, options.code)
    }
  }
}

spec fn is_her_book(printed: [List<Sheet>], options: Options) -> Bool {
  format = Format {
    width: options.width,
    height: options.height,
    numbering: options.numbering,
    first_page: options.first_page,
    volume_pages: options.volume_pages,
    two_sided: options.two_sided,
  }

  any read_book(asked) returned book {
    any lay_out(_, _, _) returned layout {
      asked == options
        and is_finished(layout, book, format)
        and are_printed_from(printed, book, format, layout)
    }
  }
}

spec fn are_files_of(files: [List<u8>], volumes: [List<Sheet>], code: Code) -> Bool {
  files.size == volumes.size and every at, volume in volumes { is_file_of(files[at], volume, code) }
}

claim never uses files except [files.read, io.save_or_print, saving.save]
claim never uses Stdout except [io.save_or_print, cli.read, cli.report]

// Lays out a braille book until its contents, running heads and page references agree.
data Options {
  book: cli.File,
  out: cli.File?,                 // where to write the pages, in place of standard output
  width: Width = 40,              // cells in a line
  height: Height = 25,            // lines on a page, counting the top one
  numbering: Numbering = :upper,  // digits in the upper or lower cell, or roman numerals
  first_page: FirstPage = 1,      // the number of the first page
  volume_pages: VolumePages?,     // bind the book in volumes of at most N pages
  two_sided: Bool,                // start each chapter and contents on the front of a sheet
  code: Code = :brf,              // Braille ASCII for an embosser, or Unicode for a screen
  on_flip: OnFlip = :reserve,     // what to do if the layout keeps flipping
}

Options is cli.Cli {
  book as "BOOK",
  out as "-o --out FILE",
  width as "--width CELLS",
  height as "--height LINES",
  numbering as "--numbering",
  code as "--code",
  on_flip as "--on-flip"
}

table Trouble | exit_code: u8 {
  book        | 1
  setup       | 2
  output      | 3
  flipping    | 4
  proposal    | 5
}

data Failure { trouble: Trouble, message: Text }

fn read_book(options: Options) -> Book {
  claim if succeeds {
    any io.read(path, _) returned file {
      path == options.book.path() and is_read_from(result, file) and has_headings_of(result, file)
    }
  }

  file = {
    if options.volume_pages is none
        and options.out is some(out)
        and io.is_same_file(options.book.path(), out.path()) {
      fail Failure { trouble: :setup, message: "--out would overwrite the book" }
    }

    io.read(options.book.path())
  } catch io.Error(e) {
    fail Failure { trouble: :setup, message: "{e}" }
  }

  markup.parse(file, options.numbering) catch e {
    fail Failure { trouble: :book, message: "line {e.line}: {e.reason}" }
  }
}

fn lay_out(book: Book, format: Format, on_flip: OnFlip) -> Layout {
  claim if succeeds { is_finished(result, book, format) }

  settle.settle(book, format, on_flip) catch e {
    fail match e {
      lengths.NumberTooLong(long) => Failure {
        trouble: :book,
        message: note.too_long(format, long),
      }
      settle.NoRoom(crowded) => Failure {
        trouble: :book,
        message: "--volume-pages leaves no room beside the contents of volume {crowded.volume + 1}",
      }
      settle.RunsOn(paragraph) => Failure {
        trouble: :book,
        message: "line {paragraph.line}: in this paragraph, the V of a full page number "
          + "would be read as part of the page number before it",
      }
      search.KeepsFlipping(flip) => Failure {
        trouble: :flipping,
        message: note.flipping(book, format, flip),
      }
      wrap.BadProposal(bad) => Failure {
        trouble: :proposal,
        message: "textwrap's lines were refused: {bad.description}",
      }
    }
  }
}

fn run(options: Options) {
  // The pages are written once, where she asked for them, and a failure to write isn't passed over.
  spec has_volume_files = options.volume_pages is not none and options.out is not none
  claim add_pages.calls.size + saving.save.calls.size <= 1
  claim if succeeds and has_volume_files { saving.save returned _ }
  claim if succeeds and not has_volume_files {
    add_pages returned _ and io.save_or_print returned _
  }

  claim before io.save_or_print(out, _) { out == options.out?.path() and not has_volume_files }

  format = Format {
    width: options.width,
    height: options.height,
    numbering: options.numbering,
    first_page: options.first_page,
    volume_pages: options.volume_pages,
    two_sided: options.two_sided,
  }

  book = read_book(options)
  layout = lay_out(book, format, options.on_flip)
  printed = sheets.print(book, format, layout)
  var destination = note.Destination.one_stream
  if options.volume_pages is not none and options.out is some(out) {
    destination = :own_files(save_volumes(printed, options.code, out.text(), options.book.path()))
  } else {
    bytes = output.encode(joined(printed), options.code)
    save_pages(options.out?.path(), bytes) catch e { fail not_written("{e}") }
  }

  io.print_error(note.settled(book, format, layout, destination))
}

fn joined(take volumes: List<List<Sheet>>) -> List<Sheet> {
  claim result == (old volumes).flat_map(volume => volume)

  var all = List<Sheet>()
  for volume in take volumes { all.append(volume) }

  all
}

// A signal would leave a hidden file beside a file that's being replaced. But it mustn't wait for a
// pipe or a device, which may never take the pages.
fn save_pages(out: Path?, bytes: [u8]) {
  claim before add_pages(_, added) { added == bytes }

  if out is some(path) and io.stat(path)?.kind is none | some(:file) {
    signals.held_during(() => io.save_or_print(out, add => add_pages(add, bytes)))
  } else {
    io.save_or_print(out, add => add_pages(add, bytes))
  }
}

// Returns the names of the files that are left from a longer edition.
fn save_volumes(volumes: [List<Sheet>], code: Code, out: Str, book: Path) -> List<Text> {
  claim before saving.save(_, files, _) { are_files_of(files, volumes, code) }

  var names = List<Text>()
  for at in 0..volumes.size {
    name = saving.file_name(out, at) else fail not_written("--out has to name a file")
    is_book = io.is_same_file(book, saving.path(name)) catch e { fail not_written("{e}") }
    if is_book {
      fail Failure { trouble: :setup, message: "--out would overwrite the book, with {name}" }
    }

    names.push(name)
  }

  saving.save(names, encode_each(volumes, code), out) catch e { fail not_written(e.message) }
}

fn encode_each(volumes: [List<Sheet>], code: Code) -> List<List<u8>> {
  claim are_files_of(result, volumes, code)

  volumes.map(volume => output.encode(volume, code))
}

fn not_written(reason: Str) -> Failure {
  Failure { trouble: :output, message: "the pages couldn't be written: {reason}" }
}

// A claim can name this call, though it can't name one of `add`.
fn add_pages(add: fn([u8]) fails io.Error, bytes: [u8]) { add(bytes) }

fn main() -> u8 {
  options = cli.read<Options>("paginate") catch e { return cli.report(e) }
  run(options) catch failure {
    io.print_error("paginate: {failure.message}")
    return failure.trouble.exit_code
  }

  0
}
