// paginate BOOK [options]
//
// Lays out a braille book, and writes pages that are ready to emboss. A note of what shifted
// goes to standard error.
import cli
import io
import ./book { Book }
import ./format { FirstPage, Format, Height, VolumePages, Width }
import ./lengths
import ./markup
import ./note
import ./numbering { Numbering }
import ./output { Code, is_file_of }
import ./search { OnFlip }
import ./settle { Layout, is_finished }
import ./sheets { are_printed_from }
import ./source { has_headings_of, is_read_from }
import ./wrap

// Nothing is written unless the layout has settled.
claim before io.save_or_print { settle.settle returned _ }

// What's written is the book in her file, laid out and encoded as her options ask.
claim before add_pages(_, bytes) {
  any cli.read<Options>(_, _, _, _, _) returned options {
    any read_book(asked) returned book { asked == options and is_embossed(bytes, book, options) }
  }
}

spec fn is_embossed(bytes: [u8], book: Book, options: Options) -> Bool {
  format = Format {
    width: options.width,
    height: options.height,
    numbering: options.numbering,
    first_page: options.first_page,
    volume_pages: options.volume_pages,
  }

  any lay_out(_, _, _) returned layout {
    any sheets.print(_, _, _) returned printed {
      is_finished(layout, book, format)
        and printed.size == layout.volumes.size
        and (every at, volume in printed { are_printed_from(volume, at, book, format, layout) })
        and is_file_of(bytes, printed.flat_map(volume => volume), options.code)
    }
  }
}

claim never uses files except [files.read, io.save_or_print]
claim never uses Stdout except [io.save_or_print, cli.read, cli.report]

// Lays out a braille book until its contents, running heads and page references agree.
data Options {
  book: cli.File,
  out: cli.File?,                 // where to write the pages, in place of standard output
  width: Width = 40,              // cells in a line
  height: Height = 25,            // lines on a page, counting the top one
  numbering: Numbering = :upper,  // digits in the upper or lower cell, or roman numerals
  first_page: FirstPage = 1,      // the number of the first page
  volume_pages: VolumePages?,     // bind the book in volumes of at most N pages
  code: Code = :brf,              // Braille ASCII for an embosser, or Unicode for a screen
  on_flip: OnFlip = :reserve,     // what to do if the layout keeps flipping
}

Options is cli.Cli {
  book as "BOOK",
  out as "-o --out FILE",
  width as "--width CELLS",
  height as "--height LINES",
  numbering as "--numbering",
  code as "--code",
  on_flip as "--on-flip"
}

table Trouble | exit_code: u8 {
  book        | 1
  setup       | 2
  output      | 3
  flipping    | 4
  proposal    | 5
}

data Failure { trouble: Trouble, message: Text }

fn read_book(options: Options) -> Book {
  claim if succeeds {
    any io.read(path, _) returned file {
      path == options.book.path() and is_read_from(result, file) and has_headings_of(result, file)
    }
  }

  file = {
    if options.out is some(out) and io.is_same_file(options.book.path(), out.path()) {
      fail Failure { trouble: :setup, message: "--out would overwrite the book" }
    }

    io.read(options.book.path())
  } catch io.Error(e) {
    fail Failure { trouble: :setup, message: "{e}" }
  }

  markup.parse(file, options.numbering) catch e {
    fail Failure { trouble: :book, message: "line {e.line}: {e.reason}" }
  }
}

fn lay_out(book: Book, format: Format, on_flip: OnFlip) -> Layout {
  claim if succeeds { is_finished(result, book, format) }

  settle.settle(book, format, on_flip) catch e {
    fail match e {
      lengths.NumberTooLong(long) => Failure {
        trouble: :book,
        message: note.too_long(format, long),
      }
      settle.NoRoom(crowded) => Failure {
        trouble: :book,
        message: "--volume-pages leaves no room beside the contents of volume {crowded.volume + 1}",
      }
      settle.RunsOn(paragraph) => Failure {
        trouble: :book,
        message: "line {paragraph.line}: in this paragraph, the V of a full page number would be read as part of the page number before it",
      }
      search.KeepsFlipping(flip) => Failure {
        trouble: :flipping,
        message: note.flipping(book, format, flip),
      }
      wrap.BadProposal(bad) => Failure {
        trouble: :proposal,
        message: "textwrap's lines were refused: {bad.description}",
      }
    }
  }
}

fn run(options: Options) {
  // The pages are written once, where she asked for them, and a failure to write isn't passed over.
  claim add_pages.calls.size <= 1
  claim if succeeds { add_pages returned _ and io.save_or_print returned _ }
  claim before io.save_or_print(out, _) { out == options.out?.path() }

  format = Format {
    width: options.width,
    height: options.height,
    numbering: options.numbering,
    first_page: options.first_page,
    volume_pages: options.volume_pages,
  }

  book = read_book(options)
  layout = lay_out(book, format, options.on_flip)
  bytes = output.encode(sheets.print(book, format, layout).flat_map(volume => volume), options.code)
  io.save_or_print(options.out?.path(), add => add_pages(add, bytes)) catch e {
    fail Failure { trouble: :output, message: "the pages couldn't be written: {e}" }
  }

  io.print_error(note.settled(book, format, layout))
}

// A claim can name this call, though it can't name one of `add`.
fn add_pages(add: fn([u8]) fails io.Error, bytes: [u8]) { add(bytes) }

fn main() -> u8 {
  options = cli.read<Options>("paginate") catch e { return cli.report(e) }
  run(options) catch failure {
    io.print_error("paginate: {failure.message}")
    return failure.trouble.exit_code
  }

  0
}
