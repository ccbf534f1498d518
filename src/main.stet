// paginate BOOK [options]
//
// Lays out a braille book, and writes pages that are ready to emboss. A note of what shifted
// goes to standard error.
import cli
import io
import ./book { Book }
import ./format { FirstPage, Format, Height, VolumePages, Width }
import ./lengths
import ./markup
import ./note
import ./numbering { Numbering }
import ./output { Code, is_file_of }
import ./printing { PrintedPage, are_printed_from }
import ./saving { Destination, Saved, are_files_of }
import ./search { OnFlip }
import ./settle { Layout, is_finished }
import ./source { has_headings_of, is_read_from }
import ./wrap

// Nothing is written unless the layout has settled.
claim before io.save_or_print { settle.settle returned _ }
claim before saving.save_volumes { settle.settle returned _ }

// What's written is the book in her file, laid out and encoded as her options ask.
claim before saving.add_pages(_, bytes) {
  any cli.read<Options>(_, _, _, _, _) returned options {
    any printing.print(_, _, _) returned printed {
      is_her_book(printed, options)
        and is_file_of(bytes, printed.flat_map(volume => volume), options.code)
    }
  }
}

claim before saving.save_volumes(files, _, _) {
  any cli.read<Options>(_, _, _, _, _) returned options {
    any printing.print(_, _, _) returned printed {
      is_her_book(printed, options) and are_files_of(files, printed, options.code)
    }
  }
}

spec fn is_her_book(printed: [List<PrintedPage>], options: Options) -> Bool {
  format = Format {
    width: options.width,
    height: options.height,
    numbering: options.numbering,
    first_page: options.first_page,
    volume_pages: options.volume_pages,
    two_sided: options.two_sided,
  }

  any read_book(asked) returned book {
    any lay_out(_, _, _) returned layout {
      asked == options
        and is_finished(layout, book, format)
        and are_printed_from(printed, book, format, layout)
    }
  }
}

claim never uses files except [files.read, io.save_or_print, saving.save_volumes]
claim never uses Stdout except [io.save_or_print, cli.read, cli.report]

// Lays out a braille book until its contents, running heads and page references agree.
data Options {
  book: cli.File,
  out: cli.File?,                 // where to write the pages, in place of standard output
  width: Width = 40,              // cells in a line
  height: Height = 25,            // lines on a page, counting the top one
  numbering: Numbering = :upper,  // digits in the upper or lower cell, or roman numerals
  first_page: FirstPage = 1,      // the number of the first page
  volume_pages: VolumePages?,     // bind the book in volumes of at most N pages
  two_sided: Bool,                // start each chapter and contents on the front of a sheet
  code: Code = :brf,              // Braille ASCII for an embosser, or Unicode for a screen
  on_flip: OnFlip = :reserve,     // what to do if the layout keeps flipping
}

Options is cli.Cli {
  book as "BOOK",
  out as "-o --out FILE",
  width as "--width CELLS",
  height as "--height LINES",
  numbering as "--numbering",
  code as "--code",
  on_flip as "--on-flip"
}

table Trouble | exit_code: u8 {
  book        | 1
  setup       | 2
  output      | 3
  flipping    | 4
  proposal    | 5
}

data Failure { trouble: Trouble, message: Text }

fn choose_destination(options: Options) -> Destination {
  claim if succeeds {
    (result is :own_files(_)) == (options.volume_pages is not none and options.out is not none)
  }

  claim if succeeds and result is :one_stream(out) { out == options.out?.path() }

  if options.volume_pages is not none and options.out is some(out) { return :own_files(out.text()) }
  saving.stream_to(options.out?.path(), options.book.path()) catch e {
    fail match e {
      saving.OverwritesBook(clash) => would_overwrite(clash)
      io.Error(error) => Failure { trouble: :setup, message: "{error}" }
    }
  }
}

fn read_book(options: Options) -> Book {
  claim if succeeds {
    any io.read(path, _) returned file {
      path == options.book.path() and is_read_from(result, file) and has_headings_of(result, file)
    }
  }

  file = io.read(options.book.path()) catch e { fail Failure { trouble: :setup, message: "{e}" } }
  markup.parse(file, options.numbering) catch e {
    fail Failure { trouble: :book, message: "line {e.line}: {e.reason}" }
  }
}

fn lay_out(book: Book, format: Format, on_flip: OnFlip) -> Layout {
  claim if succeeds { is_finished(result, book, format) }

  settle.settle(book, format, on_flip) catch e {
    fail match e {
      lengths.NumberTooLong(long) => Failure {
        trouble: :book,
        message: note.too_long(format, long),
      }
      settle.NoRoom(crowded) => Failure {
        trouble: :book,
        message: "--volume-pages leaves no room beside the contents of volume {crowded.volume + 1}",
      }
      settle.RunsOn(paragraph) => Failure {
        trouble: :book,
        message: "line {paragraph.line}: in this paragraph, the V of a full page number "
          + "would be read as part of the page number before it",
      }
      search.KeepsFlipping(flip) => Failure {
        trouble: :flipping,
        message: note.flipping(book, format, flip),
      }
      wrap.BadProposal(bad) => Failure {
        trouble: :proposal,
        message: "textwrap's lines were refused: {bad.description}",
      }
    }
  }
}

fn save(
  take printed: List<List<PrintedPage>>,
  destination: Destination,
  options: Options,
) -> Saved {
  saving.save(printed, options.code, destination, options.book.path()) catch e {
    fail match e {
      saving.OverwritesBook(clash) => would_overwrite(clash)
      saving.NotSaved(unsaved) => not_written(unsaved.message)
      io.Error(error) => not_written("{error}")
    }
  }
}

fn would_overwrite(clash: saving.OverwritesBook) -> Failure {
  culprit = if clash.volume_file is some(name) { ", with {name}" } else { "" }
  Failure { trouble: :setup, message: "--out would overwrite the book{culprit}" }
}

fn not_written(reason: Str) -> Failure {
  Failure { trouble: :output, message: "the pages couldn't be written: {reason}" }
}

fn run(options: Options) {
  // The pages are written once, where she asked for them, and a failure to write isn't passed over.
  spec has_volume_files = options.volume_pages is not none and options.out is not none
  claim saving.add_pages.calls.size + saving.save_volumes.calls.size <= 1
  claim if succeeds and has_volume_files { saving.save_volumes returned _ }
  claim if succeeds and not has_volume_files {
    saving.add_pages returned _ and io.save_or_print returned _
  }

  claim before io.save_or_print(out, _) { out == options.out?.path() and not has_volume_files }

  format = Format {
    width: options.width,
    height: options.height,
    numbering: options.numbering,
    first_page: options.first_page,
    volume_pages: options.volume_pages,
    two_sided: options.two_sided,
  }

  destination = choose_destination(options)
  book = read_book(options)
  layout = lay_out(book, format, options.on_flip)
  printed = printing.print(book, format, layout)
  saved = save(printed, destination, options)
  io.print_error(note.settled(book, format, layout, saved))
}

fn main() -> u8 {
  options = cli.read<Options>("paginate") catch e { return cli.report(e) }
  run(options) catch failure {
    io.print_error("paginate: {failure.message}")
    return failure.trouble.exit_code
  }

  0
}
