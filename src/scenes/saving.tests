// Saving to files: their names, stale ones, a failing disk, a second run and signals.
import file_details
import server/scenarios {
  CommandResult, check_all_or_nothing, check_concurrent, main_host, read_file, run_command,
  start_command, wait, write_file,
}
import sim
import ../main { with_book }
import ./common { into_files, refused, two_chapters, two_pages, volume_one, volume_two, warnings }

fn all_files() -> Map<Text, List<u8>> { main_host().edit_disk((edit disk) => copy disk.files) }

fn file_names() -> List<Text> { all_files().keys().sorted() }

fn not_in_edition(names: [Text]) -> List<Text> {
  names.map(name => "Warning: {name} isn't part of this edition, so don't emboss it.")
}

type Shelf = List<u8> where it.size <= 8

fn make_link(target: Path, at: Path) {
  main_host().run_function(() => file_details.make_symlink(target, at) catch e { panic("{e}") })
}

test "--out gets the same pages" with scenarios {
  with_book(two_pages, () => {
    result = run_command("book --out old")
    expect result == CommandResult { stderr: "2 pages, settled in 1 pass. Nothing shifted.\n" }
    expect read_file("old") == run_command("book").stdout
  })
}

test "whatever fails, --out has the old pages or all of the new ones" with scenarios {
  with_book(two_pages, () => check_all_or_nothing("book --out old"))
}

test "each volume gets a file, and one that's left from a longer edition is named" with scenarios {
  with_book(two_chapters, () => {
    write_file("gull-2.brf", "OLD")
    write_file("gull-3.brf", "OLD\r\n\u{c}")
    expect run_command(into_files) == CommandResult {
      stderr: """
        2 pages, settled in 1 pass. Nothing shifted.
        Volume 1: 1 page
        Volume 2: 1 page
        Warning: gull-3.brf isn't part of this edition, so don't emboss it.

        """,
    }

    expect read_file("gull-1.brf") == volume_one and read_file("gull-2.brf") == volume_two
    expect read_file("gull-3.brf") == "OLD\r\n\u{c}"
    expect file_names() == ["book", "gull-1.brf", "gull-2.brf", "gull-3.brf", "old"]
  })
}

test "every file that's left from a longer edition is named, even past a gap" with scenarios {
  with_book(two_chapters, () => {
    for name in ["g-3.brf", "g-4.brf", "shelf/g-10.brf", "shelf/g-04.brf", "shelf/g-4.txt"] {
      write_file(name, "OLD")
    }

    command = "book --width 20 --height 5 --volume-pages 1 --out"
    (here, shelved) = (run_command("{command} g.brf"), run_command("{command} shelf/g.brf"))
    expect here.exit_code == 0 and shelved.exit_code == 0
    expect warnings(here.stderr) == not_in_edition(["g-3.brf", "g-4.brf"])
    expect warnings(shelved.stderr) == not_in_edition(["shelf/g-10.brf"])
  })
}

test "a stale volume is found whatever its number, and in the disk's own way" with scenarios {
  with_book(two_chapters, () => {
    ignores_case = each(false, true)
    main_host().edit_disk((edit disk) => disk.ignores_case = ignores_case)
    huge = "gull-1{"0".repeat(30)}.brf"
    for name in [huge, "GULL-3.BRF", "x-{"9".repeat(250)}"] { write_file(name, "OLD") }
    stale: List<Text> = if ignores_case { ["gull-3.brf", huge] } else { [huge] }
    expect warnings(run_command(into_files).stderr) == not_in_edition(stale)
  })
}

test "of all that's in the folder, just the later volumes are named, in order, and left alone" (
  numbers: Shelf,
  lookalikes: Shelf,
  spelling: u8,
) with scenarios {
  spellings = [("g", ".brf"), ("./a.b/g", ""), ("g-3.2nd", ".b-7"), ("a/", ".brf"), ("é", ".")]
  (stem, ending) = spellings[Int(spelling) % spellings.size]
  with_book(two_chapters, () => {
    others = (lookalikes + [4]).flat_map(number => [
      "{stem}-0{number}{ending}",
      "{stem}-+{number}{ending}",
      "{stem}--{number}{ending}",
      "{stem}{number}{ending}",
      "{stem}x-{number}{ending}",
      "{stem}-{number}x{ending}",
      "{stem}-{number}.txt",
      "{stem}-{number}{ending}.bak",
      "{stem}-{ending}",
    ])

    for name in others + numbers.map(number => "{stem}-{number}{ending}") {
      write_file(name, "OLD")
    }

    result = run_command("book --volume-pages 1 --out {stem}{ending}")
    later = Set.of(numbers).filter(number => number > 2).keys().sorted()
    stale = later.map(number => "{stem}-{number}{ending}")
    expect result.exit_code == 0 and warnings(result.stderr) == not_in_edition(stale)
    expect (stale + others).all(name => read_file(name) == "OLD")
  })
}

test "the run that saves last names what a longer one has just left" with scenarios {
  operation = each(1..=100)
  with_book(two_chapters, () => {
    (shorter, longer) = sim.pause_at_file_operation(
      operation,
      5s,
      () => run_command(into_files),
      _ => run_command("book --height 2 --volume-pages 1 --out gull.brf"),
    )

    if operation == 100 { expect longer is none }  // So no operation was left out.
    was_last = longer is not none and read_file("gull-1.brf") == volume_one
    stale: List<Text> = if was_last { ["gull-3.brf", "gull-4.brf"] } else { [] }
    expect shorter.exit_code == 0 and warnings(shorter.stderr) == not_in_edition(stale)
  })
}

test "a single volume's file is numbered too, so --out can be the book" with scenarios {
  with_book(two_chapters, () => {
    expect not run_command("book --volume-pages 2 --out book").stderr.contains("Warning")
    expect read_file("book-1") == run_command("book").stdout and read_file("book") == two_chapters
  })
}

test "volumes go beside a folder that has the name of --out" with scenarios {
  with_book(two_chapters, () => {
    write_file("shelf/notes", "OLD")
    expect run_command("book --volume-pages 1 --out shelf").exit_code == 0
    expect file_names() == ["book", "old", "shelf-1", "shelf-2", "shelf/notes"]
  })
}

test "no volume overwrites the book" with scenarios {
  with_book(two_chapters, () => {
    write_file("gull-2", two_chapters)
    expect run_command("gull-2 --volume-pages 1 --out ./gull")
      == refused(2, "--out would overwrite the book, with ./gull-2")
    expect file_names() == ["book", "gull-2", "old"] and read_file("gull-2") == two_chapters
  })
}

test "the volumes before the one that would overwrite the book aren't written" with scenarios {
  with_book(two_chapters, () => {
    write_file("g-2", "\{chapter} A\n\{chapter} B\n")
    before = all_files()
    expect run_command("g-2 --volume-pages 1 --out g")
      == refused(2, "--out would overwrite the book, with g-2")
    expect all_files() == before
  })
}

test "--out is checked before the book is read, and a volume's file after it's laid out"
    with scenarios {
  with_book(two_chapters, () => {
    write_file("g-1", `{ref a}`)
    expect run_command("g-1 --out g-1") == refused(2, "--out would overwrite the book")
    expect run_command("g-1 --volume-pages 1 --out g")
      == refused(1, "line 1: no heading or mark is named a")
  })
}

test "whichever change to the disk fails, she has all of the old files or all of the new"
    with scenarios {
  failing = each(0..40)
  with_book(two_chapters, () => {
    write_file("gull-2.brf", "OLD")
    main_host().edit_disk((edit disk) => disk.failing_changes = [failing])
    result = run_command(into_files)
    if failing == 0 { expect result.exit_code == 3 }
    if failing == 39 { expect result.exit_code == 0 }
    if result.exit_code == 0 {
      expect read_file("gull-1.brf") == volume_one and read_file("gull-2.brf") == volume_two
    } else {
      expect result.exit_code == 3 and read_file("gull-2.brf") == "OLD"
      expect file_names() == ["book", "gull-2.brf", "old"]
    }
  })
}

test "if an old volume can't be put back, she's told where its pages are" with scenarios {
  var told = 0
  for working in 0..40 {
    with_book(two_chapters, () => {
      for name in ["gull-1.brf", "gull-2.brf"] { write_file(name, "OLD") }

      // The disk takes that many changes, and refuses the rest.
      main_host().edit_disk((edit disk) => disk.failing_changes = [working] + List.filled(40, 0))
      result = run_command(into_files)
      if result.exit_code == 3 and read_file("gull-1.brf") != "OLD" {
        lines = result.stderr.lines()
        expect lines[0].starts_with(`paginate: the pages couldn't be written: "gull-`)
        expect lines[1].starts_with("and /here/gull-1.brf couldn't be put back as it was: ")
        expect lines[2].strip_prefix("Its old pages are there, or in ") is some(backup)
          and read_file(backup) == "OLD"
        told += 1
      }
    })
  }

  expect told > 0
}

test "two runs take turns, whichever way each leads to the files" with scenarios {
  set_time_limit(120s)
  other = each("shelf/g", "/here/links/../shelf//g", "alias/g", "links/h", "shelf/g --height 2")
  with_book(two_chapters, () => {
    for name in ["shelf/g-1", "shelf/g-2", "links/notes"] { write_file(name, "OLD") }
    make_link("shelf", "alias")
    make_link("../shelf/g-1", "links/h-1")
    make_link("../shelf/g-2", "links/h-2")
    check_concurrent(
      "book --volume-pages 1 --out shelf/g",
      "book --volume-pages 1 --first-page 3 --out {other}",
    )
  })
}

test "two runs take turns in a folder that has no edition yet" with scenarios {
  command = each(into_files, "book --out gull.brf")
  with_book(two_chapters, () => check_concurrent(command, "{command} --first-page 3"))
}

test "nothing is saved on a disk where runs couldn't take turns" with scenarios {
  with_book(two_chapters, () => {
    main_host().edit_disk((edit disk) => disk.has_flock = false)
    expect run_command(into_files).exit_code == 3 and file_names() == ["book", "old"]
  })
}

test "whenever she stops it, she has just the old files or just the new ones" with scenarios {
  set_time_limit(120s)
  command = each(into_files, "book --out old", "book --out new")
  operation = each(1..=100)
  with_book(two_chapters, () => {
    write_file("gull-2.brf", "OLD")
    before = all_files()
    process = start_command(command)
    (exit_code, stopped) = sim.pause_at_file_operation(
      operation,
      1h,
      () => process.wait_for_exit(1h),
      _ => {
        process.signal(each(:int, :term, :hup))
        wait(1m)  // A slow disk is no reason to give up halfway.
      },
    )

    if operation == 100 { expect stopped is none }  // So no operation was left out.
    left = all_files()
    expect run_command(command).exit_code == 0
    expect left == all_files() or (left == before and exit_code != 0)
    expect exit_code is some(code) and (code == 0) == (stopped is none)
    expect process.stderr().starts_with("2 pages,") == (left != before)
  })
}

test "a volume that can't be written is named" with scenarios {
  with_book(two_chapters, () => {
    expect run_command("book --volume-pages 1 --out no/gull")
      == refused(3, `the pages couldn't be written: "no/gull-1": no such file or folder`)
    expect run_command("book --volume-pages 1 --out no/")
      == refused(3, "the pages couldn't be written: --out has to name a file")
  })
}
