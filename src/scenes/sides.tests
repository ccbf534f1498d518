// Two-sided books: their fronts, their blank pages and what the note says of them.
import server/scenarios { run_command }
import ../main { with_book }
import ./common {
  full_lines, full_page, into_files, laid_out, refused, two_chapters, volume_one, volume_two,
  warnings,
}

fn starts_on_back(volume: Int) -> Text {
  "Warning: emboss each volume by itself, or volume {volume} will start on a back."
}

test "references and entries count the blank page before a chapter" with scenarios {
  source = "\{contents} TOC\n"
    + "\{chapter a} ONE\nSEE \{ref c}\n\n{full_lines("A", 2)}\n"
    + "\{chapter} TWO\nBB\n"
    + "\{chapter c} SIX\nSEE \{ref a}\n"
  with_book(source, () => {
    (pages, message) = laid_out("--height 5 --two-sided", width: 20)
    expect pages == [
      ["                  #A", "        TOC", "", `ONE """"""""""""" #C`, `TWO """"""""""""" #E`],
      ["        TOC       #B", `SIX """"""""""""" #G`],
      ["                  #C", "        ONE", "", "  SEE #G", "  AAAAAAAAAAAAAAAA"],
      ["        ONE       #D", "AAAAAAAAAAAAAAAA"],
      ["                  #E", "        TWO", "", "  BB"],
      ["                  #F"],
      ["                  #G", "        SIX", "", "  SEE #C"],
    ]

    expect message.contains("Blank pages added: 1\n")
  })
}

test "the note says so if no blank page was needed" with scenarios {
  source = "\{chapter} ONE\n{full_lines("A", 3)}\n\{chapter} TWO\nBB\n"
  with_book(source, () => {
    (pages, message) = laid_out("--height 5 --two-sided", width: 20)
    expect pages == [
      ["                  #A", "        ONE", "", "  AAAAAAAAAAAAAAAA", "AAAAAAAAAAAAAAAA"],
      ["        ONE       #B", "AAAAAAAAAAAAAAAA"],
      ["                  #C", "        TWO", "", "  BB"],
    ]

    expect message.contains("Blank pages added: 0\n")
  })
}

test "the first page is a front, whatever its number" with scenarios {
  source = "\{chapter} ONE\nSEE \{ref b}\n\{chapter b} TWO\nBB\n"
  with_book(source, () => {
    (pages, message) =
      laid_out("--height 5 --numbering lower --first-page 4 --two-sided", width: 20)
    expect pages == [
      ["                  #4", "        ONE", "", "  SEE #6"],
      ["                  #5"],
      ["                  #6", "        TWO", "", "  BB"],
    ]

    expect message.starts_with("3 pages,")
  })
}

test "the contents starts on a front, and a section needn't" with scenarios {
  source = "FOR ANN\n\{contents t} TOC\n"
    + "\{chapter} ONE\n{full_lines("A", 2)}\n\{section} END\nSEE \{ref t}\n"
  with_book(source, () => {
    (pages, message) = laid_out("--height 5 --numbering roman --two-sided", width: 20)
    expect pages == [
      ["                  ;I", "  FOR ANN"],
      ["                 ;II"],
      ["                ;III", "        TOC", "", `ONE """"""""""""" ;V`, `  END """""""""" ;VI`],
      ["                 ;IV"],
      ["                  ;V", "        ONE", "", "  AAAAAAAAAAAAAAAA", "AAAAAAAAAAAAAAAA"],
      ["        ONE      ;VI", "    END", "  SEE ;III"],
    ]

    expect message.contains("Blank pages added: 2\n")
  })
}

test "a blank page is written for a screen too" with scenarios {
  source = "\{chapter} A\nB\n\{chapter} C\nD\n"
  with_book(source, () => {
    result = run_command("book --width 20 --height 5 --code unicode --two-sided")
    expect result.stdout.replace("\u{2800}", ".")
      == "..................⠼⠁\n.........⠁\n\n..⠃\n\u{c}"
        + "..................⠼⠃\n\u{c}"
        + "..................⠼⠉\n.........⠉\n\n..⠙\n\u{c}"
    expect result.exit_code == 0 and result.stderr.contains("Blank pages added: 1\n")
  })
}

test "a blank page follows a volume's own contents, and doesn't end the volume before"
    with scenarios {
  source = "\{contents} TOC\n"
    + "\{chapter a} ONE\n{full_lines("A", 7)}\n"
    + "\{chapter} TWO\n{full_lines("B", 14)}\n\nSEE \{ref a}\n"
  with_book(source, () => {
    (pages, message) = laid_out("--height 5 --volume-pages 8 --two-sided", width: 20)
    expect pages == [
      ["              V#AP#A", "        TOC", "", `ONE """"""""""""" #C`, `TWO """"""""" V#BP#C`],
      ["                  #B"],
      ["                  #C", "        ONE", "", "  AAAAAAAAAAAAAAAA", "AAAAAAAAAAAAAAAA"],
      full_page("        ONE       #D", "A"),
      ["        ONE       #E", "AAAAAAAAAAAAAAAA"],
      ["              V#BP#A", "        TOC", "", `TWO """"""""""""" #C`],
      ["                  #B"],
      ["                  #C", "        TWO", "", "  BBBBBBBBBBBBBBBB", "BBBBBBBBBBBBBBBB"],
      full_page("        TWO       #D", "B"),
      full_page("        TWO       #E", "B"),
      full_page("        TWO       #F", "B"),
      ["        TWO       #G", "  SEE V#AP#C"],
    ]

    expect message.contains("Volume 2: 7 pages\n")
  })
}

test "a volume's fronts are counted from its own first page" with scenarios {
  source = "\{chapter} ONE\n{full_lines("A", 11)}\n\{chapter} TWO\nBB\n"
  with_book(source, () => {
    (pages, message) = laid_out("--height 5 --volume-pages 3 --two-sided", width: 20)
    expect pages == [
      ["              V#AP#A", "        ONE", "", "  AAAAAAAAAAAAAAAA", "AAAAAAAAAAAAAAAA"],
      full_page("        ONE       #B", "A"),
      full_page("        ONE       #C", "A"),
      ["        ONE   V#BP#A", "AAAAAAAAAAAAAAAA"],
      ["                  #B"],
      ["                  #C", "        TWO", "", "  BB"],
    ]

    expect message.contains("Blank pages added: 1\n")
  })
}

test "a chapter can carry on from the volume before on a back" with scenarios {
  source = "\{contents} TOC\n"
    + "\{chapter} ONE\n{full_lines("A", 11)}\n"
    + "\{chapter} TWO\n\{section} END\nBB\n"
  with_book(source, () => {
    (pages, message) = laid_out("--height 5 --volume-pages 5 --two-sided", width: 20)
    expect pages == [
      ["              V#AP#A", "        TOC", "", `ONE """"""""""""" #C`, `TWO """"""""" V#BP#C`],
      ["        TOC       #B", `  END """"""" V#BP#C`],
      ["                  #C", "        ONE", "", "  AAAAAAAAAAAAAAAA", "AAAAAAAAAAAAAAAA"],
      full_page("        ONE       #D", "A"),
      full_page("        ONE       #E", "A"),
      ["              V#BP#A", "        TOC", "", `TWO """"""""""""" #C`, `  END """"""""""" #C`],
      ["        ONE       #B", "AAAAAAAAAAAAAAAA"],
      ["                  #C", "        TWO", "", "    END", "  BB"],
    ]

    expect message.contains("Blank pages added: 0\n")
  })
}

test "a volume's own contents can take several pages, and be followed by a blank one"
    with scenarios {
  source = "\{contents} TOC\n"
    + "\{chapter a} ONE\nAA\n\nAA\n\nAA\n"
    + "\{chapter} TWO\n\{section} END\nSEE \{ref a}\n"
  with_book(source, () => {
    (pages, message) = laid_out("--height 2 --volume-pages 8 --two-sided", width: 20)
    expect pages == [
      ["              V#AP#A", "        TOC"],
      ["        TOC       #B", `ONE """"""""""""" #E`],
      ["        TOC       #C", `TWO """"""""" V#BP#E`],
      ["        TOC       #D", `  END """"""" V#BP#F`],
      ["                  #E", "        ONE"],
      ["        ONE       #F", "  AA"],
      ["        ONE       #G", "  AA"],
      ["        ONE       #H", "  AA"],
      ["              V#BP#A", "        TOC"],
      ["        TOC       #B", `TWO """"""""""""" #E`],
      ["        TOC       #C", `  END """"""""""" #F`],
      ["                  #D"],
      ["                  #E", "        TWO"],
      ["        TWO       #F", "    END"],
      ["        TWO       #G", "  SEE V#AP#E"],
    ]

    expect message.contains("Blank pages added: 1\n")
  })
}

test "a chapter's heading can carry on to a back, under its own running head" with scenarios {
  with_book("\{chapter} FIRST SECOND THIRD\n\{chapter} TWO\nBB\n", () => {
    (pages, message) = laid_out("--height 2 --two-sided", width: 14)
    expect pages == [
      ["            #A", " FIRST SECOND"],
      ["    FIRST   #B", "    THIRD"],
      ["            #C", "     TWO"],
      ["     TWO    #D", "  BB"],
    ]

    expect message.contains("Blank pages added: 0\n")
  })
}

test "a book is refused if a blank page's number doesn't fit" with scenarios {
  with_book("\{chapter} A\n\{chapter} B\n", () => {
    expect run_command("book --width 10 --height 2 --numbering roman --first-page 7 --two-sided")
      == refused(1, "page 8 needs a wider line for its number")
  })
}

test "two-sided volumes that are printed as one job come with a warning" with scenarios {
  with_book(two_chapters, () => {
    printing = "book --width 20 --height 5 --volume-pages 1"
    result = run_command("{printing} --two-sided")
    expect result.exit_code == 0 and result.stdout == volume_one + volume_two
    expect result.stderr.ends_with("Volume 2: 1 page\n{starts_on_back(2)}\n")
    for command in [printing, "{into_files} --two-sided", "book --volume-pages 3 --two-sided"] {
      quiet = run_command(command)
      expect quiet.exit_code == 0 and warnings(quiet.stderr).is_empty()
    }
  })
}

test "that warning names the first volume that would start on a back" with scenarios {
  source = "\{chapter} ONE\n{full_lines("A", 3)}\n\{chapter} TWO\nBB\n\{chapter} SIX\nCC\n"
  with_book(source, () => {
    (pages, message) = laid_out("--height 5 --volume-pages 2 --two-sided", width: 20)
    expect pages == [
      ["              V#AP#A", "        ONE", "", "  AAAAAAAAAAAAAAAA", "AAAAAAAAAAAAAAAA"],
      ["        ONE       #B", "AAAAAAAAAAAAAAAA"],
      ["              V#BP#A", "        TWO", "", "  BB"],
      ["              V#CP#A", "        SIX", "", "  CC"],
    ]

    expect warnings(message) == [starts_on_back(3)]
  })
}

test "--two-sided takes no value" with scenarios {
  with_book(two_chapters, () => {
    expect run_command("--two-sided book").stderr.starts_with("3 pages,")
    for wrong in ["=yes", "=true", "=false", " true"] {
      expect run_command("book --two-sided{wrong}").exit_code == 2
    }
  })
}
