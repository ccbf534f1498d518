// Where volumes end, what their contents list and which numbers are full.
import server/scenarios { run_command }
import ../main { with_book }
import ./common { full_lines, full_page, laid_out, refused }

const flips_between_volumes = "\{chapter} ONE\n{full_lines("A", 3)}\n"
  + "\{chapter} TWO\n{full_lines("B", 1)} CCCCCCCCCC SEE \{ref finale}\n\{chapter finale} SIX\nZZ\n"

test "each volume has contents, and a number is full if it leads to another" with scenarios {
  source = "\{contents} TOC\n"
    + "\{chapter a} ONE\n\{mark m}AA SEE \{ref s}\n\nSEE \{ref m}\n\n{full_lines("A", 2)}\n"
    + "\{chapter b} TWO\n{full_lines("B", 4)}\n"
    + "\{section s} END\nSEE \{ref a} \{ref b}\n"
  with_book(source, () => {
    (pages, message) = laid_out("--height 6 --volume-pages 4", width: 20)
    expect pages == [
      [
        "              V#AP#A",
        "        TOC",
        "",
        `ONE """"""""""""" #B`,
        `TWO """"""""" V#BP#B`,
        `  END """"""" V#BP#C`,
      ],
      [
        "                  #B",
        "        ONE",
        "",
        "  AA SEE V#BP#C",
        "  SEE #B",
        "  AAAAAAAAAAAAAAAA",
      ],
      ["        ONE       #C", "AAAAAAAAAAAAAAAA"],
      ["              V#BP#A", "        TOC", "", `TWO """"""""""""" #B`, `  END """"""""""" #C`],
      [
        "                  #B",
        "        TWO",
        "",
        "  BBBBBBBBBBBBBBBB",
        "BBBBBBBBBBBBBBBB",
        "BBBBBBBBBBBBBBBB",
      ],
      ["        TWO       #C", "BBBBBBBBBBBBBBBB", "", "    END", "  SEE V#AP#B #B"],
    ]

    expect message.contains("Volume 1: 3 pages\nVolume 2: 3 pages\n")
  })
}

test "a chapter is cut if giving it back would leave under half a volume" with scenarios {
  source = "\{chapter} ONE\nAA\n"
    + "\{chapter storm} TWO\n{full_lines("B", 14)}\n"
    + "\{chapter} SIX\nCC\n"
    + "\{chapter} TEN\n{full_lines("D", 7)}\n"
  with_book(source, () => {
    (pages, message) = laid_out("--height 5 --volume-pages 4", width: 20)
    expect pages == [
      ["              V#AP#A", "        ONE", "", "  AA"],
      ["                  #B", "        TWO", "", "  BBBBBBBBBBBBBBBB", "BBBBBBBBBBBBBBBB"],
      full_page("        TWO       #C", "B"),
      full_page("        TWO       #D", "B"),
      full_page("        TWO   V#BP#A", "B"),
      ["                  #B", "        SIX", "", "  CC"],
      ["              V#CP#A", "        TEN", "", "  DDDDDDDDDDDDDDDD", "DDDDDDDDDDDDDDDD"],
      full_page("        TEN       #B", "D"),
      ["        TEN       #C", "DDDDDDDDDDDDDDDD"],
    ]

    expect message.contains("Cut between volumes:\n  storm (line 3)\n")
  })
}

test "a volume in which nothing starts has no contents" with scenarios {
  source = "\{contents} TOC\n"
    + "\{chapter} ONE\n{full_lines("A", 18)}\n"
    + "\{chapter} TWO\n{full_lines("B", 7)} \{mark z}ZZ\n\nSEE \{ref z}\n"
  with_book(source, () => {
    (pages, message) =
      laid_out("--height 5 --numbering lower --first-page 9 --volume-pages 3", width: 20)
    expect pages == [
      ["              V#1P#9", "        TOC", "", `ONE """""""""""" #10`, `TWO """""""" V#3P#10`],
      ["                 #10", "        ONE", "", "  AAAAAAAAAAAAAAAA", "AAAAAAAAAAAAAAAA"],
      full_page("        ONE      #11", "A"),
      full_page("        ONE   V#2P#9", "A"),
      full_page("        ONE      #10", "A"),
      full_page("        ONE      #11", "A"),
      ["              V#3P#9", "        TOC", "", `TWO """""""""""" #10`],
      ["                 #10", "        TWO", "", "  BBBBBBBBBBBBBBBB", "BBBBBBBBBBBBBBBB"],
      full_page("        TWO      #11", "B"),
      ["        TWO   V#4P#9", "BBBBBBBBBBBBBBBB ZZ", "  SEE #9"],
    ]

    expect message.contains("Volume 4: 1 page\n")
  })
}

test "a reference that pushes a chapter into the next volume gets room" with scenarios {
  with_book(flips_between_volumes, () => {
    (pages, message) = laid_out("--height 5 --volume-pages 3", width: 20)
    expect pages == [
      ["              V#AP#A", "        ONE", "", "  AAAAAAAAAAAAAAAA", "AAAAAAAAAAAAAAAA"],
      ["        ONE       #B", "AAAAAAAAAAAAAAAA"],
      ["              V#BP#A", "        TWO", "", "  BBBBBBBBBBBBBBBB", "CCCCCCCCCC SEE"],
      ["        TWO       #B", "#C"],
      ["                  #C", "        SIX", "", "  ZZ"],
    ]

    expect message.contains("room was reserved for:\n  the reference to finale")
  })
}

test "a stop at that flip gives each page with its volume" with scenarios {
  with_book(flips_between_volumes, () => {
    expect run_command("book --width 20 --height 5 --volume-pages 3 --on-flip stop")
      == refused(4, """
        the layout keeps flipping, because of:
          the reference to finale (line 5) in the paragraph at line 4: volume 2, page 1 or volume 2, page 3
        """)
  })
}

test "a book that fits in one volume has plain numbers" with scenarios {
  source = "\{contents} TOC\n\{chapter a} ONE\nSEE \{ref a}\n"
  with_book(source, () => {
    (pages, message) = laid_out("--height 5 --numbering roman --volume-pages 2", width: 20)
    expect pages == [
      ["                  ;I", "        TOC", "", `ONE """""""""""" ;II`],
      ["                 ;II", "        ONE", "", "  SEE ;II"],
    ]

    expect message.contains("Volume 1: 2 pages\n")
  })
}

test "volumes that can't be made are refused" with scenarios {
  with_book("\{contents} TOC\n\{chapter} ONE\nAA\n", () => {
    expect run_command("book --width 20 --height 5 --volume-pages 1")
      == refused(1, "--volume-pages leaves no room beside the contents of volume 2")
    expect run_command("book --width 11 --volume-pages 1")
      == refused(1, "volume 1, page 1 needs a wider line for its number")
    for wrong in ["0", "-1", "1.5", "many", ""] {
      expect run_command("book --volume-pages={wrong}").exit_code == 2
    }
  })
}

test "a number that a full one would run into is refused" with scenarios {
  with_book("\{mark a}A\n\{chapter b} B\n\{ref b}\{ref a}", () => {
    result = run_command("book --numbering roman --volume-pages 1")
    expect result.exit_code == 1 and result.stdout.is_empty()
    expect result.stderr.starts_with("paginate: line 3: in this paragraph, the V of a full page")
  })
}
