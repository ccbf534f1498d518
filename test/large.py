#!/usr/bin/env python3
"""Runs the built program, $PROGRAM, on large made-up books, and proofreads the pages."""
import os
import random
import re
import subprocess

ROMAN = dict(zip("IVXLCDM", [1, 5, 10, 50, 100, 500, 1000]))
NUMBER = r"[#;][A-JVXLM]+"


def read_number(cells):
    if cells[0] == "#":
        return int(cells[1:].translate(str.maketrans("ABCDEFGHIJ", "1234567890")))
    values = [ROMAN[cell] for cell in cells[1:]]
    return sum(-value if value < after else value for value, after in zip(values, values[1:] + [0]))


def make_book(paragraphs, chapter_length, reference_share):
    """Each paragraph starts with a full cell, which is its mark's target and appears nowhere else."""
    rng = random.Random(1)

    def word():
        if rng.random() < reference_share:
            return "{ref p%d}" % rng.randrange(paragraphs)
        return "".join(rng.choices("KNOPQRSTUWYZ", k=rng.randint(1, 8)))

    parts = []
    for at in range(paragraphs):
        if at % chapter_length == 0:
            parts.append("{chapter} TOP")
        parts.append("{mark p%d}= " % at + " ".join(word() for _ in range(60)))
    return "\n\n".join(parts)


def check_sides(sheets, options):
    """Leafs through a book or a volume. Only the heading of a chapter or a contents is centered."""
    pages = [sheet.splitlines() for sheet in sheets]
    starts = {at for at, rows in enumerate(pages, 1) if rows[1:] and rows[1].startswith(" " * 18)}
    blanks = {at for at, rows in enumerate(pages, 1) if not rows[1:]}
    if "--two-sided" not in options:
        assert not blanks
        return
    assert all(at % 2 == 1 for at in starts)
    assert all(at + 1 in starts and len(sheets[at - 1].split()) == 1 for at in blanks)


def proofread(source, *options):
    """Checks the pages of a book, and returns its note."""
    with open("book", "w") as file:
        file.write(source)
    run = subprocess.run([os.environ["PROGRAM"], "book", *options], capture_output=True, check=True)

    sheets = run.stdout.decode().split("\f")[:-1]
    check_sides(sheets, options)
    cells, targets, numbers = [], [], []
    for page, sheet in enumerate(sheets, 1):
        top, *rows = sheet.splitlines()
        assert len(rows) <= 24 and all(len(row) <= 40 for row in [top, *rows])
        assert read_number(top.split()[-1]) == page
        body = " ".join(rows)
        targets += [page] * body.count("=")
        numbers += map(read_number, re.findall(NUMBER, body))
        cells.append(re.sub(NUMBER, "#", body).replace(" ", ""))

    assert "".join(cells) == re.sub(r"\{.*?\}|\s", "", re.sub(r"\{ref .*?\}", "#", source))
    assert numbers == [targets[int(at)] for at in re.findall(r"\{ref p(\d+)\}", source)]
    return run.stderr.decode()


assert "Shifted" in proofread(make_book(10_000, 100, 0.005))

# With no chapters to absorb a shift, and roman numerals, this one wanders without repeating.
assert "room was reserved" in proofread(make_book(1_000, 1_000, 0.05), "--numbering", "roman")

assert "Divided" in proofread("KNOPQRS" * 300_000)


def proofread_volumes(source, limit, *options):
    """Reads the files as a reader would take them down. Every chapter is called TOP."""
    with open("book", "w") as file:
        file.write("{contents} LIST\n" + source)
    command = [os.environ["PROGRAM"], "book", "--volume-pages", str(limit), *options]
    run = subprocess.run([*command, "--out", "v.brf"], capture_output=True, check=True)
    note = run.stderr.decode()

    def follow(text, here):
        places = re.findall(f"(?:V(#[A-J]+)P)?({NUMBER})", text)
        assert all(not volume or read_number(volume) != here for volume, _ in places)
        return [(read_number(v) if v else here, read_number(page)) for v, page in places]

    sizes = [int(size) for size in re.findall(r"^Volume \d+: (\d+) page", note, re.M)]
    cells, targets, numbers, chapters, entries = [], [], [], [], {}
    for volume, size in enumerate(sizes, 1):
        with open(f"v-{volume}.brf") as file:
            sheets = file.read().split("\f")[:-1]
        os.remove(f"v-{volume}.brf")
        assert 1 <= len(sheets) == size <= limit
        check_sides(sheets, options)
        for page, sheet in enumerate(sheets, 1):
            top, *rows = sheet.splitlines()
            assert len(rows) <= 24 and all(len(row) <= 40 for row in [top, *rows])
            assert follow(top.split()[-1], None) == [(volume if page == 1 else None, page)]
            body = " ".join(rows)
            if '"' in body:
                entries.setdefault(volume, []).extend(follow(body, volume))
                continue
            if rows and rows[0].startswith(" " * 18):
                chapters.append((volume, page))
            targets += [(volume, page)] * body.count("=")
            numbers += follow(body, volume)
            cells.append(re.sub(f"(V#[A-J]+P)?{NUMBER}", "#", body).replace(" ", ""))

    assert os.listdir() == ["book"]
    assert "".join(cells) == re.sub(r"\{.*?\}|\s", "", re.sub(r"\{ref .*?\}", "#", source))
    assert numbers == [targets[int(at)] for at in re.findall(r"\{ref p(\d+)\}", source)]
    assert entries.pop(1) == chapters
    assert [(at, place) for at in entries for place in entries[at]] == [
        (place[0], place) for place in chapters if place[0] > 1
    ]
    return note


assert "Volume 25:" in proofread_volumes(make_book(10_000, 100, 0.005), 150)
assert "Cut between" in proofread_volumes(make_book(1_000, 40, 0.05), 9, "--numbering", "roman")

# It has 2,000 chapters, of two or three pages each.
short_chapters = make_book(10_000, 5, 0.005)
assert "Blank pages added" in proofread(short_chapters, "--two-sided")
assert "Blank pages added" in proofread_volumes(short_chapters, 149, "--two-sided")
