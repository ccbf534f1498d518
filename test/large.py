#!/usr/bin/env python3
"""Runs the built program, $PROGRAM, on large made-up books, and proofreads the pages."""
import os
import random
import re
import subprocess

ROMAN = dict(zip("IVXLCDM", [1, 5, 10, 50, 100, 500, 1000]))
PAGE_NUMBER = r"(?:V(#[A-J]+)P)?([#;][A-JVXLM]+)"  # In full, it begins with its volume.


def read_number(cells):
    if cells[0] == "#":
        return int(cells[1:].translate(str.maketrans("ABCDEFGHIJ", "1234567890")))
    values = [ROMAN[cell] for cell in cells[1:]]
    return sum(-value if value < after else value for value, after in zip(values, values[1:] + [0]))


def make_book(paragraphs, chapter_length, reference_share):
    """Each paragraph starts with a full cell, which is its mark's target and appears nowhere else."""
    rng = random.Random(1)

    def word():
        if rng.random() < reference_share:
            return "{ref p%d}" % rng.randrange(paragraphs)
        return "".join(rng.choices("KNOPQRSTUWYZ", k=rng.randint(1, 8)))

    parts = []
    for at in range(paragraphs):
        if at % chapter_length == 0:
            parts.append("{chapter} TOP")
        parts.append("{mark p%d}= " % at + " ".join(word() for _ in range(60)))
    return "\n\n".join(parts)


def follow(text, here):
    """The volume and the page that each number leads to, for a reader who's in volume `here`."""
    places = re.findall(PAGE_NUMBER, text)
    assert all(not volume or read_number(volume) != here for volume, _ in places)
    return [(read_number(v) if v else here, read_number(page)) for v, page in places]


def pages_of(file):
    """The rows of each page."""
    return [page.splitlines() for page in file.split("\f")[:-1]]


def starts_chapter(page):
    """Only the heading of a chapter or a contents is centered."""
    return len(page) > 1 and page[1].startswith(" " * 18)


def check_sides(pages, options):
    """Leafs through a book or a volume."""
    starts = {at for at, page in enumerate(pages, 1) if starts_chapter(page)}
    blanks = {at for at, page in enumerate(pages, 1) if len(page) == 1}
    if "--two-sided" not in options:
        assert not blanks
        return
    assert all(at % 2 == 1 for at in starts)
    assert all(at + 1 in starts and len(pages[at - 1][0].split()) == 1 for at in blanks)


def proofread(source, volumes, options):
    """Reads the volumes in order. Returns where chapters start, and where each contents leads."""
    cells, targets, numbers, chapters, entries = [], [], [], [], {}
    for volume, pages in enumerate(volumes, 1):
        check_sides(pages, options)
        for at, page in enumerate(pages, 1):
            assert len(page) <= 25 and all(len(row) <= 40 for row in page)
            number, is_full = page[0].split()[-1], at == 1 and len(volumes) > 1
            assert re.fullmatch(PAGE_NUMBER, number)
            assert follow(number, None) == [(volume if is_full else None, at)]

            body = " ".join(page[1:])
            if '"' in body:  # Only a contents has guide dots.
                entries.setdefault(volume, []).extend(follow(body, volume))
                continue
            if starts_chapter(page):
                chapters.append((volume, at))
            targets += [(volume, at)] * body.count("=")
            numbers += follow(body, volume)
            cells.append(re.sub(PAGE_NUMBER, "#", body).replace(" ", ""))

    assert "".join(cells) == re.sub(r"\{.*?\}|\s", "", re.sub(r"\{ref .*?\}", "#", source))
    assert numbers == [targets[int(at)] for at in re.findall(r"\{ref p(\d+)\}", source)]
    return chapters, entries


def paginate(source, *options):
    """Returns what the program printed, and its note."""
    with open("book", "w") as file:
        file.write(source)
    run = subprocess.run([os.environ["PROGRAM"], "book", *options], capture_output=True, check=True)
    return run.stdout.decode(), run.stderr.decode()


def check_whole(source, *options):
    """Proofreads a book that has no contents, and returns its note."""
    printed, note = paginate(source, *options)
    _, entries = proofread(source, [pages_of(printed)], options)
    assert not entries
    return note


def check_volumes(source, limit, *options):
    """Gives a book a contents, proofreads its volumes' files, and returns its note."""
    binding = ["--volume-pages", str(limit), "--out", "v.brf"]
    _, note = paginate("{contents} LIST\n" + source, *binding, *options)

    volumes = []
    for volume, size in enumerate(re.findall(r"^Volume \d+: (\d+) page", note, re.M), 1):
        with open(f"v-{volume}.brf") as file:
            volumes.append(pages_of(file.read()))
        os.remove(f"v-{volume}.brf")
        assert 1 <= len(volumes[-1]) == int(size) <= limit
    assert len(volumes) > 1 and os.listdir() == ["book"]

    chapters, entries = proofread(source, volumes, options)
    assert entries.pop(1) == chapters
    assert [(at, place) for at in entries for place in entries[at]] == [
        (place[0], place) for place in chapters if place[0] > 1
    ]
    return note


largest = make_book(10_000, 100, 0.005)
assert "Shifted" in check_whole(largest)
assert "Volume 25:" in check_volumes(largest, 150)

# With no chapters to absorb a shift, and roman numerals, this one wanders without repeating.
assert "room was reserved" in check_whole(make_book(1_000, 1_000, 0.05), "--numbering", "roman")

assert "Divided" in check_whole("KNOPQRS" * 300_000)
assert "Cut between" in check_volumes(make_book(1_000, 40, 0.05), 9, "--numbering", "roman")

# It has 2,000 chapters, of two or three pages each.
short_chapters = make_book(10_000, 5, 0.005)
assert "Blank pages added" in check_whole(short_chapters, "--two-sided")
assert "Blank pages added" in check_volumes(short_chapters, 149, "--two-sided")
