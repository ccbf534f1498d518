#!/usr/bin/env python3
"""Disturbs the built program, $PROGRAM, while it saves 60 volumes, with real locks and signals."""
import fcntl
import os
import signal
import subprocess
import time
from pathlib import Path

STOPS = [signal.SIGINT, signal.SIGTERM, signal.SIGHUP]
for stop in STOPS:
    signal.signal(stop, signal.SIG_DFL)  # Or the program would ignore any that this script does.

Path("book").write_text("{chapter} ONE\nAA\n" * 120)
os.mkdir("shelf")


def paginate(*arguments):
    command = [os.environ["PROGRAM"], *arguments]
    return subprocess.Popen(command, stderr=subprocess.DEVNULL, process_group=0)


def start(first_page, book="book"):
    return paginate(book, "--volume-pages=2", f"--first-page={first_page}", "--out=shelf/g.brf")


def shelf():
    """Every file there, even a hidden one."""
    return {file.name: file.read_bytes() for file in Path("shelf").iterdir()}


def save(first_page):
    assert start(first_page).wait(60) == 0
    return shelf()


def start_replacing(first_page):
    """Returns a run that has just replaced its first volume."""
    old = os.stat("shelf/g-1.brf").st_ino
    run = start(first_page)
    while os.stat("shelf/g-1.brf").st_ino == old and run.poll() is None:
        pass
    return run


editions = {first_page: save(first_page) for first_page in [1, 3]}

# A second run has time to overtake the first.
first = start_replacing(1)
first.send_signal(signal.SIGSTOP)
second = start(3)
time.sleep(1)
first.send_signal(signal.SIGCONT)
assert (first.wait(60), second.wait(60)) == (0, 0)
assert shelf() == editions[3], "two runs left a mixed edition"

# A run that's killed in its turn doesn't hold up the next, though it may leave hidden files.
killed = start_replacing(1)
killed.kill()
killed.wait()
for hidden in Path("shelf").glob(".paginate-*"):
    if hidden.suffix in [".new", ".old"]:
        hidden.unlink()
assert save(3) == editions[3]

# As a terminal does, this signals Python too.
for stop in STOPS:
    stopped = start_replacing(1)
    if stopped.returncode is None:
        os.killpg(stopped.pid, stop)
    assert stopped.wait(60) in [-stop, 0]  # It may have finished first.
    assert shelf() == editions[1], f"{stop.name} left a mixed edition"
    save(3)


def check_stops_at_once(run, source):
    Path("feed").write_text(source)  # This waits until the program has started.
    time.sleep(0.5)
    os.killpg(run.pid, signal.SIGINT)
    try:
        assert run.wait(5) == -signal.SIGINT and shelf() == editions[3]
    finally:
        run.kill()


# Ctrl-C doesn't wait for the layout, for a pipe that nobody reads or for another run's turn.
os.mkfifo("feed")
check_stops_at_once(start(1, "feed"), "".join(f"{at} {'WORD ' * 60}\n\n" for at in range(50_000)))

os.mkfifo("pipe")
check_stops_at_once(paginate("feed", "--out", "pipe"), "AA")

fcntl.flock(os.open("shelf", os.O_RDONLY), fcntl.LOCK_EX)
check_stops_at_once(start(1, "feed"), "AA")
