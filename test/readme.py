#!/usr/bin/env python3
"""Runs README.md's first command with the built program, $PROGRAM, and compares what it shows."""
import os
import subprocess
from pathlib import Path

project = Path(__file__).resolve().parent.parent
book, command, pages, note = (project / "README.md").read_text().split("```\n")[1:8:2]
assert book == (project / "sample/two-hens.txt").read_text()

os.symlink(project / "sample", "sample")
os.mkdir("tmp")
os.symlink(os.environ["PROGRAM"], "tmp/main")
run = subprocess.run(command.split(), capture_output=True, text=True, check=True)

assert run.stderr == note
assert Path("tmp/two-hens.brf").read_text() == pages.replace("-" * 24 + "\n", "\f") + "\f"
