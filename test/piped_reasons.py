#!/usr/bin/env python3
"""Writes the script after the reasons came from a pipe, as with --load <(cat example.csv)."""
import os
from terminal import Program

example = os.path.join(os.path.dirname(os.path.abspath(__file__)), "..", "example.csv")
reading, writing = os.pipe()
with open(example, "rb") as source, open(writing, "wb") as pipe:
    pipe.write(source.read())

program = Program("piped.json", "--load", f"/dev/fd/{reading}", pass_fds=[reading])
program.press("", "Saves 409,300.0 s a month")
program.press("bvw", "Wrote 8 lines to script.txt.")
program.quit()

with open("script.txt") as file:
    assert "To pay a bill, press 1." in file.read()
