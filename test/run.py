#!/usr/bin/env python3
"""Follows README.md's example in the built program."""
import os
from terminal import Program

example = os.path.join(os.path.dirname(os.path.abspath(__file__)), "..", "example.csv")
program = Program("menu.json", "--load", example)
program.press("", "Saves 409,300.0 s a month")
program.press("b", "listen for 1,440,275.0 s")
program.press("vw", "Wrote 8 lines to script.txt.")
program.quit()

with open("script.txt") as file:
    script = file.read()
assert "To pay a bill, press 1." in script and "refunds" not in script, script

program = Program("menu.json")
program.press("", "listen for 1,440,275.0 s")
program.press("vry", "Marked 8 lines as recorded.")
program.quit()
