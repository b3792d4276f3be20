#!/usr/bin/env python3
"""Follows README.md's example in the built program."""
import os
from terminal import Program

example = os.path.join(os.path.dirname(os.path.abspath(__file__)), "..", "example.csv")
program = Program("menu.json", "--load", example)
program.press("", "48,000 callers")
program.quit()
