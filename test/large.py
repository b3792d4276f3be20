#!/usr/bin/env python3
"""Runs far more reasons than a real menu has, with the largest counts and lengths allowed."""
import os
import time
from terminal import Program

count = int(os.environ.get("REASONS", 1000))
end_key = "\x1b[F"
steps = [
    ("", "Saves"),
    ("o", "The new order saves"),
    ("o", "can't be bettered"),
    ("u", "Undone."),
    ("b", "Moved"),
    ("m", "Seconds saved"),
    ("\ru", "Undone."),
    ("l", "Held"),
    (f"{end_key}nshop\t\t1\r", "Nested"),
    (f"{end_key}p", "[x] Main menu"),
    (" \r", "Changed the list"),
    ("vw", "Wrote"),
]


def write_sheet(name, rows):
    with open(f"{name}.csv", "w") as file:
        file.write("kind,name,calls,seconds,menu\n" + "".join(f"{row}\n" for row in rows))


def try_menu(name, rows):
    write_sheet(name, rows)
    began = time.monotonic()
    program = Program(f"{name}.json", "--load", f"{name}.csv")
    for keys, expected in steps:
        program.press(keys, expected)
        print(f"{name}: {keys!r} at {time.monotonic() - began:.2f} s")
    program.quit()

    program = Program(f"{name}.json", "--load", f"{name}.csv")
    program.press("", "New reasons: 0.")
    program.quit()
    print(f"{name}: loaded again at {time.monotonic() - began:.2f} s")

    # With every reason respelled, the question lists them all twice.
    write_sheet(name, [row.replace("reason,r", "reason,s") for row in rows])
    program = Program(f"{name}.json", "--load", f"{name}.csv")
    program.press("", f"It would add {count:,} reasons:")
    program.press(end_key, " calls ")
    print(f"{name}: asked at {time.monotonic() - began:.2f} s")
    program.press("y", f"New reasons: {count}.")
    program.quit()
    print(f"{name}: loaded twice as many at {time.monotonic() - began:.2f} s")


def reason(number, menu):
    return f"reason,r{number},{1_000_000_000 - number * 7919 % 1000},{86400 - number % 50},{menu}"


# With no menus given, the reasons make one long chain of "more options".
try_menu("flat", [reason(number, "") for number in range(count)])

menus = [f"menu,m{number},,3,{f'm{number // 8 - 1}' if number >= 8 else ''}" for number in range(count // 5)]
try_menu("nested", menus + [reason(number, f"m{number % len(menus)}") for number in range(count)])
