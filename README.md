# Phone Menu Listening Time

A full-screen terminal program for designing a spoken telephone menu. It assigns the digits, totals how long a month's callers listen, shows who waits longest, and finds the single move that saves most. Then it writes a script of just the prompts that need recording again.

    stet build
    tmp/main menu.json --load example.csv

Press `b` to make the best move, which saves 409,300 seconds a month. Then `v` and `w` write the eight lines to record to script.txt, and `q` quits. Changes are saved in menu.json as you go, so next time run `tmp/main menu.json`. Add `--load` again for a new month's counts, and `--script FILE` to write the script elsewhere.

| Key | What it does |
|-|-|
| ↑ ↓ | Select a choice |
| `b` | Make the single move that saves most |
| `s` | List the best move for each choice, in case callers wouldn't understand the best of all |
| `[` `]` | Have the choice spoken earlier or later |
| `m` | Move the choice to its best position in a menu that you pick |
| `n` `x` | Nest the choice in a new submenu, or dissolve a submenu |
| `e` | Change the choice's words, length or calls |
| `u` `r` | Undo or redo a change to the menu |
| `v` | See the script. There `w` writes it, and once the artist has delivered, `r` marks it as recorded |
| `?` `q` | List the keys, or quit |

## The file of reasons
It's a CSV file in UTF-8, whose rows are in the order that callers hear them today. Only the first three columns are needed. example.csv has most of the others.

| Column | What it holds |
|-|-|
| name | A name that no other reason or menu has, whatever its case |
| calls | A reason's calls in a month |
| seconds | The length of the whole prompt, with its "press 1", to a tenth of a second |
| kind | `reason` (if blank), `menu`, `greeting`, or `reserved` for a digit that means the same in every menu |
| menu | The name of an earlier `menu` row that offers this one, or blank for the main menu |
| words | What's said before "press 1", or the whole greeting. If blank, it's "For" and the name, or a greeting's name |
| digit | A reserved row's digit. For a choice, the digit that today's recording says, if that doesn't follow from the order |
| recorded | `no` for a prompt that has no recording yet |

## What's proved
- No menu offers more choices than it has free digits, and none is empty. This covers a design that's read from an edited file.
- No choice gets a reserved digit, or the digit of another in its menu. No change to a menu, and no later file of reasons, alters the reserved digits.
- No change to a menu, and no later file, loses a reason. Every reason is in the list that the screen is drawn from, and the digits listed for it reach it after exactly the wait that's listed.
- The total is the sum of what every caller hears.
- A suggested move saves exactly the time that it claims, without dropping any calls, and no single move saves more than the best one.
- Of the lines that callers hear, the script's list has each unrecorded one once, and no others. Gathering those lines, and laying out the script, are only tested.

## What's only tested
The screen and its keys, undo, reading the CSV file and building the first menu from it, which prompts count as recorded, the order of the longest waits, and that each of the other listed moves is the best for its choice or menu. So is saving, which is tried with crashes, power cuts, a full disk and two copies running at once. Arithmetic and positions in a menu are checked as the program runs.

A change takes about 0.15 s with 1,000 reasons, and that grows with the square of their number.
