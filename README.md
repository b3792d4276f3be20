# Phone Menu Listening Time

This terminal program helps a call center manager to shorten a spoken telephone menu. You give it the reasons that people call, how many call for each, and how long each prompt takes. It assigns the digits, totals how long a month's callers listen, shows who waits longest, and finds the single move that saves most. Then it writes a script for the voice artist, with just the prompts that need recording again.

## Try it
Run these in the project's folder:

    stet build
    tmp/main menu.json --load example.csv

The screen says that 48,000 callers listen for 1,849,575.0 s a month.

1. Press `b` to make the best move. Paying a bill goes to key 1 of the main menu, which saves 409,300.0 s.
2. Press `v` to see the eight lines that now need recording, and `w` to write them to script.txt.
3. Press `q` to quit.

Your design is saved in menu.json as you go, so next time run `tmp/main menu.json`. Add `--load FILE` for a new month's counts, or `--script FILE` to write the script elsewhere.

## The file of reasons
This is a CSV file in UTF-8, with its rows in the order that callers hear them today. Here is a small one:

    kind,name,calls,seconds,menu,digit,words
    greeting,Greeting,,9,,,Thank you for calling.
    reserved,an agent,,2.5,,0,To speak to an agent
    reason,upgrades,3400,5,,,To upgrade your phone
    menu,billing,,3.5,,,
    reason,refunds,900,2,billing,,
    reason,paying a bill,15800,2.5,billing,,To pay a bill

Only `name`, `calls` and `seconds` are needed. A column is ignored if its heading is blank or begins with "note", in any case. A file with any other unknown heading is refused.

| Column | What it holds |
|-|-|
| name | A name that no other reason or menu has, whatever its case |
| calls | A reason's calls in a month |
| seconds | The length of the whole prompt, with its "press 1", to a tenth of a second |
| kind | `reason` (if blank), `menu`, `greeting`, or `reserved` for a digit that means the same in every menu |
| menu | The name of an earlier `menu` row that offers this one, or blank for the main menu |
| words | What's said before "press 1", or the whole greeting. If blank, it's "For" and the name, or a greeting's name |
| digit | A reserved row's digit. For a choice, the digit that today's recording says, if that doesn't follow from the order |
| recorded | `no` for a prompt that has no recording yet |

If a menu has more choices than free digits, the last of them go into a submenu called "more options".

## How a wait is counted
A caller hears the greeting, and then each menu from its start to the end of their own prompt. Nobody dials ahead or picks wrongly, and pressing takes no time. Reserved digits are announced last in each menu, so they add to nobody's wait, and their callers aren't counted.

In the small file above, someone who pays a bill hears the greeting (9 s), upgrades (5 s), billing (3.5 s), refunds (2 s) and their own prompt (2.5 s), so they wait 22 s. The total adds up every caller's wait, and comes to 412,750 s for that file.

## Keys
| Key | What it does |
|-|-|
| ↑ ↓ | Select a choice |
| `b` | Make the allowed move that saves most |
| `s` | List the best allowed move for each choice |
| `[` `]` | Have the choice spoken earlier or later |
| `o` | Put the choice's menu into the order in which callers listen least |
| `m` | Move the choice to its best position in a menu that you pick |
| `n` `x` | Nest the choice in a new submenu, or dissolve a submenu |
| `p` | Tick the menus where the choice belongs. Space ticks or unticks, Enter keeps the changes and Escape drops them |
| `l` | Hold the choice last in its menu, or release it |
| `e` | Change the choice's words, length or calls |
| `u` `r` | Undo or redo a change |
| `v` | See the script. There `w` writes it, and once the artist has delivered, `r` marks it as recorded |
| `?` `q` | List the keys, or quit |

Suggestions keep each choice where callers would look for it. Every choice has a *list* of the menus where it belongs, which starts as its own menu and those above that. A *held* choice is spoken after those in its menu that aren't held. A move is *allowed* if it takes a choice that's neither held nor a "more options" to a menu on its list, ahead of that menu's held choices.

## Loading a later file
A later file adds its new reasons and replaces the calls, even those that you've typed. A row that only repeats the words and length that files last gave leaves your prompt alone. Any other row replaces the length, and any words that it gives.

The program asks first if the file would change a prompt of yours, or would both add a reason and leave one out, as a respelled name does. `y` loads the whole file, and `n` or Escape loads none of it.

## Warnings
- Leave "press 2" out of a choice's `words`, since the program adds its own and would say both.
- Below a choice that's out of order or unrecorded, give a `digit` for the rest of that menu, or they'll be in the script.
- Neither loading a file nor marking a script as recorded can be undone.
- A reason can't be renamed or removed, and one that a file leaves out keeps its calls. So keep a retired or split reason in the file, with 0 calls. One that's split into a submenu of the same name can't stay in the file, so set its calls to 0 with `e`, or they'll count twice.
- A later file does three things with no question or message. It ignores `recorded`, so it can't take back a recording. It doesn't move an existing choice to its `menu`, so use `m` for that. And it takes a renamed submenu for a new one, so the old one keeps its choices and any new choices go into a second.
- `r` marks the lines of the last script that you wrote. While that one is waiting to be marked, `w` asks before it writes different lines, even on another day or to another file. After `y`, `r` covers only the new script. `n` or Escape changes nothing.
- `w` replaces an empty file or any script, even another design's, and refuses any other file.
- If another program changes the design's file, that goes unnoticed until the next save, and a deleted one stays deleted until then. Quitting saves only if you have a change that isn't saved yet.
- A design from an earlier version opens, but once it's saved again, the earlier version can't open it.

## What's proved
`stet prove` shows that these hold for every menu and every file of reasons that's accepted. It doesn't show that the program accepts every valid file, or that it never stops with an error. Its arithmetic and its positions in a menu are checked as it runs.

- **Digits.** No menu is empty or offers more choices than it has free digits. No choice gets a reserved digit, or the digit of another in its menu. The reserved digits are the first file's, and never change.
- **Reasons.** The first menu has each of the file's reasons once, with its prompt and calls. No change, undo or later file loses one. The digits that are worked out for a choice reach it after exactly the wait that's worked out.
- **Changes.** Moving, nesting and dissolving alter no reason's prompt or calls. Editing one choice alters no other's prompt or calls.
- **Time.** The total is the sum of what every caller hears. The longest waits rank every reason that has calls.
- **Suggestions.** A suggested move is allowed, and saves exactly the time that it claims. Of the allowed moves that the program can make, none saves more than the best one.
- **The best order.** After `o`, no order of that menu that keeps held choices last has callers listen less. It saves exactly what it says, and changes nothing in the menus but that order.
- **Lists and holds.** Every choice but a "more options" is in a menu on its list, and held choices always come last. Neither a suggested move nor a later file alters a list or a hold, though a move removes a submenu that it empties.
- **Later files.** Each of the file's reasons gets its new calls, and those that it leaves out keep their prompts and calls. A reason or submenu whose row repeats keeps its prompt. Without a `y`, no file changes a prompt of yours, or both adds a reason and leaves one out.
- **The script.** The lines to record are just those that a caller can hear and that aren't recorded, and each is in the script with the digit that really selects it. Marking a script as recorded adds only the waiting lines. Without a `y`, `w` neither replaces a waiting script with a different one nor forgets it.
- **Files.** The text that's saved reads back as the same design, provided that the JSON library writes no broken character. The program writes files only to save the design or the script, and it checks the script's file before every write.

## What's only tested
`stet test --scripts` tries the rest on examples and on generated input.

- **The screen.** What it prints, which action a key starts, how a form is read and which menu undo goes back to are only tested. So is that a question appears only when it has to.
- **Loading.** The proofs begin with a file's rows as they were read, and end with the design that's worked out from them. Reading the cells is only tested, and so is showing and saving that design. So are the menu and position that a row gets, the prompts of submenus and the greeting, which prompts start as recorded, and that a later file adds no reason twice.
- **Moves.** It's only tested that the program can move a choice into every menu with room, that `s` and `m` list all that they should, and that other choices and ties keep their order.
- **Lists and holds.** Which menus a list starts with or gains is only tested, and so is what `p` and `l` change.
- **The script.** Its layout, that it has no extra lines, and telling a script from any other file are only tested.
- **The disk.** Saving is only tested, with crashes, power cuts, a full disk and two copies running at once.

## Speed
A change takes about 0.15 s with 1,000 reasons, or 1.5 s if only two digits are free. That grows with the square of their number.

NOTES.md has the finer rules, and AGENTS.md has a map of the code.
