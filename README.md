# Phone Menu Listening Time

A full-screen terminal program for designing a spoken telephone menu. It assigns the digits, totals how long a month's callers listen, shows who waits longest, and finds the single move that saves most while keeping each choice where callers would look for it. Then it writes a script of just the prompts that need recording again.

    stet build
    tmp/main menu.json --load example.csv

Press `b` to make the best move, which saves 409,300 seconds a month. Then `v` and `w` write the eight lines to record to script.txt, and `q` quits. Changes are saved in menu.json as you go, so next time run `tmp/main menu.json`. Add `--script FILE` to write the script elsewhere, and `--load` again for a new month's counts.

Careful: if another program changes the design's file, that goes unnoticed until the next save, and a deleted one stays deleted until then. Quitting saves only if you have a change that isn't saved yet.

| Key | What it does |
|-|-|
| ↑ ↓ | Select a choice |
| `b` | Make the allowed move that saves most |
| `s` | List the best allowed move for each choice |
| `[` `]` | Have the choice spoken earlier or later |
| `o` | Put the menu that the choice is in into the order in which callers listen least. A submenu counts with all the calls under it, choices that tie keep their order, and held ones stay last, in their own best order |
| `m` | Move the choice to its best position in a menu that you pick. Those that aren't on its list are marked "off list" |
| `n` `x` | Nest the choice in a new submenu, or dissolve a submenu |
| `p` | Tick the menus where the choice belongs. ↑ ↓ select, Space ticks or unticks, Enter keeps the changes and Escape drops them |
| `l` | Hold the choice last in its menu, or release it |
| `e` | Change the choice's words, length or calls |
| `u` `r` | Undo or redo a change to the menu, a list or a hold |
| `v` | See the script. There `w` writes it, and once the artist has delivered, `r` marks it as recorded |
| `?` `q` | List the keys, or quit |

## The script
`r` marks the lines of the last script that you wrote. So if that isn't marked as recorded yet, and the new one's lines differ, `w` asks first, even on another day or for another file. `y` writes the new script, and `r` then covers only that. `n` or Escape changes nothing.

`w` replaces a file only if it's empty or a script, of any design. A file is a script if its first line is exactly `RECORDING SCRIPT`, apart from a byte order mark or a Windows line end. For any other, `w` is refused, and the message names the file.

## Lists and holds
Each choice has a list of the menus where it belongs, which starts as its own menu and those above that. A menu joins the list when you put the choice there. A "more options" has no list, and counts as the menu that offers it. A choice that's marked "held" is spoken after all those in its menu that aren't.

Only *allowed* moves are suggested. One takes a choice that's neither held nor a "more options" to a menu on its list, ahead of that menu's held choices.

A design from an earlier version opens with starting lists and no holds. Once it's saved again, the earlier version can't open it.

## The file of reasons
It's a CSV file in UTF-8, whose rows are in the order that callers hear them today. Only the first three columns are needed. example.csv has most of the others. A file with any other heading is refused, unless that heading is blank or begins with "note", in any case.

| Column | What it holds |
|-|-|
| name | A name that no other reason or menu has, whatever its case |
| calls | A reason's calls in a month |
| seconds | The length of the whole prompt, with its "press 1", to a tenth of a second |
| kind | `reason` (if blank), `menu`, `greeting`, or `reserved` for a digit that means the same in every menu |
| menu | The name of an earlier `menu` row that offers this one, or blank for the main menu |
| words | What's said before "press 1", or the whole greeting. Give a choice's without its "press 2", since the program adds its own and would say both. If blank, it's "For" and the name, or a greeting's name |
| digit | A reserved row's digit. For a choice, the digit that today's recording says, if that doesn't follow from the order. Below a choice that's out of order or unrecorded, give it for the rest of that menu, or they'll be in the script |
| recorded | `no` for a prompt that has no recording yet. It counts only in the first file |

If a menu has more choices than free digits, the last of them go under its "more options". A file can give it one with a `menu` row of that name, which stays in that menu wherever the row comes. The choices that don't fit then follow those that the file puts there.

## Loading a later file
A later file always replaces the calls, even those that you've typed. The design remembers the words and length that files last gave each reason and submenu, and a row that only repeats those leaves your prompt alone. Any other row replaces the length, and any words that it gives.

"more options" means the one in the menu that its row names. New choices go there, and if that menu has none, it gets one for them. The row's prompt applies to every "more options" that the design has.

The program asks first if the file would change a prompt of yours, or would both add a reason and leave one out, as a respelled name does. ↑ and ↓ scroll the list. `y` loads the whole file, which can't be undone, and `n` or Escape loads none of it. A prompt is yours if it differs from the remembered one, or if none is remembered. So in a design from an earlier version, each is yours until a file has listed it.

A reason can't be renamed or removed, and one that a file leaves out keeps its calls. So keep a retired or split reason in the file, with 0 calls. A reason that's split into a submenu of the same name can't stay in the file, so set its calls to 0 with `e`, or they'll count twice.

Careful: a later file does these with no question or message.
- It ignores `recorded`, so it can't take back a recording.
- It doesn't move an existing choice to its `menu`. Use `m` for that.
- It takes a renamed submenu for a new one. The old one stays with its choices, and any new choices go into a second.

## What's proved
Two gaps apply to all the rules below:
- It isn't proved that the program never stops with an error, or that it accepts every valid file of reasons. Its arithmetic and its positions in a menu are checked as it runs.
- What's proved about a file of reasons starts from its rows as they were read, and ends with the design that's worked out from them. Reading the headings and cells is only tested, and so is that this design is the one that's then shown and saved.

**Digits**
- No menu offers more choices than it has free digits, and none is empty. This covers a design that's read from an edited file.
- A reserved digit has one meaning, and every other digit is free. No choice gets a reserved digit, or the digit of another in its menu.
- The reserved digits are those of the first file. No key, no undo and no later file alters them.

**Reasons**
- The first menu has each of the file's reasons once, with its prompt and its calls, and no others.
- After a later file, each of its reasons is in the menu with its new calls. Unless its row repeats, it also has the new length, and any words that the row gives. Those that it leaves out keep their prompts and calls, and the greeting keeps its words unless the file gives others. That it adds no reason twice is only tested.
- For any file, which menu and position a row gets is only tested, "more options" included, and so is that a submenu or the greeting gets its row's words and length.
- No key, no undo and no later file loses a reason.
- Moving, nesting and dissolving change no prompt and no reason's calls, though a submenu may be made or removed. That the other choices stay in their menus, and in order, is only tested.
- Changing one choice's prompt or calls alters no other choice. Reading what's typed in the form is only tested.
- The list that the screen is drawn from has every choice once, in spoken order, with its own prompt and calls. The digits listed for it reach it after exactly the wait that's listed.

**Later files**
- A row that repeats leaves its reason's or submenu's prompt alone. Every load remembers its reasons' and submenus' rows, so they repeat if you load that file again. No key alters what's remembered. That a load keeps what's remembered of the choices that it leaves out is only tested.
- A file that loads with no question changes no prompt of yours, and doesn't both add a reason and leave one out.
- The question is drawn from lists that have each prompt of yours that would change, with both versions, each reason added, and each one left out with its calls. That it asks only when it has to, what the screen prints, and the count of kept prompts are only tested.
- When it asks, the design is still the saved one, and no answer but `y` changes it. That its file is untouched if you decline, or if the program is stopped there, is only tested.

**Lists and holds**
- Every choice but a "more options" is in a menu on its list, and a "more options" has no list. Each menu's held choices are spoken after its others. Both cover every change, every load and an edited file.
- Neither a suggested move nor a later file alters a choice's list or hold, though a move may remove a submenu that it empties. A moved choice keeps its hold, and nesting passes that to the new submenu.
- The rest is only tested: which menus a list starts with or gains, what `p` and `l` change, that the held and the unheld choices each keep their order, and the marks on the screen.

**Time**
- The total is the sum of what every caller hears, in the current menu. The longest waits rank every reason that has calls, longest first, and the screen shows as many as fit.
- A suggested move saves exactly the time that it claims, without dropping any calls, and it's an allowed move.
- Of the allowed moves that the program can make, none saves more than the best one. That it can move a choice into every menu with room, even one that has nothing but that choice under it, is only tested.
- A move's description has the key that the choice ends up with, and the name of its new menu. That it tells apart two choices or menus with one name is only tested.
- Making the best move, or one that's picked with `s` or `m`, makes that very move, and the total falls by its saving. The moves to pick from can't be out of date. That `b` and Enter do this, and that the screen prints those numbers and words, is only tested.

**The best order**
- After `o`, no order of that menu that keeps held choices last has callers listen less. It never adds time, and if the total falls, its message has exactly that saving.
- It changes nothing in the menus but the order of that one, so every choice keeps its prompt, calls, list, hold and all that's under it. If the order can't be bettered, as on a second press, only the message changes.
- The rest is only tested: that `o` acts on the selected choice's menu, that ties keep their order, that the same choice stays selected, how the message writes its number and names the menu, and that it's one change to undo.

**The script**
- The lines to record are just those that a caller can hear and that aren't recorded, each once, with the digit that really selects it. Each is in the script's text. Its headings and layout, and that it has nothing more, are only tested.
- Marking a script as recorded adds just the lines that the design remembers for the last one, and no change to the menu alters those. `w` remembers them only once the script's file is written. That it then saves them at once is only tested.
- While a script is waiting to be marked as recorded, `w` neither writes one with other lines nor forgets it, unless you press `y`. That the question is on the screen then, and that it's asked only when it has to be, are only tested.
- No other key, and no later file, alters what's recorded. Which of the first file's prompts count as recorded is only tested.

**Files**
- The text that's saved reads back as the same design, with every choice, prompt, count, list, hold, reserved digit and recording, and all that it remembers. It's never refused, unless the JSON library were to write a broken character. That it writes none is only tested. An edited file that's accepted loses none of its choices or holds.
- The program writes files only to save the design or the script. Each time it writes the script, it first checks that this file isn't the design, and that it's missing, empty, a script, or a pipe or device that keeps nothing. Telling those from other files, such as a file of reasons, is only tested. If the lines differ from the old script's, it also first saves the design without those, so that they can't be marked as recorded after a crash.

## What else is only tested
The screen, its keys and its forms, which menu undo goes back to, the order of tied waits, and that the lists of moves are complete and have the best for each choice or menu. So is saving to the disk, which is tried with crashes, power cuts, a full disk and two copies running at once.

A change takes about 0.15 s with 1,000 reasons, or 1.5 s if only two digits are free, and that grows with the square of their number.
