# Reviews
The three bugs below have since been fixed, and so have questions 3 and 7. The owner settled the other questions the way that the program works, as README.md and NOTES.md say.

## 2027-01-07, of 35646c3
One bug was found, in loading a later file. None was found in `o`.

### Bug: a later file's new reason goes into another menu's "more options"
Start a design from this file. Billing has eleven reasons for ten digits, so the program gives it a "more options". The main menu has the file's own, at key 2.

    kind,name,calls,seconds,menu,words
    menu,billing,,3,,
    reason,bill 1,100,3,billing,
    (and the same row for bill 2 to bill 11)
    menu,more options,,4,,For anything else
    reason,careers,50,3,more options,

Quit, add the row `reason,store hours,1000,3,more options,` at the end, and load the file again.

- **The right answer:** store hours is at 2-2, after careers, with a wait of 13.0 s, and the total is 37,100.0 s. The file puts it in the main menu's "more options", and NOTES.md says that new choices go in their menus. A new design from the same file gives just that.
- **What the program did:** it put store hours under billing, at 1-0-3, with a wait of 41.5 s and billing on its list. The total is 65,600.0 s. It asked nothing, said only "New reasons: 1" of it, and saved the design. A load can't be undone, and callers wouldn't look for store hours in billing.

It also happens the other way round. If the main menu has overflowed, and a later file adds a "more options" to billing with a new reason in it, that reason goes into the main menu's, and billing gets none.

### For the owner to decide
Each of these was seen. README.md and NOTES.md allow it, or don't settle it.

1. **Should a renamed submenu be asked about?** Start from example.csv. Then load a copy that calls the billing menu "payments", and adds a reason to it. With no question, the main menu says "For billing and payments" at both key 4 and key 8, and key 8 has only the new reason.
2. **Should `recorded` count in a later file?** Changing a recorded row to `no`, as for a spoiled recording, is ignored without a word, and the script lacks that line. No key takes back a recording either, even one that was marked by mistake.
3. **Should the script replace a file that isn't a script?** `tmp/main menu.json --script example.csv`, an easy slip for `--load`, and then `v` and `w`, overwrites the reasons with no question. They're protected only in a run that loads them.
4. **How is a reason split into a submenu of the same name?** README.md says to keep the old reason in the file with 0 calls, but a file can't have both a reason and a menu called billing. So after the question, the old 1,000 calls count beside the new ones until they're set to 0 with `e`.
5. **Does a file's "more options" row apply to one that the same load makes?** NOTES.md says both that the row applies to them all and that a new one lasts 2.5 s. The new one gets 2.5 s and the usual words. Loading the file again leaves it so, and counts it among "your prompts", though the manager never wrote it.
6. **Should Enter in an unchanged `e` form be a change?** After `o`, `u`, `e` and Enter, there's nothing to redo. A `p` or an `o` that changes nothing keeps the redo.

### What was tried
All of it was in the built program, on a terminal.
- About 66,000 random steps on small menus with many ties, holds and 2 to 10 free digits, reopening the design after each. A separate model agreed on `o` (against every order, with the selection and the script), `b` (against every allowed move), `l`, and undo and redo.
- Files of reasons with a byte order mark, odd line ends, stray quotes, control characters, other alphabets, odd numbers, the same content twice, and the largest counts and lengths. One that's cut short inside its last number loads with the shorter number, which no program could tell.
- Later files that repeat, respell, split and overfill, with the question accepted, declined and interrupted. Designs from both earlier versions.
- A design that's cut short, reached through a link, or open in two copies, and a terminal that's closed just after a change. A script aimed at the design or the reasons through a link, or at a folder.
- Screens from 60 by 16 to 120 columns. At 60 by 16, example.csv's menu has no room for any row.
- 1,000 reasons with only two free digits, where each change took under a second.

## 2027-01-07, of 5c52ff5
This looked where the review above didn't. Two bugs were found, and neither loses data. The bug above is still there.

### Bug: an overfull menu that has its own "more options" gets a second one
Start a design from this file. It's a full menu that ends with "more options", to which the manager has added r8.

    kind,name,calls,seconds,menu,digit,words
    reserved,repeat,,3,,9,
    reserved,an agent,,2.5,,0,
    reason,r1,100,3,,,
    (and the same row for r2 to r8)
    menu,more options,,4,,,For anything else
    reason,careers,50,3,more options,,
    reason,store hours,1000,3,more options,,

- **The right answer:** key 8 is the file's "For anything else", with careers, store hours and r8 in it. NOTES.md says that the rest go under the menu's "more options", and that a new one is made only "if it has none". With r8 last there, the total is 44,200.0 s. The program gives just that if r8's row is at the end of the file, or if this file is loaded into a design that was made without r8.
- **What the program did:** it made a held "For more options" at key 8, and put r8 and the file's "more options" inside it. Store hours is at 8-2-2, behind both prompts, and the total is 49,225.0 s. The script asks for "For more options, press 8." and "For anything else, press 2."

A later file does it too. Start from the file without its last three rows, and then load the whole file with r8 in "more options". Careers goes to 8-2-1 and store hours to 8-3, though the file puts them in one menu. Where store hours goes may be the earlier review's bug.

### Bug: the script can't be written once the loaded file's folder has gone
Copy example.csv to january/reasons.csv, and run `tmp/main menu.json --load january/reasons.csv`. Press `b`, rename the folder january to done, and press `v` and `w`.

- **The right answer:** 8 lines are written to script.txt. NOTES.md refuses that only if the script is the design or the reasons, or if the design can't be saved. It works if just the file is deleted.
- **What the program did:** it said `Can't write the script: "january/reasons.csv": access is denied`, and wrote nothing, on a second try too. Quitting and opening the design without `--load` gets round it, but loses what could be undone.

The same happens if the folder is deleted, and after `--load <(cat example.csv)`, which loads with no complaint.

### For the owner to decide
Each of these was seen. The numbers go on from the list above.

7. **Should `w` ask before it replaces a script that the artist still has?** From example.csv, press `b`, `v` and `w`, and send that script. Press `b`, `v` and `w` again. When the first is delivered, `r` asks only about "8 lines", which both scripts have. It then marks five that the artist never had, such as "For technical support, press 2.", and the screen says "0 lines to record". That's the rule in NOTES.md, but it can't be undone.
8. **Should quitting check that the design is still in its file?** If the file is deleted, or replaced with an older copy, after the last change, the screen says nothing and `q` exits with 0. The work on the screen is gone. NOTES.md says that the screen tells of another program's change, but it does so only at the next save.
9. **Should a later file's new `menu` for an existing reason be mentioned?** A copy of example.csv that puts store hours in billing loads with no word of that, and store hours stays in the main menu.
10. **Should words that already end in "press 2" be refused?** A transcript of today's prompt, "For refunds, press 2.", is accepted as `words`. After a move, the script has "For refunds, press 2., press 1."

### What was tried
All of it was in the built program, on a terminal.
- About 12,000 random steps with 2 to 5 free digits, reopening the design after each. A separate model agreed on what `m` and `s` list and do, on `n`, `x`, `p`, `[`, `]`, `l` and `e`, on every list and hold, and on writing and marking scripts. It also agreed on later files: where new choices go, which prompts change, when the program asks, and the message's counts. Those files had no "more options" row.
- Every dialog on screens from 1 by 1 to 300 by 100, with no crash. The mouse and arrows over a form, pastes, prompts of 300 words, Ctrl-C, and Ctrl-Z followed by `fg` or by closing the terminal.
- A design in a folder that's made only later, behind a dangling link, replaced while open, or changed by another copy while the question is up. Reasons from a pipe or a link, and a script behind a link or in a missing folder.
- Repeated and blank headings, rows with too many cells, and seconds such as `3,5`, `1e1` and `0:03`.
