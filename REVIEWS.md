# Reviews

## 2027-01-07, of 35646c3
One bug was found, in loading a later file. None was found in `o`.

### Bug: a later file's new reason goes into another menu's "more options"
Start a design from this file. Billing has eleven reasons for ten digits, so the program gives it a "more options". The main menu has the file's own, at key 2.

    kind,name,calls,seconds,menu,words
    menu,billing,,3,,
    reason,bill 1,100,3,billing,
    (and the same row for bill 2 to bill 11)
    menu,more options,,4,,For anything else
    reason,careers,50,3,more options,

Quit, add the row `reason,store hours,1000,3,more options,` at the end, and load the file again.

- **The right answer:** store hours is at 2-2, after careers, with a wait of 13.0 s, and the total is 37,100.0 s. The file puts it in the main menu's "more options", and NOTES.md says that new choices go in their menus. A new design from the same file gives just that.
- **What the program did:** it put store hours under billing, at 1-0-3, with a wait of 41.5 s and billing on its list. The total is 65,600.0 s. It asked nothing, said only "New reasons: 1" of it, and saved the design. A load can't be undone, and callers wouldn't look for store hours in billing.

It also happens the other way round. If the main menu has overflowed, and a later file adds a "more options" to billing with a new reason in it, that reason goes into the main menu's, and billing gets none.

### For the owner to decide
Each of these was seen. README.md and NOTES.md allow it, or don't settle it.

1. **Should a renamed submenu be asked about?** Start from example.csv. Then load a copy that calls the billing menu "payments", and adds a reason to it. With no question, the main menu says "For billing and payments" at both key 4 and key 8, and key 8 has only the new reason.
2. **Should `recorded` count in a later file?** Changing a recorded row to `no`, as for a spoiled recording, is ignored without a word, and the script lacks that line. No key takes back a recording either, even one that was marked by mistake.
3. **Should the script replace a file that isn't a script?** `tmp/main menu.json --script example.csv`, an easy slip for `--load`, and then `v` and `w`, overwrites the reasons with no question. They're protected only in a run that loads them.
4. **How is a reason split into a submenu of the same name?** README.md says to keep the old reason in the file with 0 calls, but a file can't have both a reason and a menu called billing. So after the question, the old 1,000 calls count beside the new ones until they're set to 0 with `e`.
5. **Does a file's "more options" row apply to one that the same load makes?** NOTES.md says both that the row applies to them all and that a new one lasts 2.5 s. The new one gets 2.5 s and the usual words. Loading the file again leaves it so, and counts it among "your prompts", though the manager never wrote it.
6. **Should Enter in an unchanged `e` form be a change?** After `o`, `u`, `e` and Enter, there's nothing to redo. A `p` or an `o` that changes nothing keeps the redo.

### What was tried
All of it was in the built program, on a terminal.
- About 66,000 random steps on small menus with many ties, holds and 2 to 10 free digits, reopening the design after each. A separate model agreed on `o` (against every order, with the selection and the script), `b` (against every allowed move), `l`, and undo and redo.
- Files of reasons with a byte order mark, odd line ends, stray quotes, control characters, other alphabets, odd numbers, the same content twice, and the largest counts and lengths. One that's cut short inside its last number loads with the shorter number, which no program could tell.
- Later files that repeat, respell, split and overfill, with the question accepted, declined and interrupted. Designs from both earlier versions.
- A design that's cut short, reached through a link, or open in two copies, and a terminal that's closed just after a change. A script aimed at the design or the reasons through a link, or at a folder.
- Screens from 60 by 16 to 120 columns. At 60 by 16, example.csv's menu has no room for any row.
- 1,000 reasons with only two free digits, where each change took under a second.
