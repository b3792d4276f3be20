# Notes

## Open questions
None.

## Rules that must always hold
1. No menu offers more choices than it has free digits.
2. A reserved digit means the same in every menu, and after every change.
3. Every reason for calling can be reached by the digits shown for it. No change loses one.
4. A suggested move saves exactly the caller seconds that it claims, and no allowed move saves more than the best one.
5. The script has every line that callers would hear and that isn't recorded, and nothing else.
6. My saved design is never damaged, or overwritten with an older one.
7. Loading never changes a prompt that's mine without asking me first. Whenever it asks, nothing from that file reaches my saved design unless I answer `y`, even if the program is stopped while it asks.
8. Loading puts each new choice in the menu that the file gives it or, if that's full, under that menu's own "more options".
9. Every choice but a "more options" is in a menu on its list, and no suggested move alters a list.
10. A menu's held choices are always spoken after its others.
11. `o` saves exactly the time that it says, never adds any, and changes nothing but the order of that one menu. A second press changes nothing.
12. Writing the script never destroys a file that isn't a script.
13. A script that's waiting to be marked as recorded never gives way to a different one unless I answer `y`.

## Other rules
### Digits and changes
- A menu's choices get the free digits in spoken order: 1 to 9, then 0. All that the first file doesn't reserve are free, and at least two have to be.
- A single move takes one choice, with all that's under it, to a menu that has a free digit. Making or dissolving a submenu isn't a move. If no allowed move saves time, the screen says so.
- A submenu that a move empties is removed, and the saving includes its prompt. If the menu above then has nothing, it goes too, unless that's where the choice moves.
- If a move's choice or menu shares its name, the description adds the keys that reach the choice before and after, as in "(0-0 → 1)". If it moves up to a submenu that has nothing else, that ends with "staying inside it".
- `m` offers every menu that has room, and marks those that aren't on the choice's list as "off list".
- For `o`, a submenu counts with all the calls under it, held choices take their own best order, and ties keep their order. The same choice stays selected, the message gives the saving and names the menu, and it's one change to undo. If the order can't be bettered, the message says so, and there's nothing new to save or undo, and no less to redo.
- A submenu that I make can't have the name of another, whatever its case.
- Enter in the `e` form is a change even if nothing was typed, so it leaves something to undo and nothing to redo.

### Lists and holds
- When my `m`, `n` or `x` puts a choice in a menu, that menu joins its list. Lists name their menus, so a submenu that's removed is still on them if it's made again, though its own list starts afresh.
- `p` shows the main menu and then the submenus in spoken order, but not the selected choice or those inside it. I can't untick the menu that it's in. What isn't shown stays on its list, and Enter with no change leaves nothing to undo.
- A menu's held choices and its others each keep their order unless I reorder them, though holding or releasing may move a choice at once. `[` or `]` between the two groups is refused, with a message that names the held choice.
- A hold follows its choice to another menu. Nesting passes it to the new submenu. A held submenu that's dissolved or emptied goes, hold and all.
- Lists and holds are saved with the design, and are undone and redone together with any move that came with them. They need no recording, though a digit that changes does.

### "More options"
- Any submenu of that name, in any case, is one, and only loading can give a design a second. For lists, it counts as the menu that offers it. So it's on no list and has none, `m` marks no menu for it, and when it changes menus, the new one joins the lists of its choices. For holds and `o`, it's a submenu like any other, so it stays last only if it's held, and an allowed move may go into a held one.
- When loading overfills a menu that has none, the menu's last choice, held or not, goes into a new one, which takes that digit. That's the only choice that starts held. It lasts 2.5 s and has the usual words, whatever the same file says, and it's mine if those differ from the file's row.
- A file can give a menu one with a `menu` row. It stays in that menu wherever the row comes, and starts unheld. The menu's last other choices, as many as don't fit, go under it in their order, after those that the file puts there. In a later file, the last are the menu's held choices, which stay held, and before those its new ones.
- In a later file, it means the one in the menu that its row names, though the row's prompt applies to all that the design has. If that menu has none, it gets one only if there are new choices for it. If I've put two there, the file's choices go into the first, and those that overfill the menu into the last.

### Files of reasons
- A reason has up to 1,000,000,000 calls, and a prompt takes from 0.1 s to a day. A finer time, such as 3.47, is refused and not rounded.
- The message for an unknown heading names the first such heading and the known ones. No heading may be there twice, even a note's, unless it's empty.
- The first file's prompts count as recorded, with the digits that their order gives. A menu's order gives none from its first row that's unrecorded, has an unexpected `digit`, or whose digit another row has. An overfull menu can't be today's, so its order gives none at all. Those prompts count only if they have a `digit`.
- A later file matches reasons and menus by name. It adds new choices after their menus' unheld ones and ahead of the held ones, moves nothing else unless a menu overfills, and marks nothing as recorded.
- A later file's greeting replaces the design's, and a reserved row's new length is ignored. The file is refused if its greeting has no words and its name isn't the design's greeting, or if a reserved row has another digit or other words than the design's.
- The design remembers the words and length that files last gave each reason and submenu. That goes by name, so it covers every "more options", and a submenu that's dissolved and made again. A row with no words leaves the remembered ones as they were, and *repeats* if its length does. After a load, the message counts my prompts that were kept because their rows repeat.
- A prompt is *mine* if it differs from the remembered one, or if none is remembered. If only its length is remembered, any words but "For" and the name are mine.
- The question before a load lists each prompt of mine that would change, with its keys, my version and the file's. If the file both adds a reason and leaves one out, even one with 0 calls, it lists each that's added, and each that's left out with its calls. Any other valid file loads with no question.

### The script
- A recording is known by its words and digit, and is kept for good, so it serves in any menu and after a move back. A new length alone needs no recording. Marking a script as recorded covers its lines even if the menu has changed since.
- Two scripts differ if one has a line that the other lacks. Order, headings and lengths don't count.
- A file is a script if its first line is exactly `RECORDING SCRIPT`, apart from a byte order mark or a Windows line end.
- `w` is refused if its file is the design, can't be read, or is neither empty nor a script, and the message names the file. A pipe or a terminal passes. It's also refused while the design can't be saved. What has become of the loaded file makes no difference. Every refusal comes before the question, and is checked again after `y`. If the new script isn't written, the last one is still waiting.
- A crash just as a new script is written may leave no script waiting, until `w` is pressed again. Writing the same lines again never does.

### The saved design
- The design is saved after a change and for `w`, which makes its file again if that's gone. If it can't be saved, or another program has changed it, the screen says so and the save is tried again. If it still fails at the end, the design is printed and the exit code is 1.
- A design from before there were lists opens with starting lists and no holds, and in one from before prompts were remembered, each is mine until a file has listed it. In one that was edited by hand, a choice's menu joins its list, and a held choice ahead of an unheld one is refused.
