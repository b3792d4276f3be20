# Notes

## Open questions
None.

## Rules that must always hold
1. No menu offers more choices than it has free digits.
2. A reserved digit means the same in every menu, and after every change.
3. Every reason for calling can be reached by the digits shown for it. No change loses one.
4. A suggested move saves exactly the caller seconds that it claims, and no allowed move saves more than the best one.
5. The script has every line that callers would hear and that isn't recorded, and nothing else.
6. My saved design is never damaged, or overwritten with an older one.
7. Loading never changes a prompt that's mine without asking me first.
8. Unless I answer `y` to the question, nothing from that file reaches my saved design, even if the program is stopped while it asks.
9. Every choice but a "more options" is in a menu on its list, and no suggested move alters a list.
10. A menu's held choices are always spoken after its others.
11. `o` saves exactly the time that it says, and never adds any.
12. `o` changes nothing but the order of that one menu, and a second press changes nothing.
13. Writing the script never destroys a file that isn't a script.
14. A script that's waiting to be marked as recorded never gives way to a different one unless I answer `y`.
15. Loading puts each new choice in the menu that the file gives it or, if that's full, under that menu's own "more options".

## Other rules
- Every caller hears the greeting, and then each menu from its start to the end of their own prompt, where they press. Nobody dials ahead or picks wrongly, and pressing takes no time.
- A single move takes one choice, with all that's under it, to a menu that has a free digit. Making or dissolving a submenu isn't a move.
- `b`, `s` and the best move on the screen offer only *allowed* moves. One takes a choice that's neither held nor a "more options" to a menu on its list, ahead of that menu's held choices. If none saves time, the screen says so.
- `m` offers every menu that has room, at the best position that keeps held choices last, and marks those that are off the choice's list. For a "more options" it marks none.
- `o` puts the menu that offers the selected choice in the order in which callers listen least, of those that keep its held choices last. So the held ones are put in their best order too, among themselves. A submenu counts with all the calls under it, and its own choices stay as they are. Choices that would serve equally well either way round keep their order.
- For `o`, a "more options" is a menu of its own. In the menu that offers it, it's ordered like any other submenu, so it stays last only if it's held.
- After `o`, the same choice is selected, and the message gives the saving and names the menu. It's one change to undo or redo. If the order can't be bettered, the message says so, and there's nothing new to save or undo, and no less to redo.
- Every reason and submenu has a list of the menus where it belongs. It starts as the choice's own menu and every menu above that, whether a file or I added the choice. Lists name their menus, so a submenu that's removed is still on them if it's made again. It doesn't get its own old list back, which starts afresh.
- For lists, a submenu named "more options", in any case, counts as the menu that offers it. It's on no list, and has none. For holds, it's a menu of its own, so an allowed move may go into a held one.
- `p` shows the main menu and then the submenus in spoken order, but not the selected choice or those inside it. I can't untick the menu that it's in. What isn't shown stays on its list, and Enter with no change leaves nothing to undo.
- When my `m`, `n` or `x` puts a choice in a menu, that menu joins its list. This includes the choices inside a "more options" that changes menus.
- After any change, a menu's held choices come after its others, and each group keeps its order unless I reorder it. So holding or releasing may move a choice at once. `[` or `]` between a held choice and an unheld one is refused, with a message that names the held one.
- A hold follows its choice to another menu. Nesting passes it to the new submenu. A held submenu that's dissolved or emptied goes, hold and all.
- Lists and holds are saved with the design, and are undone and redone together with any move that came with them. They need no recording, though a digit that changes does.
- A design that was saved before there were lists opens with starting lists and no holds. In one that was edited by hand, a choice's menu joins its list, and a held choice ahead of an unheld one is refused.
- The first file fixes the reserved digits for the life of the design. If it reserves none, all ten are free.
- A menu's choices get the free digits in spoken order: 1 to 9, then 0. At least two digits have to stay free.
- Reserved digits are announced at the end of each menu, so they add to nobody's wait, and their callers aren't counted.
- A reason has up to 1,000,000,000 calls, and a prompt takes from 0.1 s to a day. A finer time, such as 3.47, is refused and not rounded.
- A first or later file with an unknown heading is refused, and the message names the first such heading and the known ones. One that's blank, or begins with "note" in any case, is ignored. No heading may be there twice, even a note's, unless it's empty.
- A new submenu can't have the name of another, whatever its case. Only loading repeats one, "more options", and a later file's row for that applies to all that the design has. One that the same load makes for an overfull menu still gets 2.5 s and the usual words, and is mine if those differ from the row's.
- If a move's choice or menu shares its name, the description adds the keys that reach the choice before and after, as in "(0-0 → 1)". If it moves up to a submenu that has nothing else, that ends with "staying inside it".
- Moving the last choice out of a submenu removes that submenu, and the saving includes its prompt. If the menu above then has nothing, it goes too, unless that's where the choice moves.
- When loading overfills a menu, the rest go under its "more options". If it has none, its last choice, held or not, goes into a new one, which takes that digit and starts held. That prompt is taken to last 2.5 s until the manager corrects it. Nothing else starts held.
- If a first or later file adds a "more options" to a menu, it stays there, wherever its row comes, and starts unheld. The menu's last other choices, as many as don't fit, go under it in their order, after those that the file puts there. In a later file, the last are the menu's held choices, which stay held, and before those its new ones.
- The first file's prompts count as recorded, with the digits that their order gives. A menu's order gives none from its first row that's unrecorded, has an unexpected `digit`, or whose digit another row has. An overfull menu can't be today's, so its order gives none at all. Those prompts count only if they have a `digit`.
- A later file matches reasons and menus by name. It always replaces their calls. A row that doesn't repeat also replaces the length, and any words that it gives. It adds new choices after their menus' unheld ones and ahead of the held ones, moves nothing else unless a menu overfills, alters no list or hold, and marks nothing as recorded. Loading can't be undone.
- In a later file, "more options" means the one in the menu that its row names. If that menu has none, it gets one only if there are new choices for it. If I've put two there, the file's choices go into the first, and those that overfill the menu into the last.
- The design remembers the words and length that files last gave each reason and submenu. A later row *repeats* if its length, and its words if it gives any, are those remembered, and it then leaves the prompt alone. A prompt is *mine* if it differs from the remembered one, or if none is remembered, as in a design that was saved before it had this memory. After a load, the message counts my prompts that were kept because their rows repeat.
- That memory goes by name, so it covers every "more options", and a submenu that's dissolved and made again. A row with no words leaves the remembered words as they were. If there are none, any words but "For" and the name are still mine.
- The program asks before loading a later file that would change the words or length of a prompt that's mine. It lists each, with its keys, my version and what the file would make of it. It also asks if the file would both add a reason and leave one out, even one with 0 calls, and then lists each that's added, and each that's left out with its calls. `y` loads the whole file, and `n` or Escape loads none of it. Any other valid file loads with no question.
- A later file's greeting replaces the design's. If that row has no words, and its name isn't the design's greeting, the file is refused.
- A later file is refused if a reserved row has another digit or other words than the design's. A reserved row's new length is ignored.
- No key or file of reasons renames or removes a reason. One that a later file leaves out keeps its old count.
- A recording is known by its words and digit, and is kept for good, so it serves in any menu and after a move back. A new length alone needs no recording.
- Marking a script as recorded covers the lines of the last one written, even if the menu has changed since. Undo doesn't reverse it.
- Two scripts differ if one has a line that the other lacks. Order, headings and lengths don't count. Every refusal, even for a design that can't be saved, comes before the question, and is checked again after `y`. If the new script can't be written, the last one is still waiting.
- A crash just as a new script is written may leave no script waiting, until `w` is pressed again. Writing the same lines again never does.
- Writing the script is refused if its file is the design, can't be read, or is neither empty nor a script. The message names the file, and what `r` marks stays as it was. It's also refused while the design can't be saved, since the design has to remember its lines. What has become of the loaded file makes no difference.
- Enter in the `e` form is a change even if nothing was typed, so it leaves something to undo and nothing to redo.
- The design's file is looked at again only when it's saved, after a change or for `w`. If it's gone, that makes it again. If it can't be saved, or another program has changed it, the screen says so and the save is tried again. If it still fails at the end, the design is printed and the exit code is 1.
