# Notes

## Open questions
- **When does a caller press?** The spec doesn't say. Here every caller hears the greeting, and then each menu from its start to the end of the prompt that they need. Nobody dials ahead or picks wrongly, and pressing takes no time.
- **What is a single move?** Here it takes one choice, with all that's under it, to any position in any menu that has a free digit. The program can't tell whether callers would look for it there, so the manager judges that. Making or dissolving a submenu isn't a move.
- **Who reserves digits?** Here the first file of reasons does, and they're fixed for the life of that design. If it reserves none, all ten are free.

## Rules that must always hold
1. No menu offers more choices than it has free digits.
2. A reserved digit means the same in every menu, and after every change.
3. Every reason for calling can be reached by the digits shown for it. No change loses one.
4. A suggested move saves exactly the caller seconds that it claims, and no single move saves more than the best one.
5. The script has every line that callers would hear and that isn't recorded, and nothing else.
6. My saved design is never damaged, or overwritten with an older one.
