# Reviews

## 2027-01-08, at 2272733 (after the Move tool)

**No bug found.**

I played the built page in Chromium, by mouse, keyboard and emulated touch.

- About 4,700 random turns in jobs and in your own garden, against a separate model of the rules.
  They included 517 moves, 308 refused moves, 476 outings, 584 Undos and 181 challenges. Every move,
  outing, diary line and Undo agreed with the model, and each challenge was won by its answer in the
  model, but not with a piece left out or with none down.
- A tree moved to a flag and to the last flag, Escape with the focus off the garden, a repeating
  Enter, and 1,000 moves undone one by one, which gave back the first save exactly.
- Two tabs at once, a frozen tab, Back to a page that another tab had overtaken, Start over while
  another tab played, full storage, forbidden storage, and a save cut short. Nothing was lost
  without a notice.
- The tools at twelve window sizes, from 320 to 1366 pixels wide.
- Asking for a challenge 14 times as a garden filled with trees, with the processor slowed six
  times. The slowest answer took under a second.

### For the owner to decide

1. **Should a double-click count twice?** Today its second click lands on whatever the first one put
   under the pointer. Each of these can be seen, and Undo takes it back.
   - At 1280 by 800, double-click The Long Way Round in Gardens. It opens with its only birdbath
     already put down at I3. Three other jobs that I tried got a stray piece too.
   - Double-click "Set me a challenge". It's set and given up at once, so nothing seems to happen.
   - Double-click "Give up" before he's let out. Your pieces go, and the same challenge is set
     again.
2. **May a tree be moved to plain lawn?** In a fresh own garden, moving the apple from K1 to A7 gets
   "A tree can only go in a hole that Mungo has dug." README.md says so on purpose. But SPEC.md asks
   for holes only for *new* trees, and the ticket wants trees to stand "where I do".
3. **May a moved tree fill the last flag?** In Behind the Pot, put the pot at E4, let him out, plant
   at I5, and move that tree to the hole at E3. It gets "The last flag needs a new tree, so plant
   one there." README.md says so on purpose, and the ticket doesn't ask for it. It costs only a
   click or two, since saplings never run out.
