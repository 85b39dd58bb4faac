# Reviews

## 2027-01-08, at 2272733 (after the Move tool)

**No bug found.**

I played the built page in Chromium, by mouse, keyboard and emulated touch.

- About 4,700 random turns in jobs and in your own garden, against a separate model of the rules.
  They included 517 moves, 308 refused moves, 476 outings, 584 Undos and 181 challenges. Every move,
  outing, diary line and Undo agreed with the model, and each challenge was won by its answer in the
  model, but not with a piece left out or with none down.
- A tree moved to a flag and to the last flag, Escape with the focus off the garden, a repeating
  Enter, and 1,000 moves undone one by one, which gave back the first save exactly.
- Two tabs at once, a frozen tab, Back to a page that another tab had overtaken, Start over while
  another tab played, full storage, forbidden storage, and a save cut short. Nothing was lost
  without a notice.
- The tools at twelve window sizes, from 320 to 1366 pixels wide.
- Asking for a challenge 14 times as a garden filled with trees, with the processor slowed six
  times. The slowest answer took under a second.

### For the owner to decide

1. **Should a double-click count twice?** Today its second click lands on whatever the first one put
   under the pointer. Each of these can be seen, and Undo takes it back.
   - At 1280 by 800, double-click The Long Way Round in Gardens. It opens with its only birdbath
     already put down at I3. Three other jobs that I tried got a stray piece too.
   - Double-click "Set me a challenge". It's set and given up at once, so nothing seems to happen.
   - Double-click "Give up" before he's let out. Your pieces go, and the same challenge is set
     again.
2. **May a tree be moved to plain lawn?** In a fresh own garden, moving the apple from K1 to A7 gets
   "A tree can only go in a hole that Mungo has dug." README.md says so on purpose. But SPEC.md asks
   for holes only for *new* trees, and the ticket wants trees to stand "where I do".
3. **May a moved tree fill the last flag?** In Behind the Pot, put the pot at E4, let him out, plant
   at I5, and move that tree to the hole at E3. It gets "The last flag needs a new tree, so plant
   one there." README.md says so on purpose, and the ticket doesn't ask for it. It costs only a
   click or two, since saplings never run out.

## 2027-01-08, at 4551678 (a second look)

**Two small bugs, in the words and the colors.** I found none in the rules or the saves.

I played the built page in Chromium, and looked where the review above didn't.

- Your own garden played until no free lawn was left, once by outings alone and once by challenges.
- The jobs' hints followed as worded, with all 20 ways of paving Too Many Pots. A loose reading can
  lose: a hedge at E7 in The Long Way Round, or at G5 in The Old Orchard. I didn't follow Two Bones'
  hint, or the second day of New Tricks'.
- Saves made by builds of a007e69 and 99ad1cf, with a won job, a lost one, one half played, and a
  young tree. Each opened as it was, with no notice.
- Shortcuts with Caps Lock, from the switch, from a disabled Undo and behind each dialog, and Enter
  held down on buttons.
- Clicks and taps at the corners of spots, in eight windows from 320 by 200 to 3840 by 2160, a tap
  while zoomed in, and a swipe over the garden.
- Dark mode, less motion, high contrast, and 90 changes of garden, which didn't slow the drawing.

### Bugs

1. **A garden that's full of holes gets the advice for a dog who's shut in.**
   - *Input:* in a fresh own garden, let him out 49 times (M, then S), and press "Set me a
     challenge". Ordinary play gets there on day 27: ask for a challenge each day, win it by its
     hints, and let him out when there's none.
   - *Right answer:* advice to rake over some holes. README.md promises that the page "says what to
     try", and nothing is in his way. He has dug 58 holes, and the only lawn left is over the bones
     at A7 and G7, which the caption says are 10 and 6 steps from him.
   - *What it did:* "Mungo has no lawn in reach to dig. Try clearing a way from his mat." It doesn't
     mention holes. On day 27 his mat is among grown trees, so this reads as advice to rake those up.
2. **In high contrast, the picked tool's name can hardly be read.**
   - *Input:* open the page with forced colors on. I used Chromium's emulation of
     `forced-colors: active`.
   - *Right answer:* "Pot" is as easy to read as the other tools' names, since that's what the mode
     is for.
   - *What it did:* the name is white on pale green in a light theme, and black on dark green in a
     dark one. The tool's picture still shows.

### For the owner to decide

The three questions above are still open.

4. **Should the garden come into view when he's let out on a phone?** In your own garden, scroll
   just far enough to see all of "Let Mungo out", and tap it. At 390 by 664 his thought bubble and
   the first row are off the screen. At 360 by 560 only the last two rows show, and at 667 by 375
   none of the garden does. The outing plays there unseen until you scroll back.
5. **Should Move take a drag?** With Move picked in a fresh own garden, drag the pot from C5 to D4
   with the mouse. It gets "There's nothing there to pick up." Drag it to B3, and the rose there is
   in hand instead. Nothing moves, and the ticket asks only for two choices of spot.
