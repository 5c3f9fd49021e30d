# Reviews

## 2027-01-09, of 70005a8

A second look at the same code, in Chromium, where the review below didn't go. These were sound:

- On 200 generated roads, the CSV's hauls added up to each station's quantities, and moved the soil
  the least distance that a separate search found. The stakes, the walls' heights and the areas that
  the sections draw agreed with the entries and the figures.
- Over 572 random edits, Undo and Redo retraced every step, and a reload showed the same page.
- A PDF of 200 stations had all its hauls and sections, upright and sideways. The example also
  printed well from dark mode and from a phone.
- A tab that was frozen, or brought back by Back, took up another tab's work. A full storage gave a
  warning. Ctrl+Z in the Paste dialog left the road alone. Dragging the profile by touch worked.

I found no fault in a proved rule, and two more bugs in editing. Both take an uncommon step. The two
in the review below are still open.

### Bugs

**1. An interrupted touch on the slider shows a held height that Save leaves out.**

- Input: open "A spur and a gully" on a touch screen 390 pixels wide, and slide the height's thumb
  40 pixels to the right. Have the touch cancelled, as when the phone takes it over. I used Chromium's
  touch emulation, and sent `touchCancel` by `Input.dispatchTouchEvent`. Then tap Save.
- Right answer: the file has the road that the page shows. Either the slide is dropped, as a cancelled
  drag on the profile is, or its height is kept.
- What it did: the page went on saying "Held 1.13 m above the balance", at 413.17 m and 267 loads,
  even after Save. But the file had no held height, so it's the road at 412.04 m and 122 loads. Undo
  was greyed out. A reload, or a change to Truck, also dropped the road to 412.04 m.

**2. A held arrow key can make a change that Undo doesn't count.**

- Input: in "A spur and a gully", enter a Truck of 12. Select the 15 in Shrinkage and type 14. Without
  entering it, hold the Up arrow until it reads 24. Press Undo once.
- Right answer: Shrinkage 15, Truck 12 and 83 loads, since README.md counts a held key as one change.
  Typing 13 in place of 14 gives that answer.
- What it did: Shrinkage went back to 15, and Truck to 8 as well, for 122 loads. Neither Undo nor Redo
  reaches the road in between. With no earlier change, Undo stays greyed out, and the 24 can't be
  undone at all. It happens when the key's first step lands on the old value, as also with 4.4 typed
  over a Width of 4.5.

### For the owner to decide

README.md names each of these gaps, so they aren't counted as bugs. A station is (distance, ground,
left, right), and the design is that of "A blank road".

1. **A kerb at a station can stand for a high wall beside it.** Take (0, 101.9, 30, -90) and
   (40, 96, 30, -55), held at 99.90 m. The only wall that the page gives is 0.03 m high, and the totals
   say "none between stations". Yet the same ground, entered as a station (24, 98.36, 30, -69), needs
   a wall 3.09 m high. At 99.87 m the page does warn of a wall from 0.0 to 25.7 m. Should a station's
   wall say how far it runs?
2. **A second tab replaces the first tab's road, and empties its Undo.** Edit a road, open the page in
   another tab, start from an example there, and close that tab. The first tab now shows the example,
   with no message, and the road is gone unless she saved a file. Should it be offered back?
3. **A paste ignores headings that contradict it.** With the headings Distance, Ground, Left, Right
   and Grade, a fifth column of 2s is taken as rock at 2 m, and no grade changes. Showing what was
   read, as the review below asks, would cover this too.

## 2027-01-09, of e4dc087

I drove the built page in Chromium, with real key and mouse events. On 300 generated roads, with and
without a Longest bank, its volumes, walls, loads and balance agreed with a separate model. I also
tried the wildest entries, 200 stations with a limit (at most 0.6 s for a change), odd typing and
pastes, sorting, dragging, two tabs, damaged files, opening a file twice, and printing to A4. I found
no fault in a proved rule. Both bugs are in editing.

A station below is (distance, ground, left, right, rock), and the design is that of "A blank road"
unless it says otherwise.

### Bugs

**1. Stepping the first station's distance moves a held road, without a word.**

- Input: in "A spur and a gully", enter a Road height of 412. Click the first station's distance, and
  hold the Up arrow until it reads 10.0.
- Right answer: held at 412.60 m, 16.2 m³ short, in 122 loads, with the road at 20 m still at
  413.20 m. README.md says that a held height becomes the old road's height at the new start, which
  is 412 m plus 6% of 10 m, and it counts a held key as one change. Typing 10 gives that answer.
- What it did: held at 413.00 m, 457.4 m³ short, in 156 loads, with the road at 20 m at 413.60 m.
  The whole road has risen 0.40 m. With a Grade of 4 it sinks 0.40 m instead: it stays at 412.00 m
  and takes 423 loads, where typing gives 412.40 m and 345. Ten separate presses at 6% raise it 4 cm.

**2. A second Ctrl+Z undoes another entry while typing is still waiting, and that entry can be lost.**

- Input: in "A spur and a gully", enter a Truck of 12. Select the text in Width, type 7, Backspace
  and 6, and don't enter it. Press Ctrl+Z twice, and then Tab.
- Right answer: the truck stays at 12 for as long as Width holds typing, since README.md says that
  "Ctrl+Z first takes back any typing that isn't entered yet".
- What it did: the first press left 7 in Width. The second left the 7 there, and put Truck back to 8.
  Tab then entered the 7 and emptied Redo, so neither Undo nor Redo brings the 12 back. The page
  shows 191 loads, where the road had 83. Moving the caret while typing does the same as Backspace.

### For the owner to decide

README.md names each of these gaps, so they aren't counted as bugs.

1. **With a limit, the best balance can double the work.** This is README.md's open question. Take
   (0, 100, 50, -50, 0.5), (20, 101.8, 65, -65, 0.5), (40, 100.6, 45, -45, 0.2),
   (60, 99, 60, -60, 0.2) and (80, 99.4, 25, -25, 0.2), with a Longest bank of 15. The page picks
   98.74 m, with 0.9 m³ to spare, 851.9 m³ of rock, 169 loads and no wall. At 99.71 m there's 2.1 m³
   to spare, 397.6 m³ of rock, 87 loads and one wall. Should the page tell her of the other height?
2. **A bank built at the angle that she entered can run past the limit.** Take (0, 100, 0, -67) and
   (20, 100, 0, -67), held at 98.98 m, with a Longest bank of 100. The page gives no wall, and a run
   of 97.40 m, since it takes 34° as 67.5%. At a true 34° the run is 108 m. The gap shrinks on gentler
   ground: at -60, held at 99.77 m, with a limit of 15, it's 14.93 m against 15.03 m. Is that close
   enough?
3. **A paste with one cell too many can be taken for another road.** `0 1 180 20 20`, with a space
   for thousands, is read as ground at 1 m, a left slope of 180 and rock at 20 m. So are decimal
   commas between bare commas, and a first column of row numbers, whenever the shifted numbers are in
   range. Should the dialog show what it read before it replaces the stations?
