# Reviews

## 2027-01-09, of e4dc087

I drove the built page in Chromium, with real key and mouse events. On 300 generated roads, with and
without a Longest bank, its volumes, walls, loads and balance agreed with a separate model. I also
tried the wildest entries, 200 stations with a limit (at most 0.6 s for a change), odd typing and
pastes, sorting, dragging, two tabs, damaged files, opening a file twice, and printing to A4. I found
no fault in a proved rule. Both bugs are in editing.

A station below is (distance, ground, left, right, rock), and the design is that of "A blank road"
unless it says otherwise.

### Bugs

**1. Stepping the first station's distance moves a held road, without a word.**

- Input: in "A spur and a gully", enter a Road height of 412. Click the first station's distance, and
  hold the Up arrow until it reads 10.0.
- Right answer: held at 412.60 m, 16.2 m³ short, in 122 loads, with the road at 20 m still at
  413.20 m. README.md says that a held height becomes the old road's height at the new start, which
  is 412 m plus 6% of 10 m, and it counts a held key as one change. Typing 10 gives that answer.
- What it did: held at 413.00 m, 457.4 m³ short, in 156 loads, with the road at 20 m at 413.60 m.
  The whole road has risen 0.40 m. With a Grade of 4 it sinks 0.40 m instead: it stays at 412.00 m
  and takes 423 loads, where typing gives 412.40 m and 345. Ten separate presses at 6% raise it 4 cm.

**2. A second Ctrl+Z undoes another entry while typing is still waiting, and that entry can be lost.**

- Input: in "A spur and a gully", enter a Truck of 12. Select the text in Width, type 7, Backspace
  and 6, and don't enter it. Press Ctrl+Z twice, and then Tab.
- Right answer: the truck stays at 12 for as long as Width holds typing, since README.md says that
  "Ctrl+Z first takes back any typing that isn't entered yet".
- What it did: the first press left 7 in Width. The second left the 7 there, and put Truck back to 8.
  Tab then entered the 7 and emptied Redo, so neither Undo nor Redo brings the 12 back. The page
  shows 191 loads, where the road had 83. Moving the caret while typing does the same as Backspace.

### For the owner to decide

README.md names each of these gaps, so they aren't counted as bugs.

1. **With a limit, the best balance can double the work.** This is README.md's open question. Take
   (0, 100, 50, -50, 0.5), (20, 101.8, 65, -65, 0.5), (40, 100.6, 45, -45, 0.2),
   (60, 99, 60, -60, 0.2) and (80, 99.4, 25, -25, 0.2), with a Longest bank of 15. The page picks
   98.74 m, with 0.9 m³ to spare, 851.9 m³ of rock, 169 loads and no wall. At 99.71 m there's 2.1 m³
   to spare, 397.6 m³ of rock, 87 loads and one wall. Should the page tell her of the other height?
2. **A bank built at the angle that she entered can run past the limit.** Take (0, 100, 0, -67) and
   (20, 100, 0, -67), held at 98.98 m, with a Longest bank of 100. The page gives no wall, and a run
   of 97.40 m, since it takes 34° as 67.5%. At a true 34° the run is 108 m. The gap shrinks on gentler
   ground: at -60, held at 99.77 m, with a limit of 15, it's 14.93 m against 15.03 m. Is that close
   enough?
3. **A paste with one cell too many can be taken for another road.** `0 1 180 20 20`, with a space
   for thousands, is read as ground at 1 m, a left slope of 180 and rock at 20 m. So are decimal
   commas between bare commas, and a first column of row numbers, whenever the shifted numbers are in
   range. Should the dialog show what it read before it replaces the stations?
