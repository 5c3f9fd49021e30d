# Cut and Fill Balance

This page helps you lay out a short forest road across a hillside. Where the ground is above the
road you dig it away, which is called *cut*. Where the ground is below the road you build it up,
which is called *fill*. The road is *balanced* when its cut supplies just the soil that its fill
needs. The page finds the height at which that happens, and lists the *hauls*, which say how many
truckloads go from where to where.

You describe the hillside at a few *stations*, which are surveyed points along the road's centre
line. For each one the page draws a cross-section. That shows the *bank* on each side, which is the
slope from the road's edge to the hillside, and where to put a *stake* to mark the bank's end.

## Running it

The page has no server. It's written in Stet, whose pages are experimental, and it has only been
tried in Chromium.

    stet run --watch    # serves it at http://127.0.0.1:8080, and needs Node 22.15 or later
    stet release        # writes the site to site/dist

### Balancing a road

1. Press **Start from**, and choose **A blank road**.
2. Press **Paste**, paste these lines, and press **Replace the stations**.

   ```
   Distance,Ground,Left,Right,Rock
   0,251.2,30,-30
   20,251.9,35,-35,1.2
   40,249.8,25,-25
   60,249.3,20,-20
   ```

   Each line gives a station's distance along the road and the ground's height there, in metres.
   Then come the ground's slopes to the left and right, in percent, which are positive uphill. At
   20 m there's also unusable rock, 1.2 m down.
3. Read the answer. The road balances at **250.40 m**, with 0.4 m³ of soil to spare, and takes **40
   truckloads** in 5 hauls. Pointing at a haul picks it out in the list and the drawings.
4. Enter a Road height of 250.90. The road is now 217.2 m³ of soil short, and takes 59 loads. Press
   **Balance** to go back.

Under **Road, soil and truck** you can set the road's width and its *grade*, which is how steeply it
climbs, in percent. The banks' angles and the truck's size are there too. So are *shrinkage*, which
is the volume that soil loses when it's compacted, and *swell*, which it gains when it's dug loose.

## The rules

### Entries

- Units are metric. A road has one width, and 2 to 200 stations at different distances within 2,000 m.
- Zeros at the end of a number's decimals make no difference, whether it's typed or pasted. A number
  that's really too fine for its entry is refused.
- The ground runs on at its side slope without end, and rock lies parallel to it. There are no
  ditches, topsoil, surfacing or curves.

### Volumes and hauls

- Each station stands for the road halfway to its neighbours, which adds up to the same as the usual
  method of average end areas. Volumes are measured in the ground, to 0.1 m³.
- Rock that's marked unusable never counts as fill, and is left out of the running total of surplus
  soil. All of it goes to the *tip*, where spoil is dumped.
- Every fill gets the soil that it needs, with just enough over to shrink. Only the whole road's
  surplus is tipped, and only its shortfall is brought in from a *borrow pit*.
- Soil that goes from a station's cut to its own fill is pushed across, and takes no truck. The rest
  is hauled the least distance, measured from station to station.
- Each haul takes the fewest whole truckloads that hold it once it has swelled. Rock swell is a whole
  percentage from 0 to 100, and changes only the loads of rock. Left blank, it follows the soil's.

### The road's height

- The height is given at the first station, to the centimetre, so a balance usually leaves a little
  over or short. Any other station's height is that one plus the rise since, to the centimetre. Half
  a centimetre of rise or fall counts as a whole one.
- The balance is the height from −1,100 to 5,600 m that leaves the least soil over or short. Rock,
  loads and walls aren't weighed. A tie goes to the highest road that has enough soil, then to the
  centimetre above that, and otherwise to the highest of those that tie.
- The road follows the balance until you *hold* it, by typing a height, sliding it, or dragging the
  road on the profile. Balancing and holding move the whole road, and change no grade.
- When the road's start changes, a held height becomes the old road's height at the new start. For
  this, the old road runs on straight beyond its ends. A run of arrow-key steps on one distance,
  with no other change between them, gives the same road as typing the last distance. That's so
  whether you keep the key down or press it again and again.

### Grades

- The road starts at its Grade. A station with a New grade is a *break*, and that grade lasts until
  the next break. The breaks divide the road into *legs*, and are corners with no vertical curves.
- A break moves with its station and is removed with it, and Add station copies none. One at the
  last station is kept and marked on the profile, but does nothing until a station follows it.
- If a break's station becomes the first, its grade becomes Grade, and it stops being a break.
- Steepest climb and Steepest descent go toward the greater distances, and blank means 25%. Each leg
  that's steeper gets a warning. So does each break that changes the grade by more than 10 points,
  as a crest or a sag.
- **Fit grades** sets every leg's grade, and changes no other entry. It starts at the held height,
  or else at the first station's ground. It aims each leg in turn at the ground at its far end, from
  the unrounded height that the earlier legs reach. The grade is rounded to 0.1%, with halves away
  from zero, and then kept within the limits. A road that isn't held then balances afresh.

### Walls and long banks

- A bank that would never meet the hillside is replaced by an upright wall at the road's edge. The
  earth over or under the road's bed still counts, and nothing beyond the wall does. The Walls total
  counts those at stations.
- **Longest bank** also gives a wall to any cut or fill at a station whose bank would run further.
  The limit is from 1 to 100 m, in tenths, and blank means none. A run is measured level from the
  road's edge, in whole millimetres, and a bank that runs exactly the limit stays a bank. The
  cross-section says how far a walled bank would have run, unless it would never land.
- A bank's earth goes all at once when the limit makes it a wall, so the road may nearly balance at
  several heights. A small change to an entry can then move the balance a long way. A higher road
  with far less to dig is passed over if it balances worse, however slightly.
- A bank that runs over 15 m and has no wall is counted in full. A warning says how many there are
  at stations, and where the longest is. Of equals it names the first, and left before right.
- A wall is flagged however low or short it is. Heights are taken to the millimetre, so where the
  road's edge is within about 1.5 mm of the ground, rounding decides whether there's one.
- A bank's slope is rounded to 0.1%, which matters where it's nearly parallel to the ground. On
  ground that falls at 67%, a 34° bank that's given as 97 m would really run 108 m, yet gets no wall
  from a limit of 100. At 70%, a 35° bank gets a wall, though it would land some kilometres out.

Between stations, the ground's height and each side's slope are taken to change evenly. The page
looks there only for banks that would never land, so at a given height Longest bank makes no
difference to these warnings.

- A stretch of wall that takes in no station gets a warning, with its side and its ends to 0.1 m.
- A stretch that takes in a station is that station's wall. Its part between two stations gets a
  warning if it stops short of the other station, and ends over 0.5 m higher than it is at its own.
  That warning also gives its greatest height, to 0.1 m. A wall that grows both ways gets two.

No warning changes a volume, a haul or the balance. Those of walls are listed first, in order of the
starts that are shown, with left before right at a tie. Long banks come next, and then grades, in
order along the road, with a break before the leg that it starts.

### Pasting

- A paste replaces all the stations and breaks, and the road then follows the balance. A new grade
  on the station with the least distance sets Grade. The other entries stay as they are.
- The columns are distance, ground, left slope and right slope, and then perhaps depth to rock and
  new grade, in that order. The depth may be empty.
- Tabs, semicolons, commas or spaces part the cells. A run of spaces is one separator, so it can't
  give an empty cell. A bare comma always parts two cells, so decimal commas need tabs or semicolons.
- The first line may be headings. One with the word left, right, rock or grade, in any case, has to
  stand over that column. If it has several, the earliest in that list counts. The paste is refused
  if a heading is misplaced, and the first such heading is named.
- Only whole words count, so Bedrock isn't rock. Other headings aren't checked, and nor are those
  that only spaces part, so swapped columns under them go unnoticed.
- A distance or a ground height such as `1.180` or `1,180` is refused if it would be in range both as
  a decimal and as thousands. So is a line such as `0,1,180.00,35,20`, which has a slope with
  decimals, and would also be a station if that comma, or a space there, marked thousands.

### Undo

- The last 200 changes can be undone and redone until the page is reloaded. Use the toolbar's
  arrows, or Ctrl+Z and Ctrl+Shift+Z.
- An entry, a button or a drag is one change, and so is keeping an arrow key down. Anything that's
  refused, or leaves the road as it was, is no change.
- Ctrl+Z first takes back all the typing that isn't entered yet. While any is waiting, the keys undo
  and redo no entry.

### Saving and printing

- The browser keeps one road, which Start from, Open and Paste replace. To keep another, **Save** it
  as a file that **Open** reads. A file with a break at its first station is refused.
- Longest bank and Rock swell are blank in the examples, and in a road that was saved without them.
- If the stored road can't be read, the page starts from the first example, says so, and offers the
  stored text as a download. The offer outlasts changes and reloads until you dismiss it. If it
  happens again before then, both texts are offered.
- The hauls download as CSV, and the page prints as a report.

### The sketch

The sketch of the hillside is an illustration, and no figure comes from it. It flattens a road whose
highest and lowest points are over 5 m apart, all its legs alike. It runs a station's wall halfway
to the next station, or further if it's warned of, and may leave out a short wall that's warned of.

### Known limits

- If a touch on the height's slider is cancelled, the page shows a height that Save, Undo and a
  reload don't have. A swipe to scroll that starts on the slider's track moves the road.
- Add station doesn't select the new distance, so typing adds to it.
- On a touch screen 320 pixels wide, the page scrolls sideways.
- A second tab can replace the first tab's road, and that empties the first tab's Undo.
- A pasted line with a cell too many and no headings can be read as another station.
- Between tabs or semicolons, a distance of `2,500` is 2.5 m.

## What is proved, and what is only tested

To check it all, run `stet prove --thorough` and `stet test --thorough --scripts`. The page tests
need Chromium.

### Proved

These are proved of the plan that the page works out, for every road that it accepts and at every
height. They go by the rounded heights and slopes that are described above.

- **There's always an answer.** Any 2 to 200 stations at different distances make a survey. Finding
  its balance and its plan always ends, and never overflows or panics.
- **No height balances better** than the one that's found, with a Longest bank or without. Without
  one, every height between it and 5,600 m would leave the road short of soil.
- **The road has no step.** Each section is worked out within a millimetre of the height that the
  grades give, and the height that's listed is the nearest centimetre to that.
- **Areas and volumes are the textbook's** trapeziums and triangles, with nothing beyond a wall. The
  soil's area may be off by 0.004 m² of rounding.
- **Rock is never used as fill.** A station's soil is its cut less all of its rock, and is no more
  than the layer of soil between its stakes, to within that rounding. Bare rock yields none at all.
- **The hauls add up.** They tip all the rock, take just the soil that each station has, and bring
  each fill just what it needs. They never both tip soil and bring it in. Each has enough loads, and
  one fewer wouldn't do. The running total is of soil alone.
- **A station has a wall just when the rules give it one,** and each bank's run is right to a
  millimetre, including the run of one that the limit walls.
- **A wall between stations is warned of just when the rules say,** with its ends and any greatest
  height right to 5 cm. So a wall with no warning is at most 0.5 m higher than one that's counted at
  a station beside it.
- **No steep leg or sharp break is missed.** The legs cover the road, and no leg within its limit
  gets a warning.
- **Fit grades leaves no leg too steep,** and changes only grades. Fitting again changes nothing.

### Only tested

The proofs take two things as given. Turning an angle into a slope is tested at every angle that can
be entered. The formulas in textbook.stet are tested against sums of thin strips, and against
volumes worked by hand.

The proofs also end at the plan, except that each row of the haul list is proved to keep its haul's
volume and loads, and to send rock only to the tip. So these are only tested:

- **That the hauls go the least distance.** They're compared with a search of every plan on small
  roads, and with a second method on generated roads of up to 200 stations.
- **That the wall warnings are in order, each once and for its own side.** They're compared with a
  walk along generated roads. The order of the grade warnings is tested on examples, and so are the
  count of long banks and that a gentle break gets no warning.
- **That Longest bank changes only the banks that are too long,** and Rock swell only the loads of
  rock, on generated roads. Which of two equal balances is taken is tested on examples.
- **That Fit grades aims well.** On generated roads, no other grade within the limits would end a leg
  nearer to the ground.
- **What becomes of the breaks and a held height** as stations are moved, added, removed or pasted.
- **That a paste is read as it was meant, or else refused,** apart from the known limits. That's
  tried on generated stations in many notations, and on headings in any order.
- **Undo and Redo.** Generated mixes of typing, arrow keys and Ctrl+Z are compared with a list of the
  roads that they made.
- **That zeros at the end of the decimals make no difference,** in each kind of entry and column.
- **Saving and opening,** and the offer of a road that can't be read. That's tried with several
  kinds of damage, reloads, two tabs and a full storage.
- **All that the page shows,** including the example above. Tests read back its totals, tables,
  stakes, walls' heights and drawings, and check that the sketch has no wall that's neither counted
  nor warned of. They scroll to every row of a 200-station road, and print it at the width of A4
  without splitting it into sheets. Labels are measured from 320 to 1,366 pixels, in one font.

The range of each entry is checked as the page runs, whenever a road is typed, pasted, opened or
read from storage. So are the number and order of a saved road's stations, and that the first isn't
a break.

## The code

| In site/src | What it has |
|-|-|
| rules/ | The arithmetic and its claims. Start at plan.stet |
| rules/textbook.stet | The formulas that the claims go by, which are never run |
| project.stet | The road that's being edited, its plan, and the ways to edit it |
| changes.stet | The stored road, and what Undo counts as one change |
| typing.stet, spare_zeros.stet | A field's text before it's entered |
| rescue.stet | Stored roads that can't be read |
| paste/ | The reading of a paste. Start at field_notes.stet |
| drawing/ | The shapes for the drawings |
| views/ | The parts of the page |
| helpers.tests | The roads and the steps that the tests share |

The page uses Stet's look, data_table, undo, uploads, icons, dialog, menus, toasts, tooltips and
shortcuts. It leaves three parts that might have fitted. data_table's grid can't add rows by pasting,
and plain number fields are quicker on a phone. zoomable would take the drag that moves the road, and
the drawings already fit their width. panes fill a window, and this page scrolls and prints as one.
