# Cut and Fill Balance

An earthwork calculator for a short forest road. It finds the height at which the road's digging
supplies its own embankments, and shows where the soil has to travel. It's a web page with no
server, written in Stet, whose pages are experimental. It has only been tried in Chromium.

    stet run --watch    # serves it at http://127.0.0.1:8080, and needs Node 22.15 or later
    stet release        # writes the site to site/dist

## Using it

1. Enter the stations, or paste them from a spreadsheet. Each has a distance along the road, the
   ground's height at the centre line, the slope on each side, the depth to any unusable rock, and
   any new grade.
2. Enter the road's width, its first grade and any limits on its grades, the banks' angles and any
   longest bank, the soil's shrinkage and swell, the rock's swell, and the truck's size.
3. Read the balanced height, the profile, the running total of surplus soil, the hauls, and each
   cross-section with its stakes. Pointing at a haul picks it out in the list and the drawings.
4. To try another height, type it, slide it, or drag the road on the profile. **Balance** goes back.
5. To follow rolling ground, give a New grade wherever the road should turn, and press **Fit grades**.

The browser keeps one road, which Start from, Open and Paste replace. The last 200 changes can be
undone until the page is reloaded, and a drag or a held arrow key counts as one of its own. Ctrl+Z
first takes back all the typing that isn't entered yet, and while any is waiting the keys undo and
redo no entry. **Save** is the way to keep another road, as a file that **Open** reads. The hauls
download as CSV, and the page prints as a report.

If the stored road can't be read, the page starts from the example, says so, and offers the stored
text as a download. That message outlasts changes and reloads, until it's dismissed, which ends the
offer. If it happens again before then, both texts are offered.

A paste's columns go by their order. A heading with the word left, right, rock or grade, in any case,
has to stand over the third, fourth, fifth or sixth column respectively. If it has several, the
earliest in that list counts. If one is misplaced, the paste is refused, and the first such heading
is named. Only whole words count, so Bedrock isn't rock. Other headings aren't checked, and nor are
headings that are parted only by spaces, so swapped columns under those go unnoticed.

Zeros at the end of a number's decimals make no difference, in an entry or a paste, but a number
that's really too fine is refused. So is a pasted one that could be read in two ways. That's a
distance or a ground height such as 1.180 or 1,180, which would be in range as a decimal and as
thousands. In a line with bare commas, each one separates two cells, so decimal commas need tabs or
semicolons between the cells. A line such as `0,1,180.00,35,20` is refused, though. Its slope has
decimals, and it would also be a station if that comma, or a space there, marked thousands.

## Grades

- **A station with a New grade is a break,** and that grade holds until the next break. Grade starts
  the road, and the breaks divide it into legs. A break at the last station is kept and marked on the
  profile, but does nothing until a station follows it.
- **Breaks are corners. There are no vertical curves.**
- **The height is given at the first station.** Balancing, typing, sliding and dragging move the whole
  road, and change no grade. Any other height is that one plus the rise since, to the centimetre. Half
  a centimetre of rise or fall counts as a whole one.
- **A break moves with its station, and is removed with it.** Add station copies none. If a break's
  station becomes the first, its grade becomes Grade, and it stops being a break. So a file with a
  break at its first station isn't one that the page saved, and is refused.
- **When the road's start changes,** a held height becomes the old road's height at the new start.
  Beyond its ends, the old road's end legs run on. A run of arrow-key steps on one distance, with no
  other change between them, gives the same road as typing the last distance, whether the key is held
  or pressed again and again.
- **Paste replaces all breaks.** New grade is an optional sixth column, after a rock depth that may be
  empty. An empty cell needs tabs, semicolons or commas, since a run of spaces is one separator. On
  the first station, the one with the least distance, it sets Grade, which otherwise stays.
- **Steepest climb and Steepest descent** go toward the greater distances, and blank means 25%. Each
  leg that's steeper gets a warning. So does each break that changes the grade by more than 10 points,
  as a crest or a sag. These follow the notes on walls and long banks, in order along the road, with a
  break before the leg that it starts. They change no figure.
- **Fit grades sets every leg's grade, and moves no break.** It starts at the held height, or else at
  the first station's ground. It aims each leg in turn at the ground at its far end, from the
  unrounded height that the earlier legs reach. The grade is rounded to 0.1%, halves away from zero,
  and then kept within the limits. A held height stays held, and otherwise the road balances afresh.
- **The sketch flattens a road** whose highest and lowest points are over 5 m apart, all its legs alike.

## Walls, long banks and swell

- **A wall stands upright at the road's edge,** wherever a bank would never meet the hillside. The
  earth over or under the road's bed still counts. The Walls total counts those at stations.
- **Longest bank gives a wall to any bank at a station that would run further,** whether it's a cut or
  a fill. It's from 1 to 100 m, in tenths, and blank means no limit. The run is measured level from
  the road's edge, in whole millimetres, and a bank that runs exactly the limit stays a bank. It's a
  wall like any other, but its cross-section also says how far the bank would have run. Paste and Fit
  grades leave the limit alone. The examples have none, and nor has a road that was saved without one.
- **The limit applies only at stations.** Warnings of walls between stations are only for banks that
  would never land. At a given height, the limit adds none and removes none.
- **With a limit, a road may nearly balance at several heights,** since a bank's earth goes all at
  once when it becomes a wall. The page takes the one that leaves the least soil over or short, so a
  small change to an entry can move the balance a long way. A tie goes to the highest road that has
  enough soil, then to the centimetre above that, and otherwise to the highest of those that tie.
- **A wall between stations gets a warning.** The ground's height and each side's slope are taken to
  change evenly from one station to the next. A stretch that needs a wall and takes in a station is
  that station's wall. Each other one is listed under the totals, with its side and its ends to the
  nearest 0.1 m. They're in order of the starts that are shown, and left before right at a tie. A
  warning changes no volume, haul or balance.
- **So does a station's wall that grows beside it.** The part of it between two stations is warned of
  if it stops short of the other station, and ends more than 0.5 m higher than it is at its own. That
  warning also gives its greatest height, to the nearest 0.1 m, and is counted and ordered with the
  rest. A wall that grows on both sides of its station gets two.
- **A wall is flagged however low or short it is.** Heights are taken to the millimetre, so where the
  road's edge is within about 1.5 mm of the ground, rounding decides whether there's one.
- **A long bank isn't a wall.** It does land, so it's counted in full. The totals say how many banks
  at stations run over 15 m out from the road's edge, and where the longest is. Of equals they name
  the first, and left before right.
- **Rock has a swell of its own,** a whole percentage from 0 to 100, which changes only the loads of
  rock hauls. Left blank, it follows the soil's. It's blank in the examples, and in a road that was
  saved without one.

## What it takes for granted

The brief left these open.

- Units are metric. A road has one width, and 2 to 200 stations within 2,000 m. Its height is given
  at the first station, to the centimetre, so a balance usually leaves a little over.
- The ground runs on at its side slope without end, and rock lies parallel to it. There are no
  ditches, topsoil, surfacing or curves. A bank's slope is rounded to 0.1%.
- Each station stands for the road halfway to its neighbours, which adds up to the same as average
  end areas. A haul's distance is from station to station.
- Volumes are measured in the ground, to 0.1 m³, and trucks carry them swelled. Soil that goes from a
  station's cut to its own fill is pushed across, and takes no truck.

## The rules

These are proved of the plan that the page works out, for every road that it accepts and at every
height. The claims are on `plan_at` and `best_height`, on what they call, and in grades.stet,
steepness.stet, fitting.stet and stretches.stet.

The rules on areas, banks and walls go by rounded figures: heights to the millimetre, and a bank's
slope to 0.1%. That matters where a bank is nearly parallel to the ground. On ground that falls at
67%, a 34° bank that's given as 97 m would really run 108 m, yet gets no wall from a Longest bank of
100. On ground that falls at 70%, a 35° bank gets a wall, though it would land some kilometres out.

- **There's always an answer.** Any 2 to 200 stations at different distances make a survey. Finding
  its balance and its plan always ends, and never overflows or panics.
- **The road has no step.** At every station, its section is worked out within a millimetre of the
  starting height plus the rise of each grade before it, however many breaks there are. The height
  that's listed is the nearest centimetre to that sum.
- **Areas and volumes are the textbook's.** They're the trapeziums and triangles that follow from the
  station's own entries and the road's height, times the length halfway to each neighbour. The
  soil's area may be off by 0.004 m² of rounding.
- **Rock marked unusable never counts as fill.** A station's soil is its cut less all of its rock,
  however deep that lies, to within that rounding. It's no more than the layer of soil between its
  stakes, and bare rock yields none at all. The hauls take all of the rock to the tip, and take from
  each station just the soil that it has. The running total leaves rock out.
- **Every embankment gets the soil that it needs,** with just enough over to shrink.
- **No soil is wasted.** Only the whole road's surplus is tipped, and only its shortfall is brought
  in, so a plan never does both.
- **Truckloads are whole and sufficient.** Each haul's loads hold its volume at its own material's
  swell, and one fewer wouldn't.
- **A bank at a station gets a wall just when it would never meet the ground, or would run further
  than the Longest bank.** So no bank there runs past that limit, and none that lands within it gets
  a wall. Each run is right to a millimetre, including how far a walled bank would have run. One that
  would never land is given no run.
- **Nothing is counted beyond a wall,** of soil, rock or fill.
- **A wall between stations is never missed.** Wherever a bank would never land, there's a warning
  for that side, or else the wall is at most 0.5 m higher than one that's counted at one of the two
  stations around it. A warning is given only for a stretch that takes in no station, or for a
  station's wall that grows by more than that, so a bank that's only too long gets none. A warning's
  ends are right to 5 cm, and so is the greatest height that it gives for a station's wall.
- **No height balances better than the one that's found,** of all the centimetres from −1,100 to
  5,600 m, with a Longest bank or without. Better means only less soil over or short. Rock, loads and
  walls aren't weighed.
- **With no Longest bank, the road isn't sunk further than it has to be.** Every height between it and
  5,600 m would leave the embankments short. With one, a higher road may have enough soil and far less
  to dig, and is passed over because it balances worse, however slightly.
- **No steep leg or sharp break is missed.** The legs cover the road, from break to break. A leg has a
  warning just when it's over its limit, and every change of over 10 points from one leg to the next
  has its crest or sag.
- **Fit grades never leaves a leg steeper than its limit, and fitting again changes nothing.** It
  changes only grades, so it moves no break and keeps a held height.

The proofs stop at three places.

- They take a bank's slope as given. Turning an angle into a slope is tested, at every angle that
  can be entered.
- They take the formulas in textbook.stet as right. The areas are also tested against a sum of thin
  strips on generated sections, and the volumes against examples worked by hand.
- They end at the plan. Each row of the haul list is proved to keep its haul's volume and loads, and
  to send rock only to the tip. The rest of what's shown is only tested, including a row's stations
  and distance, the totals of volumes, loads and walls, the stakes and the walls' heights.

These are only tested.

- That the hauls move the soil the least distance. That's compared with a search of every plan on
  small roads, and with a second method on generated roads of up to 200 unevenly spaced stations.
  Those roads also test where each haul lies on the running total's diagram.
- That the wall warnings are in order, and that none is repeated. They're compared with a walk along
  generated roads, which also tests that each side is given its own station's entries.
- That the sketch shows no wall that's neither counted nor warned of, on generated roads. It runs a
  station's wall halfway to the next, as the volumes do, or further if it's warned of, and may leave
  out a short warned one.
- That Fit grades aims well. On generated roads, no other grade within the limits would end a leg
  nearer to the ground.
- That the grade warnings are in order, and that no gentler break gets one.
- What becomes of the breaks and a held height as stations are moved, added, removed or pasted.
  Generated runs of steps on the first distance are compared with typing their last.
- That Undo takes back one change at a time, and that Redo brings it back. Generated mixes of typing,
  held keys and Ctrl+Z are compared with a list of the roads that they made.
- That a limit changes nothing but the banks that are too long. Generated roads are compared with and
  without one, side by side and warning by warning.
- That a blank limit gives the answers that the page gave before it had one. The claims then say what
  they said before, and the earlier tests expect the same figures.
- The count of long banks, and that rock's swell changes nothing but the loads of rock.
- That a stored road that can't be read is offered unchanged until it's dismissed. That's tried with
  several kinds of damage, reloads, two tabs and a full storage.
- That the distance labels under the sketch and the charts are whole and apart. They're measured at
  widths from 320 to 1,366 pixels, in the one font that the tests' browser picks.
- All that the page draws and does, including that it shows the plan for the height that it names.
  Page tests read back its totals, tables, stakes and drawings, and try dragging, pasting, Undo, files
  and a second tab. The sketch of the hillside is an illustration, and no figure comes from it.
- That a paste is read as it was meant, or else refused. That's tried on generated stations, with
  several separators, decimal and thousands marks, units and quotes, and on headings in any order.
- That zeros at the end of the decimals make no difference, in each kind of entry and pasted column.
- That every row of the Hauls and Quantities tables can be scrolled to, and is printed, on a road of
  200 stations. The test uses the print styles at the width of A4, but doesn't split it into sheets.

The limits on each entry are checked as the page runs, whenever a road is typed, pasted, opened or
read from the browser's storage. So are the number and order of the stations in a saved road, and
that the first isn't a break.

To check it all, run `stet prove --thorough` and `stet test --thorough --scripts`. The page tests
need Chromium.

## The code

| In site/src | |
|-|-|
| rules/ | The arithmetic and its claims. Start at plan.stet |
| rules/textbook.stet | The formulas that the claims go by, which are never run |
| project.stet | The road that's being edited, with saving and Undo |
| typing.stet | Typing that isn't entered yet, and its spare zeros |
| drawing/ | The shapes for the drawings |
| views/ | The parts of the page |

The page uses Stet's look, data_table, undo, uploads, icons, dialog, menus, toasts, tooltips and
shortcuts. It leaves three parts that might have fitted. data_table's grid can't add rows by pasting,
and plain number fields are quicker on a phone. zoomable would take the drag that moves the road, and
the drawings already fit their width. panes fill a window, and this page scrolls and prints as one.
