# Cut and Fill Balance

An earthwork calculator for a short forest road. It finds the height at which the road's digging
supplies its own embankments, and shows where the soil has to travel. It's a web page with no
server, written in Stet, whose pages are experimental. It has only been tried in Chromium.

    stet run --watch    # serves it at http://127.0.0.1:8080, and needs Node 22.15 or later
    stet release        # writes the site to site/dist

## Using it

1. Enter the stations, or paste them from a spreadsheet. Each has a distance along the road, the
   ground's height at the centre line, the slope on each side, and the depth to any unusable rock.
2. Enter the road's width and grade, the banks' angles, the soil's shrinkage and swell, and the
   truck's size.
3. Read the balanced height, the profile, the running total of surplus soil, the hauls, and each
   cross-section with its stakes. Pointing at a haul picks it out in the list and the drawings.
4. To try another height, type it, slide it, or drag the road on the profile. **Balance** goes back.

The road is kept in the browser. The last 200 changes can be undone until the page is reloaded, and
a drag or a held arrow key counts as one. Ctrl+Z first takes back any typing that isn't entered yet.
**Save** and **Open** move the road as a file, the hauls download as CSV, and the page prints as a
report.

A paste's columns go by their order, and not by their headings. A number that could be read in two
ways, such as 1.180, is refused. In a line with bare commas, each one separates two cells.

## Questions for the owner

1. **Should the page look for walls between stations?** It doesn't, and says so. If the road's edge
   goes from cut to fill on steep ground between two stations, the sketch may show a wall that isn't
   counted. Adding a station there finds it. The page could blend the ground, and warn of it.
2. **Should rock have a swell of its own?** It shares the soil's, and blasted rock usually swells
   more. The first example's rock gets 20 loads at 25%, and would need 27 at 60%.
3. **Should a very long bank count as a wall?** It does land, so it's counted in full. Under the
   default fill bank, ground that falls at 68% gets a wall, while 67% can get a fill that runs out
   100 m and lowers the balance by a metre. Only its cross-section warns of that.
4. **Should a very low wall be flagged?** Any is, down to "0.00 m high". On steep bare rock the
   balance can have walls of 9 cm, where a road that much lower would balance as well with none.
5. **Should a replaced road outlast a reload?** There's one road in the browser, which Start from,
   Open and Paste replace without asking. A stored road that can't be read gives way to the example
   without a word. The page could ask first, or keep earlier roads.

## What it takes for granted

The brief left these open.

- Units are metric. A road has one width and one grade, and 2 to 200 stations within 2,000 m. Its
  height is given at the first station, to the centimetre, so a balance usually leaves a little over.
- The ground runs on at its side slope without end, and rock lies parallel to it. There are no
  ditches, topsoil, surfacing or curves. A bank's slope is rounded to 0.1%.
- Each station stands for the road halfway to its neighbours, which adds up to the same as average
  end areas. A haul's distance is from station to station, and walls are only looked for at stations.
- A wall stands upright at the road's edge. The earth over or under the road's bed still counts. A
  bank that does meet the ground is counted in full, and is pointed out if it runs over 15 m.
- Volumes are measured in the ground, to 0.1 m³. Trucks carry them swelled, rock and soil alike. Soil
  that goes from a station's cut to its own fill is pushed across, and takes no truck.

## The rules

These are proved of the plan that the page works out, for every road that it accepts and at every
height. The claims are on `plan_at` and `best_height`, and on what they call.

- **There's always an answer.** Any 2 to 200 stations at different distances make a survey. Finding
  its balance and its plan always ends, and never overflows or panics.
- **Areas and volumes are the textbook's.** They're the trapeziums and triangles that follow from the
  station's own entries and the road's height, times the length halfway to each neighbour. Heights
  are taken to the millimetre, and the soil's area may be off by 0.004 m² of rounding.
- **Rock marked unusable never counts as fill.** A station's soil is its cut less all of its rock,
  however deep that lies, to within that rounding. It's no more than the layer of soil between its
  stakes, and bare rock yields none at all. The hauls take all of the rock to the tip, and take from
  each station just the soil that it has. The running total leaves rock out.
- **Every embankment gets the soil that it needs,** with just enough over to shrink.
- **No soil is wasted.** Only the whole road's surplus is tipped, and only its shortfall is brought
  in, so a plan never does both.
- **Truckloads are whole and sufficient.** Each haul's loads hold its swelled volume, and one fewer
  wouldn't.
- **A station's bank is flagged as a wall just when it would never meet the ground,** going by that
  side's own slope and the road's height. No area or volume is counted beyond a wall. Any other
  bank's reach is right to a millimetre, for the rounded slope and heights.
- **No height balances better than the one that's found,** of all the centimetres from −1,100 to
  5,600 m. The road isn't sunk further than it has to be: every height between it and 5,600 m would
  leave the embankments short.

The proofs stop at three places.

- They take a bank's slope as given. Turning an angle into a slope is tested, at every angle that
  can be entered. Its rounding matters where a bank is nearly parallel to the ground: 35° is taken as
  70%, so it's a wall on ground that falls at 70%, though it would land some kilometres out.
- They take the formulas in textbook.stet as right. The areas are also tested against a sum of thin
  strips on generated sections, and the volumes against examples worked by hand.
- They end at the plan, and at the rows of the haul list, which keep each haul's volume and loads and
  send rock only to the tip. Nothing is proved of what the page writes or draws from those.

These are only tested.

- That the hauls move the soil the least distance. That's compared with a search of every plan on
  small roads, and with a second method on generated roads of up to 200 unevenly spaced stations.
  Those roads also test where each haul lies on the running total's diagram.
- All that the page draws and does, including that it shows the plan for the height that it names.
  Page tests read back its totals, tables, stakes and drawings, and try dragging, pasting, Undo, files
  and a second tab. The sketch of the hillside is an illustration, and no figure comes from it.
- That a paste is read as it was meant, or else refused. That's tried on generated stations, with
  several separators, decimal and thousands marks, units and quotes.
- That every row of the Hauls and Quantities tables can be scrolled to, and is printed, on a road of
  200 stations. The test uses the print styles at the width of A4, but doesn't split it into sheets.

The limits on each entry are checked as the page runs, whenever a road is typed, pasted, opened or
read from the browser's storage. So are the number and order of the stations in a saved road.

To check it all, run `stet prove --thorough` and `stet test --thorough --scripts`. The page tests
need Chromium.

## The code

| In site/src | |
|-|-|
| rules/ | The arithmetic and its claims. Start at plan.stet |
| rules/textbook.stet | The formulas that the claims go by, which are never run |
| project.stet | The road that's being edited, with saving and Undo |
| drawing/ | The shapes for the drawings |
| views/ | The parts of the page |

The page uses Stet's look, data_table, undo, uploads, icons, dialog, menus, toasts, tooltips and
shortcuts. It leaves three parts that might have fitted. data_table's grid can't add rows by pasting,
and plain number fields are quicker on a phone. zoomable would take the drag that moves the road, and
the drawings already fit their width. panes fill a window, and this page scrolls and prints as one.
