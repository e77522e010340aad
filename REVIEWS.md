# Reviews

## 2027-01-09, of 9e20957

One bug was found, and four things are for the owner to decide. Each was seen on the built page, in
Chromium. Places are in metres from the west and north walls. Slopes are 1.0% to 2.5%, the tile is
12 mm, and the level line is 1000.

### Bug: a pasted table loses the reading of the cell that it's pasted into

This happens if that cell has just been cleared, or typed in without Enter.

**Input.** A room 4.0 by 4.0, with Channel, +40, along the whole west wall. On the Slab tab:
1. Type `995` in the cell at 3.0 east, 1.0 south, and press Enter.
2. Clear it with Backspace, and with the cursor still there, paste these three lines:
   `,1.0,3.0` and `1.0,1000,980` and `3.0,1008,`.
3. Click "Setting-out sheet".

**The right answer.** That cell is 980, and it takes 640 litres, or 55 bags. README.md says that "a
paste replaces the whole table", and those are the figures if the cell wasn't edited first.

**What it did.** The paste is taken, and the totals say 640 litres, but the cell stays blank. At
step 3 the 980 is dropped from the saved survey, with no message. The sheet orders **832 litres, or
71 bags**.

- It can hide a thin bed. Paste 950 for 980, with a least bed of 25 and the switch on. "Bed too
  thin" has 83 litres to cut out, and on leaving the cell there's no finding at all.
- If `995` is typed and selected, and the table is pasted over it, then 995 replaces the pasted 980
  on leaving the cell, and it takes 760 litres.

### For the owner to decide

1. **Should a pool edge that's hidden under a block still fix the floor?** Take a room 6.0 by 3.0,
   with Channel, +40, along the west wall. A pool, +200, fills it from 4.0 east, and a block from
   4.0 to 4.2 runs right across, over the pool's edge. The plan shows the floor ending at a wall.
   But it's ramped up to +200 there, is "Too steep" all over, and takes 1,296 litres. Start the pool
   at 4.1, still under the block, and there's no finding, and it takes 576. With the pool at +60,
   the floor dips to the wall and makes a puddle of 1.9 m². README.md doesn't mention this.

The rest are gaps that README.md names. "The corridor" is a room 6.0 by 2.0, with Channel, +40,
along the west wall, and the flush door Exit as the whole east wall. Its least bed is 25, and its
readings are in the row at 0.0.

2. **Where heights conflict, "Bed too thin" can name a height that it's no help to raise.** Set Exit
   to +70, and put a pool, +105, from (4.5, 1.0) to (5.5, 2.0). The readings are 1000 at 2.0, 960 at
   3.0 and 1000 at 4.0. A cut of 7 mm, 3 m from Exit, says "Exit (+70) holds the floor down there.
   Cut the slab back, or raise Exit." With Exit at +77, the patch and its cut are just the same.
   This is the rule about a ramp's own water, and where it names a drain, the button now acts on it.
   In 3 of 2,500 ordinary generated rooms, raising the named height by the cut left that cut as deep,
   or deeper.
3. **"Cutting alone would leave a puddle" is left out where the water only moves on to another
   puddle.** Set Exit to +105, and put a pool, +85, from (3.5, 1.0) to (4.5, 2.0). The readings are
   1000 at 0.0, 950 at 1.0 and 1000 at 2.0. "Puddle by Exit" advises cutting, with no warning. With
   the switch on, the water from that spot still reaches no drain, and stands by the pool. Here the
   pool's own puddle does have the warning.
4. **The button won't raise a pool edge or a flush door,** which is README.md's open question. Make
   the corridor 2.0 wide, with no readings or least bed, Channel at +120 and Exit at +60. It's too
   steep, and there's no button. The ticket, as written, would raise Exit to +70.

### What else was tried

- **The rules, on 52,800 generated rooms,** with ordinary and very rough slabs, equal slopes and
  blocks that touch round pools. None panicked. Each "Too steep" had the distance that Dijkstra's
  method gives, and one press cleared each pair whose low end was a drain, unless it raised the high
  end too. The slab never added a steep finding or lowered a cell, and a step blamed it just when it
  made that step higher. In 7 rooms where a block touches a round pool, the slab made a puddle that
  didn't blame it. The two that were looked at were under 0.01 m².
- **Slopes between the 32 directions,** over runs of up to 0.6 m each way. With nothing marked as
  steep, the worst was 2.53%, as README.md says.
- **The largest plans:** 15 m square with 60 things, a maze of walls, 31 by 31 readings, and heights
  and slopes at their limits. Each opened, drew every tab, and took a press where it had the button,
  in under 1.5 s a step.
- **The page:** a double click on the button, a press with a height half typed, Undo and Redo, two
  tabs, the search, keys behind dialogs, the wheel over a field, full storage, files that are cut
  short or unsound, odd names, and the sheet's print layout. Nothing else was lost or wrong.

## 2027-01-09, a second review, of ed2056e

Two more bugs were found, and five things are for the owner to decide. Each was seen on the built
page, in Chromium. Places, slopes, the tile and the level line are as above.

### Bug 1: the search takes a room's only drain out through its wall

**Input.** A room 5.0 by 1.5. A block from 1.5 to 1.6 runs right across it, and walls off a shower.
The round drain Shower, +45, is at (1.3, 0.7), and the round drain Hall, +45, is at (3.5, 0.7). A
door, +48, is in the west wall from 0.3 to 1.1. Everything drains, and the one finding is a step of
10.7 mm at that door. Press "Find better places for the drains".

**The right answer.** The shower keeps a drain, since SPEC.md says that every part must shed water.
With Shower at (0.2, 0.7) there's no finding at all. Even leaving it where it was would be better.

**What it did.** It moved Shower through the wall to (2.9, 0.7), 0.6 m from Hall, and saved that. The
whole shower, 2.3 m², is now "Floor with no drain". The message says "That's the best that was found.
Try another drain, or other heights." Neither is needed. Undo does bring the drain back.

It did the same in all nine variants that were tried, with showers of up to 3.0 m² and steps of
9.7 mm or more. In 2 of 700 ordinary generated rooms, it also left floor with no drain that had one.

### Bug 2: the sheet gives heights to mark on columns, and doesn't say which column is which

**Input.** In Thermal hall, press "Block" under "Add" three times, and open "Setting-out sheet".

**The right answer.** Someone with only the printed sheet can tell which column each table is for, by
a name on the plan or by its place. SPEC.md says that it prints the heights to mark, and these differ.
The northwest corners of Block 1, Block 2 and Block 3 are at +61, +53 and +68.

**What it did.** It prints twelve tables, from "Block 1, north face" to "Block 3, west face", and
those names are nowhere else on the sheet. The plan has three identical squares with no names, "Fixed
heights" leaves blocks out, and each table's distances run from 0.0 to 0.5 m. Taking Block 2 for
Block 3 sets the floor there 15 mm out. Larger blocks, such as Bench, are named on the plan.

### For the owner to decide

1. **Should a block's marks be measured from the room's walls?** They're measured from the block's own
   end, which the sheet doesn't say, and which may not be there to measure from. Take a room 6.0 by
   4.0, with Channel, +40, along the west wall, a pool, +65, from (1.0, 1.0) to (3.0, 3.0), and a block
   from (2.0, 1.5) to (5.0, 2.0). Its north face's first mark is "From west 1.0 m". That's 3.0 m from
   the west wall, and right at the pool's edge, where the face first meets the floor.
2. **Should a pinch that starts on a pool move the pool?** On a phone's screen, in Thermal hall, spread
   two fingers with the first on Cold plunge. Nothing zooms, and the pool moves 0.7 m east and 0.4 m
   north. That's saved with no message, and the mortar goes from 2,481 to 2,452 litres. With both
   fingers on the floor, it zooms.
3. **May the search make steep ground?** It did in 22 of those 700 rooms, where there had been none.
   That was mostly 3.0% or less, but once 16%. It's listed as usual. Also, choosing another tab during
   a search drops all that it has found, with no message and no Redo. A search took about a minute
   in a hall 15 by 10, with eight drains and a survey.
4. **The areas depend on which way round the room is drawn.** Take a room 4.8 by 5.7, with round drains,
   +40, at (1.8, 0.1) and (3.0, 0.1), and a round pool, +68, from (1.5, 2.1) to (3.3, 3.2). It's
   symmetric, but the drains get 10.1 and 8.8 m². Swapping east for south changed the puddles' area by
   over 1.25 m² in 21 of 20,000 rooms, once from 5.5 to 8.0 m². README.md only says that a cell
   that's exactly on a ridge goes to one side.
5. **Should a decimal comma be refused?** In an English Chromium, typing `0,8` as the least slope sets
   it to 8.0%, since the browser drops the comma. That pushes the limit from 2.5% to 8.0% too, with no
   message, though both fields show it.

### What else was tried

- **The drawings and the page's own JavaScript,** on 1,448 generated plans of up to 15 m square and 30
  things, with thin walls, equal slopes and rough slabs. Each was opened and drawn on all four tabs.
  None panicked or drew a NaN, and the slowest step took 2.8 s.
- **Those 20,000 rooms, each laid both ways round,** with its fixtures in the opposite order. The
  findings differed in 12, all on rough slabs: a thin patch's litres, extent or named height, or one
  "Too steep" among several. The mortar differed by more than a litre in one. No finding blamed a hump
  that the slab doesn't make, or a close fixture that's no higher than its door.
- **The page:** a half-typed field followed by a drag, a stretch or a click, the browser's own undo
  inside fields and across the survey's cells, Delete pressed repeatedly or during a drag, the wheel
  and the right button during a drag, a release outside the plan, opening the same file twice, and a
  real PDF of the sheet from dark mode. Nothing else was lost or wrong.
