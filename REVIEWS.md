# Reviews

## 2027-01-09, of 9e20957

One bug was found, and four things are for the owner to decide. Each was seen on the built page, in
Chromium. Places are in metres from the west and north walls. Slopes are 1.0% to 2.5%, the tile is
12 mm, and the level line is 1000.

### Bug: a pasted table loses the reading of the cell that it's pasted into

This happens if that cell has just been cleared, or typed in without Enter.

**Input.** A room 4.0 by 4.0, with Channel, +40, along the whole west wall. On the Slab tab:
1. Type `995` in the cell at 3.0 east, 1.0 south, and press Enter.
2. Clear it with Backspace, and with the cursor still there, paste these three lines:
   `,1.0,3.0` and `1.0,1000,980` and `3.0,1008,`.
3. Click "Setting-out sheet".

**The right answer.** That cell is 980, and it takes 640 litres, or 55 bags. README.md says that "a
paste replaces the whole table", and those are the figures if the cell wasn't edited first.

**What it did.** The paste is taken, and the totals say 640 litres, but the cell stays blank. At
step 3 the 980 is dropped from the saved survey, with no message. The sheet orders **832 litres, or
71 bags**.

- It can hide a thin bed. Paste 950 for 980, with a least bed of 25 and the switch on. "Bed too
  thin" has 83 litres to cut out, and on leaving the cell there's no finding at all.
- If `995` is typed and selected, and the table is pasted over it, then 995 replaces the pasted 980
  on leaving the cell, and it takes 760 litres.

### For the owner to decide

1. **Should a pool edge that's hidden under a block still fix the floor?** Take a room 6.0 by 3.0,
   with Channel, +40, along the west wall. A pool, +200, fills it from 4.0 east, and a block from
   4.0 to 4.2 runs right across, over the pool's edge. The plan shows the floor ending at a wall.
   But it's ramped up to +200 there, is "Too steep" all over, and takes 1,296 litres. Start the pool
   at 4.1, still under the block, and there's no finding, and it takes 576. With the pool at +60,
   the floor dips to the wall and makes a puddle of 1.9 m². README.md doesn't mention this.

The rest are gaps that README.md names. "The corridor" is a room 6.0 by 2.0, with Channel, +40,
along the west wall, and the flush door Exit as the whole east wall. Its least bed is 25, and its
readings are in the row at 0.0.

2. **Where heights conflict, "Bed too thin" can name a height that it's no help to raise.** Set Exit
   to +70, and put a pool, +105, from (4.5, 1.0) to (5.5, 2.0). The readings are 1000 at 2.0, 960 at
   3.0 and 1000 at 4.0. A cut of 7 mm, 3 m from Exit, says "Exit (+70) holds the floor down there.
   Cut the slab back, or raise Exit." With Exit at +77, the patch and its cut are just the same.
   This is the rule about a ramp's own water, and where it names a drain, the button now acts on it.
   In 3 of 2,500 ordinary generated rooms, raising the named height by the cut left that cut as deep,
   or deeper.
3. **"Cutting alone would leave a puddle" is left out where the water only moves on to another
   puddle.** Set Exit to +105, and put a pool, +85, from (3.5, 1.0) to (4.5, 2.0). The readings are
   1000 at 0.0, 950 at 1.0 and 1000 at 2.0. "Puddle by Exit" advises cutting, with no warning. With
   the switch on, the water from that spot still reaches no drain, and stands by the pool. Here the
   pool's own puddle does have the warning.
4. **The button won't raise a pool edge or a flush door,** which is README.md's open question. Make
   the corridor 2.0 wide, with no readings or least bed, Channel at +120 and Exit at +60. It's too
   steep, and there's no button. The ticket, as written, would raise Exit to +70.

### What else was tried

- **The rules, on 52,800 generated rooms,** with ordinary and very rough slabs, equal slopes and
  blocks that touch round pools. None panicked. Each "Too steep" had the distance that Dijkstra's
  method gives, and one press cleared each pair whose low end was a drain, unless it raised the high
  end too. The slab never added a steep finding or lowered a cell, and a step blamed it just when it
  made that step higher. In 7 rooms where a block touches a round pool, the slab made a puddle that
  didn't blame it. The two that were looked at were under 0.01 m².
- **Slopes between the 32 directions,** over runs of up to 0.6 m each way. With nothing marked as
  steep, the worst was 2.53%, as README.md says.
- **The largest plans:** 15 m square with 60 things, a maze of walls, 31 by 31 readings, and heights
  and slopes at their limits. Each opened, drew every tab, and took a press where it had the button,
  in under 1.5 s a step.
- **The page:** a double click on the button, a press with a height half typed, Undo and Redo, two
  tabs, the search, keys behind dialogs, the wheel over a field, full storage, files that are cut
  short or unsound, odd names, and the sheet's print layout. Nothing else was lost or wrong.
