# Wet Floor Drain Planner

A page for laying out a spa floor. Move a drain and the slopes are rebuilt round it, which shows
the ridges, the area that feeds each drain, any puddles, steps at doors or steep ground, and the
mortar that it all takes. It runs in the browser with no server, and keeps your plan there.

It's written in Stet, whose pages are experimental. It has only been tried in Chromium.

    stet run --watch    # serves it at http://127.0.0.1:8080
    stet prove          # proves its claims
    stet test           # runs its tests, most page tests in Chromium
    stet release        # writes the site to site/dist

## Using it

- **Plan.** Add round drains, channels, doors, pools and blocks, and drag or stretch them. The arrow
  keys move them too, and Enter goes to their fields. Select one to type its height, and enter the
  least and steepest slopes. Point at the floor to follow its water and read its bed, or tab to it
  and use the arrow keys. If something's wrong, "Find better places for the drains" tries moving
  them for you, and "Raise the low heights" sets them higher. Two fingers zoom the plan, whatever
  they land on, and change nothing. If the first has begun to drag, stretch or select something when
  the second lands, that's put back.
- **Slab** has the survey: readings in whole millimetres down from the level line, in up to 31
  columns and 31 rows. Type them, or paste a whole table with its headings, split by tabs or commas.
  Set the least bed there, and whether to cut the slab instead of raising the floor.
- **3D** shows the same floor as a model, with its heights stretched. It stands on zero, and doesn't
  show the slab.
- **Setting-out sheet** prints the plan, the survey, the heights and beds to mark on each wall, and
  the mortar to order. Each face of a block has a table too, whose heading gives its distance from the
  north or west wall. Every mark is measured from the room's west or north wall.

The last 200 changes can be undone, until the page is reloaded or another tab changes the plan. A
plan can be downloaded, and opened again.

The browser keeps one plan, so "Start from" and "Open a plan" ask before they replace it, and offer
to download it first. They don't ask if it's an unchanged example, or is the same as the new one.

## The slab and the bed

Heights are above "zero", which lies the Level line's figure below the line. The slab may be from
−200 to +200. Changing the line changes the readings shown, and not the slab, and resizing the room
leaves the survey alone.

Wholly blank rows and columns are ignored. Any other blank takes the nearest reading, or the highest
slab among those equally near. The slab is bilinear between readings, and outside them is as high as
their nearest edge. With no readings it's level, at zero.

The floor rises just enough to leave the least bed under the tile, and falls away within the limit.
Water still clears any hump that this makes, and a step or a puddle that comes of it blames the
slab. The floor rises no further than drains, pool edges, flush doors and the limit allow, and a
ramp between conflicting heights stays as it is. If the slab is to be cut instead, it changes no
height. Either way, each connected patch with less than the least bed is a finding, with the slab to
cut out. Mortar, bags and bed depths are measured from the slab after those cuts.

If a step or a puddle blames the slab, but would still be a finding with the switch on, its advice
ends by saying what cutting alone would leave. That's a step at the same door, or a puddle by the
same fixture.

## Raising the low heights

The button is there only when it has a drain to raise. It works once, from the findings that are
listed, as one step to undo, and a message gives each name with its old and new heights.

- For "Too steep", the lower height rises to the least whole millimetre that's within the limit of
  the higher one, as that was listed.
- For "Bed too thin", the height that holds the floor down rises by the deepest cut.
- It never raises a pool edge or a door, for a slope or for a thin bed, as the owner has decided.
  Such a finding stays listed, and you can still type a new height for the pool or the door.
- A height that several findings ask for takes the largest rise. It stops at +400, which is the
  highest that can be fixed.
- It can't be pressed during a drag or the search, since those findings are for places that may not
  be kept.

## Advice on steps and puddles

- The slab is blamed first, whenever the step or the height needed would be less without it, even if
  some would remain. If the high spot is right under the door, the advice is only to cut it back.
- Otherwise, if the height comes from a hump on the water's way, the finding names the fixed height
  that makes the hump, and says to lower it or to put a drain in between. If the drain and a hump
  hold the floor equally high, the hump is blamed. A door or a pool that makes its own hump isn't to
  be lowered, since it would be as far under the floor as before.
- With no hump, a drain is only to be lowered if that would reduce the step or the height needed.
  Where a low edge keeps a step down, that's an estimate, which leans to leaving the advice out.

It's proved that with no hump, a drain at +30 is never judged worth lowering. The rest is only
tested, partly by following the advice in generated rooms.

## The rules, and what's proved

The room is a grid of 10 cm cells. A *link* is a short, straight run over clear floor from one cell
to another, in one of 32 directions. The proofs are about heights at those cells and slopes along
those links, so between two directions a limit of 2.5% may be 2.53%. They hold for every floor that
the page or the search builds, on any slab. It's proved that each floor is laid round its own plan's
walls, pools and blocks, and that its links have their true lengths.

Each bullet under the next six rules is proved, except where it says otherwise. Those marked † have
gaps, which are given after the rules. "The switch" is "Cut the slab instead of raising the floor".

**Fixed heights are never changed,** except for the drains that you ask to have raised.
- The floor meets every drain, open pool edge and flush door at exactly its height, and is never
  below any other door. No two fixed heights are on the same point.
- A pool fixes the floor wherever its edge is open to the floor, right up to any block, and nowhere
  else. The part that's under a block fixes no height, even where it lies along the block's face.
- Moving, stretching or turning a fixture, or putting a door in another wall, changes only the
  ground that it takes up. Only stretching changes its size. Adding or removing one leaves the rest
  alone.
- Resizing the room changes no reading and no fixture, except that a door goes with its wall.
- The search changes nothing but where the drains are.
- Raising the low heights changes only drains' heights, and lowers none. A drain takes the largest
  rise that its findings ask for and no more, and stops at +400. It isn't proved that this clears
  them, and for a thin bed it may not.

**Every cell drains to exactly one outlet, or is marked as a puddle.**
- Water runs from cell to cell, falling by at least the least slope, until it reaches a drain or has
  no way on. Then it's a puddle.
- It never crosses a drain, or ground that's higher than the cell it's leaving, or a point where the
  floor has no width.
- Only round drains and channels are outlets. Each one's area is just the cells that run to it, and
  the listed puddles add up to all the rest.
- Water stops only where it's cut off from every drain, or is held too low to get away. It can be
  held at a pool edge or a flush door. It can also be held just behind a drain, or beside a point
  with no width, where the floor already falls at the limit.
- No other floor could drain the spot where it stops. †
- Floor that isn't cut off from every drain before a search isn't afterwards, wherever it's stopped.
  This is checked on every move that it keeps, and it may still take a drain through a wall. Finding
  which floor is cut off is only tested, against a plain flood from the drains.

**Anything too steep is shown, with the heights that force it.**
- Both ends of every link that's over the limit are marked, and no other cell is.
- Every such link has a finding, and is no steeper than the slope that the finding gives.
- Each mark and each finding names two fixed heights that no floor could meet and keep within the
  limit. That they're the two which make that very spot steep is only tested.

**Every cell has the least bed, or is marked with enough slab to cut to give it that.**
- A cell's cut is just what it's short of the least bed.
- The "Bed too thin" findings add up to just the floor that's short, and their litres to at least
  all the slab that's in the way. That the litres aren't too many is only tested.
- Each listed cut is the true one at its place, and the deepest in the room is listed. That each is
  the deepest of its own patch is only tested.
- With the switch off, a cell is only short if no other floor could be higher there. †

**The slab never changes a fixed height, and never by itself makes ground too steep.**
- With the switch on, every height is as it is with no slab.
- With it off, no ramp between conflicting heights moves, and no link is over the limit unless it's
  at least as steep with no slab. This is checked on every call. If the check fails, the humps are
  kept lower and the floor is laid again.

**Steps, mortar and marks are true to the floor.**
- A door is listed just when the floor is over 2 mm above some part of it, at its highest step.
- The litres are the volume between the tile and the slab after its cuts, rounded up. The bags are
  just enough, and the thinnest bed that's listed is never under the least bed.
- No mortar is wasted: wherever another floor drains, this one is no higher. †
- Along an unbroken stretch of wall, a straight line from each mark to the next stays within 1 mm of
  the floor's edge, before the marks are rounded.

**† Comparing with other floors.** The other floor has to meet the fixed heights and keep within the
limit. If this one was raised for its bed, then for puddles and mortar the other has to leave the
least bed everywhere too. So these proofs have three gaps:
- **While "Too steep" is listed anywhere, all three say nothing,** since there's no such floor. Some
  other shape might then drain an edge, cut less slab, or take less mortar.
- **While "Bed too thin" is listed with the switch off,** those about puddles and mortar say nothing,
  for the same reason.
- Those two also leave out water that runs over cells which had to be raised further, to clear a
  crest or to keep a run over a drain within the limit. It isn't proved that such cells are few.
  Tests cover every route, on plans with nothing too steep:
  - If this floor has no puddles, no other without puddles is lower anywhere. On a rough slab, that's
    among floors that leave as much of the least bed as the fixed heights allow.
  - A floor that only has to drain one cell can be lower there, by at most the least slope's fall
    over 14 cm. At 1.0% to 2.5% with no survey, it's at most 0.75 mm.

**Checked as it runs:** a plan that's read from a file or from the browser's storage is refused
unless everything in it fits, nothing collides, and its survey is a whole table that's in range.

**Only tested:**
- The shape of the floor, which the proofs take as given: which cells a round pool holds, how much
  of a cell by a wall is floor, the 32 directions, what a link passes over and whether that's all
  floor, and which points have no width.
- Typing or pasting the survey, and the slab's height between its readings. The proofs about the bed
  and the mortar take that slab as given.
- That building a floor comes to an end, without a panic.
- That water picks the steepest way down, and only stops behind a drain if the least slope is over
  four fifths of the limit.
- What a finding blames for a puddle, a step or a thin bed, and what cutting alone would leave.
- The shortest way between two heights that conflict, the area of their steep ground, which cells
  make up a thin patch, and that no door is listed twice.
- Reading the floor's edge and its bed off each wall, and the bed's least and greatest depths.
- That the search finds anything better.
- That each control makes the change that it names, that the button raises by the listed findings,
  and that one Undo takes back a press.
- All that the page draws, says, prints and saves.

The tests compare with answers worked out by hand, and with Dijkstra's method on generated rooms.
They also flood those rooms, and look for water that's left where it's said to drain.

## What was decided

The brief leaves these open.

- Heights are to the top of the tile, and are fixed from 30 to 400 mm above zero.
- The floor climbs from each drain at the least slope, which saves mortar. It steepens only to meet
  a fixed height. Where two of those conflict, it ramps evenly between them. Beside that ramp, or
  where several overlap, each cell lies on the steepest one that's forced through it. The even ramp
  is kept even if it dams an edge.
- The floor rises to a high door, but won't dip to a low one, since water would run out of the room.
  It leaves a step, which is reported if it's over 2 mm, rounded up to a tenth. A door can be kept
  flush instead.
- A pool isn't an outlet. For one with an overflow gutter, put a channel beside it.
- Water stands wherever it has less than the least slope. All the floor that runs there is marked
  as the puddle, and a puddle never overflows.
- If the least slope is over four fifths of the limit, a spot just behind a drain may be unable to
  shed without a run over that drain being too steep. The limit is kept, and the spot is shown as a
  puddle. That's about 1 in 600 crowded plans whose two slopes are within 0.2% of each other.
- The mortar is compared with floors that drain everywhere, and against those it's never too high.
  Against one that may leave water standing beside its route, it's under 1 mm at 1.0% to 2.5%, but
  can be 1.4 mm at 1.0% to 4.0%. No floor that drains could do better.
- Water that meets a drain ends there. The floor behind a hump is raised to clear it. Where a steep
  ramp meets a drain, a run from behind the drain can be over the limit too, and is marked.
- Where a block touches a round pool at one point, the touch counts as closed, and no water passes.
  The plan isn't refused. The one cell that's on the touch goes wholly to one side.
- The border between two drains' areas is drawn as a ridge, even where it's level. A cell that's
  exactly on a ridge goes wholly to one side.
- Between the 32 directions, a slope can be steeper than it's measured, so that 2.5% may be 2.53%.
  The same goes for a run that shaves the corner of a pool or a block, which is measured round it.
- A room is a rectangle from 1 to 15 m each way, with up to 60 things in it, and its doors are in
  its outer walls. Blocks make other shapes. The largest and fullest takes over half a second to
  rebuild, and longer if heights conflict all over it, so dragging there is jerky. Raising it over
  a rough slab takes two to four times as long, and a little more if a finding blames the slab.
- Until something is entered, there's no survey, and the blank table follows the room's size. A paste
  that's accepted replaces the whole table, and whatever was half typed in it. Its corner is ignored,
  its headings may come in any order, and a short line ends in blanks. The sheet leaves out blank
  rows and columns.
- A cell's slab is taken at its middle. Thin cells are one patch if they meet at a side or a corner.
- A ramp's own water has to get away too. Where a hump in its way would lift the ramp, that way is
  kept low and its slab is cut. The ramp's low end is named as what holds the floor down.
- A thin patch names one height, even if it spans several drains, so those may take several presses.
- If cutting would only send a puddle's water on to a puddle by some other fixture, the first one
  counts as cleared.

## Limits

- An English Chromium drops a decimal comma, so `0,8` is taken as 8.0.
- The search may trade a step or a puddle for steep ground, which is then listed. Leaving for
  another of the page's tabs drops what it has found.
- Since ties go to one side, a symmetric room's drains can get quite different areas, such as 10.1
  and 8.8 m².
- Where heights conflict, "Bed too thin" can name a height that it's no help to raise.

## The code

In site/src, rules/ has the model and its claims, and is best read in the order plan, survey, slab,
mesh, spread, ramps, footings, blame, groundwork, crests, demands, surface, caps, covers, runoff,
steepness, floor, bed, thin, holdups, findings, cutting, raising. drawing/ turns a floor into paths
and tiles, editor.stet holds the plan and its history, dragging.stet and fingers.stet tell a drag
from a pinch, and views/ has the markup.

It uses Stet's look, data_table, zoomable, gestures, undo, uploads, icons, tabs, menus, dialog,
toasts, tooltips and shortcuts. Three parts that might have fitted were left. widgets/range_slider
only has whole numbers and no event for the end of a drag, and slopes are typed to a tenth of a
percent, as one step to undo. extra/panes would make the side panel resizable, but that panel needs
just one width, and moves under the plan on a phone. data_table's grid pastes over the cells at its
cursor, and has no place in its headings for a button. The survey's paste brings its own headings,
and each of those can be removed, so it's a plain data table of fields.
