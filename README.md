# Wet Floor Drain Planner

This is a web page for a tiler who is relaying a wet floor, such as the one between a spa's pools.
Every part of that floor has to shed its water without being steep underfoot. You place the drains,
doors and pools, and give their heights. The page works out the slopes, shows where water would
stand or someone might trip, and prints the heights to mark on the walls and the mortar to order.

It runs in the browser with no server, and keeps your plan there. It's written in Stet, whose pages
are experimental, and it has only been tried in Chromium.

Its main rules are proved for every plan: the heights that you fix are never changed, all the water
is accounted for, anything too steep is shown, and the mortar matches the floor. Its advice, its
drawings and its controls are only tested. [What is proved](#what-is-proved) and
[What is only tested](#what-is-only-tested) say just where that line falls.

## An example, from the page to the printed sheet

Run `stet run --watch` in this folder, and open http://127.0.0.1:8080. Heights are in millimetres,
and are written like +45. The floor will slope by at least 1.0%, and by no more than 2.5%.

1. The page opens on a sample hall. Choose "Start from", and then "Empty room". That room is 6.0 m
   by 4.0 m, and the panel beside it lists "Floor with no drain".
2. Beside "Add", press "Channel". A long drain called Drain A appears at +45, and the floor slopes
   to it.
3. Press "Door". In the panel, set its "Wall" to East, type 60 as its "Door height", and press
   Enter. The panel lists "Step of 13.8 mm at Door 1", since the floor has to climb to +73.8 on its
   way there from the drain.
4. Press "Find better places for the drains". Drain A moves 1.6 m toward the door, and the panel
   says "It all drains, with no steep ground or steps".
5. Choose "Setting-out sheet", and press "Print". The sheet gives 1,219 litres of mortar, and orders
   104 bags. It has a table for each wall, and the one for the east wall begins like this:

   | From north | Floor | To tile | To mortar | Bed |
   |-|-|-|-|-|
   | 0.0 m | +68 | 932 | 944 | 56 |
   | 1.0 m | +61 | 939 | 951 | 49 |

On site, you strike a level line round the room, 1000 mm above the height that counts as zero. In
the northeast corner, you then measure 932 mm down from that line to the top of the tile, and 944 mm
to the top of the mortar, which is 56 mm deep there.

## The terms

- The **level line** is the line on the walls that everything is measured down from. **Zero** lies
  below it by the figure in the "Level line" field. A height is measured up from zero, and the
  floor's is to the top of the tile.
- A **fixture** is anything that you place. A **drain** is either round or a channel. A **block** is
  a column, a bench or a piece of wall. The other fixtures are doors and pools.
- A **fixed height** is the one that you give to a drain, a door or a pool's edge. A door is
  **flush** if you've asked for the floor to come down to it.
- The **least slope** is the gentlest that sheds water, and the **limit** is the steepest that you
  allow.
- The **slab** is the base that's already there. Its **survey** is a table of **readings**, which
  are whole millimetres down from the level line.
- The **bed** is the mortar between the slab and the tile, and the **least bed** is the thinnest
  that you allow. The **switch** is "Cut the slab instead of raising the floor".
- A **plan** is all that you've entered: the room, its fixtures, the slopes and the survey.
- The room is a grid of 10 cm **cells**. A **link** is a short, straight run over clear floor from
  one cell to another, in one of 32 directions. Slopes are measured along links.
- Two fixed heights **conflict** if they're too close for any floor to meet both within the limit.
  A **ramp** is the even slope that's laid between them.
- A **hump** is high ground that water has to get over on its way to a drain. A fixed height or the
  slab can make one.
- A **finding** is something that the page lists to put right. A **puddle** is floor whose water
  reaches no drain. A **step** is where the floor arrives above a door. "Too steep" is ground that's
  over the limit, and "Bed too thin" is floor with less than the least bed.
- The **search** is what "Find better places for the drains" starts. It tries moving the drains, and
  keeps the moves that leave less to put right.

## Using the page

The page has four tabs.

- **Plan** is where you add fixtures, and drag or stretch them. The arrow keys move them too, and
  Enter goes to their fields. Select one to type its height. Point at the floor to follow its water
  and read its bed, or tab to it and use the arrow keys. Two fingers zoom the plan, whatever they
  land on, and change nothing. If the first has begun to drag, stretch or select something when the
  second lands, that's put back.
- **Slab** has the survey, the least bed and the switch. Type the readings, or paste a whole table
  with its headings, split by tabs or commas.
- **3D** shows the same floor as a model, with its heights stretched. It stands on zero, and doesn't
  show the slab.
- **Setting-out sheet** prints the plan, the survey, the mortar to order, and the heights and beds
  to mark on each wall. Each face of a block has a table too, whose heading gives its distance from
  the north or west wall. Every mark is measured from the room's west or north wall.

You can undo the last 200 changes, until the page is reloaded or another browser tab changes the
plan. You can also download a plan, and open it again. The browser keeps only one, so "Start from"
and "Open a plan" ask before they replace it, and offer to download it first. They don't ask if it's
an unchanged sample, or is the same as the new one.

## The rules

### The room and its slopes

- A room is a rectangle from 1 to 15 m each way, with up to 60 fixtures, and its doors are in its
  outer walls. Blocks make other shapes. Heights can be fixed from +30 to +400.
- The floor climbs from each drain at the least slope, which saves mortar. It steepens only to meet
  a fixed height or to leave the least bed, and it's raised behind a hump so that water clears it.
- Where two fixed heights conflict, the floor ramps evenly between them, even if that dams an edge.
  Beside that ramp, or where several overlap, each cell lies on the steepest one that's forced
  through it. Where a ramp meets a drain, a run from behind the drain can be too steep as well.
- The floor rises to a high door, but only dips to a low one if that's flush, since water would run
  out of the room. Otherwise it leaves a step, which is listed if it's over 2 mm, and is rounded up
  to a tenth of a millimetre.
- A pool fixes the floor wherever its edge is open to the floor, right up to any block, and nowhere
  else. The part that's under a block fixes no height, even where it lies along the block's face.

### The water

- Water takes the steepest way down, and ends at the first drain that it meets. A pool takes no
  water, so for one with an overflow gutter, put a channel beside it.
- Water stands wherever it has less than the least slope. All the floor that runs there is marked as
  the puddle, and a puddle never overflows.
- If the least slope is over four fifths of the limit, a spot just behind a drain may be unable to
  shed without a run over that drain being too steep. The limit is kept, and the spot is a puddle.
- A block may touch a round pool at one point. The floor has no width there, so no water passes.
- The border between two drains' areas is drawn as a ridge, even where it's level. A cell that's
  exactly on a ridge, or on a point with no width, goes wholly to one side.

### The survey

- It has up to 31 columns and 31 rows, and the slab may be from −200 to +200. Changing the level
  line changes the readings that are shown, and not the slab.
- Until something is entered there's no survey, and the blank table follows the room's size. After
  that, resizing the room leaves it alone. With no readings, the slab is level, at zero.
- A paste that's accepted replaces the whole table, and whatever was half typed in it. Its corner is
  ignored, its headings may come in any order, and a short line ends in blanks.
- Wholly blank rows and columns are ignored, and the sheet leaves them out. Any other blank takes
  the nearest reading, or the highest slab among those that are equally near.
- Between readings, the slab runs straight along each row and column (it's bilinear). Outside them,
  it's as high as their nearest edge. A cell's slab is taken at its middle.

### The bed

- With the switch off, the floor rises just enough to leave the least bed, and falls away within the
  limit. It rises no further than the drains, pool edges, flush doors and the limit allow. With the
  switch on, the slab changes no height.
- The slab never moves a ramp. Where a hump in the way of a ramp's own water would lift the ramp,
  that way is kept low and its slab is cut. The ramp's low end is named as holding the floor down.
- Each patch with less than the least bed is a finding, which gives the slab to cut out. Cells are
  one patch if they meet at a side or a corner. With the switch off, a patch names one fixed height
  that holds it down, even if it spans several drains.
- The mortar, the bags and the bed's depths are measured from the slab after those cuts.

### Advice on steps and puddles

1. The slab is blamed first, whenever the step or the height needed would be less without it, even
   if some would remain. If the high spot is right under the door, the advice is only to cut it
   back.
2. Otherwise, if the height comes from a hump on the water's way, the finding names the fixed height
   that makes the hump, and says to lower it or to put a drain in between. If the drain and a hump
   hold the floor equally high, the hump is blamed. A door or a pool that makes its own hump isn't
   to be lowered, since it would be as far under the floor as before.
3. With no hump, a drain is only to be lowered if that would reduce the step or the height needed.
   Where a low edge keeps a step down, that's an estimate, which leans to leaving the advice out.

If the slab is blamed, but the switch would still leave a step at the same door or a puddle by the
same fixture, the advice ends by saying so. A puddle counts as cleared if cutting would only send
its water on to a puddle by some other fixture.

### Raising the low heights

"Raise the low heights" sets drains higher, and is only there when it has one to raise. It works
once, from the findings that are listed, so a patch that spans several drains may take several
presses. One Undo takes back a press, and a message gives each name with its old and new heights.

- For "Too steep", the lower height rises to the least whole millimetre that's within the limit of
  the higher one, as that was listed.
- For "Bed too thin", the height that holds the floor down rises by the deepest cut.
- A drain that several findings ask for takes the largest rise, and stops at +400.
- It never raises a pool edge or a door. Such a finding stays listed, and you can still type a new
  height for the pool or the door.
- It can't be pressed during a drag or the search, since those findings are for places that may not
  be kept.

## Limits

- An English Chromium drops a decimal comma, so `0,8` is taken as 8.0.
- The search may trade a step or a puddle for steep ground, which is then listed. Leaving for
  another of the page's tabs drops what it has found.
- Since ties go to one side, a symmetric room's drains can get quite different areas, such as 10.1
  and 8.8 m².
- Where heights conflict, "Bed too thin" can name a height that it's no help to raise.
- Between the 32 directions, a slope can be steeper than it's measured, so that 2.5% may be 2.53%.
  The same goes for a run that shaves the corner of a pool or a block, which is measured round it.
- The largest and fullest room takes over half a second to rebuild, and longer if heights conflict
  all over it, so dragging there is jerky. Raising it over a rough slab takes two to four times as
  long, and a little more if a finding blames the slab.

## What is proved

Stet's prover checks these statements for every floor that the page or the search can build, on any
slab. They're about the heights at cells and the slopes along links. It's also proved that each
floor is laid round its own plan's walls, pools and blocks, and that its links have their true
lengths. A statement that's marked † compares with other floors, and has the gaps that are given at
the end of this section.

**Fixed heights are never changed,** except for the drains that you ask to have raised.
- The floor meets every drain, open pool edge and flush door at exactly its height, and is never
  below any other door. A pool fixes no height but at its open edge, and no two fixed heights are on
  the same point.
- Moving, stretching or turning a fixture, or putting a door in another wall, changes only the
  ground that it takes up. Only stretching changes its size. Adding or removing one leaves the rest
  alone.
- Resizing the room changes no reading and no fixture, except that a door goes with its wall.
- The search changes nothing but where the drains are.
- Raising the low heights changes only drains' heights, and lowers none. Each rises by just what the
  rules above give for its findings. It isn't proved that this clears them, and for a thin bed it
  may not.

**Every cell drains to exactly one drain, or is marked as a puddle.**
- Water runs from cell to cell, falling by at least the least slope, until it reaches a drain or has
  no way on. It never crosses a drain, or ground that's higher than the cell it's leaving, or a
  point where the floor has no width.
- Each drain's area is just the cells that run to it, and the listed puddles add up to all the rest.
- Water stops only where it's cut off from every drain, or is held too low to get away. It can be
  held at a pool edge or a flush door. It can also be held just behind a drain, or beside a point
  with no width, where the floor already falls at the limit.
- No other floor could drain the spot where it stops. †
- The search never cuts off floor that had a way to a drain when it started, wherever it's stopped.
  This is checked on every move that it keeps, and it may still take a drain through a wall.

**Anything too steep is shown, with the heights that force it.**
- Both ends of every link that's over the limit are marked as steep, and no other cell is.
- Every such link has a finding, and is no steeper than the slope that the finding gives.
- Each steep cell and each of those findings names two fixed heights that really conflict.

**Every cell has the least bed, or is marked with enough slab to cut to give it that.**
- A cell's cut is just what it's short of the least bed.
- The "Bed too thin" findings add up to just the floor that's short, and their litres to at least
  all the slab that's in the way.
- Each listed cut is the true one at its place, and the deepest in the room is listed.
- With the switch off, a cell is only short if no other floor could be higher there. †

**The slab never by itself makes ground too steep.**
- With the switch on, every height is as it is with no slab.
- With it off, no ramp moves, and no link is over the limit unless it's at least as steep with no
  slab. This is checked on every call. If the check fails, the humps are kept lower and the floor is
  laid again.

**Steps, mortar and marks are true to the floor.**
- A door is listed just when the floor is over 2 mm above some part of it, at its highest step.
- With no hump, a drain at +30 is never judged worth lowering.
- The litres are the volume between the tile and the slab after its cuts, rounded up. The bags are
  just enough, and the thinnest bed that's listed is never under the least bed.
- No mortar is wasted: wherever another floor drains, this one is no higher. †
- Along an unbroken stretch of wall, a straight line from each mark to the next stays within 1 mm of
  the floor's edge, before the marks are rounded.

**† The other floor** has to meet the fixed heights and keep within the limit. If this one was
raised for its bed, then for puddles and mortar the other has to leave the least bed everywhere too.
So these proofs have three gaps.
- While "Too steep" is listed anywhere, all three say nothing, since there's no such floor. Some
  other shape might then drain an edge, cut less slab, or take less mortar.
- While "Bed too thin" is listed with the switch off, those about puddles and mortar say nothing,
  for the same reason.
- Those two also leave out water that runs over cells which had to be raised further, to clear a
  hump or to keep a run over a drain within the limit. It isn't proved that such cells are few.

One rule is checked as the page runs. A plan that's read from a file or from the browser's storage
is refused unless everything in it fits, nothing collides, and its survey is a whole table that's in
range.

## What is only tested

The tests compare with answers that were worked out by hand, and with slow, plain methods on
generated rooms. They flood those rooms to look for water that's left where it's said to drain, and
they follow the page's advice to see that it helps. One of them runs the example above. Only tests
cover the following.

- The proofs take the floor's shape as given. That means which cells a round pool holds, how much of
  a cell by a wall is floor, the 32 directions, what a link passes over and whether that's all
  floor, and which points have no width.
- They take the slab as given too, so typing or pasting the survey is only tested, as is the slab's
  height between its readings.
- It's only tested that building a floor comes to an end without a crash.
- For water, it's only tested that it picks the steepest way down, and that it only stops behind a
  drain if the least slope is over four fifths of the limit.
- For steep ground, the tests check its area, the shortest way between two heights that conflict,
  and that those are the two which make that very spot steep.
- For a thin bed, they check which cells make up a patch, that its listed cut is its deepest, and
  that its litres aren't too many.
- For the advice, they check what's blamed for a puddle, a step or a thin bed, what cutting alone
  would leave, and that no door is listed twice.
- For the search, they check that it finds anything better, and which floor counts as cut off.
- For the sheet, they check the floor's edge and its bed as they're read off each wall, and the
  bed's least and greatest depths.
- For the controls, they check that each makes the change that it names, that "Raise the low
  heights" goes by the listed findings, and that one Undo takes back a press.
- All that the page draws, says, prints and saves is only tested.

The tests also cover the routes that the last gap under † leaves out, on plans with nothing too
steep.
- If this floor has no puddles, no other without puddles is lower anywhere. On a rough slab, that's
  among floors that leave as much of the least bed as the fixed heights allow.
- A floor that only has to drain one cell, and may leave water standing beside its route, can be
  lower there by at most the least slope's fall over 14 cm. With no survey, that's at most 0.75 mm
  at 1.0% to 2.5%, and can be 1.4 mm at 1.0% to 4.0%.

## The code

`stet test` runs the tests, and needs Chromium for most of those that open the page. `stet prove`
proves the claims, which are the proved statements as they're written in the code. `stet release`
writes the finished site to site/dist.

Everything is in site/src, where a file's tests are in the .tests file of the same name. The folder
rules/ has the model and its claims, and is best read in this order.

| Files in rules/ | What they do |
|-|-|
| units, grid, fixture, survey, plan | They hold what the tiler decides. |
| arranging, surveying | They change a plan as it's dragged or typed in. |
| anchor, slab, mesh | They give each cell its fixed height, its slab and its links. |
| spread | It carries heights across the floor at a steady slope. |
| conflict, ratios, ramps, footings, blame, groundwork | They find how low each cell may lie, and lay the ramps. |
| crests, demands, surface | They lay the plain floor, as if there were no slab. That's the first stage. |
| caps, covers, bedding | They raise the plain floor to leave the least bed. That's the second stage. |
| runoff, steepness | They follow the water, and mark the steep ground. |
| floor | It runs both stages, and keeps all that follows from a plan together. |
| bed, quantities, marks | They work out the cuts, the areas, the mortar and the marks on the walls. |
| descent, holdups | They find what to blame, with a function for each of the advice's three rules. |
| puddles, closest, steep_ground, steps, thin, findings, cutting | They gather the findings, and what cutting would leave. |
| low_drains, search | They raise the low drains, and look for better places. |

The rest makes the page.

- app.stet is its frame, and editor.stet holds the plan and its history. examples.stet has the
  sample plans, and probe.stet follows the cell that's pointed at.
- advice.stet and words.stet put the findings and the numbers into words.
- drawing/ turns a floor into paths and tiles.
- views/ has the markup. Its pointers.stet has all that a press, a drag or a pinch does on the plan.
- testing/ has what the tests share: builders for plans, ready-made rooms, generators of random
  ones, slow models, the rules' answers for a plan, and helpers for pages.

The page uses Stet's look, data_table, zoomable, gestures, undo, uploads, icons, tabs, menus,
dialog, toasts, tooltips and shortcuts. It leaves three parts that might have fitted.

- widgets/range_slider has only whole numbers, and no event for the end of a drag. Slopes are typed
  to a tenth of a percent, as one change to undo.
- extra/panes would make the side panel resizable. That panel needs just one width, and moves under
  the plan on a phone.
- data_table's grid pastes over the cells at its cursor, and has no place in its headings for a
  button. The survey's paste brings its own headings, and each of those can be removed, so it's a
  plain data table of fields.
