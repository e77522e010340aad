# Wet Floor Drain Planner

A page for laying out a spa floor. Move a drain and the slopes are rebuilt round it, which shows
the ridges, the area that feeds each drain, any puddles, steps at doors or steep ground, and the
mortar that it all takes. It runs in the browser with no server, and keeps your plan there.

It's written in Stet, whose pages are experimental. It has only been tried in Chromium.

    stet run --watch    # serves it at http://127.0.0.1:8080
    stet prove          # proves its claims
    stet test           # runs its tests, most page tests in Chromium
    stet release        # writes the site to site/dist

## Using it

- **Plan.** Add round drains, channels, doors, pools and blocks, and drag or stretch them. The arrow
  keys move them too. Select one to type its height, and enter the least and steepest slopes. Point
  at the floor to follow its water. If something's wrong, "Find better places for the drains" tries
  moving them for you.
- **3D** shows the same floor as a model, with its heights stretched.
- **Setting-out sheet** prints the plan, the heights to mark on each wall, and the mortar to order.

Every change can be undone. A plan can be downloaded, and opened again.

## The rules, and what's proved

The room is a grid of 10 cm cells, each linked to those near it in 32 directions, wherever there's
only floor in between. The proofs are about slopes along those links. Making the links, and deciding
which cells a round pool holds, is only tested.

**Fixed heights are never changed.** It's proved that:
- The floor meets every drain, pool edge and flush door at exactly its height, and is never below
  any other door.
- No two fixed heights are ever on the same point.
- Moving, stretching or turning a fixture, resizing the room, and the search for better places
  change no fixture's height. The search moves nothing but drains.

**Every cell drains to exactly one outlet, or is marked as a puddle.** It's proved that:
- Each cell is a drain, or shares the fate of a cell that it falls to by at least the least slope,
  or has no such way down and is a puddle. Following the water always comes to an end.
- Only a round drain or a channel counts as an outlet.
- The drains' areas and the puddles add up to the whole floor.

**Anything too steep is shown, with the heights that force it.** It's proved that:
- Both ends of every link that's over the limit are marked, and no other cell is.
- Each mark names two fixed heights that no floor at all could meet and keep within the limit.

It's also proved that the mortar's litres are the bed's volume rounded up, that the bags are just
enough, that the bed never has a negative depth, and that a straight line between two chosen wall
marks stays within 1 mm of the floor's edge, before the marks are rounded.

**Only tested:** that the floor is laid no higher than it needs, that water picks the steepest way,
finding the steps at doors, gathering marked cells into the list of findings, reading the floor's
edge off each wall, and all that the page draws, says, prints and saves. The tests compare with
answers worked out by hand, and with Dijkstra's method on generated rooms.

## What was decided

The brief leaves these open.

- Heights are to the top of the tile, from 30 to 400 mm above a slab that's taken to be level.
- The floor climbs from each drain at the least slope, which saves mortar. It steepens only to meet
  a fixed height. Where two of those conflict, it ramps evenly between them.
- The floor rises to a high door, but won't dip to a low one, since water would run out of the room.
  It leaves a step, which is reported if it's over 2 mm. A door can be kept flush instead.
- A pool isn't an outlet. For one with an overflow gutter, put a channel beside it.
- Water stands wherever it has less than the least slope. All the floor that runs there is marked
  as the puddle, and a puddle never overflows.
- The border between two drains' areas is drawn as a ridge, even where it's level. A cell that's
  exactly on a ridge goes wholly to one side.
- Between the 32 directions, a slope can be steeper than it's measured, so that 2.5% may be 2.53%.
- A room is a rectangle from 1 to 15 m each way, with up to 60 things in it, and its doors are in
  its outer walls. Blocks make other shapes. The largest and fullest takes about a third of a
  second to rebuild, so dragging there is jerky.

## The code

In site/src, rules/ has the model and its claims, and is best read in the order plan, mesh, spread,
demands, surface, runoff, steepness. drawing/ turns a floor into paths and tiles, editor.stet holds
the plan and its history, and views/ has the markup.

It uses Stet's look, data_table, zoomable, gestures, undo, uploads, icons, tabs, menus, dialog,
toasts, tooltips and shortcuts. Two parts that might have fitted were left. widgets/range_slider
only has whole numbers and no event for the end of a drag, and slopes are typed to a tenth of a
percent, as one step to undo. extra/panes would make the side panel resizable, but that panel needs
just one width, and moves under the plan on a phone.
