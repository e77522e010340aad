// Finds what holds the floor up at a step or a puddle, by going back down the ways that its height
// was reached. It only reads the floor, and changes no height.
import ./anchor { microns_per_mm }
import ./demands { Demands }
import ./fixture { Fixture, lowest_level }
import ./floor { Floor }
import ./runoff { outlet_at }
import ./spread { Reach, ground_under, is_blocked }
import ./surface { Surface }

// The height comes from a hump that this fixture makes, or else from the fall to the drain. Even
// then, lowering that drain may be no help.
pub type Holdup = hump(Fixture) | drain(is_worth_lowering: Bool)

// `cells` are all the places that are worst, which each have `height`, or need it.
pub fn holdup_at(floor: Floor, cells: [Size], height: Int, drain: Fixture) -> Holdup {
  claim result != :drain(true) or drain.level > 30

  surface = floor.surface
  spare = (drain.level - lowest_level) * microns_per_mm
  var is_worth_lowering = spare > 0
  for cell in cells {
    Demands { shedding, most, .. } = surface.demands[cell]
    fall = shedding else continue

    // The limit may be keeping a step under the height that the fall calls for. The fall then has
    // to lose that slack first, unless it's the limit from this very drain.
    slack = fall.height - height
    is_capped_by_drain = slack > 0
      and most is some(cap)
      and outlet_at(surface, cap.source) == drain.id
      and even_climb(surface, cap, surface.slopes.most) == height
    match origin_of(surface, cell, slack, drain.id) {
      :hump(maker) => {
        if slack == 0 or even_climb(surface, fall, surface.slopes.least) < height {
          return :hump(floor.source_at(maker))
        }

        is_worth_lowering = is_worth_lowering and is_capped_by_drain
      }
      :drains(ids) => is_worth_lowering =
        is_worth_lowering and (is_capped_by_drain or (ids.has(drain.id) and slack < spare))
    }
  }

  :drain(is_worth_lowering)
}

// The height that the reach would have had, with no hump in its way.
fn even_climb(surface: Surface, reach: Reach, slope: Int) -> Int {
  surface.heights[reach.source] + slope * reach.run
}

// The cell of the fixed height that makes a hump, or else the ids of the drains at the bottom.
type Origin = hump(maker: Size) | drains(List<u32>)

// Goes down each of the lowest ways from `start`. A hump counts if it would hold `start` to within
// `slack` of its height by itself, even where the climb from the drain does as much.
fn origin_of(surface: Surface, start: Size, slack: Int, drain: u32) -> Origin {
  var pending: List<Size> = [start], seen = Set<Size>(), drains = List<u32>()
  while pending.pop() is some(cell) {
    if seen.has(cell) { continue }
    seen.add(cell)
    if outlet_at(surface, cell) is some(id) {
      drains.push(id)
      continue
    }

    height = shedding_at(surface, cell) else continue
    for link in surface.mesh.links_at(cell) {
      next = if link.a == cell { link.b } else { link.a }
      climbed = (shedding_at(surface, next) else continue) + surface.slopes.least * link.length
      hump = ground_under(link, surface.grounds).hump
      if max(climbed, hump) > height or is_blocked(link, cell, surface.grounds) { continue }
      (first, last) = link.over() else (cell, cell)
      for it in [cell, first, last] {
        if maker_at(surface, it, height - slack, drain) is some(maker) { return :hump(maker) }

        // A crest that's above its own footing is held up by something further on.
        if surface.grounds[it].hump == height { pending.push(it) }
      }

      if climbed == height { pending.push(next) }
    }
  }

  :drains(drains)
}

// The fixed height that keeps this cell from being under `height`, other than the drain's own.
fn maker_at(surface: Surface, cell: Size, height: Int, drain: u32) -> Size? {
  if surface.grounds[cell].floor < height { return none }
  source = (try surface.footings[cell]).source
  if outlet_at(surface, source) != drain { return source }

  // The slope that falls from the drain may be hiding another that's close by.
  for link in surface.mesh.links_at(cell) {
    near = surface.footings[if link.a == cell { link.b } else { link.a }] else continue
    is_as_high = near.height - surface.slopes.most * link.length >= height
    if is_as_high and outlet_at(surface, near.source) != drain { return near.source }
  }

  none
}

fn shedding_at(surface: Surface, cell: Size) -> Int? { surface.demands[cell].shedding?.height }
