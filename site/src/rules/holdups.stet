// Finds what holds the floor up at a step or a puddle, by going back down the ways that its height
// was reached. It only reads the floor, and changes no height.
import ./fixture { Fixture, lowest_level }
import ./floor { Floor }
import ./runoff { outlet_at }
import ./spread { ground_under, is_blocked }
import ./surface { Surface }

// The height comes from a hump that this fixture makes, or else from the fall to the drain. Even
// then, lowering that drain may be no help.
pub type Holdup = hump(Fixture) | drain(is_worth_lowering: Bool)

// `cells` are all the places that are worst, which each have `height`, or need it.
pub fn holdup_at(floor: Floor, cells: [Size], height: Int, drain: Fixture) -> Holdup {
  claim result != :drain(true) or drain.level > 30

  // A low edge may be keeping a step under the height that the fall calls for. Then, or if another
  // drain is as much to blame, lowering something has to be tried to see whether it helps.
  surface = floor.surface
  is_set_by_fall = cells.all(it => shedding_at(surface, it) == height)
  if hump_on_the_way(surface, cells) is some(top) {
    footing = surface.footings[top] else panic("a drain gives a footing to all that it reaches")
    maker = floor.source_at(footing.source)
    if is_set_by_fall or would_be_lower(floor, cells, height, maker) { return :hump(maker) }
  }

  has_one_drain = cells.all(
    it => surface.demands[it].shedding is some(fall) and outlet_at(surface, fall.source) == drain.id
  )
  :drain(
    drain.level > lowest_level
      and ((is_set_by_fall and has_one_drain) or would_be_lower(floor, cells, height, drain))
  )
}

// Tries the floor with the fixture as low as it can go.
fn would_be_lower(floor: Floor, cells: [Size], height: Int, fixture: Fixture) -> Bool {
  var plan = copy floor.plan
  plan.put(Fixture { ..fixture, level: lowest_level }) catch _ { panic("it hasn't moved") }
  (was, now) = (floor.surface, Floor.on_mesh(plan, floor.surface.mesh).surface)
  cells.all(cell => if was.heights[cell] == height {
    now.heights[cell] < height
  } else {
    shedding_at(now, cell) is some(needed) and needed < height
  })
}

// The top of a hump that one of these cells climbs from, by one of its lowest ways. A hump counts
// even if the climb from the drain would have reached the same height.
fn hump_on_the_way(surface: Surface, cells: [Size]) -> Size? {
  var pending: List<Size> = cells, seen = Set<Size>()
  while pending.pop() is some(cell) {
    if seen.has(cell) or outlet_at(surface, cell) is not none { continue }
    seen.add(cell)
    height = shedding_at(surface, cell) else continue
    if surface.grounds[cell].floor == height { return cell }
    for link in surface.mesh.links_at(cell) {
      next = if link.a == cell { link.b } else { link.a }
      climbed = (shedding_at(surface, next) else continue) + surface.slopes.least * link.length
      if climbed > height or is_blocked(link, cell, surface.grounds) { continue }
      hump = ground_under(link, surface.grounds).hump
      if hump < height {
        pending.push(next)
      } else if hump == height and link.over() is some((first, last)) {
        // A crest that's above its own footing is held up by something further on.
        top = if surface.grounds[first].hump == hump { first } else { last }
        is_raised = hump > surface.grounds[top].floor and shedding_at(surface, top) == hump
        if not is_raised { return top }
        pending.push(top)
      }
    }
  }

  none
}

fn shedding_at(surface: Surface, cell: Size) -> Int? { surface.demands[cell].shedding?.height }
