// Gathers the cells where water stands into puddles, and shows that it stands only where it must.
import ./anchor { fixes }
import ./bedding { needs_of }
import ./covers { meets_needs }
import ./crests { can_run_off, has_no_crest }
import ./fixture { Fixture }
import ./floor { Floor }
import ./footings { meets_anchors }
import ./grid { Point }
import ./holdups { Holdup, holdup_at }
import ./mesh { Link, joins, passes }
import ./quantities { area_ending_at }
import ./spread { ground_under, is_blocked, is_gentle, is_settled }
import ./surface { Surface, meets_fixtures }

// `place` is the worst of the points where the water stops. It has no hold if no drain is in reach.
pub data Puddle { place: Point, area: Int, hold: Hold? }

// The floor has to be at `needed` to fall to `drain`, but `holder` keeps it down to `height`. As a
// rule that's at the holder's own edge. If not, it's behind a drain, and the limit ties the two.
pub data Hold {
  holder: Fixture,
  drain: Fixture,
  needed: Int,
  height: Int,
  is_at_edge: Bool,
  holdup: Holdup,
}

// The places where one fixture stops the water, and all the floor that runs to them.
data Basin { lows: List<Size>, area: Int }

// There's one for each fixture that holds water back, and one for all the floor that's cut off.
pub fn puddles_on(floor: Floor) -> List<Puddle> {
  claim result.sum(it => it.area) == area_ending_at(floor, none, floor.runoff.fates.size)
  claim every it in result { it.area > 0 }

  var areas = Map<Size, Int>()
  for cell, fate in floor.runoff.fates {
    invariant areas.values().sum() == area_ending_at(floor, none, cell)
    invariant every _, area in areas { area > 0 }

    if fate is :puddle(low) and floor.has_cell(cell) {
      areas.get_or_insert(low, 0) += floor.surface.mesh.quarters[cell]
    }
  }

  var found = Map<u32?, Basin>()
  lows = areas.keys()
  for done, area in areas.values() {
    invariant found.values().sum(it => it.area) == areas.values()[..done].sum()
    invariant every _, it in found { it.area > 0 }

    edit basin = found.get_or_insert(holder_at(floor, lows[done])?.id, Basin { lows: [], area: 0 })
    basin.lows.push(lows[done])
    basin.area += area
  }

  found.values().map(it => describe_basin(floor, it))
}

fn describe_basin(floor: Floor, basin: Basin) -> Puddle {
  claim result.area == basin.area

  deepest = basin.lows.map(it => missing_fall(floor, it)).max()
  worst = basin.lows.filter(it => missing_fall(floor, it) == deepest)
  Puddle {
    place: floor.plan.room.point_of(worst[0]),
    area: basin.area,
    hold: hold_at(floor, worst),
  }
}

// It's none where the floor is cut off from every drain.
fn holder_at(floor: Floor, cell: Size) -> Fixture? {
  if floor.is_cut_off(cell) { return none }
  floor.source_at(pin_of(floor, cell))
}

// The fixed height that keeps the cell from being any higher.
fn pin_of(floor: Floor, cell: Size) -> Size {
  floor.surface.demands[cell].most?.source
    else panic("a drain limits all the floor that it reaches")
}

fn hold_at(floor: Floor, worst: [Size]) -> Hold? {
  cell = worst[0]
  shedding = try floor.surface.demands[cell].shedding
  (pin, drain) = (pin_of(floor, cell), floor.source_at(shedding.source))
  Hold {
    holder: floor.source_at(pin),
    drain,
    needed: shedding.height,
    height: floor.surface.heights[cell],
    // Water that would run into a pinch stops just short of it.
    is_at_edge: pin == cell or floor.surface.mesh.is_pinched(pin),
    holdup: holdup_at(floor, worst, shedding.height, drain),
  }
}

// How far a cell is under the height that it needs to fall to a drain.
fn missing_fall(floor: Floor, cell: Size) -> Int {
  floor.surface.demands[cell].shedding.map(it => it.height - floor.surface.heights[cell]) else 0
}

// Suppose that water stops at `low`, and that some other floor would take it from there to a drain.
pub proof fn water_stands_only_where_it_must(floor: Floor, low: Size, other: [Int], route: [Link]) {
  require floor.runoff.fates.has(:puddle(low)) and other.size == floor.surface.mesh.size()
  require runs_to_drain(floor, other, low, route)

  // Then `low` is at a pool's edge or a flush door, or is hemmed in. That holds whatever conflicts
  // the plan has.
  claim is_hemmed_in(floor.surface, low) or any it in floor.plan.fixtures {
    (it.is_pool() or (it.kind == :door and it.is_flush))
      and fixes(floor.plan, it, floor.plan.room.point_of(low))
  }

  // And that other floor misses a fixed height, or is too steep somewhere, or is short of its bed.
  claim not (meets_fixtures(floor.plan, other)
    and leaves_bed(floor, other)
    and is_gentle(floor.surface.mesh, other, floor.plan.slopes.most))

  prove if meets_fixtures(floor.plan, other) { meets_anchors(floor.surface.causes.anchors, other) }

  shedding_is_lowest(floor, other, low, route)
  stands_where_held(floor, low)
}

// Nor is any mortar wasted. Wherever a floor that keeps the rules drains, this one is no higher.
pub proof fn no_floor_drains_from_lower(floor: Floor, cell: Size, other: [Int], route: [Link]) {
  require is_gentle(floor.surface.mesh, other, floor.plan.slopes.most)
  require meets_fixtures(floor.plan, other) and leaves_bed(floor, other)
  require runs_to_drain(floor, other, cell, route)
  claim floor.surface.heights[cell] <= other[cell]

  shedding_is_lowest(floor, other, cell, route)
}

// If this floor was raised to leave the least bed, then one of these heights leaves it everywhere.
pub spec fn leaves_bed(floor: Floor, heights: [Int]) -> Bool {
  floor.covers is none
    or meets_needs(needs_of(floor.plan.job, floor.surface.mesh, floor.slab), heights)
}

// On a floor of these heights, the route leads from `cell` to a drain, and falls by at least the
// least slope all the way, with no crest, drain or pinch in its way. It keeps off the few cells
// where this floor's ground was raised over its footing and its cover.
pub spec fn runs_to_drain(floor: Floor, heights: [Int], cell: Size, route: [Link]) -> Bool {
  require heights.size == floor.surface.mesh.size()
  decreases route.size

  surface = floor.surface
  if surface.grounds.get(cell)?.floor != footing_at(floor, cell) { return false }
  link = route.first()
    else return surface.causes.anchors.get(cell) is some(some(it)) and it.grip == :outlet
  next = if link.a == cell { link.b } else { link.a }
  surface.mesh.links.has(link)
    and joins(link, cell, next)
    and heights[cell] - heights[next] >= surface.slopes.least * link.length
    and has_no_crest(heights, link)
    and not is_blocked(link, cell, surface.grounds)
    and (every it, ground in surface.grounds {
      not passes(link, it) or ground.hump <= footing_at(floor, it)
    })
    and runs_to_drain(floor, heights, next, route[1..])
}

spec fn footing_at(floor: Floor, cell: Int) -> Int {
  max((floor.surface.causes.footings.get(cell) else none)?.height else 0, cover_height(floor, cell))
}

spec fn cover_height(floor: Floor, cell: Int) -> Int {
  if floor.covers is some(covers) and covers.get(cell) is some(it) { it.height } else { 0 }
}

// These heights meet the fixed ones, keep within the limit, and are nowhere under a cover.
spec fn keeps_rules(floor: Floor, heights: [Int]) -> Bool {
  meets_anchors(floor.surface.causes.anchors, heights)
    and is_gentle(floor.surface.mesh, heights, floor.surface.slopes.most)
    and if floor.covers is some(covers) {
      every cell, it in covers { heights[cell] >= it.height }
    }
}

// The cell can't be any higher, since it already falls at the limit along a link that water can't
// take.
pub spec fn is_hemmed_in(surface: Surface, cell: Size) -> Bool {
  any link in surface.mesh.links {
    other = if link.a == cell { link.b } else { link.a }
    joins(link, cell, other)
      and surface.heights[cell] - surface.heights[other] >= surface.slopes.most * link.length
      and is_blocked(link, cell, surface.grounds)
  }
}

// Unless it's cut off, water only stops where it's held under the height it would need to shed.
pub proof fn stands_where_held(floor: Floor, low: Size) {
  require floor.runoff.fates.has(:puddle(low))
  claim low < floor.surface.mesh.size()
  claim if floor.surface.demands[low].shedding is some(needed) {
    (floor.surface.causes.anchors[low]?.grip == :edge or is_hemmed_in(floor.surface, low))
      and floor.surface.heights[low] < needed.height
  }

  Surface { mesh, grounds, heights, slopes, .. } = floor.surface
  prove floor.runoff.fates[low] == :puddle(low) and floor.runoff.next[low] is none
  prove not can_run_off(mesh, grounds, heights, slopes.least, low)
}

// No floor that keeps the rules can shed a cell's water from lower than the height that was found.
proof fn shedding_is_lowest(floor: Floor, other: [Int], cell: Size, route: [Link]) {
  require other.size == floor.surface.mesh.size() and runs_to_drain(floor, other, cell, route)
  claim cell < other.size and floor.surface.demands[cell].shedding is not none
  claim if keeps_rules(floor, other) {
    0 <= other[cell] and (floor.surface.demands[cell].shedding?.height else 0) <= other[cell]
  }

  decreases route.size

  surface = floor.surface
  if route.first() is some(link) {
    next = if link.a == cell { link.b } else { link.a }
    shedding_is_lowest(floor, other, next, route[1..])
    prove is_settled(
      link,
      surface.demands[next].shedding,
      cell,
      surface.demands[cell].shedding,
      surface.slopes.least,
      surface.grounds,
    )
    under = ground_under(link, surface.grounds)
    prove under.slope == 0
    prove if keeps_rules(floor, other) {
      surface.grounds[cell].floor <= other[cell] and under.hump <= other[cell]
    }
  }
}
