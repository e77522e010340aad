// Gathers the cells that have something wrong with them into a few things to tell the tiler.
import ./anchor { Anchor, anchor_of, microns_per_mm }
import ./closest { closest }
import ./conflict { Conflict, is_forced }
import ./fixture { Fixture }
import ./floor { Floor }
import ./grid { Point }
import ./mesh { Link }
import ./quantities { area_ending_at }
import ./spread { are_within }
import ./surface { is_steep }

// A lip of this height is no more than may be found between two tiles.
pub const allowed_lip_mm = 2

// Areas are in quarters of a cell, of which there are 400 to the square metre.
pub type Finding = puddle(Puddle) | steep(Steep) | step(Step)

// `place` is the worst of the points where the water stops. It has no hold if no drain is in reach.
pub data Puddle { place: Point, area: Int, hold: Hold? }

// The floor has to be at `needed` to fall to `drain`, but `holder` keeps it down to `height`.
pub data Hold { holder: Fixture, drain: Fixture, needed: Int, height: Int }

// The two fixtures come closest at `from` and `to`, which are `run` millimetres apart.
pub data Steep { high: Fixture, low: Fixture, from: Point, to: Point, run: Int, area: Int }

// The slope that the two heights force, in millimetres for each metre, rounded up.
pub fn Steep.slope(self) -> Int { ((@high.level - @low.level) * 1000).ceil_div(@run) }

// The floor arrives at `place` `rise` micrometres above the door, and is held up there by `cause`.
// Either that's the drain that it falls to, or it's something high that's close by.
pub data Step { door: Fixture, place: Point, rise: Int, cause: Fixture, is_for_fall: Bool }

pub fn findings_of(floor: Floor) -> List<Finding> {
  // Wherever the floor is too steep, a finding names the heights to blame, and a slope that's at
  // least as steep as the floor is built there. Those two heights really do force a slope.
  claim every link in floor.surface.mesh.links {
    if is_steep(floor.surface.heights, link, floor.plan.slopes.most) {
      any it in result { it is :steep(steep) and accounts_for(floor, steep, link) }
    }
  }

  claim every it in result {
    if it is :steep(steep) { is_unavoidable(floor, steep) }
  }

  // The puddles that are listed add up to all the floor that doesn't drain.
  claim result.sum(it => if it is :puddle(puddle) { puddle.area } else { 0 })
    == area_ending_at(floor, none, floor.runoff.fates.size)
  claim every it in result {
    if it is :puddle(puddle) { puddle.area > 0 }
  }

  // A door is listed if the floor is over 2 mm above any part of it, and otherwise it isn't.
  claim every door in floor.plan.fixtures {
    if has_step(floor, door) {
      any it in result { it is :step(step) and step.door == door }
    }
  }

  claim every it in result {
    if it is :step(step) { step.rise > 2000 and is_true_size(floor, step) }
  }

  var findings = List<Finding>()
  for puddle in puddles(floor) { findings.push(:puddle(puddle)) }
  for steep in steep_areas(floor) { findings.push(:steep(steep)) }
  for door in floor.plan.fixtures {
    step = step_at(floor, door) else continue
    if step.rise > allowed_lip_mm * microns_per_mm { findings.push(:step(step)) }
  }

  prove every mark in floor.steep {
    if mark is some(conflict) {
      any it in findings { it is :steep(steep) and reports(floor, steep, conflict) }
    }
  }

  prove every link in floor.surface.mesh.links {
    if is_steep(floor.surface.heights, link, floor.plan.slopes.most) {
      any it in findings { it is :steep(steep) and accounts_for(floor, steep, link) }
    }
  } by {
    link_is_accounted_for(floor, findings, link)
  }

  findings
}

spec fn accounts_for(floor: Floor, steep: Steep, link: Link) -> Bool {
  gap = (floor.surface.heights[link.a] - floor.surface.heights[link.b]).abs()
  floor.steep[link.a] is some(mark)
    and reports(floor, steep, mark)
    and gap <= steep.slope() * link.length
}

// A link is no steeper than its mark, and a finding with a shorter run is steeper still.
proof fn link_is_accounted_for(floor: Floor, findings: [Finding], link: Link) {
  require floor.surface.mesh.links.has(link)
    and is_steep(floor.surface.heights, link, floor.plan.slopes.most)
  require floor.steep[link.a] is some(mark)
    and any it in findings { it is :steep(steep) and reports(floor, steep, mark) }
  claim any it in findings { it is :steep(steep) and accounts_for(floor, steep, link) }

  if floor.steep[link.a] is some(mark) {
    prove every it in findings {
      if it is :steep(steep) and reports(floor, steep, mark) { steep.slope() >= mark.slope() }
    }
  }
}

// The finding is about the same two fixtures as the mark, and has them at least as close.
spec fn reports(floor: Floor, steep: Steep, mark: Conflict) -> Bool {
  floor.surface.anchors.get(mark.high) is some(some(high))
    and floor.surface.anchors.get(mark.low) is some(some(low))
    and (high, low) == (anchor_of(steep.high), anchor_of(steep.low))
    and 0 < steep.run <= mark.run
}

// Both fixtures are in the plan, at the places that are given, and no floor could meet them both
// and keep within the limit.
spec fn is_unavoidable(floor: Floor, steep: Steep) -> Bool {
  (plan, limit) = (floor.plan, floor.plan.slopes.most)
  plan.fixtures.has(steep.high)
    and steep.high.has_level()
    and steep.high.holds(steep.from)
    and plan.fixtures.has(steep.low)
    and steep.low.has_level()
    and steep.low.holds(steep.to)
    and anchor_of(steep.low).is_exact()
    and are_within(
      floor.surface.mesh,
      limit,
      plan.room.cell_at(steep.from),
      plan.room.cell_at(steep.to),
      steep.run,
    )
    and (steep.high.level - steep.low.level) * 1000 > limit * steep.run
}

spec fn has_step(floor: Floor, door: Fixture) -> Bool {
  require floor.plan.fixtures.has(door)

  door.kind == :door
    and any point: Point { door.rect.has(point) and rise_at(floor, door, point) > 2000 }
}

// It's at one of the plan's doors, and is the highest step that there is across that door.
spec fn is_true_size(floor: Floor, step: Step) -> Bool {
  floor.plan.fixtures.has(step.door)
    and step.door.kind == :door
    and step.door.rect.has(step.place)
    and rise_at(floor, step.door, step.place) == step.rise
    and every point: Point {
      if step.door.rect.has(point) { rise_at(floor, step.door, point) <= step.rise }
    }
}

spec fn rise_at(floor: Floor, door: Fixture, point: Point) -> Int {
  require floor.plan.room.has(point)

  floor.surface.heights[floor.plan.room.cell_at(point)] - door.level * 1000
}

// Rounds micrometres to the nearest millimetre.
pub fn to_mm(microns: Int) -> Int { (microns + microns_per_mm / 2).floor_div(microns_per_mm) }

fn source_fixture(floor: Floor, cell: Size) -> Fixture {
  claim floor.plan.fixtures.has(result)
    and result.has_level()
    and result.holds(floor.plan.room.point_of(cell))
  claim floor.surface.anchors.get(cell) == some(some(anchor_of(result)))

  floor.fixture_at(cell) else panic("every demand comes from a fixture")
}

// There's one for each fixture that holds water back, and one for all the floor that's cut off.
fn puddles(floor: Floor) -> List<Puddle> {
  claim result.sum(it => it.area) == area_ending_at(floor, none, floor.runoff.fates.size)
  claim every it in result { it.area > 0 }

  var areas = Map<Size, Int>()
  for cell, fate in floor.runoff.fates {
    invariant areas.values().sum() == area_ending_at(floor, none, cell)
    invariant every _, area in areas { area > 0 }

    if fate is :puddle(low) and floor.has_cell(cell) {
      areas.get_or_insert(low, 0) += floor.surface.mesh.quarters[cell]
    }
  }

  var found = Map<u32?, Puddle>()
  lows = areas.keys()
  for done, area in areas.values() {
    invariant found.values().sum(it => it.area) == areas.values()[..done].sum()
    invariant every _, it in found { it.area > 0 }

    low = lows[done]
    here = Puddle { place: floor.plan.room.point_of(low), area, hold: hold_at(floor, low) }
    edit group = found.get_or_insert(here.hold?.holder.id, Puddle { ..here, area: 0 })
    if shortfall(here) > shortfall(group) { group = Puddle { ..here, area: group.area } }
    group.area += area
  }

  found.values()
}

fn hold_at(floor: Floor, cell: Size) -> Hold? {
  shedding = try floor.surface.demands[cell].shedding
  Hold {
    holder: source_fixture(floor, cell),
    drain: source_fixture(floor, shedding.source),
    needed: shedding.height,
    height: floor.surface.heights[cell],
  }
}

fn shortfall(puddle: Puddle) -> Int { puddle.hold.map(it => it.needed - it.height) else 0 }

// The ground that's marked with one pair of fixtures, and the shortest of its marks.
data SteepGround { conflict: Conflict, area: Int }

// There's one for each pair of fixtures that are in conflict.
fn steep_areas(floor: Floor) -> List<Steep> {
  claim every mark in floor.steep {
    if mark is some(conflict) {
      any it in result { reports(floor, it, conflict) }
    }
  }

  claim every it in result { is_unavoidable(floor, it) }

  var found = Map<(Anchor?, Anchor?), SteepGround>()
  for cell, mark in floor.steep {
    invariant every ends, it in found {
      ends == ends_of(floor, it.conflict) and is_real(floor, it.conflict)
    }

    invariant every it in floor.steep[..cell] {
      if it is some(seen) {
        found.get(ends_of(floor, seen)) is some(ground) and ground.conflict.run <= seen.run
      }
    }

    conflict = mark else continue
    edit ground = found.get_or_insert(ends_of(floor, conflict), SteepGround { conflict, area: 0 })
    if conflict.run < ground.conflict.run { ground.conflict = conflict }
    ground.area += floor.surface.mesh.quarters[cell]
  }

  var described = List<Steep>()
  for _, ground in found { described.push(describe_ground(floor, ground)) }
  described
}

spec fn is_real(floor: Floor, conflict: Conflict) -> Bool {
  is_forced(floor.surface.mesh, floor.surface.anchors, floor.plan.slopes.most, conflict)
}

fn ends_of(floor: Floor, conflict: Conflict) -> (Anchor?, Anchor?) {
  (floor.surface.anchors[conflict.high], floor.surface.anchors[conflict.low])
}

fn describe_ground(floor: Floor, ground: SteepGround) -> Steep {
  proved require is_real(floor, ground.conflict)
  claim reports(floor, result, ground.conflict) and is_unavoidable(floor, result)

  high = source_fixture(floor, ground.conflict.high)
  low = source_fixture(floor, ground.conflict.low)
  conflict = closest(floor.surface, ground.conflict, high.rect, low.rect)
  Steep {
    high,
    low,
    from: floor.plan.room.point_of(conflict.high),
    to: floor.plan.room.point_of(conflict.low),
    run: conflict.run,
    area: ground.area,
  }
}

// The highest step across a door, or none if the floor is level with it all the way across.
fn step_at(floor: Floor, door: Fixture) -> Step? {
  proved require floor.plan.fixtures.has(door)
  claim match result {
    some(step) => step.door == door and is_true_size(floor, step)
    none => door.kind != :door or every point: Point {
      if door.rect.has(point) { rise_at(floor, door, point) <= 0 }
    }
  }

  if door.kind != :door { return none }
  place = try door.rect.points().max_by(point => floor.height_at(point))
  height = floor.height_at(place)
  rise = height - door.level * microns_per_mm
  if rise <= 0 { return none }

  demands = floor.surface.demands[floor.plan.room.cell_at(place)]
  least = demands.least else panic("a door makes a demand on its own cells")
  if height > least.height and demands.shedding is some(fall) {
    return Step { door, place, rise, cause: source_fixture(floor, fall.source), is_for_fall: true }
  }

  Step { door, place, rise, cause: source_fixture(floor, least.source), is_for_fall: false }
}
