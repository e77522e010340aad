// Finds what holds the floor up at a step or a puddle, by the three rules that README.md gives
// under "Advice on steps and puddles". It only reads the floor, and changes no height.
import ./descent { Descent, Hurdle, descent_from }
import ./fixture { Fixture, lowest_level }
import ./floor { Floor }
import ./grid { Point }
import ./runoff { outlet_at }
import ./spread { Reach }
import ./surface { Surface }
import ./units { microns_per_mm }

// The height comes from a hump that the slab or this fixture makes, or else from the fall to the
// drain. Even then, lowering that drain may be no help.
pub type Holdup = slab(SlabHump) | hump(Fixture) | drain(is_worth_lowering: Bool)

// The trouble is either on the hump itself, or behind it and has to fall over it.
pub data SlabHump { place: Point, is_behind: Bool }

// `cells` are all the places that are worst, which each have `height`, or need it.
pub fn holdup_at(floor: Floor, cells: [Size], height: Int, drain: Fixture) -> Holdup {
  claim result != :drain(true) or drain.level > 30

  if slab_to_blame(floor, cells, height) is some(hump) { return :slab(hump) }

  var descents = List<Descent>()
  for cell in cells {
    descent = descent_from(floor.surface, cell, height) else continue
    if hump_to_blame(floor, descent, drain) is some(maker) { return :hump(maker) }
    descents.push(descent)
  }

  :drain(is_worth_lowering(floor, descents, drain))
}

// Rule 1: the slab is blamed first, if none of these cells would have `height`, or need it, on the
// plain floor.
pub fn slab_to_blame(floor: Floor, cells: [Size], height: Int) -> SlabHump? {
  if cells.any(it => height <= plain_height(floor, it)) { return none }

  (room, cell) = (floor.plan.room, cells[cells.size / 2])
  own = floor.cover_at(cell)
  if own.height >= height {
    return SlabHump { place: room.point_of(own.hump), is_behind: false }
  }

  descent = try descent_from(floor.surface, cell, height)
  place = match descent.hurdles.first_where(it => is_raised_by_slab(floor, it)) {
    some(hurdle) => room.point_of(floor.cover_at(hurdle.cell).hump)
    none => try nearest_slab_hump(floor, room.point_of(cell))
  }

  SlabHump { place, is_behind: true }
}

// The height that the cell would have, or would need for its fall, with no slab in the way.
fn plain_height(floor: Floor, cell: Size) -> Int {
  plain = floor.cover_at(cell).plain
  plain.shedding?.height else plain.height()
}

fn is_raised_by_slab(floor: Floor, hurdle: Hurdle) -> Bool {
  cover = floor.cover_at(hurdle.cell)
  cover.is_raised() and cover.height >= hurdle.height
}

// A hump that's beside the water's way can still lift it, to keep a run over a drain within the
// limit.
fn nearest_slab_hump(floor: Floor, to: Point) -> Point? {
  humps =
    (try floor.covers).filter(it => it.is_raised()).map(it => floor.plan.room.point_of(it.hump))
  humps.min_by(it => (it.x - to.x).pow(2) + (it.y - to.y).pow(2))
}

// Rule 2: otherwise, a hump on the water's way is blamed on the fixed height that makes it, even if
// the drain holds the floor equally high. But where the limit keeps a step down, the hump is only
// blamed if the fall would be under that step without it.
fn hump_to_blame(floor: Floor, descent: Descent, drain: Fixture) -> Fixture? {
  without_hump = even_climb(floor.surface, descent.fall, floor.plan.slopes.least)
  if descent.slack() != 0 and without_hump >= descent.height { return none }
  floor.source_at(try hump_maker(floor, descent, drain))
}

// The cell of the first fixed height, other than the drain's own, that holds up one of the hurdles.
fn hump_maker(floor: Floor, descent: Descent, drain: Fixture) -> Size? {
  for hurdle in descent.hurdles {
    if maker_at(floor, hurdle, drain) is some(maker) { return maker }
  }

  none
}

fn maker_at(floor: Floor, hurdle: Hurdle, drain: Fixture) -> Size? {
  Hurdle { cell, height } = hurdle
  if floor.cover_at(cell).plain.ground < height { return none }
  (surface, footings) = (floor.surface, floor.surface.causes.footings)
  source = (try footings[cell]).source
  if outlet_at(surface, source) != drain.id { return source }

  // The slope that falls from the drain may be hiding another that's close by.
  for link in surface.mesh.links_at(cell) {
    near = footings[link.far_end(cell)] else continue
    is_as_high = near.height - surface.slopes.most * link.length >= height
    if is_as_high and outlet_at(surface, near.source) != drain.id { return near.source }
  }

  none
}

// Rule 3: with no hump to blame, the drain is only to be lowered if that would bring down every one
// of the worst places.
fn is_worth_lowering(floor: Floor, descents: [Descent], drain: Fixture) -> Bool {
  drain.level > lowest_level
    and descents.all(it => is_capped_by(floor.surface, it, drain) or sinks_with(floor, it, drain))
}

// It's the limit from this very drain that keeps the place down, so the two would go down together.
fn is_capped_by(surface: Surface, descent: Descent, drain: Fixture) -> Bool {
  descent.slack() > 0
    and surface.demands[descent.start].most is some(cap)
    and outlet_at(surface, cap.source) == drain.id
    and even_climb(surface, cap, surface.slopes.most) == descent.height
}

// The place falls to this drain, which can go down by more than the slack, and neither a hump nor
// the least bed would keep it as high as it is.
fn sinks_with(floor: Floor, descent: Descent, drain: Fixture) -> Bool {
  descent.drains.has(drain.id)
    and descent.slack() < (drain.level - lowest_level) * microns_per_mm
    and hump_maker(floor, descent, drain) is none
    and not descent.hurdles.any(it => rests_on_bed(floor, it))
}

// No floor is under the lowest level anyway, and a drain goes down whatever its bed.
fn rests_on_bed(floor: Floor, hurdle: Hurdle) -> Bool {
  height = floor.cover_at(hurdle.cell).height
  height >= hurdle.height
    and height > lowest_level * microns_per_mm
    and not floor.surface.is_drain(hurdle.cell)
}

// The height that the reach would have had, with no hump in its way.
fn even_climb(surface: Surface, reach: Reach, slope: Int) -> Int {
  surface.heights[reach.source] + slope * reach.run
}
