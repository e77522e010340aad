// Finds the steps that are left where the floor arrives above a door.
import ./fixture { Fixture }
import ./floor { Floor }
import ./grid { Point }
import ./holdups { Holdup, holdup_at, slab_to_blame }
import ./units { microns_per_mm }

// The floor arrives at `place` `rise` micrometres above the door. If that's for the fall, `cause`
// is the drain that it falls to, and it has a holdup. Otherwise it's something high that's close
// by, unless the holdup is the slab.
pub data Step { door: Fixture, place: Point, rise: Int, cause: Fixture, holdup: Holdup? }

// The highest step across a door, or none if the floor is level with it all the way across.
pub fn step_at(floor: Floor, door: Fixture) -> Step? {
  proved require floor.plan.fixtures.has(door)
  claim match result {
    some(step) => step.door == door and is_true_size(floor, step)
    none => door.kind != :door or every point: Point {
      if door.rect.has(point) { rise_at(floor, door, point) <= 0 }
    }
  }

  if door.kind != :door { return none }
  place = try door.rect.points().max_by(point => floor.height_at(point))
  height = floor.height_at(place)
  rise = height - door.level * microns_per_mm
  if rise <= 0 { return none }

  cell = floor.plan.room.cell_at(place)
  footing = floor.surface.causes.footings[cell] else panic("a door gives its own cells a footing")
  worst = door.rect.points()
    .filter(it => floor.height_at(it) == height)
    .map(it => floor.plan.room.cell_at(it))
  if height > footing.height and floor.surface.demands[cell].shedding is some(fall) {
    cause = floor.source_at(fall.source)
    return Step { door, place, rise, cause, holdup: holdup_at(floor, worst, height, cause) }
  }

  holdup = slab_to_blame(floor, worst, height).map(it => Holdup.slab(it))
  Step { door, place, rise, cause: floor.source_at(footing.source), holdup }
}

// It's at one of the plan's doors, and is the highest step that there is across that door.
pub spec fn is_true_size(floor: Floor, step: Step) -> Bool {
  floor.plan.fixtures.has(step.door)
    and step.door.kind == :door
    and step.door.rect.has(step.place)
    and rise_at(floor, step.door, step.place) == step.rise
    and every point: Point {
      if step.door.rect.has(point) { rise_at(floor, step.door, point) <= step.rise }
    }
}

pub spec fn rise_at(floor: Floor, door: Fixture, point: Point) -> Int {
  require floor.plan.room.has(point)

  floor.surface.heights[floor.plan.room.cell_at(point)] - door.level * 1000
}
