// The fixed heights of a plan, cell by cell.
import ./fixture { Fixture, Level, squares_round }
import ./grid { Point }
import ./plan { Plan }

pub const microns_per_mm = 1000

// An outlet and an edge pin the floor to their height. A sill only keeps the floor from being
// lower, since a floor that dipped to a door would send water out through it.
pub type Grip = outlet | edge | sill

pub data Anchor { id: u32, level: Level, grip: Grip }

pub fn Anchor.height(self) -> Int { @level * microns_per_mm }

pub fn Anchor.is_exact(self) -> Bool { @grip != :sill }

// Whether the floor has to be at exactly one height there.
pub spec fn is_pinned(anchor: Anchor?) -> Bool { anchor is some(it) and it.is_exact() }

pub fn anchor_of(fixture: Fixture) -> Anchor {
  claim result.id == fixture.id and result.level == fixture.level

  // Water is never counted as gone when it has only reached a pool or a door.
  claim (result.grip == :outlet) == (fixture.kind is :round_drain | :channel)

  grip: Grip = match fixture.kind {
    :round_drain | :channel => :outlet
    :door if not fixture.is_flush => :sill
    else => :edge
  }

  Anchor { id: fixture.id, level: fixture.level, grip }
}

pub fn anchor_at(plan: Plan, point: Point) -> Anchor? {
  claim every fixture in plan.fixtures {
    if fixture.has_level() and fixture.holds(point) { result == anchor_of(fixture) }
  }

  claim if result is some(anchor) {
    any fixture in plan.fixtures {
      fixture.has_level() and fixture.holds(point) and anchor == anchor_of(fixture)
    }
  }

  // A pool fixes the floor wherever its edge is open to the floor, and nowhere else.
  claim every pool in plan.fixtures {
    if pool.is_pool() and any square in squares_round(point) { is_floor(plan, square) } {
      (result == anchor_of(pool)) == is_on_open_edge(plan, pool, point)
    }
  }

  anchor_of(try plan.fixtures.first_where(it => it.has_level() and it.holds(point)))
}

spec fn is_floor(plan: Plan, square: Point) -> Bool {
  0 <= square.x < plan.room.width
    and 0 <= square.y < plan.room.depth
    and every it in plan.fixtures { not it.covers(square) }
}

// Two squares lie side by side at the point. One is floor, and the other has only the pool on it.
spec fn is_on_open_edge(plan: Plan, pool: Fixture, point: Point) -> Bool {
  any dry in squares_round(point) {
    is_floor(plan, dry) and any wet in squares_round(point) {
      (dry.x == wet.x) != (dry.y == wet.y)
        and every it in plan.fixtures { it.covers(wet) == (it == pool) }
    }
  }
}
