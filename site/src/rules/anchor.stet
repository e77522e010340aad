// The fixed heights of a plan, cell by cell.
import ./fixture { Fixture, Level }
import ./grid { Point }
import ./plan { Plan }

pub const microns_per_mm = 1000

// An outlet and an edge pin the floor to their height. A sill only keeps the floor from being
// lower, since a floor that dipped to a door would send water out through it.
pub type Grip = outlet | edge | sill

pub data Anchor { id: u32, level: Level, grip: Grip }

pub fn Anchor.height(self) -> Int { @level * microns_per_mm }

pub fn Anchor.is_exact(self) -> Bool { @grip != :sill }

// Whether the floor has to be at exactly one height there.
pub spec fn is_pinned(anchor: Anchor?) -> Bool { anchor is some(it) and it.is_exact() }

pub fn anchor_of(fixture: Fixture) -> Anchor {
  claim result.id == fixture.id and result.level == fixture.level

  // Water is never counted as gone when it has only reached a pool or a door.
  claim (result.grip == :outlet) == (fixture.kind is :round_drain | :channel)

  grip: Grip = match fixture.kind {
    :round_drain | :channel => :outlet
    :door if not fixture.is_flush => :sill
    else => :edge
  }

  Anchor { id: fixture.id, level: fixture.level, grip }
}

pub fn anchor_at(plan: Plan, point: Point) -> Anchor? {
  claim every fixture in plan.fixtures {
    if fixture.has_level() and fixture.holds(point) { result == anchor_of(fixture) }
  }

  claim if result is some(anchor) {
    any fixture in plan.fixtures {
      fixture.has_level() and fixture.holds(point) and anchor == anchor_of(fixture)
    }
  }

  anchor_of(try plan.fixtures.first_where(it => it.has_level() and it.holds(point)))
}
