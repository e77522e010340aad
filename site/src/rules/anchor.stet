// The fixed heights of a plan, cell by cell.
import ./fixture { Fixture, Level, squares_round }
import ./grid { Point }
import ./plan { Plan }
import ./units { microns_per_mm }

// An outlet and an edge pin the floor to their height. A sill only keeps the floor from being
// lower, since a floor that dipped to a door would send water out through it.
pub type Grip = outlet | edge | sill

pub data Anchor { id: u32, level: Level, grip: Grip }

pub fn Anchor.height(self) -> Int { @level * microns_per_mm }

pub fn Anchor.is_exact(self) -> Bool { @grip != :sill }

pub fn is_drain(anchor: Anchor?) -> Bool { anchor?.grip == :outlet }

// Whether the floor has to be at exactly one height there.
pub spec fn is_pinned(anchor: Anchor?) -> Bool { anchor is some(it) and it.is_exact() }

pub fn anchor_of(fixture: Fixture) -> Anchor {
  claim result.id == fixture.id and result.level == fixture.level

  // Water is never counted as gone when it has only reached a pool or a door.
  claim (result.grip == :outlet) == (fixture.kind is :round_drain | :channel)

  grip: Grip = match fixture.kind {
    :round_drain | :channel => :outlet
    :door if not fixture.is_flush => :sill
    else => :edge
  }

  Anchor { id: fixture.id, level: fixture.level, grip }
}

// Whether the fixture sets the height at this point. The part of a pool that's under a block
// doesn't.
pub fn fixes(plan: Plan, fixture: Fixture, point: Point) -> Bool {
  spec is_held = fixture.has_level() and fixture.holds(point)
  claim if fixture.is_pool() { is_held or not result } else { result == is_held }

  if not (fixture.has_level() and fixture.holds(point)) { return false }
  not fixture.is_pool()
    or squares_round(point).any(it => fixture.covers(it) and not is_under_block(plan, it))
}

fn is_under_block(plan: Plan, square: Point) -> Bool {
  plan.fixtures.any(it => it.kind == :block and it.covers(square))
}

pub fn anchor_at(plan: Plan, point: Point) -> Anchor? {
  claim every fixture in plan.fixtures {
    if fixes(plan, fixture, point) { result == anchor_of(fixture) }
  }

  claim if result is some(anchor) {
    any fixture in plan.fixtures { fixes(plan, fixture, point) and anchor == anchor_of(fixture) }
  }

  // A pool fixes the floor wherever its edge is open to the floor, and nowhere else.
  claim every pool in plan.fixtures {
    if pool.is_pool() and is_on_floor(plan, point) {
      (result == anchor_of(pool)) == is_on_open_edge(plan, pool, point)
    }
  }

  proof fixed_edges_are_open(plan, point)
  anchor_of(try plan.fixtures.first_where(it => fixes(plan, it, point)))
}

pub fn anchors_in(plan: Plan) -> List<Anchor?> {
  List.filled_by(plan.room.cell_count(), cell => anchor_at(plan, plan.room.point_of(cell)))
}

spec fn is_on_floor(plan: Plan, point: Point) -> Bool {
  plan.room.has(point) and any square in squares_round(point) { is_floor(plan, square) }
}

spec fn is_floor(plan: Plan, square: Point) -> Bool {
  0 <= square.x < plan.room.width
    and 0 <= square.y < plan.room.depth
    and every it in plan.fixtures { not it.covers(square) }
}

spec fn has_only(plan: Plan, pool: Fixture, square: Point) -> Bool {
  every it in plan.fixtures { it.covers(square) == (it == pool) }
}

// Two squares lie side by side at the point. One is floor, and the other has only the pool on it.
spec fn is_on_open_edge(plan: Plan, pool: Fixture, point: Point) -> Bool {
  any dry in squares_round(point) {
    is_floor(plan, dry) and any wet in squares_round(point) {
      (dry.x == wet.x) != (dry.y == wet.y) and has_only(plan, pool, wet)
    }
  }
}

// The pool and the floor can't meet only corner to corner, since then two blocks would too.
proof fn fixed_edges_are_open(plan: Plan, point: Point) {
  claim every pool in plan.fixtures {
    if pool.is_pool() and is_on_floor(plan, point) and fixes(plan, pool, point) {
      is_on_open_edge(plan, pool, point)
    }
  }

  if not is_on_floor(plan, point) { return }
  prove every pool in plan.fixtures {
    if pool.is_pool() and pool.holds(point) {
      every square in squares_round(point) {
        every it in plan.fixtures { not it.covers(square) or it == pool or it.kind == :block }
      }
    }
  }

  [a, b, c, d] = squares_round(point)
  prove is_under_block(plan, a)
    or is_under_block(plan, d)
    or not (is_under_block(plan, b) and is_under_block(plan, c))
  prove is_under_block(plan, b)
    or is_under_block(plan, c)
    or not (is_under_block(plan, a) and is_under_block(plan, d))
}
