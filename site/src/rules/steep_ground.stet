// Gathers the cells that are marked as steep by the two fixtures that are to blame.
import ./anchor { Anchor, anchor_of, fixes }
import ./closest { closest }
import ./conflict { Conflict, is_forced }
import ./fixture { Fixture }
import ./floor { Floor }
import ./grid { Point }
import ./spread { are_within }

// The two fixtures come closest at `from` and `to`, which are `run` millimetres apart.
pub data Steep { high: Fixture, low: Fixture, from: Point, to: Point, run: Int, area: Int }

// The slope that the two heights force, in millimetres for each metre, rounded up.
pub fn Steep.slope(self) -> Int {
  claim if @run > 0 {
    (result - 1) * @run < (@high.level - @low.level) * 1000 <= result * @run
  }

  ((@high.level - @low.level) * 1000).ceil_div(@run)
}

// The most whole millimetres by which the two heights could differ, and keep within the limit.
pub fn Steep.allowed_drop(self, limit: Int) -> Int { (limit * @run).floor_div(1000) }

// The ground that's marked with one pair of fixtures, and the shortest of its marks.
data SteepGround { conflict: Conflict, area: Int }

// There's one for each pair of fixtures that are in conflict.
pub fn steep_areas(floor: Floor) -> List<Steep> {
  claim every mark in floor.steep {
    if mark is some(conflict) {
      any it in result { reports(floor, it, conflict) }
    }
  }

  claim every it in result { is_unavoidable(floor, it) }

  var found = Map<(Anchor?, Anchor?), SteepGround>()
  for cell, mark in floor.steep {
    invariant every ends, it in found {
      ends == ends_of(floor, it.conflict) and is_forced_on(floor, it.conflict)
    }

    invariant every it in floor.steep[..cell] {
      if it is some(seen) {
        found.get(ends_of(floor, seen)) is some(ground) and ground.conflict.run <= seen.run
      }
    }

    conflict = mark else continue
    edit ground = found.get_or_insert(ends_of(floor, conflict), SteepGround { conflict, area: 0 })
    if conflict.run < ground.conflict.run { ground.conflict = conflict }
    ground.area += floor.surface.mesh.quarters[cell]
  }

  var described = List<Steep>()
  for _, ground in found { described.push(describe_ground(floor, ground)) }
  described
}

spec fn is_forced_on(floor: Floor, conflict: Conflict) -> Bool {
  is_forced(floor.surface.mesh, floor.surface.causes.anchors, floor.plan.slopes.most, conflict)
}

fn ends_of(floor: Floor, conflict: Conflict) -> (Anchor?, Anchor?) {
  (floor.surface.causes.anchors[conflict.high], floor.surface.causes.anchors[conflict.low])
}

fn describe_ground(floor: Floor, ground: SteepGround) -> Steep {
  proved require is_forced_on(floor, ground.conflict)
  claim reports(floor, result, ground.conflict) and is_unavoidable(floor, result)

  high = floor.source_at(ground.conflict.high)
  low = floor.source_at(ground.conflict.low)
  conflict = closest(floor.surface, ground.conflict, high.rect, low.rect)
  Steep {
    high,
    low,
    from: floor.plan.room.point_of(conflict.high),
    to: floor.plan.room.point_of(conflict.low),
    run: conflict.run,
    area: ground.area,
  }
}

// The finding is about the same two fixtures as the mark, and has them at least as close.
pub spec fn reports(floor: Floor, steep: Steep, mark: Conflict) -> Bool {
  floor.surface.causes.anchors.get(mark.high) is some(some(high))
    and floor.surface.causes.anchors.get(mark.low) is some(some(low))
    and (high, low) == (anchor_of(steep.high), anchor_of(steep.low))
    and 0 < steep.run <= mark.run
}

// Both fixtures are in the plan, at the places that are given, and no floor could meet them both
// and keep within the limit.
pub spec fn is_unavoidable(floor: Floor, steep: Steep) -> Bool {
  (plan, limit) = (floor.plan, floor.plan.slopes.most)
  plan.fixtures.has(steep.high)
    and fixes(plan, steep.high, steep.from)
    and plan.fixtures.has(steep.low)
    and fixes(plan, steep.low, steep.to)
    and anchor_of(steep.low).is_exact()
    and are_within(
      floor.surface.mesh,
      limit,
      plan.room.cell_at(steep.from),
      plan.room.cell_at(steep.to),
      steep.run,
    )
    and (steep.high.level - steep.low.level) * 1000 > limit * steep.run
}
