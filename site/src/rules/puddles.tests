// Compares the floor with the lowest that any other could be, over every route that water could
// take. That includes the routes over this floor's crests, which the proofs leave out.
import random
import ../testing/builders { at, drain, plan_of, rect, thing, with_slopes }
import ../testing/generators { crowded_plan, roughened }
import ./arranging { moved }
import ./fixture { Kind }
import ./plan { Plan, Slopes }

// A link in one direction. `over` has the cells that it passes.
data Way { from: Size, to: Size, length: Int, over: List<Size> }

fn ways_of(floor: Floor) -> List<Way> {
  floor.surface.mesh.links.flat_map(it => {
    over: List<Size> = if it.length < 200 { [] } else { [it.a + it.offset, it.b - it.offset] }
    [
      Way { from: it.a, to: it.b, length: it.length, over },
      Way { from: it.b, to: it.a, length: it.length, over },
    ]
  })
}

// Raises each cell until none is further below another than the limit allows.
fn eased(floor: Floor, ways: [Way], take heights: List<Int>) -> List<Int> {
  loop {
    before = copy heights
    for it in ways {
      heights[it.to] = max(heights[it.to], heights[it.from] - floor.plan.slopes.most * it.length)
    }

    if heights == before { return heights }
  }
}

// How high each cell has to be to run to a drain, on a floor that's nowhere under `least`.
fn needed_over(floor: Floor, ways: [Way], least: [Int]) -> List<Int?> {
  is_drain = floor.surface.causes.anchors.map(it => it?.grip == :outlet)
  open = ways.filter(
    way => not way.over.any(it => is_drain[it]) and not floor.surface.mesh.is_pinched(way.to)
  )
  var needed =
    List.filled_by(least.size, cell => if is_drain[cell] { some(least[cell]) } else { none })
  loop {
    before = copy needed
    for way in open {
      var height =
        max(least[way.from], (needed[way.to] else continue) + floor.plan.slopes.least * way.length)
      for cell in way.over { height = max(height, least[cell]) }
      needed[way.from] = min(height, needed[way.from] else height)
    }

    if needed == before { return needed }
  }
}

// How high each cell has to be for its fixed height, and for as much of its bed as the pins allow.
fn asked_of(floor: Floor, ways: [Way]) -> List<Int> {
  (anchors, mesh) = (floor.surface.causes.anchors, floor.surface.mesh)
  upside_down = eased(floor, ways, anchors.map(it => if it is some(pin) and pin.is_exact() {
    -pin.height()
  } else {
    -1_000_000
  }))

  build_up = (floor.plan.job.tile_mm + floor.plan.job.least_bed_mm) * 1000
  List.filled_by(mesh.size(), cell => {
    bed = if mesh.quarters[cell] > 0 {
      min(floor.slab[cell] + build_up, -upside_down[cell])
    } else {
      0
    }

    max(bed, anchors[cell]?.height() else 30_000)
  })
}

// The most by which the floor is higher at one cell than a floor that need only drain that cell.
// If it has no puddles but where it's cut off, no floor that drains as much can be any lower.
fn excess_of(plan: Plan) -> Int {
  floor = Floor(plan)
  if floor.steep.any(it => it is not none) { return 0 }
  (heights, ways) = (floor.surface.heights, ways_of(floor))
  var least = eased(floor, ways, asked_of(floor, ways))
  var excess = 0
  for cell, needed in needed_over(floor, ways, least) {
    excess = max(excess, heights[cell] - (needed else continue))
  }

  if puddles_on(floor).any(it => it.hold is not none) { return excess }
  loop {
    needed = needed_over(floor, ways, least)
    raised = eased(floor, ways, List.filled_by(least.size, cell => needed[cell] else least[cell]))
    if raised == least { break }
    least = raised
  }

  expect heights == least
  excess
}

// A low channel along the west wall, and some high things that leave narrow ways by the north wall.
fn narrows(seed: u32, slopes: Slopes) -> Plan {
  var rng = random.new(seed)
  var plan = with_slopes(slopes, plan_of(18, 10, [thing(:channel, rect(0, 0, 0, 10), 30)]))
  for id in 2..3 + rng.below(3) {
    kind = Kind.all[rng.below(Kind.all.size)]
    (x, long) = (7 + rng.below(5), 1 + rng.below(9))
    (place, y) = match kind {
      :round_drain => (rect(0, 0, 0, 0), rng.below(3))
      :door => (rect(0, 0, long, 0), 0)
      :channel => (rect(0, 0, 0, 9), 1)
      else => (rect(0, 0, 1 + long / 3, 9), 1)
    }

    level = 30 + x * slopes.most * (70 + rng.below(31)) / 1000
    plan.put(
      moved(Fixture { ..thing(kind, place, level), id: u32(id) }, at(x, y), plan.room)
    ) catch _ {
      continue
    }
  }

  plan
}

const usual = Slopes { least: 10, most: 25 }

test "at 1.0% to 2.5%, no floor drains any cell from as much as 1 mm lower" (seed: u32) {
  set_time_limit(120s)
  for plan in [narrows(seed, usual), with_slopes(usual, crowded_plan(seed))] {
    expect excess_of(plan) <= 750
  }
}

test "at any slopes, the excess is no more than the least fall across one cell" (
  seed: u32,
  slopes: Slopes,
) {
  set_time_limit(120s)
  expect excess_of(narrows(seed, slopes)) <= 141 * slopes.least
}

test "on a rough slab, the floor rises just enough to leave the least bed and still drain" (
  seed: u32,
) {
  set_time_limit(120s)
  for plan in [narrows(seed, usual), crowded_plan(seed)] {
    expect excess_of(roughened(seed, plan)) <= 141 * plan.slopes.least
  }
}

// Another floor could leave the hump's far side level, and so drain what's behind it from lower
// down. But water would stand there, so no floor that drains everywhere can do as well.
test "the excess is greatest behind a hump that's one cell wide" {
  (most, channel, door, excess) = each((25, 47, 49, 750), (40, 57, 60, 1410))
  plan = plan_of(18, 11, [
    thing(:channel, rect(0, 0, 0, 10), 30),
    thing(:channel, rect(9, 1, 0, 9), channel),
    thing(:door, rect(10, 0, 3, 0), door),
  ])
  expect excess_of(with_slopes(Slopes { least: 10, most }, plan)) == excess
}

test "where going round a high drain would be too steep, the floor in front of it is raised" {
  plan = with_slopes(Slopes { least: 38, most: 40 }, plan_of(15, 17, [
    drain(13, 9, 33), drain(10, 4, 56),
  ]))
  floor = Floor(plan)
  expect floor.steep.all(it => it is none) and puddles_on(floor) == []
  expect 0 < excess_of(plan) < 1000
}

// At 3% from the lower drain, the cell at (3, 6) can't be over 37.72 mm. It would need 38.23 mm to
// run to the higher one, and its straight way to the lower is over the higher.
test "with no room between the slopes, a spot behind a drain may have no way to shed" {
  plan = plan_of(14, 10, [drain(4, 4, 31), drain(4, 5, 34)])
  floor = Floor(with_slopes(Slopes { least: 30, most: 30 }, plan))
  [Puddle { place, hold: some(hold), .. }] = puddles_on(floor) else panic("not one puddle")
  expect place == at(3, 6) and (hold.height, hold.needed) == (37_720, 38_230)
  expect hold.holder.level == 31 and floor.steep.all(it => it is none)
  expect puddles_on(Floor(with_slopes(Slopes { least: 26, most: 30 }, plan))) == []
}
