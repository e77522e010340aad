import ../testing/answers { surface_of }
import ../testing/builders { at, drain, plan_of, rect, thing }
import ../testing/generators { Piece, crowded_plan, generated_plan, pinched_plan, roughened }
import ../testing/models { cells_fixed_by, is_by_pinch }
import ../testing/rooms { corridor, corridor_to_pool, touching }
import ./fixture { squares_round }
import ./floor { Floor }
import ./grid { Point }
import ./quantities { areas_of }
import ./plan { Plan, Slopes }

// The drain that water reaches from each of these steps along the middle of a room.
fn outlets(plan: Plan, steps: [Int]) -> List<u32?> {
  runoff = Runoff(surface_of(plan))
  steps.map(x => if runoff.fates[plan.room.cell_at(at(x, 10))] is :outlet(id) {
    some(id)
  } else {
    none
  })
}

test "water parts at the ridge between two drains" {
  plan = corridor([thing(:channel, rect(40, 0, 0, 20), 50)])
  expect outlets(plan, [0, 24, 26, 40]) == [1, 1, 2, 2]
}

test "water runs back to a pool edge that's too low, and stays there" {
  expect outlets(corridor_to_pool(35), [19, 21, 30]) == [1, none, none]
}

test "water doesn't jump a ridge to reach steeper ground" {
  runoff = Runoff(surface_of(corridor_to_pool(35)))
  room = corridor([]).room
  expect room.point_of(runoff.next[room.cell_at(at(19, 10))] else panic("it stands")).x < 19
}

test "an edge that's just high enough sheds, and one a millimetre lower doesn't" {
  expect outlets(corridor_to_pool(70), [29, 30]) == [1, 1]
  expect outlets(corridor_to_pool(69), [29, 30]) == [1, none]
}

test "water runs square to the contours of an even slope" {
  runoff = Runoff(surface_of(corridor([])))
  room = corridor([]).room
  expect runoff.course(room.cell_at(at(30, 7))).all(cell => room.point_of(cell).y == 7)
}

test "a part that's walled off from the drain is a puddle" {
  expect outlets(corridor([thing(:block, rect(20, 0, 2, 20))]), [20, 22]) == [1, none]
}

test "a drain that's too close to a high pool still takes all the water" {
  for x in 21..30 {
    plan = plan_of(40, 20, [drain(x, 10), thing(:pool, rect(30, 0, 10, 20), 75)])
    floor = Floor(plan)
    expect areas_of(floor).puddles == 0 and floor.steep.any(it => it is not none)
  }
}

test "with a drain on each side of a touch, each takes its own floor" {
  plan = plan_of(40, 30, touching().fixtures + [drain(30, 25, 40), drain(37, 5, 40)])
  floor = Floor(plan)
  expect [at(16, 20), at(18, 21)].map(it => floor.runoff.fates[plan.room.cell_at(it)])
    == [:outlet(1), :outlet(4)]
  expect floor.runoff.fates[plan.room.cell_at(at(17, 20))] is :outlet(_)
}

test "water goes round a drain that stands above the floor" {
  expect outlets(corridor([drain(20, 10, 70)]), [19, 20, 21, 35]) == [1, 2, 1, 1]
}

test "a channel across the room takes all the water that's behind it" {
  // The floor would be at 60 mm there anyway, so a higher channel has a steeper slope in front.
  plan = corridor([thing(:channel, rect(20, 0, 0, 20), each(60, 61, 70))])
  expect outlets(plan, [19, 20, 21, 40]) == [1, 2, 2, 2]

  floor = Floor(plan)
  expect floor.height_at(at(21, 10)) - floor.height_at(at(20, 10)) == 1000
  expect areas_of(floor).by_drain.get(2) == 1640
}

test "there's no hollow behind the hump between a high channel and the wall" {
  var plan = corridor([thing(:channel, rect(20, 1, 0, 19), 90)])
  plan.slopes = Slopes { least: 10, most: 80 }
  floor = Floor(plan)
  expect floor.height_at(at(20, 0)) == 82_000 and floor.height_at(at(21, 0)) >= 82_000
  expect areas_of(floor).puddles == 0 and floor.steep.all(it => it is none)
}

// This goes by where the water's line is drawn, and not by the cells that a link says it passes.
test "water never crosses a drain" (seed: u32) {
  floor = Floor(crowded_plan(seed))
  (room, drains) = (floor.plan.room, floor.plan.drains().map(it => it.rect))
  for cell, next in floor.runoff.next {
    (from, to) = (room.point_of(cell), room.point_of(next else continue))
    for sixth in 1..6 {
      (x, y) = (from.x * (6 - sixth) + to.x * sixth, from.y * (6 - sixth) + to.y * sixth)
      expect not drains.any(
        it => 6 * it.left <= x <= 6 * it.right and 6 * it.top <= y <= 6 * it.bottom
      )
    }
  }
}

// For each cell, the parts of the floor that it touches. Squares are only in the same part if
// they're joined by their sides.
fn parts_round(floor: Floor) -> List<List<Int>> {
  var parts = Map<Point, Int>()
  for part, start in floor.plan.room.rect().points() {
    var pending: List<Point> = [start]
    while pending.pop() is some(it) {
      if parts.has(it) or not floor.surface.mesh.has_square(it.x, it.y) { continue }
      parts[it] = part
      pending.extend([
        at(it.x - 1, it.y),
        at(it.x + 1, it.y),
        at(it.x, it.y - 1),
        at(it.x, it.y + 1),
      ])
    }
  }

  floor.plan.room.rect().points().map(point => squares_round(point).filter_map(it => parts.get(it)))
}

test "water never leaves its own part of the floor, and a part with no drain is said to need one" (
  seed: u32,
) {
  set_time_limit(120s)
  floor = Floor(pinched_plan(seed))
  (round, has_way) = (parts_round(floor), cells_with_a_way_out(floor))
  for cell, own in round {
    if own.is_empty() { continue }
    expect own.any(part => floor.runoff.course(cell).all(it => round[it].has(part)))
    expect has_way[cell] == (floor.surface.demands[cell].shedding is not none)
  }
}

// How high water would rise at each cell before it spilled into a drain, going only from each cell
// to those that touch it.
fn spill_heights(surface: Surface) -> List<Int?> {
  steps = surface.mesh.links
    .filter(it => it.length < 200)
    .flat_map(it => [(it.a, it.b), (it.b, it.a)])
    .filter(it => not surface.mesh.is_pinched(it.1))
  var spills = List.filled_by(
    surface.mesh.size(),
    cell => outlet_at(surface, cell).map(_ => surface.heights[cell]),
  )
  loop {
    var has_changed = false
    for (from, to) in steps {
      spill = max(spills[to] else continue, surface.heights[from])
      if spills[from] is some(known) and known <= spill { continue }
      (spills[from], has_changed) = (spill, true)
    }

    if not has_changed { return spills }
  }
}

test "if the room were flooded, no water would be left on a cell that's said to drain" (seed: u32) {
  set_time_limit(120s)
  for plan in [crowded_plan(seed), pinched_plan(seed), roughened(seed, crowded_plan(seed))] {
    floor = Floor(plan)
    for cell, spill in spill_heights(floor.surface) {
      if floor.runoff.fates[cell] is :outlet(_) { expect spill == floor.surface.heights[cell] }
    }
  }
}

// Whether the link passes over a drain, or over ground that's above both of its ends.
fn is_in_the_way(surface: Surface, link: Link) -> Bool {
  top = max(surface.heights[link.a], surface.heights[link.b])
  link.length >= 200
    and [link.a + link.offset, link.b - link.offset].any(
      cell => surface.causes.anchors[cell]?.grip == :outlet or surface.heights[cell] > top
    )
}

test "water ends where its fate says, and never stands where it could run" (
  pieces: List<Piece>,
  slopes: Slopes,
) {
  surface = surface_of(generated_plan(pieces, slopes))
  runoff = Runoff(surface)
  var steepest = List.filled(surface.mesh.size(), 0.0)
  for link in surface.mesh.links {
    slope = F64(surface.heights[link.a] - surface.heights[link.b]) / F64(link.length)
    if is_in_the_way(surface, link) { continue }
    if not surface.mesh.is_pinched(link.b) { steepest[link.a] = max(steepest[link.a], slope) }
    if not surface.mesh.is_pinched(link.a) { steepest[link.b] = max(steepest[link.b], -slope) }
  }

  for cell, fate in runoff.fates {
    end = runoff.course(cell).last() else panic("a course has its start")
    match fate {
      :outlet(id) => expect surface.causes.anchors[end]?.id == id
      :puddle(low) => expect low == end and steepest[end] < F64(slopes.least)
    }
  }
}

test "water that moves has no steeper way to any cell that's next to it" (seed: u32) {
  surface = surface_of(crowded_plan(seed))
  (room, heights, runoff) = (surface.mesh.room, surface.heights, Runoff(surface))
  for link in surface.mesh.links.filter(it => it.length < 200) {
    (upper, lower) = if heights[link.a] > heights[link.b] {
      (link.a, link.b)
    } else {
      (link.b, link.a)
    }

    if surface.mesh.is_pinched(lower) { continue }
    next = runoff.next[upper] else continue
    (from, to) = (room.point_of(upper), room.point_of(next))
    length = (100.0 * F64(to.x - from.x).hypot(F64(to.y - from.y))).round()

    // Grades are compared in whole micrometres for each metre.
    taken = F64(heights[upper] - heights[next]) / length
    expect taken + 0.001 >= F64(heights[upper] - heights[lower]) / F64(link.length)
  }
}

test "a ramp doesn't dam the floor behind it" {
  // The higher drain is 40 cm from the lower, so there's steep ground all round it.
  floor = Floor(plan_of(60, 40, [drain(10, 8, 62), drain(10, 12, 45)]))
  expect areas_of(floor).puddles == 0 and floor.steep.any(it => it is not none)
}

// The cells that are on the same part of the floor as some drain.
fn cells_with_a_way_out(floor: Floor) -> List<Bool> {
  (room, round) = (floor.plan.room, parts_round(floor))
  drained =
    floor.plan.drains().flat_map(it => it.rect.points()).flat_map(it => round[room.cell_at(it)])
  round.map(parts => parts.any(it => drained.has(it)))
}

// Going round a drain loses up to a fifth of the fall, which matters if there's none to spare.
fn is_just_behind_drain(plan: Plan, cell: Size) -> Bool {
  point = plan.room.point_of(cell)
  5 * plan.slopes.least > 4 * plan.slopes.most
    and plan.drains().any(
      drain => drain.rect.points()
        .any(it => max((it.x - point.x).abs(), (it.y - point.y).abs()) <= 2)
    )
}

test "water only stands where it's cut off, or a fixed height holds the floor down" (
  pieces: List<Piece>,
  slopes: Slopes,
  seed: u32,
) {
  set_time_limit(120s)
  rough = roughened(seed, crowded_plan(seed))
  for plan in [generated_plan(pieces, slopes), crowded_plan(seed), pinched_plan(seed), rough] {
    floor = Floor(plan)
    (surface, has_way) = (floor.surface, cells_with_a_way_out(floor))
    for cell, fate in floor.runoff.fates {
      if fate != :puddle(cell) or not has_way[cell] { continue }
      holder =
        plan.fixtures.first_where(it => it.has_level() and cells_fixed_by(plan, it).has(cell))
      is_at_edge = holder is some(it) and (it.is_pool() or (it.kind == :door and it.is_flush))
      expect is_at_edge
        or is_just_behind_drain(plan, cell)
        or is_by_pinch(surface.mesh, plan.room.point_of(cell))
      expect (surface.demands[cell].shedding?.height else 0) > surface.heights[cell]
    }
  }
}
