import random
import ../examples { Example }
import ../testing/answers { findings_in }
import ../testing/builders { at, drain, on_slab, plan_of, rect, thing }
import ../testing/generators { crowded_plan, pinched_plan }
import ../testing/rooms { corridor_to_pool, walled_shower }
import ./fixture { squares_round }
import ./mesh { Mesh }

fn searched(plan: Plan) -> Plan {
  var search = Search(plan)
  while not search.is_over() { search.try_next() }
  search.best
}

test "a drain is moved away from a pool that's too close" {
  plan = plan_of(40, 10, [drain(27, 5), thing(:pool, rect(30, 0, 10, 10), 70)])
  best = searched(plan)
  expect findings_in(best) == [] and best.fixtures[0].rect.left <= 18
}

test "a sound plan is left alone, and so is one that has no drains" {
  expect searched(corridor_to_pool(70)) == corridor_to_pool(70)
  expect searched(plan_of(20, 20, [])) == plan_of(20, 20, [])
}

test "it gives up on a pool that no place can suit" {
  expect searched(corridor_to_pool(160)) == corridor_to_pool(160)
}

test "every example that has drains can be put right by moving them" {
  set_time_limit(120s)
  example = each(Example.hall, Example.gallery, Example.rotunda)
  expect findings_in(searched(example.plan())) == []
}

test "a drain is moved off a high spot, where it would leave the bed too thin" {
  plan = on_slab([(0, 960), (20, 1000)], 20, plan_of(40, 10, [drain(3, 5)]))
  best = searched(plan)
  expect findings_in(plan) is [:thin(_)]
  expect findings_in(best) == [] and best.survey == plan.survey
}

fn drains_in_shower(plan: Plan) -> Int { plan.drains().count(it => it.rect.left < 15) }

test "a walled shower keeps its only drain at every try, with or without another outside it" {
  var plan = walled_shower(13)
  expect findings_in(plan) is [:step(step)] and step.rise.ceil_div(100) == 107
  if each(false, true) { plan.remove(2) }
  var search = Search(plan)
  while not search.is_over() {
    search.try_next()
    expect drains_in_shower(search.best) == 1
  }
}

test "a drain is still brought through a wall, to a shower that has none" {
  best = searched(walled_shower(18))
  expect drains_in_shower(best) == 1 and findings_in(best) == []
}

// The squares of floor that can be walked to from a drain, going from side to side.
fn squares_with_a_drain(plan: Plan) -> Set<Point> {
  mesh = Mesh(plan.room, plan.fixtures)
  var found = Set<Point>()
  var pending = plan.drains().flat_map(it => squares_round(it.rect.corner()))
  while pending.pop() is some(square) {
    if found.has(square) or not mesh.has_square(square.x, square.y) { continue }
    found.add(square)
    for way in [at(1, 0), at(0, 1), at(-1, 0), at(0, -1)] { pending.push(square.plus(way)) }
  }

  found
}

// A small room that's split by a wall, with a drain, a door and perhaps a second drain anywhere.
fn split_plan(seed: u32) -> Plan {
  var rng = random.new(seed)
  var plan = plan_of(24, 10, [thing(:block, rect(3 + rng.below(18), 0, 1, 10))])
  others = [
    drain(rng.below(25), rng.below(11), 45),
    thing(:door, rect(24 * rng.below(2), 3, 0, 4), 30 + rng.below(40)),
    drain(rng.below(40), rng.below(11), 45),
  ]

  for index, it in others {
    plan.put(Fixture { ..it, id: u32(index + 2) }) catch _ { continue }
  }

  plan
}

test "no try cuts off floor that could be walked to from a drain" (seed: u32) {
  set_time_limit(120s)
  plan = split_plan(seed)
  drained = squares_with_a_drain(plan)
  var search = Search(plan)
  while not search.is_over() {
    search.try_next()
    now = squares_with_a_drain(search.best)
    for square in drained { expect now.has(square) }
  }
}

test "a cell is cut off just when it can't be walked to from a drain" (seed: u32) {
  set_time_limit(120s)
  for plan in [split_plan(seed), crowded_plan(seed), pinched_plan(seed)] {
    (floor, drained) = (Floor(plan), squares_with_a_drain(plan))
    for point in plan.room.rect().points() {
      expect floor.is_cut_off(plan.room.cell_at(point))
        == not squares_round(point).any(it => drained.has(it))
    }
  }
}
