import ../examples { Example }
import ./samples { corridor_to_pool, drain, on_slab, plan_of, rect, thing, walled_shower }

fn searched(plan: Plan) -> Plan {
  var search = Search(Floor(plan))
  while not search.is_over() { search.try_next() }
  search.best
}

test "a drain is moved away from a pool that's too close" {
  plan = plan_of(40, 10, [drain(27, 5), thing(:pool, rect(30, 0, 10, 10), 70)])
  best = searched(plan)
  expect findings_of(Floor(best)) == [] and best.fixtures[0].rect.left <= 18
}

test "a sound plan is left alone, and so is one that has no drains" {
  expect searched(corridor_to_pool(70)) == corridor_to_pool(70)
  expect searched(plan_of(20, 20, [])) == plan_of(20, 20, [])
}

test "it gives up on a pool that no place can suit" {
  expect searched(corridor_to_pool(160)) == corridor_to_pool(160)
}

test "every example that has drains can be put right by moving them" {
  set_time_limit(120s)
  example = each(Example.hall, Example.gallery, Example.rotunda)
  expect findings_of(Floor(searched(example.plan()))) == []
}

test "a drain is moved off a high spot, where it would leave the bed too thin" {
  plan = on_slab([(0, 960), (20, 1000)], 20, plan_of(40, 10, [drain(3, 5)]))
  best = searched(plan)
  expect findings_of(Floor(plan)) is [:thin(_)]
  expect findings_of(Floor(best)) == [] and best.survey == plan.survey
}

fn drains_in_shower(plan: Plan) -> Int { plan.drains().count(it => it.rect.left < 15) }

test "a walled shower keeps its only drain at every try, with or without another outside it" {
  var plan = walled_shower(13)
  expect findings_of(Floor(plan)) is [:step(step)] and step.rise.ceil_div(100) == 107
  if each(false, true) { plan.remove(2) }
  var search = Search(Floor(plan))
  while not search.is_over() {
    search.try_next()
    expect drains_in_shower(search.best) == 1
  }
}

test "a drain is still brought through a wall, to a shower that has none" {
  best = searched(walled_shower(18))
  expect drains_in_shower(best) == 1 and findings_of(Floor(best)) == []
}
