import ./findings { findings_of }
import ./floor { Floor }
import ./samples { at, plan_of, rect, thing }

test "with just one fixed height, nothing is over the limit, even across a crest" {
  blocks = [thing(:block, rect(9, 1, 11, 1)), thing(:block, rect(16, 6, 4, 8))]
  floor = Floor(plan_of(24, 22, [thing(:round_pool, rect(5, 1, 11, 11), 55)] + blocks))
  expect (floor.height_at(at(20, 2)) - floor.height_at(at(21, 0))).abs() <= 5600
  [:puddle(puddle)] = findings_of(floor) else panic("not one puddle")
  expect puddle.hold is none
}
