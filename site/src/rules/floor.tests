import ../testing/builders { plan_of, rect, thing }
import ../testing/rooms { corridor }

test "a mesh that was kept from other walls, pools or blocks isn't used" {
  plan = corridor([thing(:block, rect(20, 0, 2, 20))])
  earlier = each(
    corridor([]),
    corridor([thing(:block, rect(21, 0, 2, 20))]),
    plan_of(41, 20, plan.fixtures),
  )

  expect Floor.on_mesh(plan, Mesh(earlier.room, earlier.fixtures)) == Floor(plan)
}

test "one that was kept from a plan with other drains makes no difference" {
  earlier = Floor(corridor([thing(:channel, rect(20, 0, 0, 20))]))
  expect Floor.on_mesh(corridor([]), earlier.surface.mesh) == Floor(corridor([]))
}
