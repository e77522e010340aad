import ../testing/builders { at, plan_of, rect, thing }

const room = Room { width: 40, depth: 20 }

test "a fixture that's dragged past a wall stops against it" {
  expect moved(thing(:pool, rect(5, 5, 10, 8)), at(90, -4), room).rect == rect(30, 0, 10, 8)
}

test "a door slides along its wall, and turns the corner to the next" {
  door = thing(:door, rect(5, 0, 9, 0))
  expect moved(door, at(12, 3), room).rect == rect(12, 0, 9, 0)
  expect moved(door, at(35, 10), room).rect == rect(40, 6, 0, 9)
}

test "a door doesn't go in a wall that's too short for it" {
  expect moved(thing(:door, rect(5, 0, 30, 0)), at(25, 12), room).rect == rect(10, 20, 30, 0)
}

test "a corner stretches from the opposite one, and may cross it" {
  pool = thing(:pool, rect(10, 5, 10, 8))
  expect stretched(pool, at(10, 5), at(60, 9), room).rect == rect(10, 5, 30, 4)
  expect stretched(pool, at(10, 5), at(4, 1), room).rect == rect(4, 1, 6, 4)
}

test "a channel turns as its end is dragged round, but a door stays in its wall" {
  expect stretched(thing(:channel, rect(10, 5, 10, 0)), at(10, 5), at(8, 15), room).rect
    == rect(10, 5, 0, 10)
  expect stretched(thing(:door, rect(10, 0, 9, 0)), at(10, 0), at(4, 15), room).rect
    == rect(4, 0, 6, 0)
}

test "turning twice brings a channel back" {
  channel = thing(:channel, rect(10, 10, 9, 0))
  once = turned(channel, room) else panic("there's room to turn it")
  expect once.rect == rect(14, 6, 0, 9) and turned(once, room) == channel
}

test "new drains go in the clear, with the next letter and the last level" {
  var plan =
    plan_of(40, 20, [Fixture { ..thing(:round_drain, rect(10, 10, 0, 0), 52), name: "Drain A" }])
  id = add_new(edit plan, :round_drain)
  expect plan.find(id)
    == Fixture { id: 2, name: "Drain B", kind: :round_drain, rect: rect(20, 10, 0, 0), level: 52 }
}

test "there's no space for a drain in a room that's all pool" {
  var plan = plan_of(20, 20, [thing(:pool, rect(0, 0, 20, 20))])
  expect add_new(edit plan, :round_drain) fails Refusal.no_space(:round_drain)
}

test "anything can be added to an empty room of any size" (kind: Kind, any_room: Room) {
  var plan = Plan(any_room)
  expect add_new(edit plan, kind) == 1 and plan.fixtures.size == 1
}

test "a door is rehung in the middle of a wall, if that's long enough" {
  door = Fixture { ..thing(:door, rect(5, 0, 10, 0), 66), is_flush: true }
  expect rehung(door, :east, room) == Fixture { ..door, rect: rect(40, 5, 0, 10) }
  expect rehung(door, :south, room) == Fixture { ..door, rect: rect(15, 20, 10, 0) }
  expect rehung(thing(:door, rect(5, 0, 21, 0)), :west, room) is none
}
