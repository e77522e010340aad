import ../testing/builders { drain, plan_of, rect, thing }

test "two fixed heights can't share a point, even at an edge" {
  var plan = plan_of(40, 30, [thing(:pool, rect(10, 10, 10, 10))])
  expect plan.put(drain(20, 15)) fails Refusal.collision("Round drain", "Pool")
  expect plan.put(thing(:pool, rect(20, 20, 5, 5))) fails Refusal.collision("Pool", "Pool")
  plan.put(drain(21, 15))
  expect plan.fixtures.size == 2
}

test "a drain can go in the corner that a round pool leaves free" {
  var plan = plan_of(40, 30, [thing(:round_pool, rect(10, 10, 20, 20))])
  plan.put(drain(11, 11))
  expect plan.put(drain(10, 20)) fails Refusal.collision("Round drain", "Round pool")
}

test "a block can overlap a pool, but can't bury a drain" {
  var plan = plan_of(40, 30, [thing(:pool, rect(10, 10, 10, 10)), drain(30, 5)])
  plan.put(thing(:block, rect(8, 8, 4, 4)))
  expect plan.put(thing(:block, rect(28, 3, 4, 4))) fails Refusal.collision("Block", "Round drain")
}

test "blocks may share a side, but not just a corner" {
  var plan = plan_of(40, 30, [thing(:block, rect(10, 10, 10, 10))])
  expect plan.put(thing(:block, rect(20, 5, 5, 5))) fails Refusal.corner("Block", "Block")
  plan.put(thing(:block, rect(20, 6, 5, 5)))
}

test "a door has to be in a wall, and everything in the room" {
  var plan = plan_of(40, 30, [])
  expect plan.put(thing(:door, rect(5, 5, 9, 0))) fails Refusal.out_of_place("Door")
  expect plan.put(thing(:door, rect(0, 5, 9, 0))) fails Refusal.out_of_place("Door")
  expect plan.put(drain(41, 5)) fails Refusal.out_of_place("Round drain")
  plan.put(thing(:door, rect(40, 5, 0, 9)))
}

test "doors move with their walls, and a wall can't pass a drain" {
  doors = [thing(:door, rect(40, 5, 0, 9)), thing(:door, rect(5, 30, 9, 0))]
  var plan = plan_of(40, 30, [doors[0], doors[1], drain(25, 10)])
  plan.resize(Room { width: 30, depth: 50 })
  expect plan.fixtures.map(it => it.rect)
    == [rect(30, 5, 0, 9), rect(5, 50, 9, 0), rect(25, 10, 0, 0)]
  expect plan.resize(Room { width: 24, depth: 50 }) fails Refusal.out_of_place("Round drain")
  expect plan.room.width == 30
}

test "a plan is full at 60 fixtures, but those can still be moved" {
  var plan = plan_of(100, 30, List.filled_by(60, x => drain(x, 5)))
  expect plan.put(drain(5, 20)) fails Refusal.full
  plan.put(Fixture { ..drain(5, 20), id: 1 })
}

test "a saved plan reads back, unless its fixtures collide" {
  plan = plan_of(40, 30, [drain(7, 7), drain(8, 7)])
  saved = json.encode(plan)
  expect json.try_decode<Plan>(saved) == plan
  expect json.try_decode<Plan>(saved.replace(":8", ":7")) is none
}
