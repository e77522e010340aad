// The rooms that several files test. A room that only one file needs is in that file.
import ../rules/fixture { Fixture, Level }
import ../rules/grid { Side }
import ../rules/plan { Plan, Slopes }
import ./builders { drain, named, on_slab, plan_of, rect, thing }

// A room whose west wall is all Channel. Its floor is the same from north to south, so its heights
// are easy to work out by hand.
pub fn corridor(
  others: [Fixture],
  width: Side = 40,
  depth: Side = 20,
  channel: Level = 40,
) -> Plan {
  plan_of(width, depth, [thing(:channel, rect(0, 0, 0, depth), channel)] + others)
}

// A corridor with a pool across all of its east end, whose edge is 3 m along.
pub fn corridor_to_pool(level: Level) -> Plan {
  corridor([thing(:pool, rect(30, 0, 10, 20), level)])
}

// A corridor whose east wall is all the door Exit.
pub fn exit_corridor(
  width: Side = 60,
  depth: Side = 20,
  channel: Level = 40,
  exit: Level = 100,
  is_flush: Bool = false,
  others: List<Fixture> = [],
) -> Plan {
  door = Fixture { ..named("Exit", thing(:door, rect(width, 0, 0, depth), exit)), is_flush }
  corridor([door] + others, width: width, depth: depth, channel: channel)
}

// A door that's halfway along the north wall of a 6 m corridor.
pub fn sauna(level: Level) -> Fixture { named("Sauna", thing(:door, rect(30, 0, 10, 0), level)) }

// The slab has a ridge at +40 that's 3 m from the west wall, and the least bed is 25 mm.
pub fn on_ridge(plan: Plan) -> Plan { on_slab([(20, 1000), (30, 960), (40, 1000)], 25, plan) }

// A drain, which has the id 1, and a pool at 70 mm that's 2 m east of it.
pub fn small_spa() -> Plan {
  plan_of(40, 20, [drain(10, 10), thing(:pool, rect(30, 0, 10, 20), 70)])
}

// The pool is too high for the drain. Moving that west helps, but can never be enough.
pub fn hopeless() -> Plan {
  plan_of(40, 10, [drain(27, 5), thing(:pool, rect(30, 0, 10, 10), 150)])
}

// The floor arrives 2.4 mm above the door.
pub fn slight_step() -> Plan {
  var plan =
    plan_of(34, 20, [thing(:channel, rect(0, 0, 0, 20), 40), thing(:door, rect(34, 5, 0, 9), 75)])
  plan.slopes = Slopes { least: 11, most: 25 }
  plan
}

// A wall shuts off the west 1.5 m as a shower, whose door is too low for a drain that's far from
// it.
pub fn walled_shower(shower_x: Int) -> Plan {
  plan_of(50, 15, [
    drain(shower_x, 7, 45),
    drain(35, 7, 45),
    thing(:block, rect(15, 0, 1, 15)),
    thing(:door, rect(0, 3, 0, 8), 48),
  ])
}

// A room 6 m by 3 m, whose west wall is a channel and whose east 2 m are a pool. A block lies over
// the pool's edge, from the north wall to `block_end`.
pub fn screened_pool(level: Level, block_end: Int) -> Plan {
  plan_of(60, 30, [
    thing(:channel, rect(0, 0, 0, 30)),
    thing(:pool, rect(40, 0, 20, 30), level),
    thing(:block, rect(40, 0, 2, block_end)),
  ])
}

// A block meets a round pool at the point (17, 20), and between them they close off the east.
pub fn touching() -> Plan {
  plan_of(40, 30, [
    thing(:channel, rect(0, 0, 0, 30), 40),
    thing(:round_pool, rect(10, 0, 20, 20), 60),
    thing(:block, rect(15, 20, 2, 10)),
  ])
}

// Two channels face each other 6 m apart, on a slab that's too high for both.
pub fn low_channels() -> Plan {
  west = named("West", thing(:channel, rect(0, 0, 0, 20), 40))
  east = named("East", thing(:channel, rect(60, 0, 0, 20), 45))
  on_slab([(0, 990), (60, 980)], 25, plan_of(60, 20, [west, east]))
}
