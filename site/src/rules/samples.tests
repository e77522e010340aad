// Short ways to write plans in tests. Places are in steps of 10 cm, and levels in millimetres.
import ./fixture { Fixture, Kind, Level }
import ./grid { Point, Rect, Room, Side, rect_at }
import ./plan { Plan }

pub fn at(x: Int, y: Int) -> Point { Point { x, y } }

pub fn rect(x: Int, y: Int, width: Int, depth: Int) -> Rect {
  rect_at(at(x, y), width, depth) else panic("no room holds this")
}

pub fn thing(kind: Kind, place: Rect, level: Level = 40) -> Fixture {
  Fixture { id: 0, name: kind.title, kind, rect: place, level }
}

pub fn drain(x: Int, y: Int, level: Level = 40) -> Fixture {
  thing(:round_drain, rect(x, y, 0, 0), level)
}

// The fixtures get the ids 1, 2, 3 and so on. The slopes are 1% to 2.5%.
pub fn plan_of(width: Side, depth: Side, fixtures: [Fixture]) -> Plan {
  var plan = Plan(Room { width, depth })
  for index, fixture in fixtures {
    plan.put(Fixture { ..fixture, id: u32(index + 1) }) catch _ { panic("{fixture.name} won't go") }
  }

  plan
}
