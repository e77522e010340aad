// Short ways to write plans in tests. Places are in steps of 10 cm, and levels in millimetres.
import ../rules/fixture { Fixture, Kind, Level, Name }
import ../rules/grid { Coordinate, Point, Rect, Room, Side, rect_at }
import ../rules/plan { LeastBed, Plan, Slopes }
import ../rules/survey { Lines, SlabLevel, Survey }

pub fn at(x: Int, y: Int) -> Point { Point { x, y } }

pub fn rect(x: Int, y: Int, width: Int, depth: Int) -> Rect {
  rect_at(at(x, y), width, depth) else panic("no room holds this")
}

pub fn thing(kind: Kind, place: Rect, level: Level = 40) -> Fixture {
  Fixture { id: 0, name: kind.title, kind, rect: place, level }
}

pub fn drain(x: Int, y: Int, level: Level = 40) -> Fixture {
  thing(:round_drain, rect(x, y, 0, 0), level)
}

pub fn named(name: Name, fixture: Fixture) -> Fixture { Fixture { ..fixture, name } }

// The fixtures get the ids 1, 2, 3 and so on. The slopes are 1% to 2.5%.
pub fn plan_of(width: Side, depth: Side, fixtures: [Fixture]) -> Plan {
  var plan = Plan(Room { width, depth })
  for index, fixture in fixtures {
    plan.put(Fixture { ..fixture, id: u32(index + 1) }) catch _ { panic("{fixture.name} won't go") }
  }

  plan
}

pub fn with_slopes(slopes: Slopes, take plan: Plan) -> Plan {
  plan.slopes = slopes
  plan
}

pub fn survey_of(columns: Lines, rows: Lines, levels: List<List<SlabLevel?>>) -> Survey {
  Survey { columns, rows, levels }
}

// The plan on a slab with one row of readings, as (place, reading) from a level line at 1000.
pub fn on_slab(readings: [(Coordinate, Int)], least_bed: LeastBed, take plan: Plan) -> Plan {
  levels = readings.map(it => SlabLevel.of(1000 - it.1))
  plan.survey = survey_of(readings.map(it => it.0), [0], [levels])
  plan.job.least_bed_mm = least_bed
  plan
}

pub fn with_slab_cut(take plan: Plan) -> Plan {
  plan.job.is_slab_cut = true
  plan
}
