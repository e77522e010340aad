// Short ways to write plans in tests. Places are in steps of 10 cm, and levels in millimetres.
import random
import ./arranging { moved }
import ./fixture { Fixture, Kind, Level, Name, squares_round }
import ./floor { Floor }
import ./grid { Compass, Coordinate, Point, Rect, Room, Side, rect_at }
import ./mesh { Mesh }
import ./plan { LeastBed, Plan, Slopes }
import ./surface { Surface }
import ./survey { Lines, SlabLevel, Survey }

pub fn at(x: Int, y: Int) -> Point { Point { x, y } }

pub fn rect(x: Int, y: Int, width: Int, depth: Int) -> Rect {
  rect_at(at(x, y), width, depth) else panic("no room holds this")
}

pub fn thing(kind: Kind, place: Rect, level: Level = 40) -> Fixture {
  Fixture { id: 0, name: kind.title, kind, rect: place, level }
}

pub fn drain(x: Int, y: Int, level: Level = 40) -> Fixture {
  thing(:round_drain, rect(x, y, 0, 0), level)
}

// The fixtures get the ids 1, 2, 3 and so on. The slopes are 1% to 2.5%.
pub fn plan_of(width: Side, depth: Side, fixtures: [Fixture]) -> Plan {
  var plan = Plan(Room { width, depth })
  for index, fixture in fixtures {
    plan.put(Fixture { ..fixture, id: u32(index + 1) }) catch _ { panic("{fixture.name} won't go") }
  }

  plan
}

pub fn with_slopes(slopes: Slopes, take plan: Plan) -> Plan {
  plan.slopes = slopes
  plan
}

pub fn surface_of(plan: Plan) -> Surface { Floor(plan).surface }

// A room 4 m by 2 m, with a channel at 40 mm along all of its west wall. Its floor is the same from
// north to south, so its heights are easy to work out by hand.
pub fn corridor(others: [Fixture]) -> Plan {
  plan_of(40, 20, [thing(:channel, rect(0, 0, 0, 20), 40)] + others)
}

// The corridor, with a pool or a door across all of its east end. A pool's edge is 3 m along.
pub fn corridor_to_pool(level: Level) -> Plan {
  corridor([thing(:pool, rect(30, 0, 10, 20), level)])
}

pub fn corridor_to_door(level: Level) -> Plan {
  corridor([thing(:door, rect(40, 0, 0, 20), level)])
}

pub fn named(name: Name, fixture: Fixture) -> Fixture { Fixture { ..fixture, name } }

// A room 6 m by 1 m. Its west wall is a channel, and its east wall is the door Exit.
pub fn passage(channel: Level, exit: Level, others: [Fixture]) -> Plan {
  ends = [thing(:channel, rect(0, 0, 0, 10), channel), thing(:door, rect(60, 0, 0, 10), exit)]
  var plan = plan_of(60, 10, [ends[0], named("Exit", ends[1])] + others)
  plan.name = "Corridor"
  plan
}

// A door halfway along the passage.
pub fn sauna(level: Level) -> Fixture { named("Sauna", thing(:door, rect(30, 0, 10, 0), level)) }

// A wall shuts off the west 1.5 m as a shower, whose door is too low for a drain that's far from
// it.
pub fn walled_shower(shower_x: Int) -> Plan {
  plan_of(50, 15, [
    drain(shower_x, 7, 45),
    drain(35, 7, 45),
    thing(:block, rect(15, 0, 1, 15)),
    thing(:door, rect(0, 3, 0, 8), 48),
  ])
}

// A room 6 m by 3 m, whose west wall is a channel and whose east 2 m are a pool. A block lies over
// the pool's edge, from the north wall to `block_end`.
pub fn screened_pool(level: Level, block_end: Int) -> Plan {
  plan_of(60, 30, [
    thing(:channel, rect(0, 0, 0, 30)),
    thing(:pool, rect(40, 0, 20, 30), level),
    thing(:block, rect(40, 0, 2, block_end)),
  ])
}

type Few = Int where 0 <= it <= 15
type Rise = Int where 0 <= it <= 40

// What a generated plan is made from. It's kept small, so that things are often close together.
pub data Piece { kind: Kind, x: Few, y: Few, width: Few, depth: Few, rise: Rise, is_flush: Bool }

pub fn generated_plan(pieces: [Piece], slopes: Slopes) -> Plan {
  var plan = Plan(Room { width: 18, depth: 15 })
  plan.slopes = slopes
  for index, piece in pieces {
    Piece { x, y, width, depth, .. } = piece
    place = match piece.kind {
      :round_drain => rect(x, y, 0, 0)
      :channel => if width > depth {
        rect(x, y, width / 2 + 1, 0)
      } else {
        rect(x, y, 0, depth / 2 + 1)
      }
      :door => if width > depth { rect(x, 15, 3, 0) } else { rect(0, y, 0, 3) }
      else => rect(x, y, width / 2 + 1, depth / 2 + 1)
    }

    fixture = thing(piece.kind, place, 30 + piece.rise)
    plan.put(Fixture { ..fixture, id: u32(index), is_flush: piece.is_flush }) catch _ { continue }
  }

  plan
}

// A small room with several things in it, which as a rule has conflicts, puddles and steps.
pub fn crowded_plan(seed: u32) -> Plan {
  var rng = random.new(seed)
  var plan = Plan(Room { width: 10 + rng.below(20), depth: 10 + rng.below(20) })
  least = 1 + rng.below(20)
  plan.slopes = Slopes { least, most: least + rng.below(40) }
  range = [8, 30, 60, 370][rng.below(4)]
  for id in 0..2 + rng.below(9) {
    kind = Kind.all[rng.below(Kind.all.size)]
    (long, short) = (1 + rng.below(9), 1 + rng.below(6))
    (width, depth) = match kind {
      :round_drain => (0, 0)
      :channel | :door => if rng.below(2) == 0 { (long, 0) } else { (0, long) }
      else => (long, short)
    }

    fixture = Fixture {
      ..thing(kind, rect(0, 0, width, depth), 30 + rng.below(range)),
      id: u32(id),
      is_flush: rng.below(3) == 0,
    }

    corner = at(rng.below(plan.room.width + 1), rng.below(plan.room.depth + 1))
    plan.put(moved(fixture, corner, plan.room)) catch _ { continue }
  }

  plan
}

// The same room, with a least slope that's at the limit or just under it. That leaves the floor
// hardly any freedom.
pub fn close_slopes(seed: u32) -> Plan {
  plan = crowded_plan(seed)
  with_slopes(
    Slopes { least: max(plan.slopes.most - Int(seed) % 3, 1), most: plan.slopes.most },
    plan,
  )
}

// A block meets a round pool at the point (17, 20), and between them they close off the east.
pub fn touching() -> Plan {
  plan_of(40, 30, [
    thing(:channel, rect(0, 0, 0, 30), 40),
    thing(:round_pool, rect(10, 0, 20, 20), 60),
    thing(:block, rect(15, 20, 2, 10)),
  ])
}

// The crowded room, with a round pool, and blocks that run from its corners out to the walls.
pub fn pinched_plan(seed: u32) -> Plan {
  var rng = random.new(seed)
  crowd = crowded_plan(seed)
  (width, depth) = (crowd.room.width, crowd.room.depth)
  place = rect(1 + rng.below(width - 9), rng.below(depth - 9), 3 + rng.below(6), 3 + rng.below(6))
  pool = thing(:round_pool, place, 30 + rng.below(30))
  var plan = with_slopes(crowd.slopes, plan_of(width, depth, [pool]))
  corners = place.points().filter(it => squares_round(it).count(square => pool.covers(square)) == 1)
  var others = List<Fixture>()
  for _ in 0..2 {
    Point { x, y } = corners[rng.below(corners.size)]
    left = if 2 * x < place.left + place.right { x - 1 } else { x }
    (top, bottom) = if 2 * y < place.top + place.bottom { (0, y) } else { (y, depth) }
    others.push(thing(:block, rect(left, top, 1, bottom - top)))
  }

  for index, it in others + crowd.fixtures {
    plan.put(Fixture { ..it, id: u32(index + 2) }) catch _ { continue }
  }

  plan
}

// Whether the point has a link to one where the floor has no width.
pub fn is_by_pinch(mesh: Mesh, point: Point) -> Bool {
  mesh.links_at(mesh.room.cell_at(point)).any(it => mesh.is_pinched(it.a) or mesh.is_pinched(it.b))
}

// The floor arrives 2.4 mm above the door.
pub fn slight_step() -> Plan {
  var plan =
    plan_of(34, 20, [thing(:channel, rect(0, 0, 0, 20), 40), thing(:door, rect(34, 5, 0, 9), 75)])
  plan.slopes = Slopes { least: 11, most: 25 }
  plan
}

pub fn survey_of(columns: Lines, rows: Lines, levels: List<List<SlabLevel?>>) -> Survey {
  Survey { columns, rows, levels }
}

// A room 2 m deep. Its west wall is Channel, at +40, and its east wall is the door Exit, at +100.
pub fn exit_corridor(width: Side = 60, is_flush: Bool = false, level: Level = 100) -> Plan {
  exit = Fixture { ..named("Exit", thing(:door, rect(width, 0, 0, 20), level)), is_flush }
  plan_of(width, 20, [thing(:channel, rect(0, 0, 0, 20), 40), exit])
}

// The plan on a slab with one row of readings, as (place, reading) from a level line at 1000.
pub fn on_slab(readings: [(Coordinate, Int)], least_bed: LeastBed, take plan: Plan) -> Plan {
  levels = readings.map(it => SlabLevel.of(1000 - it.1))
  plan.survey = survey_of(readings.map(it => it.0), [0], [levels])
  plan.job.least_bed_mm = least_bed
  plan
}

// The slab has a ridge at +40 that's 3 m from the west wall, and the least bed is 25 mm.
pub fn on_ridge(plan: Plan) -> Plan { on_slab([(20, 1000), (30, 960), (40, 1000)], 25, plan) }

// Two channels face each other 6 m apart, on a slab that's too high for both.
pub fn low_channels() -> Plan {
  west = named("West", thing(:channel, rect(0, 0, 0, 20), 40))
  east = named("East", thing(:channel, rect(60, 0, 0, 20), 45))
  on_slab([(0, 990), (60, 980)], 25, plan_of(60, 20, [west, east]))
}

// A few uneven rows and columns over the first 3 m, with some blanks.
pub fn rough_survey(seed: u32) -> Survey {
  var rng = random.new(u64(seed) + 1)
  var lines: List<Lines> = [[], []]
  for edit found in lines {
    for place in 0..=30 {
      if rng.below(7) == 0 { found = found + [place] }
    }
  }

  (middle, range) = (rng.below(60), [5, 20, 60, 140][rng.below(4)])
  levels = lines[1].map(_ => lines[0].map(_ => if rng.below(4) == 0 {
    none
  } else {
    SlabLevel.of(middle - range + rng.below(2 * range))
  }))

  survey_of(lines[0], lines[1], levels)
}

// The plan on a rough slab, which as a rule is too high for its least bed somewhere.
pub fn roughened(seed: u32, take plan: Plan) -> Plan {
  plan.survey = rough_survey(seed)
  plan.job.least_bed_mm = [0, 15, 30, 100][seed / 7 % 4]
  plan
}

pub fn with_slab_cut(take plan: Plan) -> Plan {
  plan.job.is_slab_cut = true
  plan
}

// The cells of floor where the fixture has its height. A pool only has it at the ends of the sides
// that it shares with the floor, in squares that no block is on.
pub fn cells_fixed_by(plan: Plan, fixture: Fixture) -> List<Size> {
  if not fixture.is_pool() {
    return fixture.rect.points().map(it => plan.room.cell_at(it))
  }

  var cells = List<Size>()
  for square in fixture.rect.points() {
    if plan.fixtures.filter(it => it.covers(square)) != [fixture] { continue }
    for (side, way) in [
      (Compass.north, at(0, -1)),
      (Compass.east, at(1, 0)),
      (Compass.south, at(0, 1)),
      (Compass.west, at(-1, 0)),
    ] {
      next = square.plus(way)
      is_inside = plan.room.has(next) and plan.room.has(next.plus(at(1, 1)))
      if is_inside and not plan.fixtures.any(it => it.covers(next)) {
        cells += rect(square.x, square.y, 1, 1).side(side).points().map(it => plan.room.cell_at(it))
      }
    }
  }

  cells
}

// The distance over the floor from one cell to every other, by Dijkstra's method.
pub fn distances_from(mesh: Mesh, starts: [Size]) -> List<Int?> {
  var neighbours = List.filled(mesh.size(), List<(Size, Int)>())
  for link in mesh.links {
    neighbours[link.a].push((link.b, link.length))
    neighbours[link.b].push((link.a, link.length))
  }

  var distances = List<Int?>.filled(mesh.size(), none)
  var queue = Heap.of(starts.map(cell => (0, cell)), (a, b) => a < b)
  while queue.pop((a, b) => a < b) is some((distance, cell)) {
    if distances[cell] is not none { continue }
    distances[cell] = distance
    for (next, length) in neighbours[cell] {
      if distances[next] is none { queue.push((distance + length, next), (a, b) => a < b) }
    }
  }

  distances
}

// A drain, which has the id 1, and a pool at 70 mm that's 2 m east of it.
pub fn small_spa() -> Plan {
  plan_of(40, 20, [drain(10, 10), thing(:pool, rect(30, 0, 10, 20), 70)])
}
