// Where a fixture ends up when it's added, dragged or stretched. Only its place ever changes.
import ./fixture { Fixture, Kind, Level, Name, is_shifted }
import ./grid { Compass, Point, Rect, Room }
import ./plan { Plan, Refusal, most_fixtures }

// A rectangle of this size, as near to `corner` as it can be inside the room.
fn kept_inside(room: Room, corner: Point, width: Size, depth: Size) -> Rect {
  (across, down) = (min(width, room.width), min(depth, room.depth))
  left = corner.x.clamp(0, room.width - across)
  top = corner.y.clamp(0, room.depth - down)
  Rect { left, top, right: left + across, bottom: top + down }
}

// They're the same size, whichever way round they lie. Only a stretch may change that.
spec fn is_same_size(was: Fixture, now: Fixture) -> Bool {
  (width, depth) = (now.rect.width(), now.rect.depth())
  (was.rect.width(), was.rect.depth()) == (width, depth)
    or (was.rect.width(), was.rect.depth()) == (depth, width)
}

// Puts its northwest corner at `corner`, or as near as the walls let it.
pub fn moved(fixture: Fixture, corner: Point, room: Room) -> Fixture {
  claim result == Fixture { ..fixture, rect: result.rect }
  claim if fixture.fits(room) { result.fits(room) }
  claim if fixture.fits(room) and fixture.kind != :door { is_shifted(fixture, result) }
  claim if fixture.fits(room) { is_same_size(fixture, result) }

  (width, depth) = (fixture.rect.width(), fixture.rect.depth())
  if fixture.kind != :door {
    return Fixture { ..fixture, rect: kept_inside(room, corner, width, depth) }
  }

  middle = Point { x: corner.x + width / 2, y: corner.y + depth / 2 }
  Fixture { ..fixture, rect: door_near(room, middle, width + depth) else fixture.rect }
}

// A door goes in the nearest wall that's long enough for it.
fn door_near(room: Room, middle: Point, length: Size) -> Rect? {
  to_side = min(middle.x, room.width - middle.x)
  to_end = min(middle.y, room.depth - middle.y)
  if length <= room.depth and (to_side < to_end or length > room.width) {
    x = if 2 * middle.x < room.width { 0 } else { room.width }
    return kept_inside(room, Point { x, y: middle.y - length / 2 }, 0, length)
  }

  if length > room.width { return none }
  y = if 2 * middle.y < room.depth { 0 } else { room.depth }
  kept_inside(room, Point { x: middle.x - length / 2, y }, length, 0)
}

// A handle that's at `point`, and stretches its fixture away from `pivot`.
pub data Handle { point: Point, pivot: Point }

pub fn handles_of(fixture: Fixture) -> List<Handle> {
  Rect { left, top, right, bottom } = fixture.rect
  ends = both_ways(Point { x: left, y: top }, Point { x: right, y: bottom })
  if fixture.kind == :round_drain { return [] }
  if not fixture.kind.is_solid { return ends }
  ends + both_ways(Point { x: right, y: top }, Point { x: left, y: bottom })
}

fn both_ways(a: Point, b: Point) -> List<Handle> {
  [Handle { point: a, pivot: b }, Handle { point: b, pivot: a }]
}

// Makes it reach from `pivot` to `to`. A channel turns to whichever direction is closer.
pub fn stretched(fixture: Fixture, pivot: Point, to: Point, room: Room) -> Fixture {
  claim result == Fixture { ..fixture, rect: result.rect }

  (x, y) = (to.x.clamp(0, room.width), to.y.clamp(0, room.depth))
  runs_east = if fixture.kind == :door {
    fixture.rect.depth() == 0
  } else {
    (x - pivot.x).abs() >= (y - pivot.y).abs()
  }

  width = if fixture.kind.is_solid or runs_east { (x - pivot.x).abs() } else { 0 }
  depth = if fixture.kind.is_solid or not runs_east { (y - pivot.y).abs() } else { 0 }
  corner = Point {
    x: if x < pivot.x { pivot.x - width } else { pivot.x },
    y: if y < pivot.y { pivot.y - depth } else { pivot.y },
  }

  Fixture { ..fixture, rect: kept_inside(room, corner, width, depth) }
}

// Swaps its width and depth, about its middle. It's none if the room is too small for that.
pub fn turned(fixture: Fixture, room: Room) -> Fixture? {
  claim match result {
    some(it) => it == Fixture { ..fixture, rect: it.rect }
      and is_same_size(fixture, it)
      and it.rect.width() == fixture.rect.depth()
    none => fixture.rect.width() > room.depth or fixture.rect.depth() > room.width
  }

  (width, depth) = (fixture.rect.width(), fixture.rect.depth())
  if width > room.depth or depth > room.width { return none }
  shift = (width - depth) / 2
  corner = Point { x: fixture.rect.left + shift, y: fixture.rect.top - shift }
  Fixture { ..fixture, rect: kept_inside(room, corner, depth, width) }
}

// Puts a door in the middle of another wall. It's none if the wall is too short.
pub fn rehung(door: Fixture, wall: Compass, room: Room) -> Fixture? {
  spec length = door.rect.width() + door.rect.depth()
  claim if result is some(hung) { hung == Fixture { ..door, rect: hung.rect } }
  claim if door.kind == :door and door.fits(room) {
    match result {
      some(hung) => hung.fits(room)
        and hung.rect.wall() == wall
        and hung.rect.width() + hung.rect.depth() == length
      none => length > if wall is :north | :south { room.width } else { room.depth }
    }
  }

  line = room.rect().side(wall)
  middle = Point { x: (line.left + line.right) / 2, y: (line.top + line.bottom) / 2 }
  rect = try door_near(room, middle, door.rect.width() + door.rect.depth())
  if rect.wall() == wall { Fixture { ..door, rect } } else { none }
}

table usual_size(kind: Kind) -> (Size, Size) {
  :round_drain => (0, 0)
  :channel     => (12, 0)
  :door        => (9, 0)
  :pool        => (20, 14)
  :round_pool  => (16, 16)
  :block       => (5, 5)
}

// Adds a fixture of the usual size in the clearest place there is, and returns its id.
pub fn add_new(edit plan: Plan, kind: Kind) -> u32 fails Refusal {
  claim every fixture in old plan.fixtures { plan.fixtures.has(fixture) }

  if plan.fixtures.size >= most_fixtures { fail Refusal.full }
  id = unused_id(plan)
  (width, depth) = usual_size(kind)
  rect = kept_inside(plan.room, Point { x: 0, y: 0 }, width, depth)
  fixture = Fixture {
    id,
    name: unused_name(plan, kind),
    kind,
    rect,
    level: usual_level(plan, kind),
  }

  places = plan.room.rect().points().map(corner => moved(fixture, corner, plan.room))
  for place in places.sorted_by(it => -clearance(plan, it)) {
    plan.put(place) catch _ { continue }
    return id
  }

  fail Refusal.no_space(kind)
}

// The square of the gap to the nearest fixture or wall. A door leaves out the wall that it's in.
fn clearance(plan: Plan, fixture: Fixture) -> Int {
  rect = fixture.rect
  sideways = min(rect.left, plan.room.width - rect.right)
  endways = min(rect.top, plan.room.depth - rect.bottom)
  to_wall = if fixture.kind == :door { max(sideways, endways) } else { min(sideways, endways) }
  var nearest = to_wall * to_wall
  for other in plan.fixtures {
    across = max(max(other.rect.left - rect.right, rect.left - other.rect.right), 0)
    down = max(max(other.rect.top - rect.bottom, rect.top - other.rect.bottom), 0)
    nearest = min(nearest, across * across + down * down)
  }

  nearest
}

fn unused_id(plan: Plan) -> u32 {
  claim every fixture in plan.fixtures { fixture.id != result }

  var id: u32 = 1
  while plan.find(id) is not none { id += 1 }
  id
}

// Drains are lettered, and everything else is numbered.
fn unused_name(plan: Plan, kind: Kind) -> Name {
  var count = 0
  loop {
    name = if kind.is_drain and count < 26 {
      "Drain {Char(u8('A' + count))}"
    } else {
      "{kind.title} {count + 1}"
    }

    if not plan.fixtures.any(it => it.name == name) {
      return Name.of(name) else panic("a made-up name is short")
    }

    count += 1
  }
}

// A new drain is set level with the last drain, and a door or a pool with the last of those.
fn usual_level(plan: Plan, kind: Kind) -> Level {
  like = plan.fixtures.last_where(it => it.has_level() and it.kind.is_drain == kind.is_drain)
  like?.level else if kind.is_drain { 45 } else { 75 }
}
