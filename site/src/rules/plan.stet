// A plan is all that the tiler decides. The floor is worked out from it, and never changes it.
import json { Json }
import ./fixture { Fixture, Kind, Level, Name, collide, is_shifted, lowest_level, meet_at_corner }
import ./grid { Rect, Room }
import ./survey { Survey }
import ./units { microns_per_mm }

pub const most_fixtures = 60
pub const steepest_slope = 120

// A slope in millimetres for each metre, so 15 is 1.5%.
pub type Slope = Int where 1 <= it <= steepest_slope

pub data Slopes is Json { least: Slope, most: Slope } where least <= most

// No tile is thicker than the lowest height that can be fixed, so it clears a slab that's at zero.
pub const thickest_tile = lowest_level
pub const deepest_least_bed = 100
pub const most_spare = 50
pub const largest_bag = 1000
pub const lowest_line = 500
pub const highest_line = 2000

pub type TileDepth = Int where 0 <= it <= thickest_tile
pub type LeastBed = Int where 0 <= it <= deepest_least_bed
pub type Spare = Int where 0 <= it <= most_spare
pub type BagYield = Int where 1 <= it <= largest_bag
pub type LineHeight = Int where lowest_line <= it <= highest_line

// How the floor will be built.
pub data Job is Json {
  // The tile and its adhesive, which lie between the mortar and the finished surface.
  tile_mm: TileDepth = 12,
  spare_percent: Spare = 10,
  bag_litres: BagYield = 13,
  // The level line round the walls that marks are measured down from. Zero is this far below it.
  line_mm: LineHeight = 1000,
  least_bed_mm: LeastBed = 0,
  // Whether the slab is cut to leave that bed, even where the floor could be raised instead.
  is_slab_cut: Bool = false,
}

// The least that there has to be between the slab and the top of the tile, in micrometres.
pub fn Job.build_up(self) -> Int { (@least_bed_mm + @tile_mm) * microns_per_mm }

pub type Refusal =
  | out_of_place(name: Text)
  | collision(name: Text, other: Text)
  | corner(name: Text, other: Text)
  | no_space(Kind)
  | full

pub type Plan {
  pub name: Name,
  pub readonly room: Room,
  pub readonly fixtures: List<Fixture>,
  pub slopes: Slopes,
  pub job: Job,
  pub survey: Survey? = none,
}
  claim is_sound(@room, @fixtures)

pub Plan is Json

// Everything is in the room, with an id of its own, and nothing collides.
pub fn is_sound(room: Room, fixtures: [Fixture]) -> Bool {
  fixtures.size <= most_fixtures and every i, a in fixtures {
    a.fits(room) and every j, b in fixtures { i == j or (a.id != b.id and not collide(a, b)) }
  }
}

pub fn Plan.new(room: Room) -> Plan {
  Plan {
    name: "New floor",
    room,
    fixtures: [],
    slopes: Slopes { least: 10, most: 25 },
    job: Job {},
  }
}

pub fn Plan.find(self, id: u32) -> read Fixture? { @fixtures.first_where(it => it.id == id) }

pub fn Plan.drains(self) -> List<Fixture> { @fixtures.filter(it => it.kind.is_drain) }

// Adds a fixture, or replaces the one that has its id.
pub fn Plan.put(edit self, fixture: Fixture) fails Refusal {
  claim if fails { identical(self, old self) } else { @fixtures.has(fixture) }
  claim every other in old @fixtures { other.id == fixture.id or @fixtures.has(other) }
  claim self == Plan { ..old self, fixtures: @fixtures }
  claim if succeeds {
    match (old @fixtures).find_where(it => it.id == fixture.id) {
      some(index) => @fixtures.size == old @fixtures.size and every i, now in @fixtures {
        now == if i == index { fixture } else { old @fixtures[i] }
      }
      none => @fixtures == old @fixtures + [fixture]
    }
  }

  if not fixture.fits(@room) { fail Refusal.out_of_place(fixture.name) }
  if @fixtures.first_where(it => is_in_the_way(it, fixture)) is some(other) {
    if meet_at_corner(fixture, other) and not (fixture.is_pool() and other.is_pool()) {
      fail Refusal.corner(fixture.name, other.name)
    }

    fail Refusal.collision(fixture.name, other.name)
  }

  if @fixtures.find_where(it => it.id == fixture.id) is some(index) {
    @fixtures[index] = fixture
  } else {
    if @fixtures.size >= most_fixtures { fail Refusal.full }
    @fixtures.push(fixture)
  }
}

fn is_in_the_way(other: Fixture, fixture: Fixture) -> Bool {
  other.id != fixture.id and (collide(other, fixture) or collide(fixture, other))
}

// A height takes up no ground, so this is never refused.
pub fn Plan.set_level(edit self, index: Size, level: Level) {
  claim self == Plan { ..old self, fixtures: @fixtures } and @fixtures.size == old @fixtures.size
  claim every i, was in old @fixtures {
    @fixtures[i] == if i == index { Fixture { ..was, level } } else { was }
  }

  @fixtures[index].level = level
}

pub fn Plan.remove(edit self, id: u32) {
  claim every fixture in old @fixtures { @fixtures.has(fixture) == (fixture.id != id) }
  claim every fixture in @fixtures { (old @fixtures).has(fixture) }
  claim self == Plan { ..old self, fixtures: @fixtures }

  if @fixtures.find_where(it => it.id == id) is some(index) { _ = @fixtures.remove(index) }
}

// Moves the east and south walls, and their doors with them.
pub fn Plan.resize(edit self, room: Room) fails Refusal {
  claim if fails { identical(self, old self) } else { @room == room }
  claim @name == old @name and @slopes == old @slopes and @job == old @job
  claim @survey == old @survey
  claim @fixtures.size == old @fixtures.size
  claim every i, was in old @fixtures { is_carried(was, @fixtures[i]) }

  var resized = Plan { ..self, room, fixtures: [] }
  for done, fixture in @fixtures {
    invariant resized.fixtures.size == done
    invariant every i, now in resized.fixtures { is_carried(@fixtures[i], now) }

    rect = if fixture.kind == :door { follow_wall(fixture.rect, @room, room) } else { fixture.rect }
    resized.put(Fixture { ..fixture, rect })
  }

  self = resized
}

// Nothing about it has changed, unless it's a door that has gone with its wall.
spec fn is_carried(was: Fixture, now: Fixture) -> Bool {
  if was.kind != :door { return now == was }
  is_as_far_along = if was.rect.depth() == 0 {
    now.rect.left == was.rect.left
  } else {
    now.rect.top == was.rect.top
  }

  is_shifted(was, now) and now.rect.wall() == was.rect.wall() and is_as_far_along
}

fn follow_wall(door: Rect, from: Room, to: Room) -> Rect {
  if door.left == from.width { return Rect { ..door, left: to.width, right: to.width } }
  if door.top == from.depth { return Rect { ..door, top: to.depth, bottom: to.depth } }
  door
}
