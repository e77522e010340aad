// Plans to start from. Places are in steps of 10 cm, as (x, y, width, depth).
import ./rules/fixture { Fixture, Kind, Level, Name }
import ./rules/grid { Point, Room, rect_at }
import ./rules/plan { Plan }

pub table Example | title: Str {
  hall            | "Thermal hall"
  gallery         | "Shower gallery"
  rotunda         | "Plunge room"
  empty           | "Empty room"
}

data Item { name: Name, kind: Kind, place: (Int, Int, Int, Int), level: Level }

fn item(name: Name, kind: Kind, place: (Int, Int, Int, Int), level: Level = 40) -> Item {
  Item { name, kind, place, level }
}

pub fn Example.plan(self) -> Plan {
  (room, items) = match self {
    :hall => (Room { width: 96, depth: 64 }, hall_items())
    :gallery => (Room { width: 70, depth: 44 }, gallery_items())
    :rotunda => (Room { width: 64, depth: 64 }, rotunda_items())
    :empty => (Room { width: 60, depth: 40 }, List<Item>())
  }

  var plan = Plan(room)
  plan.name = Name.of(@title) else panic("an example's title is too long")
  for index, it in items {
    (x, y, width, depth) = it.place
    rect = rect_at(Point { x, y }, width, depth) else panic("{it.name} is too large")
    fixture = Fixture { id: u32(index + 1), name: it.name, kind: it.kind, rect, level: it.level }
    plan.put(fixture) catch _ { panic("{it.name} doesn't fit in its example") }
  }

  plan
}

// Drain C starts too far from the east end, so that there's something to put right.
fn hall_items() -> List<Item> {
  [
    item("Drain A", :channel, (8, 35, 24, 0), 48),
    item("Drain B", :round_drain, (56, 13, 0, 0), 42),
    item("Drain C", :round_drain, (48, 50, 0, 0), 42),
    item("Warm pool", :pool, (0, 0, 38, 22), 74),
    item("Cold plunge", :round_pool, (66, 18, 20, 20), 72),
    item("Changing rooms", :door, (0, 48, 0, 10), 72),
    item("Steam room", :door, (76, 64, 10, 0), 72),
    item("Bench", :block, (18, 58, 20, 6)),
  ]
}

// The door is too high for the channel in front of it.
fn gallery_items() -> List<Item> {
  [
    item("Drain A", :channel, (3, 2, 18, 0), 45),
    item("Drain B", :channel, (26, 2, 18, 0), 45),
    item("Drain C", :channel, (49, 2, 18, 0), 45),
    item("Drain D", :channel, (12, 24, 0, 14), 45),
    item("West screen", :block, (23, 0, 1, 14)),
    item("East screen", :block, (46, 0, 1, 14)),
    item("Sauna", :block, (48, 28, 22, 16)),
    item("Foot bath", :pool, (30, 36, 18, 8), 84),
    item("Entrance", :door, (0, 26, 0, 10), 85),
  ]
}

fn rotunda_items() -> List<Item> {
  [
    item("Drain A", :round_drain, (11, 11, 0, 0), 45),
    item("Drain B", :round_drain, (53, 11, 0, 0), 45),
    item("Drain C", :round_drain, (53, 53, 0, 0), 45),
    item("Drain D", :round_drain, (11, 53, 0, 0), 45),
    item("Hot spring", :round_pool, (18, 18, 28, 28), 75),
    item("Entrance", :door, (26, 64, 12, 0), 72),
    item("Terrace", :door, (26, 0, 12, 0), 72),
  ]
}

expect Example.all.map(it => it.plan().fixtures.size) == [8, 9, 7, 0]
