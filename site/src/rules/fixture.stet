// The things that the tiler places in the room, and the ground that each one takes up.
import json { Json }
import ./grid { Point, Rect, Room }

pub const lowest_level = 30
pub const highest_level = 400

// The height of a finished surface, in millimetres above zero.
pub type Level = Int where lowest_level <= it <= highest_level

pub type Name = Text where 1 <= it.size <= 120

pub table Kind | title: Str    | is_drain: Bool | is_solid: Bool {
  round_drain  | "Round drain" | true           | false
  channel      | "Channel"     | true           | false
  door         | "Door"        | false          | false
  pool         | "Pool"        | false          | true
  round_pool   | "Round pool"  | false          | true
  block        | "Block"       | false          | true
}

pub Kind is Json

// A block is a column, a bench or a piece of wall. It has no fixed height, so its level is unused.
// A door that `is_flush` has the floor brought down to it, even if water then collects there.
pub data Fixture is Json {
  key id: u32,
  name: Name,
  kind: Kind,
  rect: Rect,
  level: Level,
  is_flush: Bool = false,
}

pub fn Fixture.has_level(self) -> Bool { @kind != :block }

pub fn Fixture.is_pool(self) -> Bool { @kind is :pool | :round_pool }

// The two differ in nothing but their place. Their height and their size are the same.
pub spec fn is_shifted(was: Fixture, now: Fixture) -> Bool {
  now == Fixture { ..was, rect: now.rect }
    and now.rect.width() == was.rect.width()
    and now.rect.depth() == was.rect.depth()
}

// Whether it has the shape of its kind, and is somewhere that its kind can go.
pub fn Fixture.fits(self, room: Room) -> Bool {
  (width, depth) = (@rect.width(), @rect.depth())
  is_line = (width == 0) != (depth == 0)
  is_in_shape = match @kind {
    :round_drain => width == 0 and depth == 0
    :channel => is_line
    :door => is_line and @rect.is_along_wall(room)
    :pool | :round_pool | :block => width > 0 and depth > 0
  }

  is_in_shape and @rect.is_inside(room)
}

// Whether it takes the place of the floor in the grid square whose northwest corner is given.
pub fn Fixture.covers(self, square: Point) -> Bool {
  spec is_under = @rect.has(square) and @rect.has(Point { x: square.x + 1, y: square.y + 1 })
  claim match @kind {
    :pool | :block => result == is_under
    :round_pool => is_under or not result
    :round_drain | :channel | :door => not result
  }

  @kind.is_solid
    and @rect.left <= square.x < @rect.right
    and @rect.top <= square.y < @rect.bottom
    and (@kind != :round_pool or is_in_oval(@rect, square))
}

// This compares the square's middle with the oval, in half steps so that all numbers are whole.
fn is_in_oval(rect: Rect, square: Point) -> Bool {
  proved require rect.has(square)

  across = (2 * square.x + 1 - rect.left - rect.right) * rect.depth()
  down = (2 * square.y + 1 - rect.top - rect.bottom) * rect.width()
  size = rect.width() * rect.depth()

  // These bounds show the prover that the squares can't overflow.
  prove across.abs() <= 50_000 and down.abs() <= 50_000
  across * across + down * down <= size * size
}

// Whether the point is in it or on its edge.
pub fn Fixture.holds(self, point: Point) -> Bool {
  claim if @kind != :round_pool { result == @rect.has(point) }
  claim if result { @rect.has(point) }

  @rect.has(point) and (@kind != :round_pool or squares_round(point).any(square => @covers(square)))
}

// The four grid squares that meet at a point.
pub fn squares_round(point: Point) -> [Point; 4] {
  Point { x, y } = point
  [Point { x: x - 1, y: y - 1 }, Point { x, y: y - 1 }, Point { x: x - 1, y }, point]
}

// Two solids that touch only at a corner would share a cell, through which water would seem to
// pass.
pub fn meet_at_corner(a: Fixture, b: Fixture) -> Bool {
  a.kind is :block | :pool
    and b.kind is :block | :pool
    and (a.rect.right == b.rect.left or b.rect.right == a.rect.left)
    and (a.rect.bottom == b.rect.top or b.rect.bottom == a.rect.top)
}

// One point can't have two fixed heights, and a block mustn't bury a drain or a door. A block may
// overlap another block or a pool, which is how odd shapes are made.
pub fn collide(a: Fixture, b: Fixture) -> Bool {
  claim if a.has_level() and b.has_level() and not result {
    every point: Point { not (a.holds(point) and b.holds(point)) }
  }

  if a.kind.is_solid and b.kind.is_solid and not (a.is_pool() and b.is_pool()) {
    return meet_at_corner(a, b)
  }

  for y in max(a.rect.top, b.rect.top)..min(a.rect.bottom, b.rect.bottom) + 1 {
    invariant every point: Point { point.y >= y or not (a.holds(point) and b.holds(point)) }

    for x in max(a.rect.left, b.rect.left)..min(a.rect.right, b.rect.right) + 1 {
      invariant every point: Point {
        point.y != y or point.x >= x or not (a.holds(point) and b.holds(point))
      }

      if a.holds(Point { x, y }) and b.holds(Point { x, y }) { return true }
    }
  }

  false
}
