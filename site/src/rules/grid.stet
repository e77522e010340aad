// The room is set out on a grid of 10 cm. Everything is placed, and every height is worked out, at
// the grid's points. Each point stands for a cell of floor, which is the 10 cm square round it.
import json { Json }

pub const grid_mm = 100
pub const steps_per_metre = 10

// The longest wall, in steps of the grid. A larger room would be too slow to reshape during a drag.
pub const longest_side = 150

pub const shortest_side = 10

pub type Side = Int where shortest_side <= it <= longest_side

// x counts steps east from the west wall, and y counts steps south from the north wall.
pub data Point { x: Int, y: Int }

pub fn Point.plus(self, shift: Point) -> Point { Point { x: @x + shift.x, y: @y + shift.y } }

pub data Room is Json { width: Side, depth: Side }

pub fn Room.cell_count(self) -> Int { (@width + 1) * (@depth + 1) }

pub fn Room.has(self, point: Point) -> Bool { 0 <= point.x <= @width and 0 <= point.y <= @depth }

// Cells are numbered row by row, from the northwest corner.
pub fn Room.cell_at(self, point: Point) -> Size {
  require @has(point)
  claim result < @cell_count() and @point_of(result) == point

  point.y * (@width + 1) + point.x
}

pub fn Room.point_of(self, cell: Size) -> Point {
  Point { x: cell % (@width + 1), y: cell / (@width + 1) }
}

pub type Coordinate = Int where 0 <= it <= longest_side

// A rectangle of the grid, with its edges. It may be as thin as a line, or as small as a point.
pub data Rect is Json { left: Coordinate, top: Coordinate, right: Coordinate, bottom: Coordinate }
  where left <= right and top <= bottom

// Returns none if no room could hold it.
pub fn rect_at(corner: Point, width: Int, depth: Int) -> Rect? {
  if width < 0 or depth < 0 or width > longest_side or depth > longest_side { return none }
  left = try Coordinate.of(corner.x)
  top = try Coordinate.of(corner.y)
  Rect { left, top, right: try Coordinate.of(left + width), bottom: try Coordinate.of(top + depth) }
}

pub fn Rect.width(self) -> Coordinate { @right - @left }
pub fn Rect.depth(self) -> Coordinate { @bottom - @top }
pub fn Rect.corner(self) -> Point { Point { x: @left, y: @top } }
pub fn Rect.far_corner(self) -> Point { Point { x: @right, y: @bottom } }

pub fn Rect.has(self, point: Point) -> Bool {
  @left <= point.x <= @right and @top <= point.y <= @bottom
}

pub fn Rect.points(self) -> List<Point> {
  claim every point: Point { result.has(point) == @has(point) }

  across = @width() + 1
  points = List.filled_by(across * (@depth() + 1), i => Point {
    x: @left + i % across,
    y: @top + i / across,
  })

  prove every point: Point {
    if @has(point) {
      points.get((point.y - @top) * across + point.x - @left) == point
    }
  }

  points
}

pub fn Rect.is_inside(self, room: Room) -> Bool { @right <= room.width and @bottom <= room.depth }

pub fn Rect.is_along_wall(self, room: Room) -> Bool {
  (@width() == 0 and (@left == 0 or @left == room.width))
    or (@depth() == 0 and (@top == 0 or @top == room.depth))
}

pub fn Room.rect(self) -> Rect { Rect { left: 0, top: 0, right: @width, bottom: @depth } }

pub table Compass | title: Str {
  north           | "North"
  east            | "East"
  south           | "South"
  west            | "West"
}

pub fn Rect.side(self, side: Compass) -> Rect {
  match side {
    :north => Rect { ..self, bottom: @top }
    :east => Rect { ..self, left: @right }
    :south => Rect { ..self, top: @bottom }
    :west => Rect { ..self, right: @left }
  }
}

// The wall that a door is in.
pub fn Rect.wall(self) -> Compass {
  if @depth() == 0 {
    return if @top == 0 { :north } else { :south }
  }

  if @left == 0 { :west } else { :east }
}

expect Room { width: 20, depth: 10 }.cell_at(Point { x: 3, y: 2 }) == 45
expect rect_at(Point { x: 2, y: 3 }, 4, 0) == Rect { left: 2, top: 3, right: 6, bottom: 3 }
expect rect_at(Point { x: -1, y: 3 }, 4, 0) is none
