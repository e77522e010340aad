// The floor as a network. Nearby cells are linked wherever there's only floor between them, so
// distances and slopes go round pools and blocks, as water does.
import ./fixture { Fixture, squares_round }
import ./grid { Point, Room, grid_mm, longest_side }
import ./plan { Plan }

pub type Millimetres = Int where 1 <= it <= 1000

// What's added to a cell's number to get to another that touches it.
pub type Offset = Int where -longest_side - 2 <= it <= longest_side + 2

// A link may pass over other cells. The first of those is `a + offset`, and the last is
// `b - offset`.
pub data Link { a: Size, b: Size, length: Millimetres, offset: Offset }

pub spec fn joins(link: Link, from: Int, to: Int) -> Bool {
  (link.a == from and link.b == to) or (link.b == from and link.a == to)
}

// The other end from `cell`, which is one of its ends.
pub fn Link.far_end(self, cell: Int) -> Size {
  claim if cell == @a or cell == @b { joins(self, cell, result) }

  if @a == cell { @b } else { @a }
}

// Whether the link goes over this cell, on the way between its ends.
pub spec fn passes(link: Link, cell: Int) -> Bool {
  cell != link.a
    and cell != link.b
    and (cell == link.a + link.offset or cell == link.b - link.offset)
}

// The first and last cells that it passes over. It's none if its ends are next to each other.
pub fn Link.over(self) -> (Int, Int)? {
  claim every cell: Int {
    passes(self, cell) == (result is some(it) and (cell == it.0 or cell == it.1))
  }

  if @offset == 0 or @a + @offset == @b { none } else { (@a + @offset, @b - @offset) }
}

pub fn is_barred(link: Link, barred: [Bool]) -> Bool {
  (first, last) = link.over() else return false
  barred.get(first) == true or barred.get(last) == true
}

pub type Mesh {
  pub readonly room: Room,
  // The pools and blocks that it was made for.
  pub readonly solids: List<Fixture>,
  // How much of each cell is floor, in quarters. A cell by a wall has two.
  pub readonly quarters: List<u8>,
  // These are in the order of `a`, and `b` is always an earlier cell.
  pub readonly links: List<Link>,
  // Whether each grid square is floor, by the cell at its northwest corner.
  is_floor: List<Bool>,
}
  claim @quarters.size == @room.cell_count()
  claim every link in @links { link.a < @quarters.size and link.b < @quarters.size }
  // The rest of it follows from the room and the solids.
  claim @is_floor == floor_squares(@room, @solids)
  claim @quarters == count_quarters(@room, @is_floor)
  claim @links == link_cells(@room, @is_floor)

data Stride { east: Int, north: Int, length: Millimetres, step_east: Int, step_north: Int }

const longest_stride = 3

// With their opposites, these make 32 directions. A distance along them is at most 1.4% more than
// the straight one.
const strides: List<Stride> = [
  (-1, 0),
  (-3, 1), (-2, 1), (-3, 2), (-1, 1), (-2, 3), (-1, 2), (-1, 3),
  (0, 1),
  (1, 3), (1, 2), (2, 3), (1, 1), (3, 2), (2, 1), (3, 1),
].map(((east, north)) => stride(east, north))

fn stride(east: Int, north: Int) -> Stride {
  length = (F64(east).hypot(F64(north)) * F64(grid_mm)).round()
  steps = max(east.abs(), north)
  (step_east, step_north) = (3 * east / (2 * steps), 3 * north / (2 * steps))
  Stride { east, north, length: length.to_int_clamped(1, 1000), step_east, step_north }
}

pub fn Mesh.new(room: Room, fixtures: [Fixture]) -> Mesh {
  claim result.room == room and result.solids == solids_in(fixtures)

  solids = solids_in(fixtures)
  is_floor = floor_squares(room, solids)
  quarters = count_quarters(room, is_floor)
  Mesh { room, solids, quarters, links: link_cells(room, is_floor), is_floor }
}

pub fn solids_in(fixtures: [Fixture]) -> List<Fixture> { fixtures.filter(it => it.kind.is_solid) }

// Whether this is the mesh of the plan's own room, pools and blocks.
pub fn Mesh.is_for(self, plan: Plan) -> Bool {
  claim if result {
    every square: Point {
      is_inside = 0 <= square.x < plan.room.width and 0 <= square.y < plan.room.depth
      @has_square(square.x, square.y)
        == (is_inside and every fixture in plan.fixtures { not fixture.covers(square) })
    }
  }

  @room == plan.room and @solids == solids_in(plan.fixtures)
}

fn floor_squares(room: Room, solids: [Fixture]) -> List<Bool> {
  List.filled_by(room.cell_count(), cell => {
    square = room.point_of(cell)
    square.x < room.width and square.y < room.depth and not solids.any(it => it.covers(square))
  })
}

fn count_quarters(room: Room, is_floor: [Bool]) -> List<u8> {
  List.filled_by(room.cell_count(), cell => {
    squares = squares_round(room.point_of(cell))
    u8(squares.count(it => is_floor_at(room, is_floor, it.x, it.y)))
  })
}

pub fn Mesh.size(self) -> Size { @quarters.size }

// Each link of a cell is listed under that cell, or under one that's a stride or less after it.
pub fn Mesh.links_at(self, cell: Size) -> List<Link> {
  claim every link in result { @links.has(link) and (link.a == cell or link.b == cell) }

  var found = List<Link>()
  for rows in 0..=longest_stride {
    below = cell + rows * (@room.width + 1)
    first = @links.partition_point(it => it.a < below - longest_stride)
    for link in @links[first..] {
      if link.a > below + longest_stride { break }
      if link.a == cell or link.b == cell { found.push(link) }
    }
  }

  found
}

// Whether the grid square with this northwest corner is floor.
pub fn Mesh.has_square(self, x: Int, y: Int) -> Bool { is_floor_at(@room, @is_floor, x, y) }

// Whether the floor has no width at this cell, since its only two squares meet corner to corner.
pub fn Mesh.is_pinched(self, cell: Size) -> Bool {
  Point { x, y } = @room.point_of(cell)
  is_floor = @has_square(x, y)
  @has_square(x - 1, y - 1) == is_floor
    and @has_square(x - 1, y) != is_floor
    and @has_square(x, y - 1) != is_floor
}

fn is_floor_at(room: Room, is_floor: [Bool], x: Int, y: Int) -> Bool {
  0 <= x < room.width and 0 <= y < room.depth and is_floor[y * (room.width + 1) + x]
}

fn link_cells(room: Room, is_floor: [Bool]) -> List<Link> {
  claim every link in result { link.a < room.cell_count() and link.b < room.cell_count() }

  // Each link is as long as the gap that it spans, to the nearest millimetre, and is over floor.
  claim every link in result { is_true_link(room, is_floor, link) }

  // None is left out, in any of the directions.
  claim every a in 0..room.cell_count() {
    every stride in strides { is_linked(room, is_floor, result, a, stride) }
  }

  var links = List<Link>()
  for a in 0..room.cell_count() {
    invariant every cell in 0..a {
      every it in strides { is_linked(room, is_floor, links, cell, it) }
    }

    from = room.point_of(a)
    for done, stride in strides {
      invariant every it in strides[..done] { is_linked(room, is_floor, links, a, it) }

      to = Point { x: from.x + stride.east, y: from.y - stride.north }
      if room.has(to) and is_clear(room, is_floor, from, to) {
        offset = stride.step_east - stride.step_north * (room.width + 1)
        links.push(Link { a, b: room.cell_at(to), length: stride.length, offset })
      }
    }
  }

  links
}

// A link along the grid needs floor on one side of it. Any other needs the whole box round it.
fn is_clear(room: Room, is_floor: [Bool], from: Point, to: Point) -> Bool {
  (left, top) = (min(from.x, to.x), min(from.y, to.y))
  if from.x == to.x {
    return is_floor_at(room, is_floor, left, top) or is_floor_at(room, is_floor, left - 1, top)
  }

  if from.y == to.y {
    return is_floor_at(room, is_floor, left, top) or is_floor_at(room, is_floor, left, top - 1)
  }

  for y in top..max(from.y, to.y) {
    for x in left..max(from.x, to.x) {
      if not is_floor_at(room, is_floor, x, y) { return false }
    }
  }

  true
}

spec fn is_true_link(room: Room, is_floor: [Bool], link: Link) -> Bool {
  (from, to) = (room.point_of(link.a), room.point_of(link.b))
  (across, down) = (200 * (from.x - to.x), 200 * (from.y - to.y))
  (shorter, longer) = (2 * link.length - 1, 2 * link.length + 1)
  shorter * shorter <= across * across + down * down <= longer * longer
    and is_clear(room, is_floor, from, to)
}

// If there's only floor between a cell and the one that's a stride away, a link joins them.
spec fn is_linked(room: Room, is_floor: [Bool], links: [Link], cell: Size, stride: Stride) -> Bool {
  from = room.point_of(cell)
  to = Point { x: from.x + stride.east, y: from.y - stride.north }
  if room.has(to) and is_clear(room, is_floor, from, to) {
    any link in links { link.a == cell and link.b == room.cell_at(to) }
  }
}
