// A model of the floor, with a tile for each grid square, standing on its bed of mortar.
import ../rules/fixture { Fixture }
import ../rules/floor { Floor }
import ../rules/grid { Point }
import ../rules/units { microns_per_mm }
import ./frame { hue_of }

// A colour in OKLCH.
pub data Paint { light: F64, chroma: F64, hue: Int }

pub fn Paint.text(self) -> Text { "oklch({@light.round_to(3)} {@chroma} {@hue})" }

pub fn Paint.darker(self, amount: F64) -> Paint { Paint { ..self, light: @light - amount } }

const mortar = Paint { light: 0.68, chroma: 0.02, hue: 80 }
const stone = Paint { light: 0.52, chroma: 0.015, hue: 215 }
const coping = Paint { light: 0.95, chroma: 0.02, hue: 88 }
const pool_water = Paint { light: 0.54, chroma: 0.088, hue: 207 }
const puddle = Paint { light: 0.72, chroma: 0.13, hue: 250 }
const steep = Paint { light: 0.7, chroma: 0.17, hue: 35 }
const grate = Paint { light: 0.32, chroma: 0.02, hue: 215 }
const sill = Paint { light: 0.78, chroma: 0.1, hue: 78 }

// Its heights go clockwise from its northwest corner, and `side` is the paint of what's under it.
// A side is bare if the next tile that way is lower or missing. They go clockwise from the north.
pub data Tile {
  square: Point,
  heights: [Int; 4],
  top: Paint,
  side: Paint,
  is_bare: [Bool; 4] = [true; 4],
}

pub fn tiles_of(floor: Floor) -> List<Tile> {
  block_height = floor.height_range().1 + 12 * microns_per_mm
  var tiles = floor.plan.fixtures.filter(it => it.kind == :door).flat_map(door => sill_tiles(door))
  for y in 0..floor.plan.room.depth {
    for x in 0..floor.plan.room.width { tiles.push(tile_at(floor, Point { x, y }, block_height)) }
  }

  by_square = Map.of(tiles, it => (it.square, it.heights))
  for edit tile in tiles {
    for side in 0..4 { tile.is_bare[side] = not is_hidden(tile, side, by_square) }
  }

  tiles
}

pub fn corners_of(square: Point) -> [Point; 4] {
  Point { x, y } = square
  [square, Point { x: x + 1, y }, Point { x: x + 1, y: y + 1 }, Point { x, y: y + 1 }]
}

fn tile_at(floor: Floor, square: Point, block_height: Int) -> Tile {
  fixtures = floor.plan.fixtures
  if fixtures.any(it => it.kind == :block and it.covers(square)) {
    return Tile { square, heights: [block_height; 4], top: stone, side: stone }
  }

  corners = corners_of(square)
  if fixtures.first_where(it => it.covers(square)) is some(pool) {
    is_rim = corners.any(it => floor.has_cell(floor.plan.room.cell_at(it)))
    top = if is_rim { coping } else { pool_water }
    return Tile { square, heights: [pool.level * microns_per_mm; 4], top, side: top }
  }

  [a, b, c, d] = corners
  heights = [floor.height_at(a), floor.height_at(b), floor.height_at(c), floor.height_at(d)]
  cells = corners.map(it => floor.plan.room.cell_at(it))
  Tile { square, heights, top: lit(paint_for(floor, cells), heights), side: mortar }
}

// A fault at any corner shows on the whole tile.
fn paint_for(floor: Floor, cells: [Size]) -> Paint {
  if cells.any(it => floor.surface.is_drain(it)) { return grate }
  if cells.any(it => floor.steep[it] is not none) { return steep }
  if cells.any(it => floor.runoff.fates[it] is :puddle(_)) { return puddle }
  :outlet(drain) = floor.runoff.fates[cells[0]] else return puddle
  Paint { light: 0.84, chroma: 0.06, hue: hue_of(floor.plan, drain) }
}

// The light comes from the northwest.
fn lit(paint: Paint, heights: [Int; 4]) -> Paint {
  [northwest, northeast, southeast, southwest] = heights
  rise_east = F64(northeast + southeast - northwest - southwest) / 2.0
  rise_south = F64(southwest + southeast - northwest - northeast) / 2.0
  paint.darker(-((rise_east * 0.8 + rise_south * 0.6) / 22_000.0).clamp(-0.16, 0.1))
}

// A door's own height shows as a sill outside the room, so that a step can be seen.
fn sill_tiles(door: Fixture) -> List<Tile> {
  points = door.rect.points()
  shifts = match door.rect.wall() {
    :north => [Point { x: 0, y: -1 }, Point { x: 0, y: -2 }]
    :east => [Point { x: 0, y: 0 }, Point { x: 1, y: 0 }]
    :south => [Point { x: 0, y: 0 }, Point { x: 0, y: 1 }]
    :west => [Point { x: -1, y: 0 }, Point { x: -2, y: 0 }]
  }

  points[..points.size - 1].flat_map(point => shifts.map(shift => Tile {
    square: point.plus(shift),
    heights: [door.level * microns_per_mm; 4],
    top: sill,
    side: sill,
  }))
}

// The ways to the next square across each side of a tile, clockwise from the north.
const neighbours = [
  Point { x: 0, y: -1 },
  Point { x: 1, y: 0 },
  Point { x: 0, y: 1 },
  Point { x: -1, y: 0 },
]

fn is_hidden(tile: Tile, side: Size, by_square: Map<Point, [Int; 4]>) -> Bool {
  other = by_square.get(tile.square.plus(neighbours[side])) else return false
  other[(side + 3) % 4] >= tile.heights[side]
    and other[(side + 2) % 4] >= tile.heights[(side + 1) % 4]
}
