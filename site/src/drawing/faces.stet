// Flattens the model's tiles into four-sided faces on the canvas.
import ../rules/grid { Point }
import ./camera { Lens }
import ./outline { Spot }
import ./relief { Paint, Tile, corners_of }

pub data Face { corners: [Spot; 4], paint: Paint }

// What to paint, from the back to the front.
pub fn faces_of(tiles: [Tile], lens: Lens) -> List<Face> {
  var faces = List<Face>()
  for tile in tiles.sorted_by(it => nearness(lens, it.square)) {
    corners = corners_of(tile.square)
    for side in [if lens.toward.x > 0.0 { 1 } else { 3 }, if lens.toward.y > 0.0 { 2 } else { 0 }] {
      if not tile.is_bare[side] { continue }
      next = (side + 1) % 4
      faces.push(Face {
        corners: [
          at(lens, corners[side], tile.heights[side]),
          at(lens, corners[next], tile.heights[next]),
          at(lens, corners[next], 0),
          at(lens, corners[side], 0),
        ],
        paint: tile.side.darker(if side % 2 == 1 { 0.14 } else { 0.06 }),
      })
    }

    faces.push(Face {
      corners: [
        at(lens, corners[0], tile.heights[0]), at(lens, corners[1], tile.heights[1]),
        at(lens, corners[2], tile.heights[2]), at(lens, corners[3], tile.heights[3]),
      ],
      paint: tile.top,
    })
  }

  faces
}

fn nearness(lens: Lens, square: Point) -> Int {
  (1000.0 * (F64(square.x) * lens.toward.x + F64(square.y) * lens.toward.y)).to_int_clamped(
    -1_000_000,
    1_000_000,
  )
}

fn at(lens: Lens, point: Point, height: Int) -> Spot {
  lens.project(F64(point.x), F64(point.y), height)
}
