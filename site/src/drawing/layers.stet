// The paths that make up the picture of a floor.
import ../rules/floor { Floor }
import ../rules/grid { Point, Rect }
import ../rules/thin { cuts_in }
import ../rules/units { microns_per_mm }
import ./outline { Outline, Spot, outline, partition, region }
import ./ridges { heading, inner_ridges }

pub data Catchment { key drain: u32, outline: Outline }

// Its area is all the floor that's lower than `level`, which is in millimetres.
pub data Contour { key level: Int, outline: Outline }

pub data Layers {
  catchments: List<Catchment>,
  puddles: Outline,
  steep: Outline,
  thin: Outline,
  contour_interval: Int,
  contours: List<Contour>,
  ridges: Text,
  arrows: Text,
}

pub fn layers_of(floor: Floor) -> Layers {
  (mesh, drains) = (floor.surface.mesh, floor.plan.drains())

  // Each drain has a part of the floor, and the puddles have the last one.
  owners: List<Size> =
    floor.runoff.fates.map(fate => drains.find_where(it => fate == :outlet(it.id)) else drains.size)
  parts = partition(mesh, owners, drains.size + 1)
  catchments =
    List.filled_by(drains.size, i => Catchment { drain: drains[i].id, outline: parts[i] })

  (lowest, highest) = floor.height_range()
  interval = contour_interval((highest - lowest) / microns_per_mm)
  Layers {
    ridges: catchments.map(it => it.outline.edge).join("") + inner_ridges(floor),
    catchments,
    puddles: parts[drains.size],
    steep: region(mesh, floor.steep.map(it => it is not none)),
    thin: region(mesh, cuts_in(floor).map(it => it > 0)),
    contour_interval: interval,
    contours: contours(floor, lowest, highest, interval),
    arrows: arrows(floor),
  }
}

// The smallest round number of millimetres that makes no more than about 16 lines.
pub fn contour_interval(range: Int) -> Int {
  [2, 5, 10, 20, 50, 100].first_where(it => range <= 16 * it) else (range / 1600 + 1) * 100
}

fn contours(floor: Floor, lowest: Int, highest: Int, interval: Int) -> List<Contour> {
  step = interval * microns_per_mm
  var found = List<Contour>()
  for index in lowest / step + 1..highest.ceil_div(step) {
    depths = floor.surface.heights.map(height => F64(index * step - height))
    found.push(Contour { level: index * interval, outline: outline(floor.surface.mesh, depths) })
  }

  found
}

// Points that are spread evenly over the floor in staggered rows, clear of anything that's fixed.
pub fn scattered_cells(floor: Floor) -> List<Size> {
  room = floor.plan.room
  gap = max(max(room.width, room.depth) / 18, 3)
  var cells = List<Size>()
  for row in 0..room.depth / gap + 1 {
    for column in 0..room.width / gap + 1 {
      point = Point { x: column * gap + row % 2 * (gap / 2) + 2, y: row * gap + 2 }
      if not room.has(point) { continue }
      cell = room.cell_at(point)
      if floor.surface.mesh.quarters[cell] == 4 and floor.surface.causes.anchors[cell] is none {
        cells.push(cell)
      }
    }
  }

  cells
}

pub fn spot_of(point: Point) -> Spot { Spot { x: F64(point.x), y: F64(point.y) } }

pub fn middle_of(rect: Rect) -> Spot {
  Spot { x: F64(rect.left + rect.right) / 2.0, y: F64(rect.top + rect.bottom) / 2.0 }
}

// Each arrow begins at its cell, and points the way that water leaves it.
fn arrows(floor: Floor) -> Text {
  size = F64(max(max(floor.plan.room.width, floor.plan.room.depth), 50)) / 65.0
  var path = ""
  for cell in scattered_cells(floor) {
    way = heading(floor, cell) else continue
    tail = spot_of(floor.plan.room.point_of(cell))
    tip = offset(tail, way, size, 0.0)
    (left, right) =
      (offset(tip, way, -0.36 * size, 0.24 * size), offset(tip, way, -0.36 * size, -0.24 * size))
    path.add("M{tail.text()}L{tip.text()}M{left.text()}L{tip.text()}L{right.text()}")
  }

  path
}

fn offset(from: Spot, way: Spot, ahead: F64, aside: F64) -> Spot {
  Spot { x: from.x + way.x * ahead - way.y * aside, y: from.y + way.y * ahead + way.x * aside }
}

// The line that water follows from a cell until it stops.
pub fn course_path(floor: Floor, start: Size) -> Text {
  points = floor.runoff.course(start).map(cell => floor.plan.room.point_of(cell))
  "M{points.map(it => "{it.x} {it.y}").join("L")}"
}
