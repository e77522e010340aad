// Turns values at the grid's points into SVG paths, whose unit is one step of the grid.
import ../rules/grid { Point }
import ../rules/mesh { Mesh }

pub data Spot { x: F64, y: F64 }

pub fn Spot.text(self) -> Text { "{@x.round_to(2)} {@y.round_to(2)}" }

pub fn Spot.nearest_point(self) -> Point { Point { x: whole_steps(@x), y: whole_steps(@y) } }

fn whole_steps(distance: F64) -> Int { distance.round().to_int_clamped(-10_000, 10_000) }

pub fn Spot.toward(self, other: Spot, share: F64) -> Spot {
  Spot { x: @x + (other.x - @x) * share, y: @y + (other.y - @y) * share }
}

// `area` is a path to fill. `edge` is its border, less the parts along walls, pools and blocks.
pub data Outline { area: Text = "", edge: Text = "" }

// Outlines the floor where `field` is above zero, by marching squares.
pub fn outline(mesh: Mesh, field: [F64]) -> Outline {
  var found = Outline {}
  row = mesh.room.width + 1
  for y in 0..mesh.room.depth {
    // Squares that are wholly inside are joined into strips, which keeps the path short.
    var strip = 0
    for x in 0..row {
      (cell, below) = (y * row + x, (y + 1) * row + x)
      inside = if mesh.has_square(x, y) {
        is_in(field[cell]) + is_in(field[cell + 1]) + is_in(field[below]) + is_in(field[below + 1])
      } else {
        0
      }

      if inside == 4 {
        strip += 1
        continue
      }

      if strip > 0 { found.area.add("M{x - strip} {y}h{strip}v1h-{strip}z") }
      strip = 0
      if inside > 0 {
        cut_square(edit found, x, y, [field[cell], field[cell + 1], field[below + 1], field[below]])
      }
    }
  }

  found
}

fn is_in(value: F64) -> Int {
  if value > 0.0 { 1 } else { 0 }
}

// `values` go clockwise from the square's northwest corner.
fn cut_square(edit found: Outline, x: Int, y: Int, values: [F64; 4]) {
  (left, top) = (F64(x), F64(y))
  corners = [
    Spot { x: left, y: top }, Spot { x: left + 1.0, y: top },
    Spot { x: left + 1.0, y: top + 1.0 }, Spot { x: left, y: top + 1.0 },
  ]

  var polygon = List<Text>(), crossings = List<Text>()
  for i in 0..4 {
    (here, next) = (values[i], values[(i + 1) % 4])
    if here > 0.0 { polygon.push(corners[i].text()) }
    if (here > 0.0) != (next > 0.0) {
      crossing = corners[i].toward(corners[(i + 1) % 4], here / (here - next)).text()
      polygon.push(crossing)
      crossings.push(crossing)
    }
  }

  found.area.add("M{polygon.join("L")}z")

  // The border runs from each place where the polygon leaves the square's side to the next one.
  if values[0] <= 0.0 { crossings.push(crossings.remove(0)) }
  for pair in crossings.chunks(2) { found.edge.add("M{pair.join("L")}") }
}

// Shares the floor out among `count` owners, and outlines each one's part. Borders are smoothed,
// but every cell's point stays in its owner's part, so that even one cell is seen.
pub fn partition(mesh: Mesh, owners: [Size], count: Size) -> List<Outline> {
  shares = List.filled_by(count, owner => smoothed(mesh, owners.map(it => if it == owner {
    1.0
  } else {
    0.0
  })))

  var first = List.filled(owners.size, 0.0), second = List.filled(owners.size, 0.0)
  for share in shares {
    for cell, value in share {
      second[cell] = max(second[cell], min(first[cell], value))
      first[cell] = max(first[cell], value)
    }
  }

  List.filled_by(count, owner => outline(mesh, List.filled_by(owners.size, cell => {
    share = shares[owner][cell]
    lead = share - if share < first[cell] { first[cell] } else { second[cell] }
    if owners[cell] == owner { max(lead, least_lead) } else { min(lead, -least_lead) }
  })))
}

const least_lead = 0.05

pub fn region(mesh: Mesh, is_chosen: [Bool]) -> Outline {
  if not is_chosen.has(true) { return Outline {} }
  partition(mesh, is_chosen.map(it => Size(if it { 0 } else { 1 })), 2)[0]
}

fn smoothed(mesh: Mesh, take field: List<F64>) -> List<F64> {
  for _ in 0..2 { field = blur(mesh, blur(mesh, field, 1, 0), 0, 1) }
  field
}

// Averages each cell with the floor on either side of it, along one axis.
fn blur(mesh: Mesh, field: [F64], east: Int, south: Int) -> List<F64> {
  room = mesh.room
  step = east + south * (room.width + 1)
  var blurred = List.filled(field.size, 0.0), cell = 0
  for y in 0..=room.depth {
    for x in 0..=room.width {
      has_before = x >= east and y >= south and mesh.quarters[cell - step] > 0
      has_after =
        x + east <= room.width and y + south <= room.depth and mesh.quarters[cell + step] > 0
      before = field[if has_before { cell - step } else { cell }]
      after = field[if has_after { cell + step } else { cell }]
      blurred[cell] = (before + field[cell] + after) / 3.0
      cell += 1
    }
  }

  blurred
}
