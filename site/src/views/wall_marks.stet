// The heights to mark on one wall, as a drawing and as a table.
import fields
import extra/data_table
import ../rules/marks { Mark, Wall }
import ../rules/plan { Job }
import ../rules/units { to_mm }
import ../words { metres }

// `from_room_wall` counts steps from the room's west or north wall. The rest are in whole
// millimetres, and all but the bed are worked out from one rounded height, so that they add up.
data Row { from_room_wall: Int, height: Int, to_tile: Int, to_mortar: Int, bed: Int }
Row is fields.Fields

fn row_for(wall: Wall, mark: Mark, job: Job) -> Row {
  height = to_mm(mark.height)
  to_tile = job.line_mm - height
  from_room_wall = wall.distance_to(mark)
  Row { from_room_wall, height, to_tile, to_mortar: to_tile + job.tile_mm, bed: to_mm(mark.bed) }
}

// A block's name may be shared, or missing from the plan, so its faces say where they are.
fn caption_of(wall: Wall) -> Text {
  length = metres(wall.length())
  if not wall.is_on_block { return length }
  (distance, side) = if wall.runs_east() {
    (wall.line.top, "north")
  } else {
    (wall.line.left, "west")
  }

  "{length} long, {metres(distance)} from the {side} wall"
}

// `lowest` and `highest` are the same for every wall, so that they're all drawn to one scale.
pub view WallMarks(wall: Wall, job: Job, lowest: Int, highest: Int) {
  live rows = wall.stretches.flat_map(marks => marks.map(mark => row_for(wall, mark, job)))
  live columns = [
    ("from_room_wall", if wall.runs_east() { "From west" } else { "From north" }),
    ("height", "Floor"),
    ("to_tile", "To tile"),
    ("to_mortar", "To mortar"),
    ("bed", "Bed"),
  ].map(
    ((field, label)) => data_table.column(field, label, sortable: false, width: 60, numeric: true)
  )
  live table = data_table.table(@rows, row => "{row.from_room_wall}", @columns, is_paged: false)

  <article class="wall">
    <h3>{wall.name}" "<small class.placed={wall.is_on_block}>{caption_of(wall)}</small></h3>
    <Elevation wall={wall} lowest={lowest} highest={highest}/>
    <data_table.Table table={@table} label="Marks on {wall.name}" cards={false}>
      view cell(row, field) {
        match field {
          "from_room_wall" => "{metres(row.from_room_wall)}"
          "height" => "+{row.height}"
          "to_tile" => <strong>"{row.to_tile}"</strong>
          "to_mortar" => "{row.to_mortar}"
          else => "{row.bed}"
        }
      }
    </data_table.Table>
  </article>
}

const drawn_width = 400.0
const drawn_height = 56.0

// The floor's edge, standing on the slab. Its height is much exaggerated.
view Elevation(wall: Wall, lowest: Int, highest: Int) {
  live across = drawn_width / F64(wall.length())
  live up = drawn_height / F64(max(highest - lowest, 1))

  fn spot(from_end: Int, height: Int) -> (F64, F64) {
    ((F64(from_end) * @across).round_to(1), (F64(lowest - height) * @up).round_to(1))
  }

  <svg
    viewBox="-6 {-drawn_height - 6.0} {drawn_width + 12.0} {drawn_height + 12.0}"
    role="img"
    aria-label="The floor along {wall.name}"
  >
    <rect class="slab" width={drawn_width} height="4"/>
    for i, marks in wall.stretches key i {
      spots = marks.map(it => spot(it.from_end, it.height))
      (from, to) = (marks[0].from_end, marks[marks.size - 1].from_end)
      base = line_through(List.filled_by(to - from + 1, it => spot(to - it, wall.slab[to - it])))
      <path class="bed" d="M{line_through(spots)}L{base}z"/>
      <path class="slab" d="M{base}V1H{spot(to, 0).0}z"/>
      <path class="edge" d="M{line_through(spots)}"/>
      for j, (x, y) in spots key j { <circle cx={x} cy={y} r="2.6"/> }
    }
  </svg>
}

fn line_through(spots: [(F64, F64)]) -> Text { spots.map(((x, y)) => "{x} {y}").join("L") }
