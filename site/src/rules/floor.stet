// Everything that follows from a plan, worked out together so that the parts always agree.
import ./demands { Conflict }
import ./fixture { Fixture }
import ./grid { Point }
import ./mesh { Mesh }
import ./plan { Plan }
import ./runoff { Runoff }
import ./steepness { mark_steep }
import ./surface { Surface }

pub type Floor {
  pub readonly plan: Plan,
  pub readonly surface: Surface,
  pub readonly runoff: Runoff,
  pub readonly steep: List<Conflict?>,
}
  claim @runoff.fates.size == @surface.mesh.size() and @steep.size == @surface.mesh.size()

pub fn Floor.new(plan: Plan) -> Floor { Floor.on_mesh(plan, Mesh(plan.room, plan.fixtures)) }

// The mesh has to be that of the plan's pools and blocks.
pub fn Floor.on_mesh(plan: Plan, take mesh: Mesh) -> Floor {
  claim identical(result.plan, plan)

  surface = Surface(plan, mesh)
  Floor { plan, runoff: Runoff(surface), steep: mark_steep(surface), surface }
}

// In micrometres above the slab.
pub fn Floor.height_at(self, point: Point) -> Int { @surface.heights[@plan.room.cell_at(point)] }

pub fn Floor.has_cell(self, cell: Size) -> Bool { @surface.mesh.quarters[cell] > 0 }

// The drain, pool or door that fixes the height of this cell.
pub fn Floor.fixture_at(self, cell: Size) -> read Fixture? {
  @plan.find((try @surface.anchors[cell]).id)
}

// The lowest and highest heights on the floor, which are both 0 if there isn't any floor.
pub fn Floor.height_range(self) -> (Int, Int) {
  var lowest: Int? = none, highest = 0
  for cell, height in @surface.heights {
    if not @has_cell(cell) { continue }
    lowest = min(height, lowest else height)
    highest = max(height, highest)
  }

  (lowest else 0, highest)
}
