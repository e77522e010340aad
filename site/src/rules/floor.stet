// Everything that follows from a plan, worked out together so that the parts always agree.
import ./anchor { anchor_of, fixes }
import ./conflict { Conflict }
import ./fixture { Fixture }
import ./grid { Point }
import ./mesh { Mesh }
import ./plan { Plan }
import ./runoff { Runoff, is_an_end, is_runoff_of }
import ./steepness { are_marks_of, mark_steep }
import ./surface { Surface, is_surface_of }

pub type Floor {
  pub readonly plan: Plan,
  pub readonly surface: Surface,
  pub readonly runoff: Runoff,
  pub readonly steep: List<Conflict?>,
}
  claim is_surface_of(@plan, @surface)
  claim is_runoff_of(@surface, @runoff)
  claim every fate in @runoff.fates { is_an_end(@surface, @runoff, fate) }
  claim are_marks_of(@surface, @steep)

pub fn Floor.new(plan: Plan) -> Floor {
  claim identical(result.plan, plan)

  Floor.on_mesh(plan, Mesh(plan.room, plan.fixtures))
}

// A mesh is slow to make, so callers keep one. It's only used if it still suits the plan.
pub fn Floor.on_mesh(plan: Plan, kept: Mesh) -> Floor {
  claim identical(result.plan, plan)

  surface = if kept.is_for(plan) {
    Surface(plan, kept)
  } else {
    Surface(plan, Mesh(plan.room, plan.fixtures))
  }

  Floor { plan, runoff: Runoff(surface), steep: mark_steep(surface), surface }
}

// In micrometres above zero.
pub fn Floor.height_at(self, point: Point) -> Int { @surface.heights[@plan.room.cell_at(point)] }

pub fn Floor.has_cell(self, cell: Size) -> Bool { @surface.mesh.quarters[cell] > 0 }

// Whether water has no way from this cell to any drain, however the floor is sloped.
pub fn Floor.is_cut_off(self, cell: Size) -> Bool { @surface.demands[cell].shedding is none }

// The drain, pool or door that fixes the height of this cell, which has to have one.
pub fn Floor.source_at(self, cell: Size) -> Fixture {
  claim @plan.fixtures.has(result) and fixes(@plan, result, @plan.room.point_of(cell))
  claim @surface.anchors.get(cell) == some(some(anchor_of(result)))

  anchor = @surface.anchors[cell] else panic("every demand comes from a fixture")
  @plan.find(anchor.id) else panic("an anchor is made from a fixture")
}

// The lowest and highest heights on the floor, which are both 0 if there isn't any floor.
pub fn Floor.height_range(self) -> (Int, Int) {
  var lowest: Int? = none, highest = 0
  for cell, height in @surface.heights {
    if not @has_cell(cell) { continue }
    lowest = min(height, lowest else height)
    highest = max(height, highest)
  }

  (lowest else 0, highest)
}
