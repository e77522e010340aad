// Everything that follows from a plan, worked out together so that the parts always agree.
import ./anchor { anchor_of, anchors_in, fixes }
import ./bedding { Bedded, is_raised_for, make_room_for_bed, need_at, needs_of }
import ./caps { is_no_steeper }
import ./conflict { Conflict }
import ./covers { Cover }
import ./fixture { Fixture }
import ./grid { Point }
import ./mesh { Mesh }
import ./plan { Plan }
import ./runoff { Runoff, is_an_end, is_runoff_of }
import ./slab { slab_heights }
import ./steepness { are_marks_of, mark_steep }
import ./surface { Surface, anchors_meet_fixtures, is_surface_of, lay_plain }

pub type Floor {
  pub readonly plan: Plan,
  // In micrometres above zero.
  pub readonly slab: List<Int>,
  pub readonly surface: Surface,
  // It's none unless the plain floor was short of its bed, and has been raised if it could be.
  pub readonly covers: List<Cover>?,
  pub readonly runoff: Runoff,
  pub readonly steep: List<Conflict?>,
}
  claim @slab == slab_heights(@plan.room, @plan.survey) and @slab.size == @surface.mesh.size()
  claim is_surface_of(@plan, @surface)
  claim is_raised_for(@surface, @covers, needs_of(@plan.job, @surface.mesh, @slab))
  claim is_runoff_of(@surface, @runoff)
  claim every fate in @runoff.fates { is_an_end(@surface, @runoff, fate) }
  claim are_marks_of(@surface, @steep)

pub fn Floor.new(plan: Plan) -> Floor {
  claim identical(result.plan, plan)

  Floor.on_mesh(plan, Mesh(plan.room, plan.fixtures))
}

// A mesh is slow to make, so callers keep one. It's only used if it still suits the plan.
pub fn Floor.on_mesh(plan: Plan, kept: Mesh) -> Floor {
  claim identical(result.plan, plan)

  if kept.is_for(plan) { lay(plan, kept) } else { lay(plan, Mesh(plan.room, plan.fixtures)) }
}

// It's laid in two stages: first as if there were no slab, and then raised to leave the least bed.
fn lay(plan: Plan, mesh: Mesh) -> Floor {
  proved require mesh.is_for(plan)
  claim identical(result.plan, plan)

  // Whatever the slab, the floor is no steeper than it would be with none. If the slab is to be cut
  // instead, no height changes at all.
  spec without_slab = lay_plain(mesh, anchors_in(plan), plan.slopes)
  claim is_no_steeper(without_slab, result.surface.heights)
  claim if plan.job.is_slab_cut { result.surface.heights == without_slab.heights }

  plain = lay_plain(mesh, anchors_in(plan), plan.slopes)
  slab = slab_heights(plan.room, plan.survey)
  Bedded { surface, covers } = make_room_for_bed(plain, needs_of(plan.job, mesh, slab))
  proof anchors_meet_fixtures(plan, surface)
  Floor { plan, slab, covers, runoff: Runoff(surface), steep: mark_steep(surface), surface }
}

// In micrometres above zero.
pub fn Floor.height_at(self, point: Point) -> Int { @surface.heights[@plan.room.cell_at(point)] }

pub fn Floor.has_cell(self, cell: Size) -> Bool { @surface.mesh.quarters[cell] > 0 }

// What the slab asks of a cell. A floor that wasn't raised is its own plain floor, and each cell is
// only asked for its own least bed.
pub fn Floor.cover_at(self, cell: Size) -> Cover {
  if @covers is some(covers) { return covers[cell] }
  height = need_at(@plan.job, @surface.mesh, @slab, cell)
  Cover { height, hump: cell, holder: none, plain: @surface.demands[cell] }
}

// Whether water has no way from this cell to any drain, however the floor is sloped.
pub fn Floor.is_cut_off(self, cell: Size) -> Bool { @surface.demands[cell].shedding is none }

// The drain, pool or door that fixes the height of this cell, which has to have one.
pub fn Floor.source_at(self, cell: Size) -> Fixture {
  claim @plan.fixtures.has(result) and fixes(@plan, result, @plan.room.point_of(cell))
  claim @surface.causes.anchors.get(cell) == some(some(anchor_of(result)))

  anchor = @surface.causes.anchors[cell] else panic("every demand comes from a fixture")
  @plan.find(anchor.id) else panic("an anchor is made from a fixture")
}

// The lowest and highest heights on the floor, which are both 0 if there isn't any floor.
pub fn Floor.height_range(self) -> (Int, Int) {
  var lowest: Int? = none, highest = 0
  for cell, height in @surface.heights {
    if not @has_cell(cell) { continue }
    lowest = min(height, lowest else height)
    highest = max(height, highest)
  }

  (lowest else 0, highest)
}
