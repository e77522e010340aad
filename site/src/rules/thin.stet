// Gathers the cells that have less than the least bed into patches of slab to cut out.
import ./bed { cut_at, gap_at }
import ./fixture { Fixture }
import ./floor { Floor }
import ./grid { Point }
import ./mesh { Mesh }
import ./quantities { quarter_microns_per_litre }

// The deepest cut is at `place`, and is in micrometres. `holder` keeps the floor from rising there,
// and is none if the slab was to be cut anyway.
pub data Thin { area: Int, litres: Int, deepest: Int, place: Point, holder: Fixture? }

// `volume` is in quarters of a cell times micrometres, and `worst` has the cells that are deepest.
data Patch { area: Int = 0, volume: Int = 0, deepest: Int = 0, worst: List<Size> = [] }

// How far the slab has to be cut down under each cell.
pub fn cuts_in(floor: Floor) -> List<Int> {
  claim result.size == floor.surface.mesh.size()
  claim every cell, cut in result { cut == missing_bed(floor, cell) }

  List.filled_by(floor.surface.mesh.size(), cell => cut_at(floor, cell))
}

pub fn thin_patches(floor: Floor) -> List<Thin> {
  spec cells = floor.surface.mesh.size()
  claim result.sum(it => it.area) == thin_area(floor, cells)
  claim result.sum(it => it.litres) * 400_000 >= cut_volume(floor, cells)
  claim every it in result { is_real_cut(floor, it) }
  claim every cell in 0..cells {
    missing_bed(floor, cell) == 0 or any it in result { it.deepest >= missing_bed(floor, cell) }
  }

  (mesh, cuts) = (floor.surface.mesh, cuts_in(floor))
  starts = patch_starts(mesh, cuts)
  var found = Map<Size?, Patch>()
  for cell, cut in cuts {
    invariant found.values().sum(it => it.area) == thin_area(floor, cell)
    invariant found.values().sum(it => it.volume) == cut_volume(floor, cell)
    invariant every _, it in found {
      it.deepest > 0 and every deep in it.worst { cuts.get(deep) == it.deepest }
    }

    invariant every done in 0..cell {
      cuts[done] == 0 or (found.get(starts[done]) is some(it) and it.deepest >= cuts[done])
    }

    if cut == 0 { continue }
    edit patch = found.get_or_insert(starts[cell], Patch {})
    patch.area += mesh.quarters[cell]
    patch.volume += cut * mesh.quarters[cell]
    if cut > patch.deepest { (patch.deepest, patch.worst) = (cut, []) }
    if cut == patch.deepest { patch.worst.push(cell) }
  }

  found.values().map(it => describe_patch(floor, it))
}

fn describe_patch(floor: Floor, patch: Patch) -> Thin {
  cell = patch.worst[patch.worst.size / 2]
  Thin {
    area: patch.area,
    litres: patch.volume.ceil_div(quarter_microns_per_litre),
    deepest: patch.deepest,
    place: floor.plan.room.point_of(cell),
    holder: floor.cover_at(cell).holder.map(it => floor.source_at(it)),
  }
}

// For each cell that's cut, the first cell of its patch. Cells are joined by a side or a corner.
fn patch_starts(mesh: Mesh, cuts: [Int]) -> List<Size?> {
  var starts = List<Size?>.filled(cuts.size, none)
  for start, cut in cuts {
    if cut == 0 or starts[start] is not none { continue }
    starts[start] = start
    var pending: List<Size> = [start]
    while pending.pop() is some(cell) {
      for link in mesh.links_at(cell) {
        next = link.far_end(cell)
        if link.over() is not none or cuts[next] == 0 or starts[next] is not none { continue }
        starts[next] = start
        pending.push(next)
      }
    }
  }

  starts
}

// How far a cell of floor is short of the least bed, before any cut.
pub spec fn missing_bed(floor: Floor, cell: Int) -> Int {
  require 0 <= cell < floor.surface.mesh.size()

  if floor.surface.mesh.quarters[cell] == 0 { return 0 }
  max(floor.plan.job.least_bed_mm * 1000 - gap_at(floor, cell), 0)
}

// The floor really is short of its bed at that place, by just the depth that's given.
pub spec fn is_real_cut(floor: Floor, thin: Thin) -> Bool {
  thin.deepest > 0 and any cell in 0..floor.surface.mesh.size() {
    floor.plan.room.point_of(cell) == thin.place and missing_bed(floor, cell) == thin.deepest
  }
}

// How much of the first `count` cells is short of its bed.
pub spec fn thin_area(floor: Floor, count: Int) -> Int {
  require 0 <= count <= floor.surface.mesh.size()
  decreases count

  if count == 0 { return 0 }
  area = if missing_bed(floor, count - 1) > 0 {
    Int(floor.surface.mesh.quarters[count - 1])
  } else {
    0
  }

  thin_area(floor, count - 1) + area
}

// The slab that's in the bed's way under the first `count` cells.
pub spec fn cut_volume(floor: Floor, count: Int) -> Int {
  require 0 <= count <= floor.surface.mesh.size()
  decreases count

  if count == 0 { return 0 }
  cut_volume(floor, count - 1)
    + missing_bed(floor, count - 1) * floor.surface.mesh.quarters[count - 1]
}
