// Gathers the cells that have less than the least bed into patches of slab to cut out.
import ./bed { cut_at }
import ./fixture { Fixture }
import ./floor { Floor }
import ./grid { Point }
import ./mesh { Mesh }
import ./quantities { quarter_microns_per_litre }

// The deepest cut is at `place`, and is in micrometres. `holder` keeps the floor from rising there,
// and is none if the slab was to be cut anyway.
pub data Thin { area: Int, litres: Int, deepest: Int, place: Point, holder: Fixture? }

// `volume` is in quarters of a cell times micrometres, and `worst` has the cells that are deepest.
data Patch { area: Int = 0, volume: Int = 0, deepest: Int = 0, worst: List<Size> = [] }

// How far the slab has to be cut down under each cell.
pub fn cuts_in(floor: Floor) -> List<Int> {
  List.filled_by(floor.surface.mesh.size(), cell => cut_at(floor.surface, floor.plan.job, cell))
}

pub fn thin_patches(floor: Floor) -> List<Thin> {
  (mesh, cuts) = (floor.surface.mesh, cuts_in(floor))
  starts = patch_starts(mesh, cuts)
  var found = Map<Size?, Patch>()
  for cell, cut in cuts {
    if cut == 0 { continue }
    edit patch = found.get_or_insert(starts[cell], Patch {})
    patch.area += mesh.quarters[cell]
    patch.volume += cut * mesh.quarters[cell]
    if cut > patch.deepest { (patch.deepest, patch.worst) = (cut, []) }
    if cut == patch.deepest { patch.worst.push(cell) }
  }

  found.values().map(it => describe_patch(floor, it))
}

fn describe_patch(floor: Floor, patch: Patch) -> Thin {
  cell = patch.worst[patch.worst.size / 2]
  holder = if floor.surface.covers is some(covers) { covers[cell].holder } else { none }
  Thin {
    area: patch.area,
    litres: patch.volume.ceil_div(quarter_microns_per_litre),
    deepest: patch.deepest,
    place: floor.plan.room.point_of(cell),
    holder: holder.map(it => floor.source_at(it)),
  }
}

// For each cell that's cut, the first cell of its patch. Cells are joined by a side or a corner.
fn patch_starts(mesh: Mesh, cuts: [Int]) -> List<Size?> {
  var starts = List<Size?>.filled(cuts.size, none)
  for start, cut in cuts {
    if cut == 0 or starts[start] is not none { continue }
    starts[start] = start
    var pending: List<Size> = [start]
    while pending.pop() is some(cell) {
      for link in mesh.links_at(cell) {
        next = if link.a == cell { link.b } else { link.a }
        if link.over() is not none or cuts[next] == 0 or starts[next] is not none { continue }
        starts[next] = start
        pending.push(next)
      }
    }
  }

  starts
}
