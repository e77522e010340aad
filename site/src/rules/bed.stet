// The mortar between the slab and the tile, and the slab that has to go to make room for it.
import ./floor { Floor }
import ./units { microns_per_mm }

// How far the slab has to be cut down under this cell, in micrometres. It's 0 unless the cell is
// floor, and has less than the least bed.
pub fn cut_at(floor: Floor, cell: Size) -> Int {
  claim result >= 0
  claim if floor.surface.mesh.quarters[cell] > 0 {
    gap_at(floor, cell) + result == max(gap_at(floor, cell), floor.plan.job.least_bed_mm * 1000)
  } else {
    result == 0
  }

  if floor.surface.mesh.quarters[cell] == 0 { return 0 }
  max(floor.slab[cell] + floor.plan.job.build_up() - floor.surface.heights[cell], 0)
}

// The bed's depth once the slab has been cut, in micrometres.
pub fn bed_at(floor: Floor, cell: Size) -> Int {
  claim if floor.surface.mesh.quarters[cell] > 0 { result >= floor.plan.job.least_bed_mm * 1000 }

  base = floor.slab[cell] - cut_at(floor, cell)
  floor.surface.heights[cell] - floor.plan.job.tile_mm * microns_per_mm - base
}

// The room under the tile before any cut. It's negative where the slab is in the tile's way.
pub spec fn gap_at(floor: Floor, cell: Int) -> Int {
  require 0 <= cell < floor.surface.heights.size

  floor.surface.heights[cell] - floor.plan.job.tile_mm * 1000 - floor.slab[cell]
}
