// The mortar between the slab and the tile, and the slab that has to go to make room for it.
import ./anchor { microns_per_mm }
import ./plan { Job }
import ./surface { Surface }

// How far the slab has to be cut down under this cell, in micrometres. It's 0 unless the cell is
// floor, and has less than the least bed.
pub fn cut_at(surface: Surface, job: Job, cell: Size) -> Int {
  claim result >= 0
  claim if surface.mesh.quarters[cell] > 0 {
    gap_at(surface, job, cell) + result == max(gap_at(surface, job, cell), job.least_bed_mm * 1000)
  } else {
    result == 0
  }

  if surface.mesh.quarters[cell] == 0 { return 0 }
  max(surface.slab[cell] + job.build_up() - surface.heights[cell], 0)
}

// The bed's depth once the slab has been cut, in micrometres.
pub fn bed_at(surface: Surface, job: Job, cell: Size) -> Int {
  claim if surface.mesh.quarters[cell] > 0 { result >= job.least_bed_mm * 1000 }

  base = surface.slab[cell] - cut_at(surface, job, cell)
  surface.heights[cell] - job.tile_mm * microns_per_mm - base
}

// The room under the tile before any cut. It's negative where the slab is in the tile's way.
pub spec fn gap_at(surface: Surface, job: Job, cell: Int) -> Int {
  require 0 <= cell < surface.heights.size

  surface.heights[cell] - job.tile_mm * 1000 - surface.slab[cell]
}
