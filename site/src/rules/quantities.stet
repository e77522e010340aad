// Adds up the floor: the area that feeds each drain, and the mortar under it all.
import ./bed { bed_at, gap_at }
import ./floor { Floor }

// Areas are counted in quarters of a cell.
pub const quarters_per_square_metre = 400

// A quarter of a cell is 2,500 mm², so this many of them hold a litre when they're a micron deep.
pub const quarter_microns_per_litre = 400_000

pub data Areas { by_drain: Map<u32, Int>, puddles: Int }

pub fn Areas.whole(self) -> Int { @by_drain.values().sum() + @puddles }

pub fn areas_of(floor: Floor) -> Areas {
  // No floor is counted twice, and none is left out.
  claim result.by_drain.values().sum() + result.puddles
    == floor.surface.mesh.quarters.sum(it => Int(it))

  // Each drain has just the cells that run to it, and the puddles have just those that stand.
  spec cells = floor.runoff.fates.size
  claim every id: u32 {
    (result.by_drain.get(id) else 0) == area_ending_at(floor, id, cells)
  }

  claim result.puddles == area_ending_at(floor, none, cells)

  // None of it goes to something that the page wouldn't list as a drain.
  claim every id, _ in result.by_drain {
    any fixture in floor.plan.fixtures { fixture.id == id and fixture.kind.is_drain }
  }

  var by_drain = Map<u32, Int>(), puddles = 0
  for cell, quarters in floor.surface.mesh.quarters {
    invariant by_drain.values().sum() + puddles
      == floor.surface.mesh.quarters[..cell].sum(it => Int(it))
    invariant every id: u32 { (by_drain.get(id) else 0) == area_ending_at(floor, id, cell) }
    invariant puddles == area_ending_at(floor, none, cell)

    match floor.runoff.fates[cell] {
      :outlet(id) => by_drain.get_or_insert(id, 0) += quarters
      :puddle(_) => puddles += quarters
    }
  }

  Areas { by_drain, puddles }
}

// How much of the first `count` cells runs to this drain, or for none, to a puddle.
pub spec fn area_ending_at(floor: Floor, drain: u32?, count: Int) -> Int {
  require 0 <= count <= floor.runoff.fates.size
  decreases count

  if count == 0 { return 0 }
  ends_there = match floor.runoff.fates[count - 1] {
    :outlet(id) => drain == id
    :puddle(_) => drain is none
  }

  area = if ends_there { Int(floor.surface.mesh.quarters[count - 1]) } else { 0 }
  area_ending_at(floor, drain, count - 1) + area
}

// The bed's depths are in micrometres, and its volume is rounded up to a litre.
pub data Mortar { litres: Int, bags: Int, thinnest: Int, thickest: Int }

pub fn mortar_for(floor: Floor) -> Mortar {
  // The litres fill the bed, and the bags make those litres and the spare. Neither has one too
  // many. A litre is a million cubic millimetres, and a quarter of a cell is 50 mm square.
  claim is_just_enough(
    result.litres,
    1_000_000 * 1000 / (50 * 50),
    bed_volume(floor, floor.surface.heights.size),
  )
  spec job = floor.plan.job
  claim is_just_enough(result.bags, job.bag_litres * 100, result.litres * (100 + job.spare_percent))
  claim result.litres >= 0 and result.thinnest >= 0
  claim floor.surface.mesh.quarters.all(it => it == 0) or result.thinnest >= job.least_bed_mm * 1000

  var volume = 0, thinnest: Int? = none, thickest = 0
  for cell, quarters in floor.surface.mesh.quarters {
    depth = bed_at(floor, cell)
    volume += depth * quarters
    if quarters > 0 {
      thinnest = min(depth, thinnest else depth)
      thickest = max(depth, thickest)
    }
  }

  litres = volume.ceil_div(quarter_microns_per_litre)
  bags = (litres * (100 + floor.plan.job.spare_percent)).ceil_div(floor.plan.job.bag_litres * 100)
  Mortar { litres, bags, thinnest: thinnest else 0, thickest }
}

// The room between the slab and the tiles, under the first `count` cells, once the slab has been
// cut just enough to leave the least bed.
pub spec fn bed_volume(floor: Floor, count: Int) -> Int {
  require 0 <= count <= floor.surface.heights.size
  decreases count

  if count == 0 { return 0 }
  depth = max(gap_at(floor, count - 1), floor.plan.job.least_bed_mm * 1000)
  bed_volume(floor, count - 1) + depth * floor.surface.mesh.quarters[count - 1]
}

pub spec fn is_just_enough(count: Int, size: Int, needed: Int) -> Bool {
  (count - 1) * size < needed <= count * size
}
