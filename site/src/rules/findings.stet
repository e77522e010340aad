// Gathers the cells that have something wrong with them into a few things to tell the tiler.
import ./blame { is_steep }
import ./fixture { Fixture }
import ./floor { Floor }
import ./grid { Point }
import ./mesh { Link }
import ./puddles { Puddle, puddles_on }
import ./quantities { area_ending_at }
import ./steep_ground { Steep, is_unavoidable, reports, steep_areas }
import ./steps { Step, is_true_size, rise_at, step_at }
import ./thin { Thin, cut_volume, is_real_cut, missing_bed, thin_area, thin_patches }
import ./units { microns_per_mm }

// A lip of this height is no more than may be found between two tiles.
pub const allowed_lip_mm = 2

// Areas are in quarters of a cell, of which there are 400 to the square metre.
pub type Finding = puddle(Puddle) | steep(Steep) | step(Step) | thin(Thin)

pub fn findings_of(floor: Floor) -> List<Finding> {
  // Wherever the floor is too steep, a finding names the heights to blame, and a slope that's at
  // least as steep as the floor is built there. Those two heights really do force a slope.
  claim every link in floor.surface.mesh.links {
    if is_steep(floor.surface.heights, link, floor.plan.slopes.most) {
      any it in result { it is :steep(steep) and accounts_for(floor, steep, link) }
    }
  }

  claim every it in result {
    if it is :steep(steep) { is_unavoidable(floor, steep) }
  }

  // The puddles that are listed add up to all the floor that doesn't drain.
  claim result.sum(it => if it is :puddle(puddle) { puddle.area } else { 0 })
    == area_ending_at(floor, none, floor.runoff.fates.size)
  claim every it in result {
    if it is :puddle(puddle) { puddle.area > 0 }
  }

  // A door is listed if the floor is over 2 mm above any part of it, and otherwise it isn't.
  claim every door in floor.plan.fixtures {
    if has_step(floor, door) {
      any it in result { it is :step(step) and step.door == door }
    }
  }

  claim every it in result {
    if it is :step(step) { step.rise > 2000 and is_true_size(floor, step) }
  }

  // The thin patches add up to all the floor that's short of its bed, and their litres and their
  // deepest cuts are enough to give it that. A litre is 400,000 quarters of a cell, a micron deep.
  spec cells = floor.surface.mesh.size()
  claim result.sum(it => if it is :thin(thin) { thin.area } else { 0 }) == thin_area(floor, cells)
  claim result.sum(it => if it is :thin(thin) { thin.litres } else { 0 }) * 400_000
    >= cut_volume(floor, cells)
  claim every cell in 0..cells {
    missing_bed(floor, cell) == 0 or any it in result {
      it is :thin(thin) and thin.deepest >= missing_bed(floor, cell)
    }
  }

  claim every it in result {
    if it is :thin(thin) { is_real_cut(floor, thin) }
  }

  var findings = List<Finding>()
  for puddle in puddles_on(floor) { findings.push(:puddle(puddle)) }
  for steep in steep_areas(floor) { findings.push(:steep(steep)) }
  for door in floor.plan.fixtures {
    step = step_at(floor, door) else continue
    if step.rise > allowed_lip_mm * microns_per_mm { findings.push(:step(step)) }
  }

  patches = thin_patches(floor)
  prove findings.sum(it => if it is :thin(thin) { thin.litres } else { 0 }) == 0
  for done, patch in patches {
    invariant findings.sum(it => if it is :thin(thin) { thin.litres } else { 0 })
      == patches[..done].sum(it => it.litres)
    invariant every it in patches[..done] { findings.has(:thin(it)) }

    findings.push(:thin(patch))
  }

  prove every mark in floor.steep {
    if mark is some(conflict) {
      any it in findings { it is :steep(steep) and reports(floor, steep, conflict) }
    }
  }

  prove every link in floor.surface.mesh.links {
    if is_steep(floor.surface.heights, link, floor.plan.slopes.most) {
      any it in findings { it is :steep(steep) and accounts_for(floor, steep, link) }
    }
  } by {
    link_is_accounted_for(floor, findings, link)
  }

  findings
}

spec fn has_step(floor: Floor, door: Fixture) -> Bool {
  require floor.plan.fixtures.has(door)

  door.kind == :door
    and any point: Point { door.rect.has(point) and rise_at(floor, door, point) > 2000 }
}

spec fn accounts_for(floor: Floor, steep: Steep, link: Link) -> Bool {
  gap = (floor.surface.heights[link.a] - floor.surface.heights[link.b]).abs()
  floor.steep[link.a] is some(mark)
    and reports(floor, steep, mark)
    and gap <= steep.slope() * link.length
}

// A link is no steeper than its mark, and a finding with a shorter run is steeper still.
proof fn link_is_accounted_for(floor: Floor, findings: [Finding], link: Link) {
  require floor.surface.mesh.links.has(link)
    and is_steep(floor.surface.heights, link, floor.plan.slopes.most)
  require floor.steep[link.a] is some(mark)
    and any it in findings { it is :steep(steep) and reports(floor, steep, mark) }
  claim any it in findings { it is :steep(steep) and accounts_for(floor, steep, link) }

  if floor.steep[link.a] is some(mark) {
    prove every it in findings {
      if it is :steep(steep) and reports(floor, steep, mark) { steep.slope() >= mark.slope() }
    }
  }
}
