// Builds the sloping surface. It's laid as low as it can be while falling to a drain everywhere,
// and then held within the steepest slope of every fixed height.
import ./anchor { Anchor, anchor_at, microns_per_mm }
import ./crests { crests_in_the_way, has_no_hollows }
import ./demands { Demands, find_demands, is_lowest_shedding, is_ramped, respects, sheds_if_it_can }
import ./fixture { lowest_level }
import ./footings { is_founded }
import ./mesh { Link, Mesh }
import ./plan { Plan, Slopes }

pub type Surface {
  pub readonly mesh: Mesh,
  pub readonly slopes: Slopes,
  pub readonly anchors: List<Anchor?>,
  pub readonly demands: List<Demands>,
  // In micrometres above the slab.
  pub readonly heights: List<Int>,
}
  claim @anchors.size == @mesh.size() and @demands.size == @mesh.size()
  claim @heights.size == @mesh.size()
  // There's always room for a tile above the slab.
  claim every height in @heights { height >= lowest_level * microns_per_mm }
  claim every cell, height in @heights {
    height == @demands[cell].height() and respects(height, @anchors[cell])
  }
  // No link is left out, so what's claimed of the links holds for every straight run.
  claim @mesh.is_whole()
  // A link is only ever too steep where there's a conflict, and every conflict is real.
  claim every link in @mesh.links { is_ramped(@anchors, @demands, @slopes.most, link) }
  claim every cell, it in @demands { is_founded(@mesh, @anchors, @slopes.most, cell, it.least) }
  // A drain is a break in the floor, so no slope is laid or measured across one.
  claim every cell, anchor in @anchors { anchor?.grip != :outlet or @mesh.barred[cell] }
  // It falls towards a drain wherever it can, and water needn't jump a hump to follow it.
  claim has_no_hollows(@mesh, @heights, @slopes.least)
  claim is_lowest_shedding(@mesh, @anchors, @slopes, @demands)
  claim every cell in 0..@demands.size {
    sheds_if_it_can(@mesh, @anchors, @slopes.least, @demands, cell)
  }

pub fn is_steep(heights: [Int], link: Link, limit: Int) -> Bool {
  (heights[link.a] - heights[link.b]).abs() > limit * link.length
}

// The mesh is passed in because it only changes with the pools and blocks, and is slow to make.
pub fn Surface.new(plan: Plan, whole: Mesh) -> Surface {
  proved require whole.is_for(plan) and whole.is_whole()
  claim is_surface_of(plan, result)

  anchors = List.filled_by(whole.size(), cell => anchor_at(plan, plan.room.point_of(cell)))
  var barred = anchors.map(it => it?.grip == :outlet)

  // If water would have to jump a crest, the floor is laid again with no links over it. No crest is
  // found twice, and links between cells that touch are never lost.
  loop {
    mesh = whole.barring(barred)
    demands = find_demands(mesh, anchors, plan.slopes)
    heights = demands.map(it => it.height())
    crests = crests_in_the_way(mesh, heights, plan.slopes.least)
    if crests.is_empty() {
      return Surface { mesh, slopes: plan.slopes, anchors, demands, heights }
    }

    for crest in crests { barred[crest] = true }
  }
}

pub spec fn is_surface_of(plan: Plan, surface: Surface) -> Bool {
  surface.slopes == plan.slopes
    and surface.mesh.is_for(plan)
    and (every cell, it in surface.anchors { it == anchor_at(plan, plan.room.point_of(cell)) })
    and meets_fixtures(plan, surface.heights)
}

// The floor meets every drain, pool edge and flush door exactly, and is never under a door.
pub spec fn meets_fixtures(plan: Plan, heights: [Int]) -> Bool {
  every fixture in plan.fixtures {
    every cell, height in heights {
      if fixture.has_level() and fixture.holds(plan.room.point_of(cell)) {
        level = fixture.level * 1000
        if fixture.kind == :door and not fixture.is_flush {
          height >= level
        } else {
          height == level
        }
      }
    }
  }
}
