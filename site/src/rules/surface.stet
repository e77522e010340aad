// Builds the sloping surface. It's laid as low as it can be while falling to a drain everywhere,
// and then held within the steepest slope of every fixed height. It knows nothing of the slab.
import ./anchor { Anchor, anchor_at, anchors_in, fixes, is_drain }
import ./blame { Causes, are_true_causes, is_ramped }
import ./conflict { Conflict, slope_of, steeper }
import ./crests { crests_in_the_way, has_no_hollows }
import ./demands {
  Demands, find_demands, is_ground_of, is_highest, is_lowest_shedding, respects, sheds_if_it_can,
}
import ./fixture { lowest_level }
import ./groundwork { is_groundwork, lay_groundwork }
import ./mesh { Mesh }
import ./plan { Plan, Slopes }
import ./spread { Ground }
import ./units { microns_per_mm }

pub type Surface {
  pub readonly mesh: Mesh,
  pub readonly slopes: Slopes,
  pub readonly causes: Causes,
  // What water has to get over, which is the footings unless they've had to be raised.
  pub readonly grounds: List<Ground>,
  pub readonly demands: List<Demands>,
  // In micrometres above zero.
  pub readonly heights: List<Int>,
}
  claim @demands.size == @mesh.size() and @heights.size == @mesh.size()
  claim @causes.limit == @slopes.most and is_groundwork(@mesh, @causes)
  // There's always room for a tile above zero.
  claim every height in @heights { height >= lowest_level * microns_per_mm }
  claim every cell, height in @heights {
    height == @demands[cell].height() and respects(height, @causes.anchors[cell])
  }
  // A link is only ever too steep where there's a conflict.
  claim every link in @mesh.links { is_ramped(@causes, @heights, link) }
  // It falls towards a drain wherever it can, and water needn't jump a hump to follow it.
  claim is_ground_of(@causes, @grounds)
  claim every cell, ground in @grounds { ground.is_closed == @mesh.is_pinched(cell) }
  claim has_no_hollows(@mesh, @causes, @grounds, @heights, @slopes.least)
  claim every cell in 0..@demands.size {
    sheds_if_it_can(@mesh, @causes, @slopes.least, @grounds, @demands, @heights, cell)
  }
  // What it's held between is no more than any floor would be.
  claim is_lowest_shedding(@mesh, @causes.anchors, @slopes.least, @grounds, @demands)
  claim every cell, it in @demands { is_highest(@mesh, @causes, cell, it.most) }

pub fn Surface.is_drain(self, cell: Size) -> Bool { is_drain(@causes.anchors[cell]) }

// The conflict whose ramp the cell lies on, if there is one.
pub fn Surface.conflict_at(self, cell: Size) -> Conflict? { @causes.footings[cell]?.conflict }

// The plain floor, which is the one that's laid when the slab is nowhere in its way.
pub fn lay_plain(mesh: Mesh, anchors: [Anchor?], slopes: Slopes) -> Surface {
  proved require anchors.size == mesh.size()
  claim result.mesh == mesh and result.slopes == slopes and result.causes.anchors == anchors

  causes = lay_groundwork(mesh, anchors, slopes.most)
  floors = causes.floors()
  grounds = List.filled_by(mesh.size(), cell => Ground {
    floor: floors[cell],
    hump: floors[cell],
    is_barred: is_drain(anchors[cell]),
    is_closed: mesh.is_pinched(cell),
  })

  settle(mesh, slopes, causes, grounds)
}

// Lays the floor over this ground.
pub fn settle(
  mesh: Mesh,
  slopes: Slopes,
  take causes: Causes,
  take grounds: List<Ground>,
) -> Surface {
  proved require causes.limit == slopes.most and is_groundwork(mesh, causes)
  proved require is_ground_of(causes, grounds)
  proved require every cell, ground in grounds { ground.is_closed == mesh.is_pinched(cell) }
  claim result.mesh == mesh and result.slopes == slopes
  claim result.causes.anchors == old causes.anchors
  claim every cell, ground in old grounds { result.demands[cell].reaches(ground.floor) }

  spec first = causes
  spec first_grounds = grounds

  // If water would have to jump a crest, the floor is laid again with the ground behind it raised.
  // If going round a drain has left a link too steep, its lower end is lifted. Each pass only
  // raises the floor, and never above its `most`.
  loop {
    invariant are_true_causes(mesh, causes) and is_ground_of(causes, grounds)
    invariant every cell, ground in grounds { ground.is_closed == mesh.is_pinched(cell) }
    invariant every cell, it in first.strains { slope_of(causes.strains[cell]) >= slope_of(it) }
    invariant every cell, it in first_grounds { grounds[cell].floor >= it.floor }

    demands = find_demands(mesh, causes, slopes.least, grounds)
    heights = demands.map(it => it.height())
    crests = crests_in_the_way(mesh, causes, grounds, heights, slopes.least)
    lifts = causes.lifts(mesh, heights)
    if crests.is_empty() and lifts.is_empty() {
      return Surface { mesh, slopes, causes, grounds, demands, heights }
    }

    found = crests.map(crest => (crest, causes.strain_at(mesh, heights, crest)))
    for (crest, strain) in found {
      grounds[crest].hump = max(grounds[crest].hump, heights[crest])
      causes.strains[crest] = steeper(causes.strains[crest], strain)
    }

    for (cell, height) in lifts { grounds[cell].floor = max(grounds[cell].floor, height) }
  }
}

pub spec fn is_surface_of(plan: Plan, surface: Surface) -> Bool {
  surface.slopes == plan.slopes
    and surface.mesh.is_for(plan)
    and (every cell, it in surface.causes.anchors {
      it == anchor_at(plan, plan.room.point_of(cell))
    })
    and meets_fixtures(plan, surface.heights)
}

// Whatever ground it was laid over, a surface that has a plan's anchors meets its fixtures.
pub proof fn anchors_meet_fixtures(plan: Plan, surface: Surface) {
  require surface.mesh.is_for(plan) and surface.slopes == plan.slopes
  require surface.causes.anchors == anchors_in(plan)
  claim is_surface_of(plan, surface)
}

// The floor meets every drain, open pool edge and flush door exactly, and is never under a door.
pub spec fn meets_fixtures(plan: Plan, heights: [Int]) -> Bool {
  every fixture in plan.fixtures {
    every cell, height in heights {
      if fixes(plan, fixture, plan.room.point_of(cell)) {
        level = fixture.level * 1000
        if fixture.kind == :door and not fixture.is_flush {
          height >= level
        } else {
          height == level
        }
      }
    }
  }
}
