// Works out how low and how high each cell may lie, given the fixed heights and the slopes.
import ./anchor { Anchor, microns_per_mm }
import ./fixture { highest_level, lowest_level }
import ./mesh { Mesh }
import ./plan { Slope, Slopes }
import ./spread { Reach, are_within, spread }

// The fixed heights at the cells `high` and `low` are only `run` millimetres apart, which is too
// close for the slope between them to be kept within the limit.
pub data Conflict { high: Size, low: Size, run: Int }

// What the fixed heights ask of one cell. `least` is how low it can be without falling too steeply
// from one of them, and `most` is how high. `shedding` is how high it must be to fall to a drain.
pub data Demands { least: Reach?, most: Reach?, shedding: Reach? }

pub fn Demands.conflict(self) -> Conflict? {
  (least, most) = (try @least, try @most)
  if least.height <= most.height { return none }
  Conflict { high: least.source, low: most.source, run: least.run + most.run }
}

// No surface at all could meet both fixed heights and keep within the limit.
pub spec fn is_forced(mesh: Mesh, anchors: [Anchor?], limit: Int, conflict: Conflict) -> Bool {
  are_within(mesh, limit, conflict.high, conflict.low, conflict.run)
    and anchors.get(conflict.high) is some(some(high))
    and anchors.get(conflict.low) is some(some(low))
    and low.is_exact()
    and high.height() - low.height() > limit * conflict.run
}

pub fn find_demands(mesh: Mesh, anchors: [Anchor?], slopes: Slopes) -> List<Demands> {
  proved require anchors.size == mesh.size()
  claim result.size == mesh.size()
  claim every cell, demands in result { respects(demands, anchors[cell]) }
  claim every demands in result {
    is_buildable(demands.most) and is_buildable(demands.shedding)
  }

  claim every link in mesh.links {
    are_in_step(result[link.a], result[link.b], slopes.most * link.length)
      and are_in_step(result[link.b], result[link.a], slopes.most * link.length)
  }

  claim every demands in result {
    if demands.conflict() is some(conflict) { is_forced(mesh, anchors, slopes.most, conflict) }
  }

  least = least_heights(mesh, anchors, slopes.most)
  most = most_heights(mesh, anchors, slopes.most)
  outlets =
    anchors.map(it => if it is some(a) and a.grip == :outlet { some(a.height()) } else { none })
  floors = List.filled_by(mesh.size(), cell => lower_of(least[cell], most[cell]))
  shedding = spread(mesh, outlets, slopes.least, floors)
  prove every cell in 0..mesh.size() {
    if least[cell] is some(down) and most[cell] is some(up) {
      are_within(mesh, slopes.most, down.source, up.source, down.run + up.run)
    }
  } by {
    join_runs(mesh, slopes.most, cell, least[cell], most[cell])
  }

  List.filled_by(mesh.size(), cell => Demands {
    least: least[cell],
    most: most[cell],
    shedding: shedding[cell],
  })
}

// Climbs as steeply as is allowed from every height that the floor has to meet.
fn most_heights(mesh: Mesh, anchors: [Anchor?], slope: Slope) -> List<Reach?> {
  proved require anchors.size == mesh.size()

  seeds = anchors.map(it => if it is some(a) and a.is_exact() { some(a.height()) } else { none })
  spread(mesh, seeds, slope, List.filled(mesh.size(), 0))
}

// Falls as steeply as is allowed from every fixed height. That's climbing, when seen from above.
fn least_heights(mesh: Mesh, anchors: [Anchor?], slope: Slope) -> List<Reach?> {
  proved require anchors.size == mesh.size()

  ceiling = highest_level * microns_per_mm
  seeds = anchors.map(it => it.map(anchor => ceiling - anchor.height()))
  drops = spread(mesh, seeds, slope, List.filled(mesh.size(), 0))
  drops.map(it => it.map(drop => Reach { ..drop, height: ceiling - drop.height }))
}

fn lower_of(least: Reach?, most: Reach?) -> Int {
  height = least?.height else 0
  min(height, most?.height else height)
}

// A cell's demands take in its own fixed height, and shedding never takes it under the others.
spec fn respects(demands: Demands, anchor: Anchor?) -> Bool {
  (if demands.shedding is some(it) { it.height >= lower_of(demands.least, demands.most) })
    and if anchor is some(fixed) {
      demands.least is some(least)
        and least.height >= fixed.height()
        and if fixed.is_exact() { demands.most is some(most) and most.height <= fixed.height() }
    }
}

spec fn is_buildable(demand: Reach?) -> Bool {
  if demand is some(it) { it.height >= lowest_level * microns_per_mm and it.run >= 0 }
}

// None of the demands on one cell is more than `rise` above the same demand on another.
spec fn are_in_step(from: Demands, to: Demands, rise: Int) -> Bool {
  is_in_step(from.least, to.least, rise)
    and is_in_step(from.most, to.most, rise)
    and is_in_step(from.shedding, to.shedding, rise)
}

spec fn is_in_step(from: Reach?, to: Reach?, rise: Int) -> Bool {
  if from is some(start) { to is some(end) and end.height <= start.height + rise }
}

// Two runs that end at one cell make a run between their sources.
proof fn join_runs(mesh: Mesh, slope: Int, cell: Int, first: Reach?, second: Reach?) {
  claim if first is some(a)
      and second is some(b)
      and are_within(mesh, slope, a.source, cell, a.run)
      and are_within(mesh, slope, b.source, cell, b.run) {
    are_within(mesh, slope, a.source, b.source, a.run + b.run)
  }
}
