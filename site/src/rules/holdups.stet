// Finds what holds the floor up at a step or a puddle, by going back down the ways that its height
// was reached. It only reads the floor, and changes no height.
import ./anchor { microns_per_mm }
import ./covers { Cover }
import ./demands { Demands }
import ./fixture { Fixture, lowest_level }
import ./floor { Floor }
import ./grid { Point, Room }
import ./runoff { outlet_at }
import ./spread { Reach, ground_under, is_blocked }
import ./surface { Surface }

// The height comes from a hump that the slab or this fixture makes, or else from the fall to the
// drain. Even then, lowering that drain may be no help.
pub type Holdup = slab(SlabHump) | hump(Fixture) | drain(is_worth_lowering: Bool)

// The trouble is either on the hump itself, or behind it and has to fall over it.
pub data SlabHump { place: Point, is_behind: Bool }

// The slab is to blame if none of these cells would have `height`, or need it, but for the slab.
pub fn slab_hump_at(floor: Floor, cells: [Size], height: Int) -> SlabHump? {
  (surface, room) = (floor.surface, floor.plan.room)
  some(covers) = floor.covers else return none
  if cells.any(it => height <= (covers[it].plain.shedding?.height else covers[it].plain.height())) {
    return none
  }

  cell = cells[cells.size / 2]
  if covers[cell].height >= height {
    return SlabHump { place: room.point_of(covers[cell].hump), is_behind: false }
  }

  slack = (try shedding_at(surface, cell)) - height
  origin = origin_of(surface, cell, slack, (it, least) => {
    if covers[it].is_raised() and covers[it].height >= least { covers[it].hump } else { none }
  })

  :hump(hump) = origin else return nearest_hump(room, covers, room.point_of(cell))
  SlabHump { place: room.point_of(hump), is_behind: true }
}

// A hump that's beside the water's way can still lift it, to keep a run over a drain within the
// limit.
fn nearest_hump(room: Room, covers: [Cover], to: Point) -> SlabHump? {
  humps = covers.filter(it => it.is_raised()).map(it => room.point_of(it.hump))
  place = try humps.min_by(it => (it.x - to.x).pow(2) + (it.y - to.y).pow(2))
  SlabHump { place, is_behind: true }
}

// `cells` are all the places that are worst, which each have `height`, or need it.
pub fn holdup_at(floor: Floor, cells: [Size], height: Int, drain: Fixture) -> Holdup {
  claim result != :drain(true) or drain.level > 30

  if slab_hump_at(floor, cells, height) is some(hump) { return :slab(hump) }
  surface = floor.surface
  spare = (drain.level - lowest_level) * microns_per_mm
  var is_worth_lowering = spare > 0
  for cell in cells {
    Demands { shedding, most, .. } = surface.demands[cell]
    fall = shedding else continue

    // The limit may be keeping a step under the height that the fall calls for. The fall then has
    // to lose that slack first, unless it's the limit from this very drain.
    slack = fall.height - height
    is_capped_by_drain = slack > 0
      and most is some(cap)
      and outlet_at(surface, cap.source) == drain.id
      and even_climb(surface, cap, surface.slopes.most) == height
    match origin_of(surface, cell, slack, (it, least) => maker_at(floor, it, least, drain.id)) {
      :hump(maker) => {
        if slack == 0 or even_climb(surface, fall, surface.slopes.least) < height {
          return :hump(floor.source_at(maker))
        }

        is_worth_lowering = is_worth_lowering and is_capped_by_drain
      }
      :drains(ids) => {
        can_sink = ids.has(drain.id) and slack < spare and not rests_on_bed(floor, cell, slack)
        is_worth_lowering = is_worth_lowering and (is_capped_by_drain or can_sink)
      }
    }
  }

  :drain(is_worth_lowering)
}

// Whether the least bed, here or on the water's way, would keep the cell as high as it is.
fn rests_on_bed(floor: Floor, cell: Size, slack: Int) -> Bool {
  (surface, job) = (floor.surface, floor.plan.job)
  not job.is_slab_cut
    and origin_of(surface, cell, slack, (it, least) => {
      height = match floor.covers {
        some(covers) => covers[it].height
        none => floor.slab[it] + job.build_up()
      }

      // No floor is under the lowest level anyway.
      is_in_the_way = height >= least and height > lowest_level * microns_per_mm
      if is_in_the_way and surface.causes.anchors[it]?.grip != :outlet { it } else { none }
    }) is :hump(_)
}

// The height that the reach would have had, with no hump in its way.
fn even_climb(surface: Surface, reach: Reach, slope: Int) -> Int {
  surface.heights[reach.source] + slope * reach.run
}

// The cell of whatever makes a hump, or else the ids of the drains at the bottom.
type Origin = hump(maker: Size) | drains(List<u32>)

// Goes down each of the lowest ways from `start`. A hump counts if it would hold `start` to within
// `slack` of its height by itself, even where the climb from the drain does as much. `maker_of`
// says what keeps a cell from being under a height.
fn origin_of(
  surface: Surface,
  start: Size,
  slack: Int,
  maker_of: pure fn(Size, Int) -> Size?,
) -> Origin {
  var pending: List<Size> = [start], seen = Set<Size>(), drains = List<u32>()
  while pending.pop() is some(cell) {
    if seen.has(cell) { continue }
    seen.add(cell)
    if outlet_at(surface, cell) is some(id) {
      drains.push(id)
      continue
    }

    height = shedding_at(surface, cell) else continue
    for link in surface.mesh.links_at(cell) {
      next = if link.a == cell { link.b } else { link.a }
      climbed = (shedding_at(surface, next) else continue) + surface.slopes.least * link.length
      hump = ground_under(link, surface.grounds).hump
      if max(climbed, hump) > height or is_blocked(link, cell, surface.grounds) { continue }
      (first, last) = link.over() else (cell, cell)
      for it in [cell, first, last] {
        if maker_of(it, height - slack) is some(maker) { return :hump(maker) }

        // A crest that's above its own footing is held up by something further on.
        if surface.grounds[it].hump == height { pending.push(it) }
      }

      if climbed == height { pending.push(next) }
    }
  }

  :drains(drains)
}

// The fixed height that keeps this cell from being under `height`, other than the drain's own.
fn maker_at(floor: Floor, cell: Size, height: Int, drain: u32) -> Size? {
  surface = floor.surface
  ground = match floor.covers {
    some(covers) => covers[cell].plain.ground
    none => surface.grounds[cell].floor
  }

  if ground < height { return none }
  source = (try surface.causes.footings[cell]).source
  if outlet_at(surface, source) != drain { return source }

  // The slope that falls from the drain may be hiding another that's close by.
  for link in surface.mesh.links_at(cell) {
    near = surface.causes.footings[if link.a == cell { link.b } else { link.a }] else continue
    is_as_high = near.height - surface.slopes.most * link.length >= height
    if is_as_high and outlet_at(surface, near.source) != drain { return near.source }
  }

  none
}

fn shedding_at(surface: Surface, cell: Size) -> Int? { surface.demands[cell].shedding?.height }
