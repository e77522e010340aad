// Goes back down the ways by which a cell's height was reached, to find what its water has to get
// over. It only reads the floor, and blames nothing.
import ./runoff { outlet_at }
import ./spread { Reach, ground_under, is_blocked }
import ./surface { Surface }

// A cell on the way down. If the floor there couldn't be under `height`, that would be enough by
// itself to hold up the start, even where the climb from the drain does as much.
pub data Hurdle { cell: Size, height: Int }

// The lowest ways down from the cell `start`, which has `height`, or needs it. `fall` is the height
// that those ways call for, and `drains` has the ids of the drains that they end at.
pub data Descent { start: Size, height: Int, fall: Reach, hurdles: List<Hurdle>, drains: List<u32> }

// How far the limit keeps the start under the height that its fall calls for. The fall has to lose
// this much before the start comes down at all.
pub fn Descent.slack(self) -> Int { @fall.height - @height }

// It's none if no drain is in reach. Along each way, the hurdles come in order from the start.
pub fn descent_from(surface: Surface, start: Size, start_height: Int) -> Descent? {
  fall = try surface.demands[start].shedding
  var descent = Descent { start, height: start_height, fall, hurdles: [], drains: [] }
  var pending: List<Size> = [start], seen = Set<Size>()
  while pending.pop() is some(cell) {
    if seen.has(cell) { continue }
    seen.add(cell)
    if outlet_at(surface, cell) is some(id) {
      descent.drains.push(id)
      continue
    }

    height = shedding_at(surface, cell) else continue
    for link in surface.mesh.links_at(cell) {
      next = link.far_end(cell)
      climbed = (shedding_at(surface, next) else continue) + surface.slopes.least * link.length
      if climbed > height or ground_under(link, surface.grounds).hump > height { continue }
      if is_blocked(link, cell, surface.grounds) { continue }
      (first, last) = link.over() else (cell, cell)
      for it in [cell, first, last] {
        descent.hurdles.push(Hurdle { cell: it, height: height - descent.slack() })

        // A crest that's above its own footing is held up by something further on.
        if surface.grounds[it].hump == height { pending.push(it) }
      }

      if climbed == height { pending.push(next) }
    }
  }

  descent
}

fn shedding_at(surface: Surface, cell: Size) -> Int? { surface.demands[cell].shedding?.height }
