// Where two fixed heights conflict, something has to be too steep. The floor then falls from the
// high one at the slope that just reaches the low one, so that it's an even ramp and not a cliff.
import ./anchor { Anchor }
import ./demands { Demands }

// The height of the ramp at each cell, or 0 at a cell that has no conflict.
pub fn ramp_heights(anchors: [Anchor?], demands: [Demands]) -> List<Int> {
  claim result.size == demands.size

  var closest = Map<(Anchor, Anchor), Int>()
  for it in demands {
    conflict = it.conflict() else continue
    edit run = closest.get_or_insert(ends_of(anchors, conflict.high, conflict.low), conflict.run)
    run = min(run, conflict.run)
  }

  demands.map(it => {
    conflict = it.conflict() else return 0
    (high, low) = ends_of(anchors, conflict.high, conflict.low)
    run = closest.get((high, low)) else conflict.run
    high.height() - (high.height() - low.height()) * (it.least?.run else 0) / run
  })
}

fn ends_of(anchors: [Anchor?], high: Size, low: Size) -> (Anchor, Anchor) {
  (some(top), some(bottom)) =
    (anchors[high], anchors[low]) else panic("a conflict is between two anchors")
  (top, bottom)
}
