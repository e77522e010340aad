// Looks for better places for the drains, by trying long moves and then shorter and shorter ones.
// It takes one try at a time, so that the page can show its progress and be stopped.
import ./arranging { moved }
import ./findings { Finding, findings_of }
import ./fixture { Fixture, is_shifted }
import ./floor { Floor }
import ./grid { Point }
import ./plan { Plan }
import ./units { to_mm }

const longest_stride = 16

const directions = [(1, 0), (0, 1), (-1, 0), (0, -1), (1, 1), (-1, 1), (-1, -1), (1, -1)]

pub type Search {
  start: Floor,
  pub readonly best: Plan,
  pub readonly trouble: Int,
  stride: Int = longest_stride,
  // Which move of which drain is next, and how many in a row have been no help.
  move: Size = 0,
  misses: Size = 0,
}
  // The mesh never has to be made again.
  claim @start.surface.mesh.is_for(@best)
  // Wherever it's stopped, floor that had a way to a drain at the start still has one.
  claim every cell in 0..@start.surface.mesh.size() {
    @start.is_cut_off(cell) or not Floor(@best).is_cut_off(cell)
  }

pub fn Search.new(plan: Plan) -> Search {
  claim result.best == plan and result.start == Floor(plan)

  start = Floor(plan)
  Search { best: plan, trouble: trouble_in(start), start }
}

pub fn Search.is_over(self) -> Bool { @trouble == 0 or @stride == 0 }

pub fn Search.try_next(edit self) {
  claim @trouble <= old @trouble and @start == old @start

  claim has_only_moved_drains(old @best, @best)

  drains = @best.drains()
  if @misses >= drains.size * directions.size {
    (@stride, @move, @misses) = (@stride / 2, 0, 0)
    return
  }

  fixture = drains[@move / directions.size % drains.size]
  (east, south) = directions[@move % directions.size]
  shift = Point { x: east * @stride, y: south * @stride }
  var next = copy @best
  if try_shift(edit next, fixture, shift) {
    floor = Floor.on_mesh(next, @start.surface.mesh)
    trouble = trouble_in(floor)
    if trouble < @trouble and not cuts_off_more(floor, @start) {
      // The same move is tried again, since it helped.
      (@best, @trouble, @misses) = (next, trouble, 0)
      return
    }
  }

  (@move, @misses) = (@move + 1, @misses + 1)
}

// Nothing has been added or taken away, and all that has changed is where some drains are.
spec fn has_only_moved_drains(before: Plan, after: Plan) -> Bool {
  (after.name, after.room, after.slopes, after.job, after.survey)
      == (before.name, before.room, before.slopes, before.job, before.survey)
    and after.fixtures.size == before.fixtures.size
    and every i, was in before.fixtures {
      after.fixtures[i] == was
        or (was.kind is :round_drain | :channel and is_shifted(was, after.fixtures[i]))
    }
}

// Floor that gains a drain doesn't make up for any that loses one.
fn cuts_off_more(floor: Floor, start: Floor) -> Bool {
  any cell in 0..start.surface.mesh.size() { floor.is_cut_off(cell) and not start.is_cut_off(cell) }
}

fn try_shift(edit plan: Plan, fixture: Fixture, shift: Point) -> Bool {
  plan.put(moved(fixture, fixture.rect.corner().plus(shift), plan.room)) catch _ { return false }
  true
}

// It's zero only if there are no findings. A millimetre of error counts as a quarter of a square
// metre.
fn trouble_in(floor: Floor) -> Int {
  findings_of(floor).sum(finding => {
    (area, error_mm) = size_of(finding, floor.plan.slopes.most)
    1 + area + 100 * max(error_mm, 0)
  })
}

fn size_of(finding: Finding, limit: Int) -> (Int, Int) {
  match finding {
    :puddle(puddle) => (puddle.area, puddle.hold.map(it => to_mm(it.needed - it.height)) else 0)
    :steep(steep) => (steep.area, steep.high.level - steep.low.level - to_mm(limit * steep.run))
    :step(step) => (0, to_mm(step.rise))
    :thin(thin) => (thin.area, to_mm(thin.deepest))
  }
}
