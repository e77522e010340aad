// Where two fixed heights conflict, something has to be too steep. Each cell there is put on the
// steepest even ramp that's forced through it. That leaves no cliff, even where one conflict gives
// way to another, since a cell that was far out of line with the next would be on a steeper ramp.
import ./anchor { Anchor }
import ./conflict { Conflict, is_forced }
import ./fixture { Level }
import ./mesh { Link, Mesh, is_barred }
import ./plan { Slope }
import ./ratios { cancel_run, falls_less, stays_over }
import ./spread { Reach, are_within }
import ./units { microns_per_mm }

// The fixed height at the cell `source`, which is `run` millimetres away.
pub data End { source: Size, level: Level, run: Int } where run >= 0

fn End.height(self) -> Int { @level * microns_per_mm }

fn End.further(self, length: Size) -> End { End { ..self, run: @run + length } }

fn own_end(cell: Size, anchor: Anchor) -> End { End { source: cell, level: anchor.level, run: 0 } }

// An even slope from one fixed height to another, as seen from a cell on the way. A cell that's
// pinned to a height is both ends of its own ramp, which has no length.
pub data Ramp { high: End, low: End }

fn Ramp.drop(self) -> Int { @high.level - @low.level }

fn Ramp.run(self) -> Int { @high.run + @low.run }

// Its height at its cell, in micrometres.
pub fn Ramp.height(self) -> Int {
  claim is_on(self, result)

  if @run() == 0 { return @high.height() }
  @high.height() - (@drop() * microns_per_mm * @high.run).floor_div(@run())
}

pub fn Ramp.conflict(self) -> Conflict? {
  if @run() == 0 { return none }
  Conflict { high: @high.source, low: @low.source, drop: @drop(), run: @run() }
}

// Whether it would be steeper if it started from `end`, which is seen from `length` away.
fn Ramp.is_steeper_from(self, end: End, length: Size) -> Bool {
  (end.level - @low.level) * @run() > @drop() * (end.run + length + @low.run)
}

fn Ramp.is_steeper_to(self, end: End, length: Size) -> Bool {
  (@high.level - end.level) * @run() > @drop() * (@high.run + length + end.run)
}

// What the ramps are laid over. `least` is how low each cell could be, if the floor fell from every
// fixed height at the limit. No ramp grows along a link that passes over a cell that's `barred`.
pub data Site { mesh: read Mesh, anchors: [Anchor?], limit: Slope, least: [Reach?], barred: [Bool] }

// Ramps grow outward from the pinned cells, for as long as any cell can find a steeper one. A cell
// with no conflict is left with none.
pub fn lay_ramps(site: Site) -> List<Ramp?> {
  proved require has_true_least_heights(site)
  claim are_true_ramps(site, result)
  claim every cell, ramp in result { clears_anchor(site, cell, ramp) }
  claim every link in site.mesh.links {
    is_settled(site, result, link, link.a, link.b)
      and is_settled(site, result, link, link.b, link.a)
  }

  var ramps = List.filled_by(site.mesh.size(), cell => pinned_ramp(cell, site.anchors[cell]))
  loop {
    invariant are_true_ramps(site, ramps)

    var has_changed = start_from_doors(site, edit ramps)
    spec checked = ramps
    for done, link in site.mesh.links {
      invariant are_true_ramps(site, ramps) and (has_changed or ramps == checked)
      invariant has_changed
        or every it in site.mesh.links[..done] { is_settled(site, checked, it, it.b, it.a) }

      from = ramps[link.b] else continue
      proof extend_ramp(site, link, link.b, link.a, from)
      steeper = steepened(site, link.a, ramps[link.a], from, link.length) else continue
      if is_barred(link, site.barred) { continue }
      ramps[link.a] = steeper
      has_changed = true
    }

    for done, link in reverse site.mesh.links {
      invariant are_true_ramps(site, ramps) and (has_changed or ramps == checked)
      invariant has_changed
        or every it in site.mesh.links { is_settled(site, checked, it, it.b, it.a) }
      invariant has_changed
        or every it in site.mesh.links[done..] { is_settled(site, checked, it, it.a, it.b) }

      from = ramps[link.a] else continue
      proof extend_ramp(site, link, link.a, link.b, from)
      steeper = steepened(site, link.b, ramps[link.b], from, link.length) else continue
      if is_barred(link, site.barred) { continue }
      ramps[link.b] = steeper
      has_changed = true
    }

    if not has_changed { return ramps }
  }
}

// A door that the floor needn't meet isn't pinned, so no link offers it as a high end until its own
// ramp starts from it. Returns whether that made any ramp steeper.
fn start_from_doors(site: Site, edit ramps: List<Ramp?>) -> Bool {
  proved require has_true_least_heights(site) and are_true_ramps(site, ramps)
  claim are_true_ramps(site, ramps)
  claim result or every cell, ramp in ramps { clears_anchor(site, cell, ramp) }

  var has_changed = false
  for cell, anchor in site.anchors {
    invariant are_true_ramps(site, ramps)
    invariant has_changed or every it in 0..cell { clears_anchor(site, it, ramps[it]) }

    door = own_end(cell, anchor else continue)
    if ramps[cell] is some(ramp) and ramp.is_steeper_from(door, 0) {
      steeper = Ramp { ..ramp, high: door }
      proof stays_over(site.limit, ramp.drop(), ramp.run(), steeper.drop(), steeper.run())
      ramps[cell] = steeper
      has_changed = true
    }
  }

  has_changed
}

fn pinned_ramp(cell: Size, anchor: Anchor?) -> Ramp? {
  fixed = try anchor
  if fixed.is_exact() {
    Ramp { high: own_end(cell, fixed), low: own_end(cell, fixed) }
  } else {
    none
  }
}

// Gives the cell a steeper ramp, by taking an end of the one that's `length` away. It's none if
// neither end would help.
fn steepened(site: Site, cell: Size, own: Ramp?, near: Ramp, length: Size) -> Ramp? {
  proved require has_true_least_heights(site) and cell < site.mesh.size() and length > 0
  proved require is_true_ramp(site, cell, own) and has_true_ends(site, cell, near, length)
  claim result is none or is_true_ramp(site, cell, result)
  claim result is not none or is_steepest(site, cell, own, near, length)

  ramp = own else return first_ramp(site, cell, near.low, length)
  if ramp.is_steeper_from(near.high, length) {
    higher = Ramp { ..ramp, high: near.high.further(length) }
    proof stays_over(site.limit, ramp.drop(), ramp.run(), higher.drop(), higher.run())
    return lowered(site, cell, higher, near, length) else higher
  }

  lowered(site, cell, ramp, near, length)
}

fn lowered(site: Site, cell: Size, ramp: Ramp, near: Ramp, length: Size) -> Ramp? {
  proved require length > 0
    and is_true_ramp(site, cell, ramp)
    and has_true_ends(site, cell, near, length)
  claim (result is none) == not ramp.is_steeper_to(near.low, length)
  claim result is none or is_true_ramp(site, cell, result)

  if not ramp.is_steeper_to(near.low, length) { return none }
  lower = Ramp { ..ramp, low: near.low.further(length) }
  proof stays_over(site.limit, ramp.drop(), ramp.run(), lower.drop(), lower.run())
  lower
}

// A cell needs a ramp if it's held up too high to be reached by climbing from `low` at the limit.
fn first_ramp(site: Site, cell: Size, low: End, length: Size) -> Ramp? {
  least = try site.least[cell]
  if least.height <= low.height() + site.limit * (low.run + length) { return none }
  top = site.anchors[least.source] else panic("only a fixed height holds a cell up")
  Ramp {
    high: End { source: least.source, level: top.level, run: least.run },
    low: low.further(length),
  }
}

// The height is the ramp's own, rounded up to a micrometre.
spec fn is_on(ramp: Ramp, height: Int) -> Bool {
  (run, fall) = (ramp.high.run + ramp.low.run, ramp.high.level * 1000 - height)
  if run == 0 { return fall == 0 }
  fall * run <= (ramp.high.level - ramp.low.level) * 1000 * ramp.high.run < (fall + 1) * run
}

// Each of the least heights is asked for by a fixed height, and none is under the cell's own.
pub spec fn has_true_least_heights(site: Site) -> Bool {
  site.anchors.size == site.mesh.size()
    and site.least.size == site.mesh.size()
    and every cell, least in site.least {
      match least {
        none => site.anchors[cell] is none
        some(reach) => are_within(site.mesh, site.limit, reach.source, cell, reach.run)
          and site.anchors.get(reach.source) is some(some(top))
          and reach.height <= top.height() - site.limit * reach.run
          and (if site.anchors[cell] is some(own) { reach.height >= own.height() })
      }
    }
}

pub spec fn are_true_ramps(site: Site, ramps: [Ramp?]) -> Bool {
  ramps.size == site.anchors.size and every cell, ramp in ramps { is_true_ramp(site, cell, ramp) }
}

// A pinned cell keeps its own ramp. Any other joins two fixed heights, and is over the limit.
pub spec fn is_true_ramp(site: Site, cell: Size, ramp: Ramp?) -> Bool {
  if site.anchors.get(cell) is some(some(fixed)) and fixed.is_exact() {
    return ramp == pinned_ramp(cell, fixed)
  }

  if ramp is some(it) {
    has_true_ends(site, cell, it, 0) and it.low.run > 0 and it.drop() * 1000 > site.limit * it.run()
  }
}

// Both ends are fixed heights that are really that close, when `length` is added to their runs.
pub spec fn has_true_ends(site: Site, cell: Size, ramp: Ramp, length: Int) -> Bool {
  are_within(site.mesh, site.limit, ramp.high.source, cell, ramp.high.run + length)
    and are_within(site.mesh, site.limit, ramp.low.source, cell, ramp.low.run + length)
    and site.anchors.get(ramp.high.source) is some(some(high))
    and site.anchors.get(ramp.low.source) is some(some(low))
    and (high.level, low.level) == (ramp.high.level, ramp.low.level)
    and low.is_exact()
}

pub spec fn clears_anchor(site: Site, cell: Size, ramp: Ramp?) -> Bool {
  if site.anchors.get(cell) is some(some(fixed)) and ramp is some(it) {
    not it.is_steeper_from(own_end(cell, fixed), 0)
  }
}

pub spec fn is_settled(site: Site, ramps: [Ramp?], link: Link, from: Size, to: Size) -> Bool {
  is_barred(link, site.barred)
    or if ramps[from] is some(near) { is_steepest(site, to, ramps[to], near, link.length) }
}

pub spec fn is_steepest(site: Site, cell: Size, own: Ramp?, near: Ramp, length: Size) -> Bool {
  match own {
    some(ramp) => is_stable(ramp, near, length)
    none => if site.least[cell] is some(least) {
      least.height <= near.low.height() + site.limit * (near.low.run + length)
    }
  }
}

// Going along a link adds its length to the runs of both ends.
proof fn extend_ramp(site: Site, link: Link, from: Size, to: Size, ramp: Ramp) {
  require site.anchors.size == site.mesh.size()
    and site.mesh.links.has(link)
    and is_true_ramp(site, from, ramp)
    and ((from, to) == (link.a, link.b) or (from, to) == (link.b, link.a))
  claim has_true_ends(site, to, ramp, link.length)
}

// A true ramp is a conflict that no floor could get round.
pub proof fn ramp_is_forced(site: Site, cell: Size, ramp: Ramp) {
  require is_true_ramp(site, cell, ramp)
  claim if ramp.conflict() is some(it) {
    is_forced(site.mesh, site.anchors, site.limit, it) and it.slope() > site.limit
  }
}

// A ramp is above anything that climbs from its low end at the limit, and above its own door.
pub proof fn ramp_clears(site: Site, cell: Size, ramp: Ramp) {
  require is_true_ramp(site, cell, ramp) and clears_anchor(site, cell, ramp)
  claim ramp.height() >= ramp.low.height() + site.limit * ramp.low.run
  claim if site.anchors.get(cell) is some(some(fixed)) { ramp.height() >= fixed.height() }

  if ramp.run() > 0 {
    rise = ramp.height() - ramp.low.height()
    falls_less(site.limit, 1, ramp.drop() * 1000, ramp.run(), ramp.low.run, rise)
  }
}

pub spec fn is_stable(own: Ramp, near: Ramp, length: Size) -> Bool {
  not own.is_steeper_from(near.high, length) and not own.is_steeper_to(near.low, length)
}

// Two ramps that can't steepen each other are no further apart than the slope of either allows.
pub proof fn ramps_are_even(
  site: Site,
  cell: Size,
  own: Ramp,
  other: Size,
  near: Ramp,
  length: Size,
) {
  require is_true_ramp(site, cell, own) and is_true_ramp(site, other, near)
  require is_stable(own, near, length) and is_stable(near, own, length)
  claim if own.conflict() is some(it) {
    (own.height() - near.height()).abs() <= it.slope() * length
  }

  if own.conflict() is some(it) {
    if own.drop() * near.run() <= near.drop() * own.run() {
      gentler_is_even(own, own.height(), near, near.height(), length, it.slope())
    } else {
      falls_less(near.drop() * 1000, near.run(), own.drop() * 1000, own.run(), 1, it.slope())
      gentler_is_even(near, near.height(), own, own.height(), length, it.slope())
    }
  }
}

// If the steeper ramp were any higher, the gentler would gain by starting from its high end. If it
// were any lower, the gentler would gain by going to its low end.
proof fn gentler_is_even(
  gentle: Ramp,
  height: Int,
  steep: Ramp,
  other: Int,
  length: Size,
  slope: Int,
) {
  require is_on(gentle, height) and is_on(steep, other) and is_stable(gentle, steep, length)
  require gentle.run() > 0 and gentle.drop() * 1000 <= slope * gentle.run()
  require gentle.drop() * steep.run() <= steep.drop() * gentle.run()
  require steep.run() > 0 or steep.drop() == 0
  claim (height - other).abs() <= slope * length

  (drop, run) = (gentle.drop() * 1000, gentle.run())
  (below, above) = (steep.high.height() - other, other - steep.low.height())

  // Along either leg of the steeper ramp, the gentler slope would fall less.
  if steep.run() > 0 {
    falls_less(drop, run, steep.drop() * 1000, steep.run(), steep.high.run, below + 1)
    falls_less(drop, run, steep.drop() * 1000, steep.run(), steep.low.run, above)
  }

  // So neither height is more than a link's climb above the other.
  cancel_run(other, height + slope * length + 1, run)
  cancel_run(height, other + slope * length + 1, run)
}
