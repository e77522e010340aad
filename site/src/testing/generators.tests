// Rooms and slabs that are drawn at random. Tests name some seeds for the rooms that they give, so
// a change to what's drawn here, or to its order, would leave those tests checking something else.
import random
import ../rules/arranging { moved }
import ../rules/fixture { Fixture, Kind, squares_round }
import ../rules/grid { Point, Room }
import ../rules/plan { Plan, Slopes }
import ../rules/survey { Lines, SlabLevel, Survey }
import ./builders { at, plan_of, rect, survey_of, thing, with_slopes }

type Few = Int where 0 <= it <= 15
type Rise = Int where 0 <= it <= 40

// What a generated plan is made from. It's kept small, so that things are often close together.
pub data Piece { kind: Kind, x: Few, y: Few, width: Few, depth: Few, rise: Rise, is_flush: Bool }

pub fn generated_plan(pieces: [Piece], slopes: Slopes) -> Plan {
  var plan = Plan(Room { width: 18, depth: 15 })
  plan.slopes = slopes
  for index, piece in pieces {
    Piece { x, y, width, depth, .. } = piece
    place = match piece.kind {
      :round_drain => rect(x, y, 0, 0)
      :channel => if width > depth {
        rect(x, y, width / 2 + 1, 0)
      } else {
        rect(x, y, 0, depth / 2 + 1)
      }
      :door => if width > depth { rect(x, 15, 3, 0) } else { rect(0, y, 0, 3) }
      else => rect(x, y, width / 2 + 1, depth / 2 + 1)
    }

    fixture = thing(piece.kind, place, 30 + piece.rise)
    plan.put(Fixture { ..fixture, id: u32(index), is_flush: piece.is_flush }) catch _ { continue }
  }

  plan
}

// A small room with several things in it, which as a rule has conflicts, puddles and steps.
pub fn crowded_plan(seed: u32) -> Plan {
  var rng = random.new(seed)
  var plan = Plan(Room { width: 10 + rng.below(20), depth: 10 + rng.below(20) })
  least = 1 + rng.below(20)
  plan.slopes = Slopes { least, most: least + rng.below(40) }
  range = [8, 30, 60, 370][rng.below(4)]
  for id in 0..2 + rng.below(9) {
    kind = Kind.all[rng.below(Kind.all.size)]
    (long, short) = (1 + rng.below(9), 1 + rng.below(6))
    (width, depth) = match kind {
      :round_drain => (0, 0)
      :channel | :door => if rng.below(2) == 0 { (long, 0) } else { (0, long) }
      else => (long, short)
    }

    fixture = Fixture {
      ..thing(kind, rect(0, 0, width, depth), 30 + rng.below(range)),
      id: u32(id),
      is_flush: rng.below(3) == 0,
    }

    corner = at(rng.below(plan.room.width + 1), rng.below(plan.room.depth + 1))
    plan.put(moved(fixture, corner, plan.room)) catch _ { continue }
  }

  plan
}

// The same room, with a least slope that's at the limit or just under it. That leaves the floor
// hardly any freedom.
pub fn close_slopes(seed: u32) -> Plan {
  plan = crowded_plan(seed)
  with_slopes(
    Slopes { least: max(plan.slopes.most - Int(seed) % 3, 1), most: plan.slopes.most },
    plan,
  )
}

// The crowded room, with a round pool, and blocks that run from its corners out to the walls.
pub fn pinched_plan(seed: u32) -> Plan {
  var rng = random.new(seed)
  crowd = crowded_plan(seed)
  (width, depth) = (crowd.room.width, crowd.room.depth)
  place = rect(1 + rng.below(width - 9), rng.below(depth - 9), 3 + rng.below(6), 3 + rng.below(6))
  pool = thing(:round_pool, place, 30 + rng.below(30))
  var plan = with_slopes(crowd.slopes, plan_of(width, depth, [pool]))
  corners = place.points().filter(it => squares_round(it).count(square => pool.covers(square)) == 1)
  var others = List<Fixture>()
  for _ in 0..2 {
    Point { x, y } = corners[rng.below(corners.size)]
    left = if 2 * x < place.left + place.right { x - 1 } else { x }
    (top, bottom) = if 2 * y < place.top + place.bottom { (0, y) } else { (y, depth) }
    others.push(thing(:block, rect(left, top, 1, bottom - top)))
  }

  for index, it in others + crowd.fixtures {
    plan.put(Fixture { ..it, id: u32(index + 2) }) catch _ { continue }
  }

  plan
}

// A few uneven rows and columns over the first 3 m, with some blanks.
pub fn rough_survey(seed: u32) -> Survey {
  var rng = random.new(u64(seed) + 1)
  var lines: List<Lines> = [[], []]
  for edit found in lines {
    for place in 0..=30 {
      if rng.below(7) == 0 { found = found + [place] }
    }
  }

  (middle, range) = (rng.below(60), [5, 20, 60, 140][rng.below(4)])
  levels = lines[1].map(_ => lines[0].map(_ => if rng.below(4) == 0 {
    none
  } else {
    SlabLevel.of(middle - range + rng.below(2 * range))
  }))

  survey_of(lines[0], lines[1], levels)
}

// The plan on a rough slab, which as a rule is too high for its least bed somewhere.
pub fn roughened(seed: u32, take plan: Plan) -> Plan {
  plan.survey = rough_survey(seed)
  plan.job.least_bed_mm = [0, 15, 30, 100][seed / 7 % 4]
  plan
}
