import ./rules/findings { findings_of }
import ./rules/floor { Floor }
import ./rules/fixture { Fixture, Level }
import ./rules/plan { Plan }
import ./testing/answers { findings_in }
import ./testing/builders { drain, on_slab, plan_of, rect, thing, with_slab_cut }
import ./testing/generators { crowded_plan, roughened }
import ./testing/rooms { corridor, on_ridge }

// The number that comes straight after these words.
fn figure_after(text: Str, words: Str) -> F64 {
  rest = text.cut_text(words).1 else panic("{text} doesn't say {words}")
  rest.cut(' ').0.cut('%').0.to_float() else panic("no number follows {words}")
}

test "however narrowly the limit is missed, every figure reads as a miss" {
  (east, south, limit) = (each(1..20), each(0, 1, 6), each(10, 25))

  // This is the least difference in height that's too much.
  drop = (F64(east).hypot(F64(south)) * F64(limit) / 10.0).floor().to_int_clamped(0, 100) + 1
  var plan = plan_of(20, 10, [drain(0, 0), drain(east, south, 40 + drop)])
  plan.slopes = Slopes { least: 10, most: limit }
  for finding in findings_in(plan) {
    Advice { reason, remedy, .. } = advice_on(finding, plan.slopes)
    expect figure_after(reason, ") is ") < figure_after(remedy, "have to be ")
    expect figure_after(reason, "forces ") > figure_after(reason, "limit is ")
    expect figure_after(remedy, "within ") < F64(drop)
  }
}

// The door or the edge that's in trouble, and the height that the floor has or needs there.
fn trouble_of(finding: Finding) -> (u32, Int)? {
  match finding {
    :step(step) => (step.door.id, step.door.level * 1000 + step.rise)
    :puddle(puddle) => puddle.hold.map(it => (it.holder.id, it.needed))
    :steep(_) | :thin(_) => none
  }
}

// The height at the same door or edge once the fixture is at `level`, and what's blamed for it
// then.
fn after_lowering(plan: Plan, fixture: Fixture, level: Int, place: u32) -> (Int, u32?) {
  var lowered = copy plan
  lowered.put(Fixture {
    ..fixture,
    level: Level.of(level) else panic("it can't be any lower"),
  }) catch _ {
    panic("it hasn't moved")
  }

  for finding in findings_in(lowered) {
    // Water that now stops beside a pinch is a new trouble, whose height can't be compared.
    if finding is :puddle(it) and it.hold?.holder.holds(it.place) == false { continue }
    if trouble_of(finding) is some((id, height)) and id == place {
      return (height, advice_on(finding, plan.slopes).subject)
    }
  }

  (0, none)
}

// It may take more than a millimetre. A hump may be level with something else, which then has to be
// the one that's blamed.
fn expect_lowering_helps(plan: Plan, finding: Finding) {
  (place, height) = trouble_of(finding) else return
  advice = advice_on(finding, plan.slopes)
  if not advice.remedy.lower_ascii().contains("lower") { return }
  subject = plan.find(advice.subject else panic("nothing to select")) else panic("it's not there")
  outcomes = [subject.level - 1, 30].map(level => after_lowering(plan, subject, level, place))
  expect subject.id != place
  expect outcomes.any(
    it => it.0 < height or (advice.reason.contains("hump") and it.1 != subject.id)
  )
}

test "whatever the tiler is told to lower, lowering it helps" (seed: u32) {
  set_time_limit(120s)
  plan = crowded_plan(seed)
  for finding in findings_in(plan) { expect_lowering_helps(plan, finding) }
}

test "it helps on a rough slab too" (seed: u32) {
  set_time_limit(120s)
  plan = roughened(seed, crowded_plan(seed))
  for finding in findings_in(plan) { expect_lowering_helps(plan, finding) }
}

test "a drain isn't to be lowered where the least bed would keep the step as high" {
  // The last two have exactly their least bed, so the floor wasn't raised for it.
  seed = u32(each(231, 3_443_932_687, 8830, 14_395))
  plan = roughened(seed, crowded_plan(seed))
  for finding in findings_in(plan) { expect_lowering_helps(plan, finding) }
}

test "a step is blamed on the slab just when the slab makes it higher" (seed: u32) {
  set_time_limit(120s)
  plan = roughened(seed, crowded_plan(seed))
  (floor, plain) = (Floor(plan), Floor(with_slab_cut(plan)))
  for finding in findings_of(floor) {
    :step(step) = finding else continue
    is_higher = step.door.rect.points().all(it => plain.height_at(it) < floor.height_at(step.place))
    expect advice_on(finding, plan.slopes).reason.contains("the slab") == is_higher

    // The floor really has been raised at the place that's given.
    if step.holdup is some(:slab(hump)) {
      expect floor.height_at(hump.place) > plain.height_at(hump.place)
    }
  }
}

test "a door with a high slab right under it needs that cut back, even with no drain" {
  door = thing(:door, rect(40, 0, 0, 20), 80)
  plan = on_slab([(38, 1000), (40, 925)], 0, each(corridor([door]), plan_of(40, 20, [door])))
  steps = findings_in(plan).filter(it => it is :step(_)).map(it => advice_on(it, plan.slopes))
  expect steps.map(it => (it.reason, it.remedy)) == [
    (
      "The door is fixed at +80 mm, but the floor has to be at +87 mm there, to leave the least bed over the slab at 4.0 m from the west wall, 1.0 m from the north wall.",
      "Cut the slab back there.",
    ),
  ]
}

test "a hump in the slab isn't blamed for a step that's in front of it" {
  plan = on_ridge(corridor([thing(:door, rect(20, 0, 2, 0), 50)]))
  expect remedies(plan) == ["Bring a drain closer, or set it lower."]
}

fn remedies(plan: Plan) -> List<Text> {
  findings_in(plan).map(it => advice_on(it, plan.slopes).remedy)
}

// The only way past the pool is along the north wall, where the floor can't be under 60 mm.
fn behind_pool(channel: Level) -> Plan {
  plan_of(40, 10, [
    thing(:channel, rect(0, 0, 0, 10), channel),
    thing(:pool, rect(20, 4, 5, 6), 70),
    thing(:door, rect(40, 0, 0, 1), 70),
  ])
}

test "if the drain and a hump hold the floor equally high, the hump is blamed" {
  expect remedies(behind_pool(39)).last()
    == "Lower Pool, or put a drain between the hump and the step."
  expect remedies(behind_pool(40)).last()
    == "Lower Pool, or put a drain between the hump and the step."
  expect remedies(behind_pool(41)).last() == "Bring a drain closer, or set it lower."
}

test "a pool that makes its own hump isn't to be lowered" {
  plan = plan_of(60, 20, [drain(0, 0), thing(:pool, rect(30, 1, 10, 19), 100)])
  [finding] = findings_in(plan) else panic("not one finding")
  advice = advice_on(finding, plan.slopes)
  expect advice.reason.contains("the hump that Pool (+100) makes") and advice.subject == 2
  expect advice.remedy == "Put a drain between the hump and the puddle."
}

test "a drain isn't to be lowered if another would leave the same trouble" {
  // Each side of the pool is 3 m from its own channel.
  channels = [0, 80].map(x => thing(:channel, rect(x, 0, 0, 10)))
  expect remedies(plan_of(80, 10, channels + [thing(:pool, rect(30, 0, 20, 10), 60)]))
    == ["Bring a drain closer."]

  // Here the worst places are on the ridge, so either channel would help them both.
  expect remedies(plan_of(80, 10, channels + [thing(:pool, rect(38, 4, 4, 2), 70)]))
    == ["Bring a drain closer, or set it lower."]
}

test "where a low pool keeps a step down, the drain is only to be lowered if it can get under that" {
  (pool, remedy) =
    each((60, "Bring a drain closer, or set it lower."), (49, "Bring a drain closer."))
  plan = corridor([thing(:pool, rect(30, 0, 10, 20), pool), thing(:door, rect(27, 0, 1, 0), 45)])
  expect remedies(plan).last() == remedy
}

test "nor if a pool beside the drain would keep the floor as high" {
  // The drain and the pool are both at +84, and 10 cm apart.
  plan = crowded_plan(634)
  for finding in findings_in(plan) { expect_lowering_helps(plan, finding) }
}
