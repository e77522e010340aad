import ./rules/findings { findings_of }
import ./rules/floor { Floor }
import ./rules/fixture { Level }
import ./rules/plan { Plan }
import ./rules/samples { crowded_plan, drain, plan_of }

// The number that comes straight after these words.
fn figure_after(text: Str, words: Str) -> F64 {
  rest = text.cut_text(words).1 else panic("{text} doesn't say {words}")
  rest.cut(' ').0.cut('%').0.to_float() else panic("no number follows {words}")
}

test "however narrowly the limit is missed, every figure reads as a miss" {
  (east, south, limit) = (each(1..20), each(0, 1, 6), each(10, 25))

  // This is the least difference in height that's too much.
  drop = (F64(east).hypot(F64(south)) * F64(limit) / 10.0).floor().to_int_clamped(0, 100) + 1
  var plan = plan_of(20, 10, [drain(0, 0), drain(east, south, 40 + drop)])
  plan.slopes = Slopes { least: 10, most: limit }
  for finding in findings_of(Floor(plan)) {
    Advice { reason, remedy, .. } = advice_on(finding, plan.slopes)
    expect figure_after(reason, ") is ") < figure_after(remedy, "have to be ")
    expect figure_after(reason, "forces ") > figure_after(reason, "limit is ")
    expect figure_after(remedy, "within ") < F64(drop)
  }
}

// The door or the edge that's in trouble, and the height that the floor has or needs there.
fn trouble_of(finding: Finding) -> (u32, Int)? {
  match finding {
    :step(step) => (step.door.id, step.door.level * 1000 + step.rise)
    :puddle(puddle) => puddle.hold.map(it => (it.holder.id, it.needed))
    :steep(_) => none
  }
}

// A hump may be level with something else, which then has to be the one that's blamed.
fn expect_lowering_helps(plan: Plan, finding: Finding) {
  (place, height) = trouble_of(finding) else return
  advice = advice_on(finding, plan.slopes)
  if not advice.remedy.lower_ascii().contains("lower") { return }
  subject = plan.find(advice.subject else panic("nothing to select")) else panic("it's not there")
  level = Level.of(subject.level - 1) else panic("{subject.name} can't be any lower")
  var lowered = copy plan
  lowered.put(Fixture { ..subject, level }) catch _ { panic("it hasn't moved") }
  for after in findings_of(Floor(lowered)) {
    (same_place, new_height) = trouble_of(after) else continue
    if same_place != place or new_height < height { continue }
    expect advice.reason.contains("hump") and new_height == height
    expect advice_on(after, plan.slopes).subject != subject.id
  }

  expect subject.id != place
}

test "whatever the tiler is told to lower, lowering it helps" (seed: u32) {
  set_time_limit(120s)
  plan = crowded_plan(seed)
  for finding in findings_of(Floor(plan)) { expect_lowering_helps(plan, finding) }
}
