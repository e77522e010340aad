import ./rules/findings { findings_of }
import ./rules/floor { Floor }
import ./rules/samples { drain, plan_of }

// The number that comes straight after these words.
fn figure_after(text: Str, words: Str) -> F64 {
  rest = text.cut_text(words).1 else panic("{text} doesn't say {words}")
  rest.cut(' ').0.cut('%').0.to_float() else panic("no number follows {words}")
}

test "however narrowly the limit is missed, every figure reads as a miss" {
  (east, south, limit) = (each(1..20), each(0, 1, 6), each(10, 25))

  // This is the least difference in height that's too much.
  drop = (F64(east).hypot(F64(south)) * F64(limit) / 10.0).floor().to_int_clamped(0, 100) + 1
  var plan = plan_of(20, 10, [drain(0, 0), drain(east, south, 40 + drop)])
  plan.slopes = Slopes { least: 10, most: limit }
  for finding in findings_of(Floor(plan)) {
    Advice { reason, remedy, .. } = advice_on(finding, plan.slopes)
    expect figure_after(reason, ") is ") < figure_after(remedy, "have to be ")
    expect figure_after(reason, "forces ") > figure_after(reason, "limit is ")
    expect figure_after(remedy, "within ") < F64(drop)
  }
}
