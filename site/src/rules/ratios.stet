// The arithmetic behind the ramps' proofs. A slope is a `drop` over a `run`, and is never divided
// out, so two are compared by multiplying across.

// Over the same distance, a gentler slope falls no further than a steeper one.
pub proof fn falls_less(
  drop: Int,
  run: Int,
  steep_drop: Int,
  steep_run: Int,
  distance: Int,
  fall: Int,
) {
  require run > 0 and steep_run > 0 and distance >= 0 and drop * steep_run <= steep_drop * run
  claim if steep_drop * distance <= fall * steep_run { drop * distance <= fall * run }
  claim if steep_drop * distance < fall * steep_run { drop * distance < fall * run }
}

// A slope that's steeper than one that's over the limit is over it too.
pub proof fn stays_over(limit: Int, drop: Int, run: Int, steep_drop: Int, steep_run: Int) {
  require run > 0
    and steep_run > 0
    and drop * 1000 > limit * run
    and steep_drop * run > drop * steep_run
  claim steep_drop * 1000 > limit * steep_run
}

// Dividing both sides by the run leaves them in the same order.
pub proof fn cancel_run(less: Int, more: Int, run: Int) {
  require run > 0 and less * run < more * run
  claim less < more
}
