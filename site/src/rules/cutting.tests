import ../testing/answers { findings_in }
import ../testing/builders { rect, thing, with_slab_cut }
import ../testing/generators { crowded_plan, pinched_plan, roughened }
import ../testing/rooms { exit_corridor, on_ridge }
import ./fixture { Fixture }
import ./plan { Plan }

fn left_in(plan: Plan) -> List<Finding?> {
  floor = Floor(plan)
  left_by_cutting(floor, findings_of(floor))
}

test "nothing is left of a step that doesn't blame the slab" {
  expect left_in(exit_corridor(40, exit: 66)) == [none]
}

test "a step at one door isn't taken for a step at another" {
  // The side door is in front of the ridge, and has its step on any slab.
  var plan = on_ridge(exit_corridor())
  plan.put(Fixture { ..thing(:door, rect(20, 0, 2, 0), 50), id: 3 })
  expect left_in(plan) == [none, none]
}

test "nor a puddle by one edge for a puddle by another" {
  var plan = on_ridge(exit_corridor(is_flush: true))
  plan.put(Fixture { ..thing(:door, rect(10, 0, 2, 0), 45), id: 3, is_flush: true })
  expect findings_in(plan) is [:puddle(_), :puddle(_)] and left_in(plan) == [none, none]
}

test "what's left agrees with the heights and the water once the slab is cut" (seed: u32) {
  set_time_limit(120s)
  for plan in [roughened(seed, crowded_plan(seed)), roughened(seed, pinched_plan(seed))] {
    (floor, cut) = (Floor(plan), Floor(with_slab_cut(plan)))
    findings = findings_of(floor)
    for index, left in left_by_cutting(floor, findings) {
      match findings[index] {
        :step(step) if step.holdup is some(:slab(_)) => {
          top = step.door.rect.points().map(it => cut.height_at(it)).max() else panic("no door")
          rise = top - step.door.level * 1000
          expect if rise > 2000 {
            left is some(:step(it)) and it.rise == rise
          } else {
            left is none
          }
        }
        :puddle(puddle) if puddle.hold?.holdup is some(:slab(_)) => {
          cell = plan.room.cell_at(puddle.place)
          if cut.runoff.fates[cell] == :puddle(cell) { expect left is some(:puddle(_)) }
          if left is some(:puddle(it)) {
            low = plan.room.cell_at(it.place)
            expect cut.runoff.fates[low] == :puddle(low) and it.hold?.holder == puddle.hold?.holder
          }
        }
        else => expect left is none
      }
    }
  }
}
