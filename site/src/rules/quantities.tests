import ../testing/answers { surface_of }
import ../testing/builders { drain, on_slab, plan_of, rect, survey_of, thing }
import ../testing/rooms { corridor, corridor_to_pool, exit_corridor }
import ./plan { Job, Plan }

fn mortar_in(plan: Plan) -> Mortar { mortar_for(Floor(plan)) }

fn with_job(job: Job, take plan: Plan) -> Plan {
  plan.job = job
  plan
}

test "a wedge of mortar is its area times its average depth" {
  // It's 8 m², and the bed goes from 28 mm to 68 mm. With a tenth spare, that's 32.5 bags.
  expect mortar_in(corridor([]))
    == Mortar { litres: 384, bags: 33, thinnest: 28_000, thickest: 68_000 }
}

test "no mortar goes in a pool" {
  job = Job { tile_mm: 20, spare_percent: 0, bag_litres: 10 }
  expect mortar_in(with_job(job, corridor_to_pool(70)))
    == Mortar { litres: 210, bags: 21, thinnest: 20_000, thickest: 50_000 }
}

test "a cone round one drain comes within 1% of its exact volume" {
  // The mean distance from the middle of a square is 0.3826 of its side, so 15.3 mm of fall here.
  mortar = mortar_in(with_job(Job { tile_mm: 30 }, plan_of(40, 40, [drain(20, 20, 30)])))
  expect F64(mortar.litres).is_near(16.0 * 15.304, 2.4)
}

test "a room that's all pool needs nothing" {
  plan = plan_of(20, 20, [thing(:pool, rect(0, 0, 20, 20))])
  expect mortar_in(plan) == Mortar { litres: 0, bags: 0, thinnest: 0, thickest: 0 }
}

test "a slab that falls away takes more mortar, and changes no height" {
  falling = on_slab([(0, 1000), (60, 1030)], 0, exit_corridor())
  expect mortar_in(exit_corridor()).litres == 696
  expect mortar_in(falling) == Mortar { litres: 876, bags: 75, thinnest: 28_000, thickest: 118_000 }
  expect surface_of(falling).heights == surface_of(exit_corridor()).heights
}

test "a slab that's higher on the whole takes less" {
  var plan = plan_of(40, 40, [thing(:channel, rect(0, 0, 0, 40))])
  plan.survey = survey_of([10, 30], [10, 30], [[0, 20], [-8, none]])
  expect mortar_in(plan).litres == 640
}

test "where the slab has to be cut, the bed is measured from the cut" {
  expect mortar_in(on_slab([(0, 950)], 20, exit_corridor(20, is_flush: true)))
    == Mortar { litres: 91, bags: 8, thinnest: 20_000, thickest: 38_000 }
}

test "each drain gets the floor on its side of the ridge" {
  // The ridge is 2.45 m along, between two rows of cells.
  areas = areas_of(Floor(corridor([thing(:channel, rect(40, 0, 0, 20), 49)])))
  expect (areas.by_drain.get(1), areas.by_drain.get(2), areas.puddles) == (1960, 1240, 0)
}

test "a puddle's floor isn't counted for the drain beside it" {
  areas = areas_of(Floor(corridor_to_pool(35)))
  expect (areas.by_drain.get(1), areas.by_drain.size, areas.puddles) == (1560, 1, 840)
}
