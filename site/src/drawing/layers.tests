import ../rules/plan { Slopes }
import ../testing/builders { drain, plan_of, rect, thing }
import ../testing/generators { Piece, generated_plan }
import ../testing/rooms { corridor, corridor_to_pool }

// The corners of the straight lines in an edge or a ridge.
fn spots_in(path: Str) -> List<Spot> {
  path.replace("L", "M").split('M').list().filter_map(part => {
    (x, y) = part.cut(' ')
    Spot { x: try x.to_float(), y: try (try y).to_float() }
  })
}

// Whether the path runs from the north wall of a corridor to the south, between these steps along
// it.
fn crosses_between(path: Str, west: F64, east: F64) -> Bool {
  spots = spots_in(path)
  spots.all(it => west <= it.x <= east)
    and spots.any(it => it.y == 0.0)
    and spots.any(it => it.y == 20.0)
}

test "contours are drawn where the floor has their height" {
  layers = layers_of(Floor(corridor([])))
  expect layers.contours.map(it => it.level) == [45, 50, 55, 60, 65, 70, 75]
  expect crosses_between(layers.contours[3].outline.edge, 20.0, 20.0)
  expect layers.contours[3].outline.area.starts_with("M0 0h19v1h-19zM19 0L20 0L20 1L19 1z")
}

test "the ridge between two drains is drawn on the crest" {
  layers = layers_of(Floor(corridor([thing(:channel, rect(40, 0, 0, 20), 49)])))
  expect crosses_between(layers.ridges, 24.5, 24.5)
  expect layers.catchments[1].outline.area.contains("M25 7h15v1h-15z")
}

test "there's a ridge behind a block, where water parts to go round it" {
  plan = plan_of(60, 40, [drain(5, 20), thing(:block, rect(20, 10, 10, 20))])
  ridge = spots_in(layers_of(Floor(plan)).ridges).filter(it => it.x > 32.0)
  expect ridge.size > 10 and ridge.all(it => it.y.is_near(20.0, 0.1))
}

test "a puddle and steep ground are outlined only where they are" {
  wet = layers_of(Floor(corridor_to_pool(35)))
  expect crosses_between(wet.puddles.edge, 19.0, 20.0) and wet.steep.area == ""
  steep = layers_of(Floor(corridor_to_pool(160)))
  expect steep.steep.area.starts_with("M0 0h30v1h-30z") and steep.puddles.area == ""
}

test "a single cell is still drawn" {
  mesh = Floor(corridor([])).surface.mesh
  expect spots_in(region(mesh, List.filled_by(mesh.size(), cell => cell == 100)).edge).size == 8
}

test "arrows point downhill" {
  expect layers_of(Floor(corridor([]))).arrows.starts_with("M2 2L1.23 2M")
}

test "any plan can be drawn" (pieces: List<Piece>, slopes: Slopes) {
  layers = layers_of(Floor(generated_plan(pieces, slopes)))
  outlines = [layers.puddles, layers.steep] + layers.contours.map(it => it.outline)
  expect not outlines.any(it => it.area.contains("NaN")) and not layers.ridges.contains("NaN")
}
