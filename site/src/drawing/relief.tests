import ../rules/plan { Plan }
import ../testing/builders { at }
import ../testing/rooms { corridor_to_pool, exit_corridor }

fn tile_in(plan: Plan, x: Int, y: Int) -> Tile {
  tiles_of(Floor(plan)).first_where(it => it.square == at(x, y)) else panic("there's no such tile")
}

test "a tile has the floor's heights, and is only bare at the edge of the room" {
  tile = tile_in(corridor_to_pool(70), 10, 0)
  expect tile.heights == [50_000, 51_000, 51_000, 50_000]
  expect tile.is_bare == [true, false, false, false]
}

test "puddles and steep ground have their own colours" {
  expect tile_in(corridor_to_pool(35), 25, 5).top.hue == puddle.hue
  expect tile_in(corridor_to_pool(35), 10, 5).top.hue == hue_of(corridor_to_pool(35), 1)
  expect tile_in(corridor_to_pool(160), 10, 5).top.hue == steep.hue
}

test "a sill stays at its door's height, under a step" {
  expect tile_in(exit_corridor(40, exit: 66), 40, 5).heights == [66_000; 4]
  expect tile_in(exit_corridor(40, exit: 66), 39, 5).is_bare[1]
}
