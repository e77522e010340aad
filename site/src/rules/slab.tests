import ../testing/builders { at, survey_of }
import ../testing/generators { rough_survey }
import ./survey { blank_survey }

const square = Room { width: 40, depth: 40 }

fn slab_at(room: Room, survey: Survey, points: [Point]) -> List<Int> {
  heights = slab_heights(room, survey)
  points.map(it => heights[room.cell_at(it)])
}

test "the slab runs straight between readings, and is level beyond them" {
  survey = survey_of([10, 30], [10, 30], [[0, 20], [-8, none]])
  expect slab_at(square, survey, [at(30, 30), at(20, 20), at(0, 40), at(40, 20)])
    == [20_000, 8000, -8000, 20_000]

  // A reading that's outside the room still counts.
  expect slab_at(Room { width: 20, depth: 40 }, survey, [at(20, 20)]) == [8000]
}

test "a blank takes the nearest reading by distance, and not by its place in the table" {
  survey = survey_of([0, 30], [0, 10], [[5, -7], [9, none]])
  expect slab_at(square, survey, [at(30, 10)]) == [-7000]
}

test "wholly blank rows and columns are ignored" {
  survey = survey_of([0, 10, 40], [0, 20], [[0, none, 40], [none, none, none]])
  expect slab_at(square, survey, [at(10, 0), at(10, 20)]) == [10_000, 10_000]
}

test "with no readings it's at zero, and with one it's level" {
  expect slab_heights(square, blank_survey(square)).all(it => it == 0)
  expect slab_heights(square, survey_of([], [], [])).all(it => it == 0)
  expect slab_heights(square, survey_of([150], [7], [[-200]])).all(it => it == -200_000)
}

// Each crossing's share of a place falls off in a straight line, to nothing at the next crossing.
fn share_of(line: Int, lines: [Int], place: Int) -> F64 {
  between = lines.filter(it => min(line, place) <= it <= max(line, place) and it != line)
  if not between.is_empty() { return 0.0 }
  next = lines.filter(it => (it - line) * (place - line) > 0).min_by(it => (it - line).abs())
    else return 1.0
  F64(next - place) / F64(next - line)
}

test "it matches a plain model, and is never lower" (seed: u32) {
  room = Room { width: 25, depth: 20 }
  survey = rough_survey(seed)
  readings = survey.readings()
  columns = Set.of(readings.map(it => it.0.x)).keys()
  rows = Set.of(readings.map(it => it.0.y)).keys()
  for cell, height in slab_heights(room, survey) {
    point = room.point_of(cell)
    var wanted = 0.0
    for x in columns {
      for y in rows {
        gaps = readings.map(it => F64(it.0.x - x).hypot(F64(it.0.y - y)))
        var level = -200
        for i, gap in gaps {
          if gaps.all(it => gap < it + 0.0001) { level = max(level, readings[i].1) }
        }

        wanted += F64(level * 1000) * share_of(x, columns, point.x) * share_of(y, rows, point.y)
      }
    }

    expect -0.001 < F64(height) - wanted < 1.0
  }
}
