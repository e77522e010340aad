// Finds places on the plan for tags and figures, where they hide as little as they can.
import ../advice { Fault }
import ../rules/findings { Finding }
import ../rules/fixture { Fixture }
import ../rules/floor { Floor }
import ../rules/grid { Point }
import ../words { cut_text, fine_mm, percent }
import ./frame { Frame }
import ./layers { middle_of, spot_of }
import ./outline { Spot }

pub data Patch { middle: Spot, half_width: F64, half_height: F64 }

pub data Tag { fault: Fault, text: Text, patch: Patch }

fn Patch.overlaps(self, other: Patch) -> Bool {
  (@middle.x - other.middle.x).abs() < @half_width + other.half_width
    and (@middle.y - other.middle.y).abs() < @half_height + other.half_height
}

pub fn place_tags(findings: [Finding], fixtures: [Fixture], frame: Frame) -> List<Tag> {
  var taken = fixtures.filter_map(it => label_patch(it, frame)), tags = List<Tag>()
  for index, finding in findings {
    (fault, words, spot) = summary_of(finding)
    text = "{index + 1} · {words}"

    // A tag stands clear of its own place, which may be a puddle that's smaller than it is.
    taken.push(Patch { middle: spot, half_width: frame.unit, half_height: frame.unit })
    half_width = (0.37 * F64(text.char_count()) + 0.9) * frame.unit
    patch =
      clear_patch(Patch { middle: spot, half_width, half_height: 1.15 * frame.unit }, taken, frame)
    taken.push(patch)
    tags.push(Tag { fault, text, patch })
  }

  tags
}

fn summary_of(finding: Finding) -> (Fault, Text, Spot) {
  match finding {
    :puddle(puddle) => (:puddle, "puddle", spot_of(puddle.place))
    :steep(steep) => (
      :steep,
      "+{steep.high.level} to +{steep.low.level}: {percent(steep.slope())}",
      spot_of(steep.from).toward(spot_of(steep.to), 0.5),
    )
    :step(step) => (:step, "{fine_mm(step.rise)} step", middle_of(step.door.rect))
    :thin(thin) => (:thin, "cut {cut_text(thin.deepest)}", spot_of(thin.place))
  }
}

// Roughly where a drain and the words under it are, or a pool's name.
fn label_patch(fixture: Fixture, frame: Frame) -> Patch? {
  middle = middle_of(fixture.rect)
  if fixture.is_pool() {
    return Patch { middle, half_width: 6.0 * frame.unit, half_height: 2.0 * frame.unit }
  }

  if not fixture.kind.is_drain { return none }
  Patch {
    middle: Spot { ..middle, y: middle.y + 1.8 * frame.unit },
    half_width: max(F64(fixture.rect.width()) / 2.0, 4.5 * frame.unit),
    half_height: F64(fixture.rect.depth()) / 2.0 + 3.8 * frame.unit,
  }
}

// Tries places further and further above and below, always inside the room.
fn clear_patch(wanted: Patch, taken: [Patch], frame: Frame) -> Patch {
  places = [0, -1, 1, -2, 2, -3, 3, -4, 4, -5, 5, -6, 6].map(rows => Patch {
    ..wanted,
    middle: Spot {
      x: inset(wanted.middle.x, wanted.half_width + frame.unit, frame.room.width),
      y: inset(
        wanted.middle.y + F64(rows) * 1.3 * frame.unit,
        wanted.half_height + frame.unit,
        frame.room.depth,
      ),
    },
  })

  places.first_where(place => not taken.any(it => it.overlaps(place))) else places[0]
}

fn inset(value: F64, margin: F64, size: Int) -> F64 { max(min(value, F64(size) - margin), margin) }

// The floor's height at each whole metre, but not at the walls or where a drain's label is.
pub fn spot_heights(floor: Floor, frame: Frame) -> List<(Point, Int)> {
  labels = floor.plan.drains().filter_map(it => label_patch(it, frame))
  frame.room.rect().points().filter_map(point => {
    if point.x % 10 != 0 or point.y % 10 != 0 { return none }
    figure = Spot { x: F64(point.x) + frame.unit, y: F64(point.y) - frame.unit }
    patch = Patch { middle: figure, half_width: frame.unit, half_height: 0.5 * frame.unit }
    is_open = floor.surface.mesh.quarters[frame.room.cell_at(point)] == 4
    if is_open and not labels.any(it => it.overlaps(patch)) {
      some((point, floor.height_at(point)))
    } else {
      none
    }
  })
}
