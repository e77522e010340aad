// Where the room sits in its picture, and the colours that its drains get.
import ../rules/grid { Room }
import ../rules/plan { Plan }
import ./outline { Spot }

// `unit` is about a hundredth of the picture's width, and sizes whatever isn't drawn to scale.
pub data Frame { room: Room, unit: F64, margin: F64, width: F64, height: F64 }

// In a small picture, words and symbols have to be larger against the room, to be read and touched.
pub fn frame_for(room: Room, is_small: Bool = false) -> Frame {
  unit = max(max(F64(room.width), F64(room.depth) * 1.4), 30.0)
    / if is_small { 56.0 } else { 100.0 }
  margin = wall_thickness + 5.5 * unit
  Frame {
    room,
    unit,
    margin,
    width: F64(room.width) + 2.0 * margin,
    height: F64(room.depth) + 2.0 * margin,
  }
}

pub const wall_thickness = 1.6

pub fn Frame.view_box(self) -> Text { "{-@margin} {-@margin} {@width} {@height}" }

// The place in the room that's under a pixel. The picture is centred in an element of any shape.
pub fn Frame.spot_under(self, x: F64, y: F64, element_width: F64, element_height: F64) -> Spot {
  scale = max(min(element_width / @width, element_height / @height), 0.001)
  Spot {
    x: (x - element_width / 2.0) / scale + F64(@room.width) / 2.0,
    y: (y - element_height / 2.0) / scale + F64(@room.depth) / 2.0,
  }
}

// These are OKLCH hues. They keep clear of blue and red, which mean puddles and steep ground.
const hues = [165, 85, 305, 125, 200, 0, 55, 330]

// A drain's colour goes by its place among the drains.
pub fn hue_of(plan: Plan, drain: u32) -> Int {
  hues[(plan.drains().find_where(it => it.id == drain) else 0) % hues.size]
}

test "the middle of any element is the middle of the room" {
  frame = frame_for(Room { width: 100, depth: 50 })
  expect frame.spot_under(400.0, 50.0, 800.0, 100.0) == Spot { x: 50.0, y: 25.0 }
  expect frame.spot_under(0.0, 300.0, 571.0, 600.0).x.is_near(-frame.margin, 0.001)
}
