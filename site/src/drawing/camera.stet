// Looks at the floor from an angle, with its heights stretched so that the slopes can be seen.
import math
import ../rules/grid { Room, grid_mm }
import ./outline { Spot }

// With no `turn`, the camera is to the south. `tilt` is how far above level it is, in radians.
pub data Camera { turn: F64 = 0.55, tilt: F64 = 0.62, stretch: Int = 15 }

pub fn Camera.orbit(edit self, turn: F64, tilt: F64) {
  @turn = (@turn + turn).floor_mod(math.tau)
  @tilt = (@tilt + tilt).clamp(0.12, 1.5)
}

// A camera that's been fitted to a room and a canvas. `toward` points across the floor at the
// viewer.
pub type Lens {
  pub readonly toward: Spot,
  middle: Spot,
  origin: Spot,
  scale: F64,
  flatten: F64,
  lift: F64,
}

// The scale is the same at any turn, so that the room doesn't swell and shrink as it goes round.
pub fn Camera.fit(self, room: Room, tallest: Int, width: F64, height: F64) -> Lens {
  span = F64(room.width).hypot(F64(room.depth)) + 4.0
  flatten = @tilt.sin()
  lift = F64(@stretch) * @tilt.cos() / F64(grid_mm * 1000)
  scale = 0.96 * min(width / span, height / (span * flatten + F64(tallest) * lift))
  Lens {
    toward: Spot { x: @turn.sin(), y: @turn.cos() },
    middle: Spot { x: F64(room.width) / 2.0, y: F64(room.depth) / 2.0 },
    origin: Spot { x: width / 2.0, y: height / 2.0 + F64(tallest) * lift * scale / 2.0 },
    scale,
    flatten,
    lift,
  }
}

// The pixel for a place in the room, at a height in micrometres.
pub fn Lens.project(self, x: F64, y: F64, height: Int) -> Spot {
  (east, south) = (x - @middle.x, y - @middle.y)
  right = east * @toward.y - south * @toward.x
  near = east * @toward.x + south * @toward.y
  Spot {
    x: @origin.x + right * @scale,
    y: @origin.y + (near * @flatten - F64(height) * @lift) * @scale,
  }
}

test "from the south, east is to the right, and both north and height are up" {
  lens = Camera { turn: 0.0 }.fit(Room { width: 40, depth: 20 }, 0, 800.0, 600.0)
  expect lens.project(20.0, 10.0, 0) == Spot { x: 400.0, y: 300.0 }
  expect lens.project(30.0, 10.0, 0).x > 400.0
  expect lens.project(20.0, 0.0, 0).y < 300.0 and lens.project(20.0, 10.0, 50_000).y < 300.0
}

test "the whole room is in the picture from any angle" (room: Room, turn: u8, tilt: u8) {
  var camera = Camera { stretch: 40 }
  camera.orbit(F64(turn) / 10.0, F64(tilt) / 100.0 - 1.0)
  lens = camera.fit(room, 400_000, 800.0, 600.0)
  for (x, y) in [(0, 0), (room.width, 0), (0, room.depth), (room.width, room.depth)] {
    for height in [0, 400_000] {
      spot = lens.project(F64(x), F64(y), height)
      expect 0.0 <= spot.x <= 800.0 and 0.0 <= spot.y <= 600.0
    }
  }
}
