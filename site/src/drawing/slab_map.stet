// The paths that make up the picture of the slab's highs and lows.
import ../rules/floor { Floor }
import ../rules/grid { Point }
import ../rules/units { microns_per_mm }
import ./layers { contour_interval }
import ./outline { Outline, outline }

// Its area is all the slab that's higher than `level`, which is in millimetres. `shade` goes from
// -1 for the deepest low, through 0 at zero, to 1 for the tallest high.
pub data Band { key level: Int, outline: Outline, shade: F64 }

pub data Extreme { place: Point, height: Int }

// Each band is painted over the one before, and the first covers the whole floor.
pub data SlabMap { interval: Int, bands: List<Band>, lowest: Extreme, highest: Extreme }

// It's none if there's no floor.
pub fn slab_map(floor: Floor) -> SlabMap? {
  slab = floor.slab
  cells = List.filled_by(slab.size, cell => Size(cell)).filter(it => floor.has_cell(it))
  (low, high) = (try cells.map(it => slab[it]).min(), try cells.map(it => slab[it]).max())
  interval = contour_interval((high - low) / microns_per_mm)
  step = interval * microns_per_mm
  furthest = F64(max(max(-low, high), 10 * microns_per_mm))

  var bands = List<Band>()
  for index in (low - 1).floor_div(step)..high.ceil_div(step) {
    middle = (max(index * step, low) + min((index + 1) * step, high)) / 2
    bands.push(Band {
      level: index * interval,
      outline: outline(floor.surface.mesh, slab.map(it => F64(it - index * step))),
      shade: F64(middle) / furthest,
    })
  }

  SlabMap {
    interval,
    bands,
    lowest: extreme(floor, cells, low),
    highest: extreme(floor, cells, high),
  }
}

fn extreme(floor: Floor, cells: [Size], height: Int) -> Extreme {
  found = cells.filter(it => floor.slab[it] == height)
  Extreme { place: floor.plan.room.point_of(found[found.size / 2]), height }
}
