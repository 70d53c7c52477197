// Picks the corners that an outline's boundary joins. A boundary is a list of their indexes.

import ./corners { Corner }
import ./polygons { Point }

const check_shot_millimetres = 100

fn grid_point(corner: Corner) -> Point? {
  position = try corner.placement.position()
  Point { east: position.east.units, north: position.north.units }
}

fn is_check_of(corner: Corner, kept: Corner) -> Bool {
  corner.shot.point.value == kept.shot.point.value
    and grid_point(corner) is some(here)
    and grid_point(kept) is some(there)
    and polygons.squared_distance(here, there) <= check_shot_millimetres * check_shot_millimetres
}

pub fn without_check_shots(found: [Corner], indexes: [Size]) -> List<Size> {
  var kept = List<Size>()
  for at in indexes {
    if kept.last() is some(last) and is_check_of(found[at], found[last]) { continue }
    kept.push(at)
  }

  if kept.size > 1 and is_check_of(found[kept[kept.size - 1]], found[kept[0]]) { _ = kept.pop() }
  kept
}

pub fn ring(found: [Corner], boundary: [Size]) -> List<Point> {
  // What's judged and measured is the corners' own east and north.
  claim result.size == boundary.size
  claim every i, at in boundary {
    found[at].placement is :placed(position) | :shared(position, _)
      and result[i].east == position.east.units
      and result[i].north == position.north.units
  }

  boundary.map(at => grid_point(found[at]) else panic("only placed corners make a ring"))
}
