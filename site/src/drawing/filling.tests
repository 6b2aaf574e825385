// Reads back which points an SVG path of straight lines fills.
import ./shapes { Point }

pub data Filling { rings: List<List<Point>> }

pub fn Filling.new(path: Str) -> Filling {
  rings = path.replace("Z", "").split('M').list().filter(ring => not ring.is_empty())
  Filling { rings: rings.map(ring => ring.split('L').list().map(pair => point_from(pair))) }
}

fn point_from(pair: Str) -> Point {
  [some(x), some(y)] = pair.split(' ').list().map(it => it.to_float()) else panic("not a point")
  Point { x, y }
}

// This is SVG's nonzero rule.
pub fn Filling.covers(self, point: Point) -> Bool {
  var winding = 0
  for ring in @rings {
    for i, from in ring {
      to = ring[(i + 1) % ring.size]
      if (from.y <= point.y) == (to.y <= point.y) { continue }
      if from.toward(to, (point.y - from.y) / (to.y - from.y)).x > point.x {
        winding += if to.y > from.y { 1 } else { -1 }
      }
    }
  }

  winding != 0
}
