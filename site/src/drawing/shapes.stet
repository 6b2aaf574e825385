pub data Point { x: F64, y: F64 }

pub fn Point.toward(self, other: Point, share: F64) -> Point {
  Point { x: @x + (other.x - @x) * share, y: @y + (other.y - @y) * share }
}

// An SVG path through the points.
pub fn line(points: [Point]) -> Text {
  if points.is_empty() { return "" }
  "M" + points.map(point => "{point.x.to_fixed(1)} {point.y.to_fixed(1)}").join("L")
}

pub fn outline(points: [Point]) -> Text { line(points) + "Z" }

// The lit part of a Moon of radius 1, with the Sun to its left.
pub fn crescent(phase: F64) -> Text {
  bulge = 2.0 * phase - 1.0
  "M0 -1A1 1 0 0 0 0 1A{bulge.abs().to_fixed(2)} 1 0 0 {Int(bulge < 0.0)} 0 -1Z"
}
