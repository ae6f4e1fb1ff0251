// Points in a picture, for the pinboard and for the paper on the floor.

pub data Point { x: F64, y: F64 }

pub fn is_near(one: Point, other: Point, reach: F64) -> Bool {
  (dx, dy) = (one.x - other.x, one.y - other.y)
  dx * dx + dy * dy < reach * reach
}

pub fn distance(one: Point, other: Point) -> F64 { (one.x - other.x).hypot(one.y - other.y) }

pub fn between(start: Point, end: Point, share: F64) -> Point {
  Point { x: start.x + (end.x - start.x) * share, y: start.y + (end.y - start.y) * share }
}

// As an SVG's `points` are written.
pub fn outline(points: [Point]) -> Text {
  points.map(point => "{point.x.to_fixed(1)},{point.y.to_fixed(1)}").join(" ")
}
