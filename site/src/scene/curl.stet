// The path that the paper takes across the floor. It's traced in three dimensions, as a row of
// narrow strips, so that it can stand up in curls and show its back.
import math { tau }
import ../geometry { Point, outline }

const strip_length = 11.0
const half_width = 19.0

// A stretch of so many strips, over which the paper tips up, turns toward the viewer's side, or
// slides forward, by so much in all. The angles are in degrees.
data Stretch { strips: Int, tip: F64 = 0.0, turn: F64 = 0.0, slide: F64 = 0.0 }

fn flat(count: Int, turn: F64) -> List<Stretch> { [Stretch { strips: count, turn }] }

// A curl slides forward so that it doesn't pass through itself.
fn curl(count: Int) -> List<Stretch> { [Stretch { strips: count, tip: 360.0, slide: 24.0 }] }

fn hump() -> List<Stretch> {
  [
    Stretch { strips: 2, tip: 42.0 },
    Stretch { strips: 4, tip: -84.0 },
    Stretch { strips: 2, tip: 42.0 },
  ]
}

fn fall() -> List<Stretch> {
  [Stretch { strips: 7, tip: -128.0 }, Stretch { strips: 6 }, Stretch { strips: 4, tip: 78.0 }]
}

fn course() -> List<Stretch> {
  back_row: List<List<Stretch>> = [
    flat(4, 24.0), flat(7, -34.0), flat(3, 0.0), curl(16), flat(6, 0.0), hump(), flat(6, 6.0),
    curl(13), flat(9, 0.0),
  ]
  middle_row: List<List<Stretch>> = [
    flat(14, 192.0), flat(10, 0.0), curl(15), flat(7, -4.0), hump(), flat(9, 4.0), curl(14),
    flat(7, -12.0),
  ]
  front_row: List<List<Stretch>> = [
    flat(14, -180.0), flat(12, 0.0), curl(14), flat(5, 4.0), hump(), flat(12, -8.0), curl(17),
    flat(5, 8.0), hump(), flat(16, 4.0),
  ]
  fall() + (back_row + middle_row + front_row).flat_map(stretches => stretches)
}

// Where the middle of the paper is, and which way it's going. It starts at the machine's slot.
type Tracer {
  x: F64 = 0.0,
  depth: F64 = 0.0,
  height: F64 = 105.0,
  pitch: F64 = 50.0,
  heading: F64 = 0.0,
}

fn radians(degrees: F64) -> F64 { degrees * tau / 360.0 }

fn Tracer.advance(edit self, stretch: Stretch) {
  share = 1.0 / F64(stretch.strips)
  @pitch += stretch.tip * share
  @heading += stretch.turn * share
  run = strip_length * radians(@pitch).cos()
  @x += run * radians(@heading).cos()
  @depth += run * radians(@heading).sin() + stretch.slide * share
  @height = max(0.0, @height + strip_length * radians(@pitch).sin())
}

// `side` runs from -1 at one edge of the paper to 1 at the other.
fn Tracer.on_screen(self, side: F64) -> Point {
  x = @x - side * half_width * radians(@heading).sin()
  depth = @depth + side * half_width * radians(@heading).cos()
  Point { x: 110.0 + x - 0.5 * depth, y: 245.0 + 0.6 * depth - @height }
}

fn corners(start: Tracer, end: Tracer, width: F64) -> List<Point> {
  [start.on_screen(-width), end.on_screen(-width), end.on_screen(width), start.on_screen(width)]
}

// Each Text is a list of points, except `edges`, which is a path.
pub data Strip {
  paper: Text,
  printed_area: Text,
  shadow: Text,
  rule: Text,
  edges: Text,
  lightness: Int,
  is_face_up: Bool,
}

fn strip(start: Tracer, end: Tracer) -> Strip {
  [a, b, c, d] = corners(start, end, 1.0) else panic("a strip has four corners")
  is_face_up = (b.x - a.x) * (d.y - a.y) > (b.y - a.y) * (d.x - a.x)
  tilt = radians(end.pitch)
  Strip {
    paper: outline(corners(start, end, 1.0)),
    printed_area: outline(corners(start, end, 0.72)),
    shadow: outline(
      corners(Tracer { ..start, height: -3.0 }, Tracer { ..end, height: -3.0 }, 1.05)
    ),
    rule: outline([start.on_screen(-0.65), start.on_screen(0.65)]),
    edges: "M{outline([a, b])}M{outline([c, d])}",
    lightness: (
      82.0 + 13.0 * tilt.cos().abs() - 4.0 * tilt.sin() - (if is_face_up { 0.0 } else { 7.0 })
    ).to_int_clamped(0, 96),
    is_face_up,
  }
}

fn trace_course() -> List<Strip> {
  var traced = List<Strip>(), tracer = Tracer {}
  for stretch in course() {
    for _ in 0..stretch.strips {
      start = tracer
      tracer.advance(stretch)
      traced.push(strip(start, tracer))
    }
  }

  traced
}

// From the machine outward. Each strip is in front of those before it.
pub const strips = trace_course()
