// Where the cards and strings go on the pinboard.
import math { tau }

pub data Point { x: F64, y: F64 }

pub data Ring { width: F64, height: F64, card_width: F64, card_height: F64, count: Int }

// The last card, which is Payroll's, is at the top.
pub fn Ring.place(self, index: Int) -> Point {
  angle = tau * F64(index + 1) / F64(@count)
  Point {
    x: @width / 2.0 + angle.sin() * (@width - @card_width - 20.0) / 2.0,
    y: @height / 2.0 - angle.cos() * (@height - @card_height - 24.0) / 2.0,
  }
}

pub data Arrow { points: List<Point>, tip: Point, degrees: F64, middle: Point }

const samples = 80

// An arrow sags toward the middle of the board, to miss other cards, and bends to one side, to
// miss any arrow that comes the other way.
pub fn Ring.arrow(self, from: Int, to: Int, bend: F64) -> Arrow {
  (start, end) = (@place(from), @place(to))
  (dx, dy) = (end.x - start.x, end.y - start.y)
  length = (dx * dx + dy * dy).sqrt()
  sagged = between(between(start, end, 0.5), Point { x: @width / 2.0, y: @height / 2.0 }, 0.25)
  control = Point { x: sagged.x - dy * bend / length, y: sagged.y + dx * bend / length }
  curve = List.filled_by(samples + 1, i => {
    share = F64(i) / F64(samples)
    point = between(between(start, control, share), between(control, end, share), share)
    Point { x: point.x - dy * 8.0 / length, y: point.y + dx * 8.0 / length }
  })

  points = curve.filter(point => not @covers(start, point) and not @covers(end, point))
  (before, tip) = (points[points.size - 2], points[points.size - 1])
  degrees = (tip.y - before.y).atan2(tip.x - before.x) * 360.0 / tau
  Arrow { points, tip, degrees, middle: points[points.size * 9 / 20] }
}

fn Ring.covers(self, card: Point, point: Point) -> Bool {
  (point.x - card.x).abs() < @card_width / 2.0 + 2.0
    and (point.y - card.y).abs() < @card_height / 2.0 + 2.0
}

fn between(start: Point, end: Point, share: F64) -> Point {
  Point { x: start.x + (end.x - start.x) * share, y: start.y + (end.y - start.y) * share }
}

pub fn outline(points: [Point]) -> Text {
  points.map(point => "{point.x.to_fixed(1)},{point.y.to_fixed(1)}").join(" ")
}

pub fn wide(count: Int) -> Ring {
  Ring { width: 620.0, height: 290.0, card_width: 104.0, card_height: 46.0, count }
}

pub fn narrow(count: Int) -> Ring {
  Ring { width: 380.0, height: 400.0, card_width: 104.0, card_height: 46.0, count }
}

test "every arrow runs from the edge of its own card to the edge of its target" {
  for count in 4..=8 {
    for ring in [wide(count), narrow(count)] {
      // A card that's a little larger all round reaches the arrow's end.
      padded = Ring {
        ..ring,
        card_width: ring.card_width + 16.0,
        card_height: ring.card_height + 16.0,
      }

      for from in 0..count {
        for to in 0..count {
          if from == to { continue }
          arrow = ring.arrow(from, to, 6.0)
          expect padded.covers(ring.place(from), arrow.points[0])
          expect padded.covers(ring.place(to), arrow.tip)
        }
      }
    }
  }
}
