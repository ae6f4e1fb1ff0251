// Where the cards and strings go on the pinboard.
import math { tau }
import ../geometry { Point, between, distance }

pub data Ring {
  width: F64,
  height: F64,
  card_width: F64,
  card_height: F64,
  squareness: F64,
  count: Int,
}

// The last card, which is Payroll's, is at the top. The others go down one side and up the other
// in even steps, since on a true ellipse they would bunch up at its ends.
pub fn Ring.place(self, index: Int) -> Point {
  across = (tau * F64(index + 1) / F64(@count)).sin()
  row = min(index + 1, @count - index - 1)
  down = 2.0 * F64(row) / F64(@count / 2) - 1.0
  bulge = if across.abs() < 0.01 { 0.0 } else { across / across.abs().pow(@squareness) }
  Point {
    x: @width / 2.0 + bulge * (@width - @card_width - 20.0) / 2.0,
    y: @height / 2.0 + down * (@height - @card_height - 24.0) / 2.0,
  }
}

pub data Arrow { points: List<Point>, tip: Point, head: Point, degrees: F64, badge: Point? = none }

// `head` is the middle of the arrowhead, which is this far behind the tip.
const head_to_tip = 6.0

// `bend` pulls the middle of an arrow to its right, and `shift` moves all of it that way.
pub data Detour { bend: F64 = 0.0, shift: F64 = 0.0 }

const samples = 80

// An arrow sags toward the middle of the board, and keeps to one side, to miss any arrow that comes
// the other way.
pub fn Ring.arrow(self, from: Int, to: Int, sag: F64, detour: Detour) -> Arrow {
  (start, end) = (@place(from), @place(to))
  (dx, dy) = (end.x - start.x, end.y - start.y)
  length = distance(start, end)
  control = between(between(start, end, 0.5), Point { x: @width / 2.0, y: @height / 2.0 }, sag)
  curve = List.filled_by(samples + 1, i => {
    share = F64(i) / F64(samples)
    point = between(between(start, control, share), between(control, end, share), share)
    offset = 5.0 + 14.0 * sag + detour.shift + 4.0 * share * (1.0 - share) * detour.bend
    Point { x: point.x - dy * offset / length, y: point.y + dx * offset / length }
  })

  points = curve.filter(point => not @covers(start, point) and not @covers(end, point))
  (before, tip) = (points[points.size - 2], points[points.size - 1])
  degrees = (tip.y - before.y).atan2(tip.x - before.x) * 360.0 / tau
  head = between(tip, before, head_to_tip / distance(tip, before))
  Arrow { points, tip, head, degrees }
}

pub fn Ring.covers(self, card: Point, point: Point, margin: F64 = 2.0) -> Bool {
  (point.x - card.x).abs() < @card_width / 2.0 + margin
    and (point.y - card.y).abs() < @card_height / 2.0 + margin
}

pub fn Ring.holds(self, point: Point, margin: F64) -> Bool {
  margin < point.x < @width - margin and margin < point.y < @height - margin
}

pub fn wide(count: Int) -> Ring {
  Ring {
    width: 620.0,
    height: 170.0 + 55.0 * F64(count / 2),
    card_width: 104.0,
    card_height: 46.0,
    squareness: 0.0,
    count,
  }
}

pub fn narrow(count: Int) -> Ring {
  Ring {
    width: 380.0,
    height: 120.0 + 95.0 * F64(count / 2),
    card_width: 104.0,
    card_height: 46.0,
    squareness: 0.85,
    count,
  }
}

test "cards don't touch, and an arrow runs from the edge of one to the edge of the other" {
  for count in 4..=8 {
    for ring in [wide(count), narrow(count)] {
      // A card that's a little larger all round reaches the arrow's end.
      padded = Ring {
        ..ring,
        card_width: ring.card_width + 16.0,
        card_height: ring.card_height + 16.0,
      }

      for from in 0..count {
        for to in 0..count {
          if from == to { continue }
          (one, other) = (ring.place(from), ring.place(to))
          expect (one.x - other.x).abs() > ring.card_width + 8.0
            or (one.y - other.y).abs() > ring.card_height + 8.0
          arrow = ring.arrow(from, to, 0.3, Detour {})
          expect padded.covers(ring.place(from), arrow.points[0])
          expect padded.covers(ring.place(to), arrow.tip)
        }
      }
    }
  }
}
