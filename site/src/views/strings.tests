// These measure what's drawn for themselves, and take only the cards' places from the code.
import math { tau }
import ../rules/generator { CaseNumber, case_for }
import ./ring { narrow, wide }

// How far a card's tilt, pin and heart, or its frame when it's selected, can stick out.
const trimmings = 11.0

// To the outside of its rim.
const badge_radius = 12.75

const arrowhead_length = 11.0
const arrowhead_half_width = 5.5

fn apart(one: Point, other: Point) -> F64 { (one.x - other.x).hypot(one.y - other.y) }

// This is 0 under the card.
fn from_card(board: Ring, card: Int, point: Point) -> F64 {
  middle = board.place(card)
  across = (point.x - middle.x).abs() - board.card_width / 2.0
  down = (point.y - middle.y).abs() - board.card_height / 2.0
  max(across, 0.0).hypot(max(down, 0.0))
}

fn from_edge(board: Ring, point: Point) -> F64 {
  min(min(point.x, board.width - point.x), min(point.y, board.height - point.y))
}

// The string from end to end, at points no more than one unit apart.
fn course(arrow: Arrow) -> List<Point> {
  var points = List<Point>()
  for at in 1..arrow.points.size {
    (a, b) = (arrow.points[at - 1], arrow.points[at])
    steps = apart(a, b).ceil().to_int() else panic("not a number")
    for step in 0..steps {
      share = F64(step) / F64(steps)
      points.push(Point { x: a.x + (b.x - a.x) * share, y: a.y + (b.y - a.y) * share })
    }
  }

  points + [arrow.tip]
}

fn check_string(board: Ring, link: Link, arrow: Arrow) {
  points = course(arrow)
  expect from_card(board, link.from, points[0]) < 10.0
  expect from_card(board, link.to, arrow.tip) < 10.0
  expect points.all(point => from_edge(board, point) > arrowhead_half_width)
  for card in 0..board.count {
    room = if card == link.from or card == link.to { 0.0 } else { trimmings }
    expect points.all(point => from_card(board, card, point) > room)
  }
}

fn check_badge(board: Ring, link: Link, arrows: Map<Link, Arrow>) {
  arrow = arrows.get(link) else panic("no string")
  badge = arrow.badge else panic("no badge")
  expect course(arrow).any(point => apart(point, badge) < 1.0)
  expect apart(badge, arrow.tip) > badge_radius + arrowhead_length
  expect from_edge(board, badge) > badge_radius
  for card in 0..board.count { expect from_card(board, card, badge) > badge_radius + 8.0 }

  for other_link, other in arrows {
    if other_link == link { continue }
    expect course(other).all(point => apart(point, badge) > badge_radius + arrowhead_half_width)
    if other.badge is some(it) { expect apart(it, badge) > 2.0 * badge_radius }
  }
}

// Two strings may cross, but mustn't run together so far that they look like one.
fn check_apart(one: Arrow, other: Arrow) {
  points = course(other)
  shared = course(one)
    .count(point => points.any(it => (point.x - it.x).abs() < 3.0 and apart(point, it) < 3.0))
  expect shared < 40
}

// From the triangle that's drawn, whose point is one unit beyond the tip. This is 0 on it.
fn from_arrowhead(arrow: Arrow, point: Point) -> F64 {
  angle = arrow.degrees * tau / 360.0
  (dx, dy) = (point.x - arrow.tip.x, point.y - arrow.tip.y)
  back = 1.0 - dx * angle.cos() - dy * angle.sin()
  aside = (dy * angle.cos() - dx * angle.sin()).abs()
  length = arrowhead_length + 1.0
  slices = List.filled_by(49, step => {
    share = F64(step) / 48.0
    (back - share * length).hypot(max(aside - share * arrowhead_half_width, 0.0))
  })

  slices.min() else panic("there are 49")
}

// A string that began on an arrowhead would seem to own it, and so to point both ways. Even the
// thickest has cork showing between its start and any arrowhead.
fn check_start(one: Arrow, other: Arrow) { expect from_arrowhead(other, one.points[0]) > 6.0 }

test "a string between any two cards is in view from end to end, and clear of the other cards" {
  count = each(4..=8)
  board = each(wide(count), narrow(count))
  for from in 0..count {
    for to in 0..count {
      if from == to { continue }
      for kind in Kind.all {
        link = Link { from, to, kind }
        check_string(board, link, lay(board, [link]).get(link) else panic("no string"))
      }
    }
  }
}

// slow/every_case.sh runs this on every number.
fn check_board(number: CaseNumber) {
  bureaucracy = case_for(number).bureaucracy
  links = links_in(bureaucracy)
  for board in [wide(bureaucracy.desks.size), narrow(bureaucracy.desks.size)] {
    arrows = lay(board, links)
    expect arrows.size == links.size
    for link, arrow in arrows {
      check_string(board, link, arrow)
      if link.kind == :waivable { check_badge(board, link, arrows) }
      for other_link, other in arrows {
        if other_link != link {
          check_apart(arrow, other)
          check_start(arrow, other)
        }
      }
    }
  }
}

test "a case's strings are clear of its cards, none starts on an arrowhead, and each badge is in full view on just its own" (
  number: CaseNumber,
) {
  set_time_limit(120s)
  check_board(number)
}

test "so are those of the first case, those that were reported, and the most crowded" {
  check_board(each(1, 4931, 5253, 7000, 8005, 8483, 8492, 8838))
}
