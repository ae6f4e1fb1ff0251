// Which strings a pinboard has, and the way that each one goes.
import ../geometry { Point, distance, is_near }
import ../rules/bureaucracy { Bureaucracy, Desk, Rule }
import ./ring { Arrow, Detour, Ring }

// A demand that can be waived has a badge on its string.
pub table Kind | sag: F64 {
  demand       | 0.3
  waivable     | 0.3
  carbon       | 0.75
}

pub fn kind_of(desk: Desk, rule: Rule) -> Kind {
  if desk.can_waive(rule) { :waivable } else { :demand }
}

// A card is given by its desk's place in the bureaucracy.
pub data Link { from: Int, to: Int, kind: Kind }

pub fn links_in(bureaucracy: Bureaucracy) -> List<Link> {
  var links = List<Link>()
  for from, issuer in bureaucracy.desks {
    for to, reader in bureaucracy.desks {
      if issuer.copies_to == reader.department { links.push(Link { from, to, kind: :carbon }) }
      for rule in reader.rules {
        if rule.demand != :approval(issuer.department) { continue }
        links.push(Link { from, to, kind: kind_of(reader, rule) })
      }
    }
  }

  links
}

// The least room, measured from the middle of a string or a badge. The room left for a card covers
// its tilt, its pin and its frame.
const string_to_card = 13.0
const string_to_string = 5.0
const badge_to_card = 22.0
const badge_to_string = 20.0
const badge_to_badge = 28.0
const badge_to_tip = 30.0

// A string that started any nearer to another's arrowhead would seem to point both ways.
const start_to_head = 13.5

// A string that ended further from its card than this would seem to have come loose.
const longest_gap = 7.0

// Strings that cross are close for about this far. For much further, they'd look like one.
const longest_crossing = 30.0

// No board needs more than 14, and slow/every_case.sh tries them all.
const most_tries = 50

const detours = slightest_first()

fn slightest_first() -> List<Detour> {
  bends = List.filled_by(41, step => 6.0 * F64(step - 20))

  // With any more shift, a string would begin beside its card and then pass under it.
  shifts = [0.0, -10.0, -20.0, -28.0, -33.0, 8.0]
  bends
    .flat_map(bend => shifts.map(shift => Detour { bend, shift }))
    .sorted_by(it => it.bend.abs() + it.shift.abs())
}

// Strings with badges go last, since a badge is in the way of whatever follows. If that leaves no
// room for a string, we start again with that one first.
pub fn lay(board: Ring, links: [Link]) -> Map<Link, Arrow> {
  var order = links.sorted_by(link => link.kind == :waivable)
  for _ in 0..most_tries {
    var laid = Map<Link, Arrow>()
    for link in order { laid[link] = find_way(board, link, laid.values()) else break }

    stuck = order.first_where(link => not laid.has(link)) else return laid
    order = [stuck] + order.filter(link => link != stuck)
  }

  panic("every case's board has room for its strings")
}

// Takes the slightest detour that keeps the string and its badge clear of everything else.
fn find_way(board: Ring, link: Link, laid: [Arrow]) -> Arrow? {
  cards = List.filled_by(board.count, index => board.place(index))
  (start, end) = (cards[link.from], cards[link.to])
  others = cards.filter(card => card != start and card != end)
  for detour in detours {
    var arrow = board.arrow(link.from, link.to, link.kind.sag, detour)
    is_clear = board.covers(start, arrow.points[0], longest_gap)
      and board.covers(end, arrow.tip, longest_gap)
      and not laid.any(other => starts_on(arrow, other) or starts_on(other, arrow))
      and arrow.points.all(point => is_open(board, others, point, string_to_card))
      and not laid.any(other => obscures(arrow, other))
    if not is_clear { continue }
    if link.kind == :waivable {
      arrow.badge = place_badge(board, cards, arrow, laid) else continue
    }

    return arrow
  }

  none
}

fn is_open(board: Ring, cards: [Point], point: Point, margin: F64) -> Bool {
  board.holds(point, margin) and not cards.any(card => board.covers(card, point, margin))
}

fn passes(arrow: Arrow, point: Point, reach: F64) -> Bool {
  arrow.points.any(it => is_near(it, point, reach))
}

fn starts_on(arrow: Arrow, other: Arrow) -> Bool {
  is_near(arrow.points[0], other.head, start_to_head)
}

fn obscures(arrow: Arrow, other: Arrow) -> Bool {
  if other.badge is some(badge) and passes(arrow, badge, badge_to_string) { return true }
  var shared = 0.0
  for at in 1..arrow.points.size {
    if passes(other, arrow.points[at], string_to_string) {
      shared += distance(arrow.points[at - 1], arrow.points[at])
    }
  }

  shared > longest_crossing
}

// A badge goes near the tip, since that's the department whose rule it's about.
fn place_badge(board: Ring, cards: [Point], arrow: Arrow, laid: [Arrow]) -> Point? {
  arrow.points.last_where(point => {
    not is_near(point, arrow.tip, badge_to_tip)
      and is_open(board, cards, point, badge_to_card)
      and not laid.any(other => {
        passes(other, point, badge_to_string)
          or (other.badge is some(badge) and is_near(point, badge, badge_to_badge))
      })
  })
}
