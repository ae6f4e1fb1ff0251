// Page two of the notice of deletion, which says what to do. It starts from wherever the branch is.
// A route here is a whole game from day 1, so it stays the same route as the player follows it.
import ./branch { Branch, Form }
import ./bureaucracy { Bureaucracy }
import ./calendar { weekday_of }
import ./case { Case }
import ./correspondence { Correspondence }
import ./history { begins_with }
import ./moves { Move, play, replay }
import ./planner

// The moves that are still to be made.
pub fn page_two(case: Case, fax: Correspondence) -> List<Move> {
  claim fax.moves + result == best_route(case, fax.moves, fax.advised_route)

  best_route(case, fax.moves, fax.advised_route)[fax.moves.size..]
}

// The planner can miss a route that it found a move earlier, so on its own it may lead the player
// round in circles. A route that they're already on is only given up for one that pays sooner.
fn best_route(case: Case, made: [Move], advised: [Move]) -> List<Move> {
  claim begins_with(result, made)
  claim replay(case.bureaucracy, result).is_reinstated()

  // Following page two never puts off the day of payment, and nor does leaving the official route.
  claim if begins_with(advised, made) { is_no_later(case.bureaucracy, result, advised) }
  claim if begins_with(case.route, made) { is_no_later(case.bureaucracy, result, case.route) }

  bureaucracy = case.bureaucracy
  branch = replay(bureaucracy, made)
  var routes = List<List<Move>>()
  if is_on(bureaucracy, advised, made) { routes.push(made + advised[made.size..]) }
  if is_on(bureaucracy, case.route, made) { routes.push(made + case.route[made.size..]) }
  if planner.find_route(bureaucracy, branch, case.route.size + 8) is some(found) {
    routes.push(made + found)
  }

  routes.push(made + fresh_start(case, branch))
  winners = routes.filter(route => replay(bureaucracy, route).is_reinstated())
  winners.min_by(route => replay(bureaucracy, route).today) else panic("a fresh start always works")
}

spec fn is_no_later(bureaucracy: Bureaucracy, route: [Move], other: [Move]) -> Bool {
  if replay(bureaucracy, other).is_reinstated() {
    replay(bureaucracy, route).today <= replay(bureaucracy, other).today
  }
}

// Other moves count if they came to the same thing, as when another certificate was enclosed.
fn is_on(bureaucracy: Bureaucracy, route: [Move], made: [Move]) -> Bool {
  made.size <= route.size and replay(bureaucracy, route[..made.size]) == replay(bureaucracy, made)
}

// No mistake is permanent. An office whose papers have all faded, and whose only friend is in
// Payroll, is as good as new, so on a Monday it can take the case's own route.
fn fresh_start(case: Case, stuck: Branch) -> List<Move> {
  require not stuck.is_reinstated()  // Its calendar has stopped, so it would wait for ever.

  var moves = List<Move>(), branch = stuck
  while tidying_move(branch) is some(move) {
    play(edit branch, case.bureaucracy, move)
    moves.push(move)
  }

  moves + case.route.map(move => renumbered(move, branch.certificates.size))
}

fn tidying_move(branch: Branch) -> Move? {
  if branch.classification != :office { return :reclassify(:office) }
  if branch.friend is some(friend) and friend != :payroll { return :befriend(:payroll) }
  has_papers = branch.certificates.any(it => it.is_valid_on(branch.today))
  if has_papers or weekday_of(branch.today) != :monday { :wait } else { none }
}

fn renumbered(move: Move, first_serial: Int) -> Move {
  :send(form) = move else return move
  :send(Form { ..form, enclosures: form.enclosures.map(serial => first_serial + serial) })
}
