// Page two of the notice of deletion, which says what to do. It starts from wherever the branch is.
import ./branch { Branch, Form }
import ./calendar { weekday_of }
import ./case { Case }
import ./moves { Move, play }
import ./planner

pub fn route_from(case: Case, branch: Branch) -> List<Move> {
  most_moves = case.route.size + 8
  planner.find_route(case.bureaucracy, branch, most_moves) else fresh_start(case, branch)
}

// No mistake is permanent. An office whose papers have all faded, and whose only friend is in
// Payroll, is as good as new, so on a Monday it can take the case's own route.
fn fresh_start(case: Case, stuck: Branch) -> List<Move> {
  require not stuck.is_reinstated()  // Its calendar has stopped, so it would wait for ever.

  var moves = List<Move>(), branch = stuck
  while tidying_move(branch) is some(move) {
    play(edit branch, case.bureaucracy, move)
    moves.push(move)
  }

  moves + case.route.map(move => renumbered(move, branch.certificates.size))
}

fn tidying_move(branch: Branch) -> Move? {
  if branch.classification != :office { return :reclassify(:office) }
  if branch.friend is some(friend) and friend != :payroll { return :befriend(:payroll) }
  has_papers = branch.certificates.any(it => it.is_valid_on(branch.today))
  if has_papers or weekday_of(branch.today) != :monday { :wait } else { none }
}

fn renumbered(move: Move, first_serial: Int) -> Move {
  :send(form) = move else return move
  :send(Form { ..form, enclosures: form.enclosures.map(serial => first_serial + serial) })
}
