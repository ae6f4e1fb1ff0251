// Page two of the notice of deletion, which says what to do. It starts from wherever the branch is.
// A route here is a whole game from day 1, so it stays the same route as the player follows it.
import ./branch { Branch, Form }
import ./bureaucracy { Bureaucracy }
import ./calendar { weekday_of }
import ./case { Case }
import ./correspondence { Correspondence }
import ./history { begins_with, gets_paid, goes_on, is_no_later, is_sooner, leads_to, only_ending }
import ./moves { Move, play, replay }
import ./planner
import ./rerun { is_same_move, pays_again }

// The moves that are still to be made.
pub fn page_two(case: Case, fax: Correspondence) -> List<Move> {
  claim fax.moves + result == best_route(case, fax.moves, fax.advised_route)

  best_route(case, fax.moves, fax.advised_route)[fax.moves.size..]
}

// The planner can miss a route that it found a move earlier, so on its own it may lead the player
// round in circles. A route that they're already on is only given up for one that pays sooner.
fn best_route(case: Case, made: [Move], advised: [Move]) -> List<Move> {
  claim begins_with(result, made)
  claim gets_paid(case.bureaucracy, result)

  // Nobody who has kept to page two, or to the official route, has their pay put off by asking.
  claim if begins_with(advised, made) { is_no_later(case.bureaucracy, result, advised) }
  claim if begins_with(case.route, made) { is_no_later(case.bureaucracy, result, case.route) }

  // It only goes back on its own advice to get them paid sooner.
  claim if begins_with(advised, made) {
    result == advised or is_sooner(case.bureaucracy, result, advised)
  }

  bureaucracy = case.bureaucracy
  var best = fresh_start(case, made)
  found = planner.find_route(bureaucracy, replay(bureaucracy, made), case.route.size + 8)
  if found is some(rest) { prefer(edit best, bureaucracy, made + rest) }
  if is_on(bureaucracy, case.route, made) {
    prefer(edit best, bureaucracy, made + case.route[made.size..])
  }

  if is_on(bureaucracy, advised, made) {
    prefer(edit best, bureaucracy, made + advised[made.size..])
  }

  best
}

// Takes `route` if it works, and is no slower.
fn prefer(edit best: List<Move>, bureaucracy: Bureaucracy, route: [Move]) {
  proved require gets_paid(bureaucracy, best)
  claim gets_paid(bureaucracy, best) and (best == route or best == old best)
  claim is_no_later(bureaucracy, best, route) and is_no_later(bureaucracy, best, old best)
  claim best == route or is_sooner(bureaucracy, best, route)

  ending = replay(bureaucracy, route)
  so_far = replay(bureaucracy, best)
  proof only_ending(bureaucracy, route, ending)
  proof only_ending(bureaucracy, best, so_far)
  if ending.is_reinstated() and ending.today <= so_far.today { best = route }
}

// Other moves count if they came to the same thing, as when another certificate was enclosed.
fn is_on(bureaucracy: Bureaucracy, route: [Move], made: [Move]) -> Bool {
  made.size <= route.size and replay(bureaucracy, route[..made.size]) == replay(bureaucracy, made)
}

// No mistake is permanent. An office whose papers have all faded, and whose only friend is in
// Payroll, is as good as new, so on a Monday it can take the case's own route.
fn fresh_start(case: Case, made: [Move]) -> List<Move> {
  // Once it's reinstated its calendar has stopped, so it would wait for ever.
  require not replay(case.bureaucracy, made).is_reinstated()
  claim begins_with(result, made)
  claim gets_paid(case.bureaucracy, result)
  claim terminates

  bureaucracy = case.bureaucracy
  var tidying: List<Move> = made, branch = replay(bureaucracy, made)
  spec all_faded = (branch.certificates.map(paper => paper.issued_on + paper.days).max() else 0) + 1
  while tidying_move(branch) is some(move) {
    invariant leads_to(bureaucracy, tidying, branch) and not branch.is_reinstated()
    invariant begins_with(tidying, made)
    invariant every paper in branch.certificates { paper.issued_on + paper.days < all_faded }
    decreases (
      if branch.classification == :office { 0 } else { 1 },
      if branch.friend == :payroll { 0 } else { 1 },
      max(0, all_faded - branch.today),
      (1 - branch.today).floor_mod(5),
    )

    spec before = branch
    play(edit branch, bureaucracy, move)
    proof goes_on(bureaucracy, tidying, before, move, branch)
    tidying.push(move)
  }

  spec tidied = tidying
  whole = tidying + case.route.map(move => renumbered(move, branch.certificates.size))
  proof pays_again(case, tidied, branch, whole)
  whole
}

fn tidying_move(branch: Branch) -> Move? {
  if branch.classification != :office { return :reclassify(:office) }
  if branch.friend is some(friend) and friend != :payroll { return :befriend(:payroll) }
  has_papers = branch.certificates.any(it => it.last_day() >= branch.today)
  if has_papers or weekday_of(branch.today) != :monday { :wait } else { none }
}

fn renumbered(move: Move, first_serial: Int) -> Move {
  claim is_same_move(move, result, first_serial)

  :send(form) = move else return move
  :send(Form { ..form, enclosures: form.enclosures.map(serial => first_serial + serial) })
}
