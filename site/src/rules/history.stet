// What a whole game means, stated for the prover. None of this runs in the page.
import ./branch { Branch }
import ./bureaucracy { Bureaucracy }
import ./certificate { Certificate }
import ./moves { Move, is_fair }
import ./regulations { is_in_order }

// A new branch that makes these moves, in order, stands at `branch`.
pub spec fn leads_to(bureaucracy: Bureaucracy, moves: [Move], branch: Branch) -> Bool {
  last = moves.last() else return is_new(branch)
  any before: Branch {
    leads_to(bureaucracy, moves[..moves.size - 1], before)
      and follows(bureaucracy, before, last, branch)
  }
}

spec fn is_new(branch: Branch) -> Bool {
  branch.today == 1
    and branch.classification == :office
    and branch.friend is none
    and branch.certificates.is_empty()
}

pub spec fn gets_paid(bureaucracy: Bureaucracy, moves: [Move]) -> Bool {
  every ending: Branch {
    if leads_to(bureaucracy, moves, ending) { ending.is_reinstated() }
  }
}

// If `other` gets the branch paid, `route` ends on that day or an earlier one.
pub spec fn is_no_later(bureaucracy: Bureaucracy, route: [Move], other: [Move]) -> Bool {
  every paid: Branch {
    if leads_to(bureaucracy, other, paid) and paid.is_reinstated() {
      any ending: Branch {
        leads_to(bureaucracy, route, ending) and ending.today <= paid.today
      }
    }
  }
}

// If `other` gets the branch paid, `route` ends on an earlier day.
pub spec fn is_sooner(bureaucracy: Bureaucracy, route: [Move], other: [Move]) -> Bool {
  every paid: Branch {
    if leads_to(bureaucracy, other, paid) and paid.is_reinstated() {
      any ending: Branch {
        leads_to(bureaucracy, route, ending) and ending.today < paid.today
      }
    }
  }
}

pub spec fn begins_with(route: [Move], made: [Move]) -> Bool {
  made.size <= route.size and route[..made.size] == made
}

// All that one move does to a branch.
pub spec fn follows(bureaucracy: Bureaucracy, before: Branch, move: Move, after: Branch) -> Bool {
  after.friend == (if move is :befriend(chosen) { some(chosen) } else { before.friend })
    and after.classification
      == (if move is :reclassify(chosen) { chosen } else { before.classification })
    and after.today == before.today + days_taken(before.today, after)
    and is_filed(bureaucracy, before, move, after.certificates)
}

// A form that's in order adds its certificate, and nothing else changes what's held.
spec fn is_filed(
  bureaucracy: Bureaucracy,
  before: Branch,
  move: Move,
  held: [Certificate],
) -> Bool {
  is_unchanged = held == before.certificates
  :send(form) = move else return is_unchanged
  desk = bureaucracy.desk(form.department) else return is_unchanged
  if not is_in_order(desk, before, form) { return is_unchanged }
  issued = held.last() else return false
  held == before.certificates + [issued] and is_fair(desk, before, form, :approved(issued))
}

// Day 1 is a Monday, and Monday is weekday 0, so the day after `day` is weekday `day % 5`.
spec fn days_taken(day: Int, after: Branch) -> Int {
  if any held in after.certificates { held.issuer == :payroll } { return 0 }
  if after.classification.lost_day is some(weekday) and (day - Int(weekday)) % 5 == 0 {
    2
  } else {
    1
  }
}

pub proof fn goes_on(
  bureaucracy: Bureaucracy,
  moves: [Move],
  before: Branch,
  move: Move,
  after: Branch,
) {
  require leads_to(bureaucracy, moves, before), follows(bureaucracy, before, move, after)
  claim leads_to(bureaucracy, moves + [move], after)
}

// Nothing in a game is left to chance.
pub proof fn has_one_ending(bureaucracy: Bureaucracy, moves: [Move], one: Branch, other: Branch) {
  require leads_to(bureaucracy, moves, one), leads_to(bureaucracy, moves, other)
  claim one == other

  if moves.last() is some(last) {
    earlier = moves[..moves.size - 1]
    prove every a: Branch {
      every b: Branch {
        if leads_to(bureaucracy, earlier, a)
            and leads_to(bureaucracy, earlier, b)
            and follows(bureaucracy, a, last, one)
            and follows(bureaucracy, b, last, other) {
          one == other
        }
      }
    } by {
      has_one_ending(bureaucracy, earlier, a, b)
    }
  }
}

pub proof fn only_ending(bureaucracy: Bureaucracy, moves: [Move], ending: Branch) {
  require leads_to(bureaucracy, moves, ending)
  claim every other: Branch {
    if leads_to(bureaucracy, moves, other) { other == ending }
  } by {
    has_one_ending(bureaucracy, moves, ending, other)
  }
}
