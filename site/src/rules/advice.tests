import random
import ./generator { CaseNumber, case_for }
import ./options { Options }

// Legal moves at random leave awkward certificates and carbon copies all over the building.
fn wander(case: Case, seed: Int) -> Branch {
  var rng = random.new(seed), branch = Branch {}
  for _ in 0..rng.between(1, 25) {
    moves = Options(case.bureaucracy)
      .moves(case.bureaucracy, branch)
      .filter(move => move is not :send(Form { department: :payroll, .. }))
    forms = moves.filter(move => move is :send(_))
    choices = if not forms.is_empty() and rng.chance(0.7) { forms } else { moves }
    play(edit branch, case.bureaucracy, choices[rng.below(choices.size)])
  }

  branch
}

fn after(case: Case, start: Branch, moves: [Move]) -> Branch {
  var branch = start
  for move in moves { play(edit branch, case.bureaucracy, move) }

  branch
}

const numbers: List<CaseNumber> = [1, 4007, 5120, 6333, 7041, 8650]

test "starting afresh works from wherever a branch has wandered" {
  set_time_limit(120s)
  for number in numbers {
    case = case_for(number)
    for seed in 0..40 {
      lost = wander(case, seed)
      expect after(case, lost, fresh_start(case, lost)).is_reinstated()
    }
  }
}

test "someone who asks again after every move still gets paid" {
  set_time_limit(120s)
  for number in numbers {
    case = case_for(number)
    for seed in 0..3 {
      var branch = wander(case, seed)
      for _ in 0..30 {
        if branch.is_reinstated() { break }
        branch = after(case, branch, route_from(case, branch)[..1])
      }

      expect branch.is_reinstated()
    }
  }
}
