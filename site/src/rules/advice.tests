import random
import ./correspondence { Step }
import ./generator { CaseNumber, case_for }
import ./options { Options }
import ./rule_helpers { forms_in_order, is_offered, wander }

fn muddle(case: Case, seed: Int) -> List<Move> {
  var rng = random.new(seed)
  count = rng.between(1, 25)
  wander(edit rng, case.bureaucracy, count)
}

fn steps_of(moves: [Move]) -> List<Step> { moves.map(move => Step.move(move)) }

// After `made`, asks for page two and follows `stride` lines from the fax, again and again. Returns
// the day on which that gets the branch paid, which no page two may have put off.
fn follow(case: Case, made: [Move], stride: Int) -> Int {
  var steps = steps_of(made), promised = Int.max_value()
  own_rejections = Correspondence(case.bureaucracy, steps).rejection_count()
  loop {
    fax = Correspondence(case.bureaucracy, steps)
    if fax.pay_day() is some(day) {
      expect day == promised
      expect fax.rejection_count() == own_rejections
      return day
    }

    steps.push(:page_two(page_two(case, fax)))
    asked = Correspondence(case.bureaucracy, steps)
    ending = replay(case.bureaucracy, asked.advised_route)
    expect ending.is_reinstated() and ending.today <= promised
    promised = ending.today

    some(:page_two(lines, days)) = asked.sheets.last()?.letter else panic("no page two")
    expect days == promised - asked.branch.today + 1
    var branch = asked.branch
    for move in lines[..min(lines.size, stride)] {
      expect is_offered(case.bureaucracy, branch, move)
      play(edit branch, case.bureaucracy, move)
      steps.push(:move(move))
    }
  }
}

const numbers: List<CaseNumber> = [1, 4007, 5120, 6333, 7041, 8650]

test "starting afresh works from wherever a branch has wandered" {
  set_time_limit(120s)
  for number in numbers {
    case = case_for(number)
    for seed in 0..40 {
      expect replay(case.bureaucracy, fresh_start(case, muddle(case, seed))).is_reinstated()
    }
  }
}

test "someone who asks again after every move still gets paid" {
  set_time_limit(120s)
  case = case_for(each(numbers))
  for seed in 0..3 { _ = follow(case, muddle(case, seed), 1) }
}

type Stride = Int where 1 <= it <= 3

test "page two can be followed to the end in any case, from anywhere" (
  number: CaseNumber,
  seed: u16,
  stride: Stride,
) {
  set_time_limit(120s)
  case = case_for(number)
  _ = follow(case, muddle(case, seed), stride)
}

// The official route short of its last fax, with each form filled in any way that would be
// approved. If there's none, the official form is sent, and rejected.
fn improvise(case: Case, seed: Int) -> List<Move> {
  var rng = random.new(seed), branch = Branch {}, made = List<Move>()
  for official in case.route[..case.route.size - 1] {
    var move = official
    if official is :send(form) and case.bureaucracy.desk(form.department) is some(desk) {
      forms = forms_in_order(branch, desk)
      if not forms.is_empty() { move = :send(forms[rng.below(forms.size)]) }
    }

    play(edit branch, case.bureaucracy, move)
    made.push(move)
  }

  made
}

// slow/every_case.sh runs this on every number.
fn check_last_fax(number: CaseNumber) {
  case = case_for(number)
  payroll = case.bureaucracy.desk(:payroll) else panic("every case has Payroll")
  for seed in 0..10 {
    made = improvise(case, seed)
    branch = replay(case.bureaucracy, made)
    if not forms_in_order(branch, payroll).is_empty() {
      expect follow(case, made, 1) == branch.today
    }
  }
}

test "if any fax would win today, page two gets the branch paid today" (number: CaseNumber) {
  set_time_limit(120s)
  check_last_fax(number)
}

test "page two finds the winning fax for someone who was rejected on the way" {
  check_last_fax(4364)
}

// slow/every_case.sh runs this on every number.
fn check_advice(number: CaseNumber, stride: Int) {
  case = case_for(number)
  expect follow(case, [], stride) <= case.par()
}

// The first two used to go round in circles, and the others to be paid late.
test "following page two from day 1 takes no longer than the official procedure" {
  set_time_limit(120s)
  check_advice(each(8435, 8651, 8893, 7110, 7753), each(1, 3))
}

test "someone who set out on the official procedure unaided is kept on it" {
  set_time_limit(120s)
  case = case_for(8435)
  expect follow(case, case.route[..each(1, 2, 3)], 3) <= case.par()
}

test "a rejection in place of a day's wait doesn't lose the route that was advised" {
  set_time_limit(120s)
  case = case_for(8435)
  wasted = Move.send(Form { department: :payroll })
  advised = List.filled(5, Move.wait) + case.route
  made = List.filled(5, wasted) + case.route[..1]
  expect best_route(case, made, advised) == made + case.route[1..]
  expect best_route(case, made, []).size > advised.size
}

test "a save that has only the legible lines of page two still gets a whole route" {
  case = case_for(1)
  old_save = [Step.page_two([:wait, :wait, :wait]), :move(:wait)]
  fax = Correspondence(case.bureaucracy, old_save)
  expect replay(case.bureaucracy, fax.moves + page_two(case, fax)).is_reinstated()
}

test "page two may fax a department whose carbon copies disagree only with each other" {
  case = case_for(4253)
  to_fire = Move.send(Form { department: :fire, answers: [:at_sea, :none_living] })
  to_drains = Form { department: :drains, answers: [:at_sea, :contemplation], enclosures: [0] }
  made: List<Move> = [
    :befriend(:fire),
    to_fire,
    :send(to_drains),
    :send(Form { ..to_drains, answers: [:at_sea, :paperclips] }),
  ]
  expect Options(case.bureaucracy)
    .moves(case.bureaucracy, replay(case.bureaucracy, made))
    .has(to_fire)

  // An older save has this fax as a rejection, and later forms count their enclosures without it.
  to_payroll = Form { department: :payroll, answers: [:at_sea, :migratory], enclosures: [3, 1] }
  _ = follow(case, made + [to_fire, :send(to_payroll)], 1)
}
