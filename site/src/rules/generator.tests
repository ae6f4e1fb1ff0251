import codec
import json
import sha256 { sha256 }
import ./bureaucracy { Demand, Desk }
import ./departments { Department }
import ./rule_helpers { is_offered }

// The departments that `start` has to hear from first, directly or through others.
fn waits_for(bureaucracy: Bureaucracy, start: Department) -> List<Department> {
  var found: List<Department> = []
  for _ in bureaucracy.desks {
    for desk in bureaucracy.desks {
      if desk.department != start and not found.has(desk.department) { continue }
      for other in desk.wants() {
        if not found.has(other) { found.push(other) }
      }
    }
  }

  found
}

// slow/every_case.sh runs this on every number.
fn check_case(number: CaseNumber) {
  case = case_for(number)
  desks = case.bureaucracy.desks
  expect desks.size == number / 1000 and Set.of(desks.map(it => it.department)).size == desks.size
  expect desks.all(desk => not desk.wants().is_empty())
  expect desks.all(desk => desk.wants().all(it => case.bureaucracy.desk(it) is not none))
  expect desks.all(desk => desk.insists_on().all(it => desk.questions.has(it.topic)))
  expect desks[..2].all(it => waits_for(case.bureaucracy, it.department).has(it.department))
  expect has_contradiction(desks.flat_map(desk => desk.insists_on()))
  expect case.route.any(move => move is :befriend(_))
  expect case.route.any(move => move is :reclassify(_))
  for at, move in case.route {
    expect is_offered(case.bureaucracy, replay(case.bureaucracy, case.route[..at]), move)
  }
}

test "a case is as large and tangled as promised, and the page can make its route's moves" {
  set_time_limit(120s)
  for size in 4..=8 {
    for index in [0, 1, 2, 3, 10, 11, 12, 13, 500, 999] {
      check_case(CaseNumber(size * 1000 + index))
    }
  }
}

test "a number always gives the same case, and its neighbour another" {
  expect case_for(6001) == case_for(6001)
  expect case_for(6001) != case_for(6002)
  expect case_for(1) == first_case
}

// A saved game is only a number and some moves, so changing the generator would scramble it.
test "case 6001 is what it has always been" {
  case = case_for(6001)
  expect case.bureaucracy.desks.map(it => it.department)
    == [:legal, :fire, :morale, :archives, :census, :payroll]
  expect case.par() == 10
}

test "case 4134, which depends on how the planner ranks winners, is what it has always been" {
  case = case_for(4134)
  expect case.bureaucracy.desks.map(it => it.department)
    == [:stationery, :fire, :registry, :payroll]
  expect case.par() == 7
}

test "case 4771, which takes the most drafts, is found" {
  expect case_for(4771).bureaucracy.desks.size == 4
}

fn spelled_demand(demand: Demand) -> Str {
  match demand {
    :approval(issuer) => issuer.name
    :answer(answer) => answer.name
  }
}

fn spelled_desk(desk: Desk) -> Text {
  rules = desk.rules.map(it => "{spelled_demand(it.demand)} unless {it.exempts?.name else "never"}")
  favour: Text = match desk.favour {
    :overlooks(demand) => "overlooks {spelled_demand(demand)}"
    :loses_copy => "loses copy"
    :extra_ink => "extra ink"
    :sympathy => "sympathy"
  }

  questions = desk.questions.map(it => it.name).join(" ")
  terms = "{desk.valid_days} days, copied to {desk.copies_to?.name else "nobody"}"
  [desk.department.name, questions, rules.join(", "), terms, favour].join("; ")
}

// Covers every rule and route in `count` cases of one size. slow/every_case.sh asks for them all.
fn fingerprint(size: Int, count: Int) -> Text {
  var spelled = ""
  for index in 0..count {
    case = case_for(CaseNumber(size * 1000 + index))
    spelled.add("{case.bureaucracy.desks.map(spelled_desk).join("\n")}\n")
    spelled.add("{json.encode(case.route)}\n")
  }

  codec.hex(sha256(spelled)[..4])
}

test "the first ten cases of each size have the rules and routes that they always had" {
  set_time_limit(120s)
  expect [4, 5, 6, 7, 8].map(size => fingerprint(size, 10))
    == ["9a5446c3", "45a3a99b", "f3578bbc", "4f468f3c", "54fe7887"]
}
