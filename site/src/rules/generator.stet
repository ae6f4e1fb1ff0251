// Turns a case number into a case. The same number always gives the same one.
import random
import ./answers { Answer }
import ./branch { Branch }
import ./bureaucracy { Bureaucracy }
import ./case { Case }
import ./drafting
import ./first_case { first_case }
import ./moves { replay }
import ./planner

// Case 1 is written by hand. In any other, the first digit is the number of departments.
pub type CaseNumber = Int where it == 1 or 4000 <= it <= 8999

// No number needs more than 322, and slow/every_case.sh tries them all.
const most_drafts = 1000

pub fn case_for(number: CaseNumber) -> Case {
  if number == 1 { return first_case }
  var rng = random.new(number)
  for _ in 0..most_drafts {
    if solve(drafting.draft(edit rng, number / 1000)) is some(case) { return case }
  }

  panic("every case number has a draft that can be done")
}

// Returns none unless the draft can be done, and doing it takes telling two different stories.
fn solve(draft: Bureaucracy) -> Case? {
  if not has_contradiction(draft.desks.flat_map(desk => desk.insists_on())) { return none }
  route = try planner.find_route(draft, Branch {}, draft.desks.size + 5)
  declared = replay(draft, route).certificates.flat_map(certificate => certificate.answers)
  if not has_contradiction(declared) { return none }
  Case.checked(draft, route)
}

fn has_contradiction(answers: [Answer]) -> Bool {
  answers.any(one => answers.any(other => one.contradicts(other)))
}
