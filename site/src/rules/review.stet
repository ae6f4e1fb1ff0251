// How a clerk reads a form. The claims here hold this code to the wording in regulations.stet.
import ./answers { Answer, Topic }
import ./branch { Branch, Form }
import ./bureaucracy { Demand, Desk }
import ./regulations { is_in_order, leaves_nothing_out, reached, really_fails, speaks_of }

// How a declaration got to a desk. A certificate is given by its serial number.
pub type Source = form | enclosure(Int) | carbon_copy(Int)

pub data Statement { answer: Answer, source: Source }

pub type Objection =
  | unanswered(Topic)
  | unmet(Demand)
  | broken_oath(Answer)
  | contradiction(Statement, Statement)

// Everything that's wrong with a form, though only the first contradiction is named.
pub fn objections(desk: Desk, branch: Branch, form: Form) -> List<Objection> {
  claim every objection in result { really_fails(desk, branch, form, objection) }
  claim leaves_nothing_out(desk, branch, form, result)
  claim result.is_empty() == is_in_order(desk, branch, form)

  // Whatever is lying on the desk, nobody is contradicted on something that their fax didn't say.
  claim every objection in result {
    if objection is :contradiction(one, _) { speaks_of(branch, form, one.answer.topic) }
  }

  blanks = desk.questions.filter(topic => not form.answers.any(answer => answer.topic == topic))
  broken = desk.rules.filter(rule => {
    not branch.is_excused(desk, rule) and not meets(branch, form, rule.demand)
  })

  var found = blanks.map(topic => Objection.unanswered(topic))
  found.append(broken.map(rule => Objection.unmet(rule.demand)))
  if branch.classification.oath is some(oath) and form.answers.any(it => it.contradicts(oath)) {
    found.push(:broken_oath(oath))
  }

  if first_contradiction(statements(branch, form)) is some((one, other)) {
    found.push(:contradiction(one, other))
  }

  found
}

fn meets(branch: Branch, form: Form, demand: Demand) -> Bool {
  match demand {
    :answer(answer) => form.answers.has(answer)
    :approval(issuer) => form.enclosures.any(serial => {
      certificate = branch.certificates.get(serial) else return false
      certificate.issuer == issuer and certificate.is_valid_on(branch.today)
    })
  }
}

// All that the clerk can see while reading this form.
pub fn statements(branch: Branch, form: Form) -> List<Statement> {
  claim every statement: Statement { result.has(statement) == reached(branch, form, statement) }

  var seen = form.answers.map(answer => Statement { answer, source: :form })
  for serial, certificate in branch.certificates {
    if not certificate.is_valid_on(branch.today) { continue }
    if form.enclosures.has(serial) { seen.append(from(:enclosure(serial), certificate.answers)) }
    if certificate.copied_to == form.department {
      seen.append(from(:carbon_copy(serial), certificate.answers))
    }
  }

  seen
}

fn from(source: Source, answers: [Answer]) -> List<Statement> {
  answers.map(answer => Statement { answer, source })
}

// Two carbon copies that disagree with each other are no fault of the fax that's being read.
fn is_held_against_fax(one: Statement, other: Statement) -> Bool {
  one.answer.contradicts(other.answer)
    and not (one.source is :carbon_copy(_) and other.source is :carbon_copy(_))
}

fn first_contradiction(seen: [Statement]) -> (Statement, Statement)? {
  claim if result is some((one, other)) {
    seen.has(one) and seen.has(other) and is_held_against_fax(one, other)
  } else {
    every one in seen {
      every other in seen { not is_held_against_fax(one, other) }
    }
  }

  for one in seen {
    if seen.first_where(it => is_held_against_fax(one, it)) is some(other) { return (one, other) }
  }

  none
}
