// What the rules mean, stated for the prover. None of this runs in the page. It shares no helper
// with review.stet on purpose, so that a slip in one can't hide in the other.
import ./answers { Answer, Topic }
import ./branch { Branch, Form }
import ./bureaucracy { Demand, Desk, Rule }
import ./departments { Department }
import ./review { Objection, Statement }

// The certificate exists, and today is one of its stated days.
spec fn is_legible(branch: Branch, serial: Int) -> Bool {
  0 <= serial < branch.certificates.size
    and 1
      <= branch.today - branch.certificates[serial].issued_on
      <= branch.certificates[serial].days
}

pub spec fn is_usable(branch: Branch, issuer: Department, serial: Int) -> Bool {
  is_legible(branch, serial) and branch.certificates[serial].issuer == issuer
}

spec fn shows(branch: Branch, serial: Int, answer: Answer) -> Bool {
  is_legible(branch, serial) and branch.certificates[serial].answers.has(answer)
}

// There are three ways for a declaration to reach the department that a form is sent to.
pub spec fn reached(branch: Branch, form: Form, statement: Statement) -> Bool {
  match statement.source {
    :form => form.answers.has(statement.answer)
    :enclosure(serial) => shows(branch, serial, statement.answer) and form.enclosures.has(serial)
    :carbon_copy(serial) => shows(branch, serial, statement.answer)
      and branch.certificates[serial].copied_to == form.department
  }
}

// A carbon copy was on the desk already. The other two came in this fax.
spec fn was_sent(statement: Statement) -> Bool { statement.source is :form | :enclosure(_) }

// The form, or a valid certificate that's enclosed with it, says something on this topic.
pub spec fn speaks_of(branch: Branch, form: Form, topic: Topic) -> Bool {
  any answer: Answer {
    answer.topic == topic
      and (form.answers.has(answer)
        or any serial in form.enclosures { shows(branch, serial, answer) })
  }
}

spec fn applies(desk: Desk, branch: Branch, rule: Rule) -> Bool {
  rule.exempts != branch.classification
    and (branch.friend != desk.department or desk.favour != :overlooks(rule.demand))
}

spec fn is_met(branch: Branch, form: Form, demand: Demand) -> Bool {
  match demand {
    :answer(answer) => form.answers.has(answer)
    :approval(issuer) => any serial in form.enclosures {
      is_legible(branch, serial) and branch.certificates[serial].issuer == issuer
    }
  }
}

spec fn disagree(one: Answer, other: Answer) -> Bool { one.topic == other.topic and one != other }

// The objection names a requirement that binds this branch today, and the form doesn't meet it.
pub spec fn really_fails(desk: Desk, branch: Branch, form: Form, objection: Objection) -> Bool {
  match objection {
    :unanswered(topic) => desk.questions.has(topic)
      and every answer in form.answers { answer.topic != topic }
    :unmet(demand) => not is_met(branch, form, demand)
      and any rule in desk.rules { rule.demand == demand and applies(desk, branch, rule) }
    :broken_oath(oath) => branch.classification.oath == oath
      and any answer in form.answers { disagree(answer, oath) }
    :contradiction(one, other) => reached(branch, form, one)
      and reached(branch, form, other)
      and disagree(one.answer, other.answer)
      and (was_sent(one) or was_sent(other))
  }
}

// Every requirement that the form fails is named. Of its contradictions, just one is.
pub spec fn leaves_nothing_out(
  desk: Desk,
  branch: Branch,
  form: Form,
  reasons: [Objection],
) -> Bool {
  reasons.count(reason => reason is :contradiction(_, _)) <= 1 and every objection: Objection {
    if really_fails(desk, branch, form, objection) {
      if objection is :contradiction(_, _) {
        any reason in reasons { reason is :contradiction(_, _) }
      } else {
        reasons.has(objection)
      }
    }
  }
}

// No objection could honestly be made.
pub spec fn is_in_order(desk: Desk, branch: Branch, form: Form) -> Bool {
  every objection: Objection { not really_fails(desk, branch, form, objection) }
}
