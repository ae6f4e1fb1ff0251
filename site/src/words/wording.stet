// The sentences that tell the player about a rule. Each has to say just what the rule does.
import ../rules/answers { Answer }
import ../rules/branch { Form }
import ../rules/bureaucracy { Demand, Desk, extra_ink_days }
import ../rules/certificate { Certificate }
import ../rules/classifications { Classification }
import ../rules/departments { Department }
import ../rules/moves { Move }
import ../rules/review { Objection, Statement }

pub fn declaration(answer: Answer) -> Text { "{answer.topic.label}: {answer.label}" }

pub fn declarations(answers: [Answer]) -> Text { answers.map(declaration).join(" · ") }

pub fn days(count: Int) -> Text { count.with_noun("day", "days") }

pub fn biscuits(count: Int) -> Text { count.with_noun("biscuit", "biscuits") }

// `day` is when the form was sent, and `certificates` may include later ones.
pub fn objection(objection: Objection, certificates: [Certificate], day: Int) -> Text {
  match objection {
    :unanswered(topic) => "The box marked {topic.label} was left blank."
    :unmet(:answer(answer)) => "{answer.topic.label} must be declared as “{answer.label}”."
    :unmet(:approval(issuer)) => {
      last_day = ran_out(certificates, issuer, day)
      expiry = last_day.map(it => " Yours was valid only through day {it}.") else ""
      "No valid {issuer.certificate} from {issuer.label} was enclosed.{expiry}"
    }
    :broken_oath(oath) =>
      "Your classification obliges you to declare {oath.topic.label} as “{oath.label}”."
    :contradiction(one, other) =>
      "{one.answer.topic.label} is {quote(one, certificates)}, but {quote(other, certificates)}."
  }
}

// The last day of the certificates that the branch had from `issuer` by `day`, if all had faded.
fn ran_out(certificates: [Certificate], issuer: Department, day: Int) -> Int? {
  spec ends = certificates
    .filter(it => it.issuer == issuer and it.issued_on < day)
    .map(it => it.issued_on + it.days)
  claim (result is not none) == (not ends.is_empty() and every end in ends { end < day })
  claim if result is some(last) {
    ends.has(last) and every end in ends { end <= last }
  }

  earlier = certificates.filter(it => it.issuer == issuer and it.issued_on < day)
  last_day = try earlier.map(it => it.last_day()).max()
  if last_day < day { last_day } else { none }
}

fn quote(statement: Statement, certificates: [Certificate]) -> Text {
  place = match statement.source {
    :form => "this form"
    :enclosure(serial) => "the enclosed {dated(certificates[serial])}"
    :carbon_copy(serial) => "our carbon copy of your {dated(certificates[serial])}"
  }

  "“{statement.answer.label}” on {place}"
}

fn dated(certificate: Certificate) -> Text {
  "{certificate.issuer.certificate} of day {certificate.issued_on}"
}

// This doesn't give away which answer is insisted on.
fn excuse(demand: Demand) -> Text {
  match demand {
    :approval(issuer) => "the {issuer.certificate} from {issuer.label}"
    :answer(answer) => "its rule about {answer.topic.label}"
  }
}

pub fn loophole(desk: Desk, demand: Demand) -> Text {
  "{desk.department.label} waives {excuse(demand)}."
}

// A loophole or a favour reads the same whichever answer on its topic is the secret one.
pub proof fn keeps_the_secret(desk: Desk, secret: Answer, other: Answer) {
  require secret.topic == other.topic
  claim loophole(desk, :answer(secret)) == loophole(desk, :answer(other))
  claim favour(Desk { ..desk, favour: :overlooks(:answer(secret)) })
    == favour(Desk { ..desk, favour: :overlooks(:answer(other)) })
}

// This follows "For a friend, Mr Voss would".
pub fn favour(desk: Desk) -> Text {
  match desk.favour {
    :overlooks(:approval(issuer)) => "overlook a missing {issuer.certificate}"
    :overlooks(:answer(answer)) => "overlook the rule about {answer.topic.label}"
    :loses_copy => "lose the carbon copy of any new certificate"
    :extra_ink =>
      "print any new certificate in darker ink, which lasts {days(extra_ink_days)} longer"
    :sympathy => "feel very sorry, and do nothing"
  }
}

pub fn price(classification: Classification) -> List<Text> {
  var terms = List<Text>()
  if classification.oath is some(oath) {
    terms.push("When asked, you must declare {oath.topic.label} as “{oath.label}”.")
  }

  if classification.lost_day is some(weekday) { terms.push("You lose every {weekday.label}.") }
  terms
}

// A line of page two.
pub fn instruction(move: Move) -> Text {
  match move {
    :send(form) => "Fax {form.department.label}, declaring {quoted_answers(form)}{enclosing(form)}."
    :befriend(department) => "Befriend {department.clerk} in {department.label}."
    :reclassify(classification) => "Become {classification.label}."
    :wait => "Wait a day."
  }
}

fn quoted_answers(form: Form) -> Text { form.answers.map(it => "“{it.label}”").join(" and ") }

fn enclosing(form: Form) -> Text {
  if form.enclosures.is_empty() { return ", and enclose nothing" }
  ", and enclose {form.enclosures.sorted().map(number).join(" and ")}"
}

// People count certificates from 1.
pub fn number(serial: Int) -> Text { "No. {serial + 1}" }
