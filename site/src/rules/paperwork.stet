// The forms on the player's desk, which stay half filled in while they look at something else.
import json { Json }
import ./answers { Answer, Topic }
import ./branch { Branch, Form }
import ./bureaucracy { Bureaucracy, Desk }
import ./departments { Department }
import ./moves { Move }
import ./regulations { is_in_order, is_usable, really_fails }
import ./review { Objection, objections }

// Only what the player has clicked is kept, since what they've faxed is in their moves. An
// enclosure of none means "send nothing".
pub type Paperwork {
  answers: Map<(Department, Topic), Answer> = Map(),
  enclosures: Map<(Department, Department), Int?> = Map(),
}
  claim every key, answer in @answers { answer.topic == key.1 }

pub Paperwork is Json

pub fn Paperwork.new() -> Paperwork { Paperwork {} }

pub fn Paperwork.declare(edit self, reader: Department, answer: Answer) {
  // The answer goes in its own box on that department's form, and in no other.
  claim every box: (Department, Topic) {
    @answers.get(box)
      == if box == (reader, answer.topic) { some(answer) } else { (old @answers).get(box) }
  }

  claim identical(@enclosures, old @enclosures)

  @answers[(reader, answer.topic)] = answer
}

pub fn Paperwork.enclose(edit self, reader: Department, issuer: Department, serial: Int?) {
  claim every box: (Department, Department) {
    @enclosures.get(box)
      == if box == (reader, issuer) { some(serial) } else { (old @enclosures).get(box) }
  }

  claim identical(@answers, old @answers)

  @enclosures[(reader, issuer)] = serial
}

// Leaves the forms as they should be once `branch` has made this move. After an approval, that
// department's next form starts with the newest certificates again.
pub fn Paperwork.carry_over(edit self, bureaucracy: Bureaucracy, branch: Branch, move: Move) {
  claim every box: (Department, Department) {
    @enclosures.get(box)
      == if is_approved_by(box.0, bureaucracy, branch, move) {
        none
      } else {
        (old @enclosures).get(box)
      }
  }

  claim identical(@answers, old @answers)

  // A rejection changes nothing that the player has filled in.
  claim if move is :send(form) and bureaucracy.desk(form.department) is some(desk) {
    every reason: Objection {
      if really_fails(desk, branch, form, reason) { identical(self, old self) }
    }
  }

  :send(form) = move else return
  desk = bureaucracy.desk(form.department) else return
  if objections(desk, branch, form).is_empty() {
    @enclosures.retain((key, _) => key.0 != form.department)
  }
}

spec fn is_approved_by(
  reader: Department,
  bureaucracy: Bureaucracy,
  branch: Branch,
  move: Move,
) -> Bool {
  move is :send(form)
    and form.department == reader
    and bureaucracy.desk(reader) is some(desk)
    and is_in_order(desk, branch, form)
}

// An answer is the player's own once they've clicked it, or faxed it in one of the moves `made`.
fn Paperwork.own_answer(self, made: [Move], reader: Department, topic: Topic) -> Answer? {
  claim if result is some(own) { own.topic == topic }
  claim if @answers.get((reader, topic)) is some(clicked) { result == clicked }

  if @answers.get((reader, topic)) is some(clicked) { return clicked }
  made.flat_map(move => answers_faxed(move, reader, topic)).last()
}

fn answers_faxed(move: Move, reader: Department, topic: Topic) -> List<Answer> {
  claim every answer: Answer {
    result.has(answer)
      == (move is :send(form)
        and form.department == reader
        and form.answers.has(answer)
        and answer.topic == topic)
  }

  :send(form) = move else return []
  if form.department == reader { form.answers.filter(it => it.topic == topic) } else { [] }
}

// Any other box holds the branch's oath, or else the truth.
pub fn Paperwork.answer(
  self,
  made: [Move],
  branch: Branch,
  reader: Department,
  topic: Topic,
) -> Answer {
  claim result.topic == topic
  claim if @own_answer(made, reader, topic) is some(own) { result == own }

  if @own_answer(made, reader, topic) is some(own) { return own }
  if branch.classification.oath is some(oath) and oath.topic == topic {
    oath
  } else {
    topic.truth()
  }
}

// Unless the player has chosen otherwise, this is the newest valid certificate, if it's needed.
pub fn Paperwork.enclosure(self, branch: Branch, desk: Desk, issuer: Department) -> Int? {
  claim if result is some(serial) { is_usable(branch, issuer, serial) }

  // The player's choice stands for as long as it can be used.
  spec choice_made = @enclosures.get((desk.department, issuer))
  claim if choice_made is some(none) { result is none }
  claim if choice_made is some(some(chosen)) and is_usable(branch, issuer, chosen) {
    result == chosen
  }

  valid = branch.valid_from(issuer)
  if @enclosures.get((desk.department, issuer)) is some(choice) {
    serial = try choice
    if valid.has(serial) { return serial }
  }

  if branch.demands_at(desk).has(:approval(issuer)) { valid.last() } else { none }
}

pub fn Paperwork.form(self, made: [Move], branch: Branch, desk: Desk) -> Form {
  // What's faxed is what the boxes show, so a rejection is about what the player chose.
  claim result.department == desk.department and result.answers.size == desk.questions.size
  claim every i in 0..desk.questions.size {
    result.answers[i] == @answer(made, branch, desk.department, desk.questions[i])
  }

  claim every serial: Int {
    result.enclosures.has(serial)
      == any issuer in desk.wants() { @enclosure(branch, desk, issuer) == serial }
  }

  Form {
    department: desk.department,
    answers: desk.questions.map(topic => @answer(made, branch, desk.department, topic)),
    enclosures: desk.wants().filter_map(issuer => @enclosure(branch, desk, issuer)),
  }
}

// Faxing a form as it's shown makes its answers the player's own, whatever the reply. No move
// changes one that's theirs already, or makes any other theirs.
pub proof fn own_answers_stand(
  forms: Paperwork,
  made: [Move],
  branch: Branch,
  desk: Desk,
  move: Move,
  after: [Move],
  reader: Department,
  topic: Topic,
) {
  require after == made + [move]
  require if move is :send(form) { form == forms.form(made, branch, desk) }
  claim forms.own_answer(after, reader, topic)
    == if move is :send(_) and reader == desk.department and desk.questions.has(topic) {
      some(forms.answer(made, branch, reader, topic))
    } else {
      forms.own_answer(made, reader, topic)
    }

  claim if forms.own_answer(made, reader, topic) is some(own) {
    every later: Branch { forms.answer(after, later, reader, topic) == own }
  }

  spec earlier = made.flat_map(it => answers_faxed(it, reader, topic))
  spec latest = answers_faxed(move, reader, topic)
  prove after.flat_map(it => answers_faxed(it, reader, topic)) == earlier + latest
  prove every answer in latest { answer == forms.answer(made, branch, reader, topic) }
  prove latest.is_empty()
    != (move is :send(_) and reader == desk.department and desk.questions.has(topic))
}
