// The forms on the player's desk, which stay half filled in while they look at something else.
import ./answers { Answer, Topic }
import ./branch { Branch, Form }
import ./bureaucracy { Desk }
import ./departments { Department }

// Only what the player has chosen is kept. An enclosure of none means "send nothing".
pub type Paperwork {
  answers: Map<(Department, Topic), Answer> = Map(),
  enclosures: Map<(Department, Department), Int?> = Map(),
}

pub fn Paperwork.new() -> Paperwork { Paperwork {} }

pub fn Paperwork.declare(edit self, reader: Department, answer: Answer) {
  @answers[(reader, answer.topic)] = answer
}

pub fn Paperwork.enclose(edit self, reader: Department, issuer: Department, serial: Int?) {
  @enclosures[(reader, issuer)] = serial
}

// After a form has gone, the next one starts with the newest certificates again.
pub fn Paperwork.clear_enclosures(edit self, reader: Department) {
  @enclosures.retain((key, _) => key.0 != reader)
}

// A box that hasn't been touched holds the branch's oath, or else the truth.
pub fn Paperwork.answer(self, branch: Branch, reader: Department, topic: Topic) -> Answer {
  if @answers.get((reader, topic)) is some(chosen) { return chosen }
  if branch.classification.oath is some(oath) and oath.topic == topic {
    oath
  } else {
    topic.truth()
  }
}

// Unless the player has chosen otherwise, this is the newest valid certificate, if it's needed.
pub fn Paperwork.enclosure(self, branch: Branch, desk: Desk, issuer: Department) -> Int? {
  valid = branch.valid_from(issuer)
  if @enclosures.get((desk.department, issuer)) is some(choice) {
    serial = try choice
    if valid.has(serial) { return serial }
  }

  if branch.demands_at(desk).has(:approval(issuer)) { valid.last() } else { none }
}

pub fn Paperwork.form(self, branch: Branch, desk: Desk) -> Form {
  Form {
    department: desk.department,
    answers: desk.questions.map(topic => @answer(branch, desk.department, topic)),
    enclosures: desk.wants().filter_map(issuer => @enclosure(branch, desk, issuer)),
  }
}
