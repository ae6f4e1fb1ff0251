// A branch makes one move a day.
import json { Json }
import ./branch { Branch, Form }
import ./bureaucracy { Bureaucracy, Desk, extra_ink_days }
import ./certificate { Certificate }
import ./classifications { Classification }
import ./departments { Department }
import ./history { follows, goes_on, leads_to }
import ./regulations { is_in_order, leaves_nothing_out, really_fails }
import ./review { Objection, objections }

pub type Move = send(Form) | befriend(Department) | reclassify(Classification) | wait

pub Move is Json

// A form that's sent to a department that this bureaucracy doesn't have goes unanswered.
pub type Reply = approved(Certificate) | rejected(List<Objection>) | no_reply

pub fn play(edit branch: Branch, bureaucracy: Bureaucracy, move: Move) -> ignorable Reply {
  claim if move is :send(form) and bureaucracy.desk(form.department) is some(desk) {
    is_fair(desk, old branch, form, result)
  } else {
    result == :no_reply
  }

  // Among the rest, the friend and the classification change only when they're chosen, and to what
  // was chosen.
  claim follows(bureaucracy, old branch, move, branch)

  // No move alters or withdraws a certificate, and only an approval adds one.
  claim if result is :approved(certificate) {
    branch.certificates == old branch.certificates + [certificate]
  } else {
    branch.certificates == old branch.certificates
  }

  // The calendar stops at reinstatement. Until then a move takes one day, and no other day passes
  // unless the classification loses it.
  claim if branch.is_reinstated() {
    branch.today == old branch.today
  } else {
    branch.today > old branch.today
  }

  claim every day in old branch.today + 1..branch.today { branch.classification.loses(day) }

  // No move is made on a day that's lost.
  claim branch.is_reinstated() or not branch.classification.loses(branch.today)

  // Winning costs no certificate any of its days.
  claim if branch.is_reinstated() {
    every held in old branch.certificates {
      held.days_left(branch.today) == held.days_left(old branch.today)
    }
  }

  // Nobody is paid without a form that Payroll had no honest objection to.
  claim if branch.is_reinstated() and not old branch.is_reinstated() {
    move is :send(form)
      and bureaucracy.desk(:payroll) is some(payroll)
      and form.department == :payroll
      and is_in_order(payroll, old branch, form)
  }

  var reply = Reply.no_reply
  match move {
    :send(form) => if bureaucracy.desk(form.department) is some(desk) {
      reply = decide(desk, branch, form)
    }
    :befriend(department) => branch.friend = department
    :reclassify(classification) => branch.classification = classification
    :wait => {}
  }

  if reply is :approved(certificate) { branch.certificates.push(certificate) }
  if not branch.is_reinstated() { branch.today = branch.classification.day_after(branch.today) }
  reply
}

// A form that's in order is approved as it was filled in. Any other is rejected for all of its
// faults, and for nothing else.
pub spec fn is_fair(desk: Desk, branch: Branch, form: Form, reply: Reply) -> Bool {
  match reply {
    :approved(certificate) => is_in_order(desk, branch, form)
      and certificate.issuer == form.department
      and certificate.issued_on == branch.today
      and certificate.answers == form.answers
      and has_stated_terms(desk, branch, certificate)
    :rejected(reasons) => not reasons.is_empty()
      and every reason in reasons { really_fails(desk, branch, form, reason) }
      and leaves_nothing_out(desk, branch, form, reasons)
    :no_reply => false
  }
}

// Only a friend departs from the department's stated days, or from where its copies go.
spec fn has_stated_terms(desk: Desk, branch: Branch, certificate: Certificate) -> Bool {
  favour = if branch.friend == desk.department { desk.favour } else { :sympathy }
  certificate.days == desk.valid_days + (if favour == :extra_ink { 3 } else { 0 })
    and certificate.copied_to == (if favour == :loses_copy { none } else { desk.copies_to })
}

fn decide(desk: Desk, branch: Branch, form: Form) -> Reply {
  reasons = objections(desk, branch, form)
  if not reasons.is_empty() { return :rejected(reasons) }

  :approved(Certificate {
    issuer: desk.department,
    issued_on: branch.today,
    days: days_granted(desk, branch),
    answers: form.answers,
    copied_to: copy_recipient(desk, branch),
  })
}

pub fn days_granted(desk: Desk, branch: Branch) -> Size {
  Int(desk.valid_days) + (if branch.enjoys(desk, :extra_ink) { extra_ink_days } else { 0 })
}

pub fn copy_recipient(desk: Desk, branch: Branch) -> Department? {
  if branch.enjoys(desk, :loses_copy) { none } else { desk.copies_to }
}

// Where a new branch stands after these moves.
pub fn replay(bureaucracy: Bureaucracy, moves: [Move]) -> Branch {
  claim leads_to(bureaucracy, moves, result)

  var branch = Branch {}
  for at, move in moves {
    invariant leads_to(bureaucracy, moves[..at], branch)

    spec before = branch
    play(edit branch, bureaucracy, move)
    proof goes_on(bureaucracy, moves[..at], before, move, branch)
    prove moves[..at + 1] == moves[..at] + [move]
  }

  branch
}
