// Moves and forms that the tests share. None of this needs a page.
import random { Rng }
import ./branch { Branch, Form }
import ./bureaucracy { Bureaucracy, Desk }
import ./moves { Move, play }
import ./options { Options }
import ./paperwork { Paperwork }
import ./review

// Tries every way to fill in the page's form, so that it shares no blind spot with the planner.
pub fn forms_in_order(branch: Branch, desk: Desk) -> List<Form> {
  var forms: List<Form> = [Form { department: desk.department }]
  for topic in desk.questions {
    answers = topic.answers()
    forms = forms.flat_map(form => answers.map(it => Form { ..form, answers: form.answers + [it] }))
  }

  for issuer in desk.wants() {
    serials = branch.valid_from(issuer)
    forms = forms + forms.flat_map(form => serials.map(it => Form {
      ..form,
      enclosures: form.enclosures + [it],
    }))
  }

  forms.filter(form => review.objections(desk, branch, form).is_empty())
}

// A move at random that isn't rejected and doesn't win.
pub fn aimless_move(edit rng: Rng, bureaucracy: Bureaucracy, branch: Branch) -> Move {
  forms = bureaucracy.desks
    .filter(desk => desk.department != :payroll)
    .flat_map(desk => forms_in_order(branch, desk))
  if not forms.is_empty() and rng.chance(0.7) { return :send(forms[rng.below(forms.size)]) }
  others = Options(bureaucracy).moves(bureaucracy, branch).filter(move => move is not :send(_))
  others[rng.below(others.size)]
}

// So many aimless moves from day 1. They leave awkward certificates and carbon copies all over the
// building.
pub fn wander(edit rng: Rng, bureaucracy: Bureaucracy, count: Int) -> List<Move> {
  var branch = Branch {}, made = List<Move>()
  for _ in 0..count {
    move = aimless_move(edit rng, bureaucracy, branch)
    play(edit branch, bureaucracy, move)
    made.push(move)
  }

  made
}

// Whether the page has controls for this move just now, as it hasn't for befriending a friend.
pub fn is_offered(bureaucracy: Bureaucracy, branch: Branch, move: Move) -> Bool {
  match move {
    :send(form) => {
      desk = bureaucracy.desk(form.department) else return false
      var paperwork = Paperwork()
      for answer in form.answers { paperwork.declare(desk.department, answer) }

      for serial in form.enclosures {
        paperwork.enclose(desk.department, branch.certificates[serial].issuer, serial)
      }

      filled_in = paperwork.form([], branch, desk)
      filled_in.answers == form.answers
        and filled_in.enclosures.sorted() == form.enclosures.sorted()
    }
    :befriend(friend) => friend != branch.friend and bureaucracy.desk(friend) is not none
    :reclassify(it) =>
      it != branch.classification and (it == :office or bureaucracy.offers().has(it))
    :wait => true
  }
}
