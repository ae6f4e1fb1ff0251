// How Maureen reads a form before it's faxed. She reads as a clerk does, but knows only what's in
// the player's notes, or ticking each box in turn would give away every secret for nothing.
import ./branch { Branch, Form }
import ./bureaucracy { Demand, Desk }
import ./correspondence { Note }
import ./regulations { is_in_order, really_fails }
import ./review { Objection, objections }

pub fn mistakes(desk: Desk, branch: Branch, form: Form, notes: [Note]) -> List<Objection> {
  // She never objects to a form that would be approved, and each mistake that she names is real.
  claim if is_in_order(desk, branch, form) { result.is_empty() }
  claim every mistake in result { really_fails(desk, branch, form, mistake) }

  // She names what a rejection would, in its order, and leaves out only what's still secret.
  claim result == objections(desk, branch, form).filter(it => not tells_secret(desk, notes, it))
  claim result.count(it => it is :contradiction(_, _)) <= 1

  objections(desk, branch, form).filter(objection => {
    :unmet(:answer(answer)) = objection else return true
    notes.has(Note { department: desk.department, answer })
  })
}

spec fn tells_secret(desk: Desk, notes: [Note], objection: Objection) -> Bool {
  objection is :unmet(demand) and is_secret(desk, notes, demand)
}

spec fn is_secret(desk: Desk, notes: [Note], demand: Demand) -> Bool {
  demand is :answer(answer)
    and every note in notes { note.department != desk.department or note.answer != answer }
}

// Not even her silence gives a secret away. She names the same mistakes at any two desks that
// differ only in the secret answers that they insist on, or would overlook for a friend.
pub proof fn gives_nothing_away(one: Desk, other: Desk, branch: Branch, form: Form, notes: [Note]) {
  require one.department == other.department, one.questions == other.questions
  require one.rules.filter(rule => not is_secret(one, notes, rule.demand))
    == other.rules.filter(rule => not is_secret(other, notes, rule.demand))
  require every demand: Demand {
    is_secret(one, notes, demand)
      or (one.favour == :overlooks(demand)) == (other.favour == :overlooks(demand))
  }

  claim every mistake: Objection {
    mistakes(one, branch, form, notes).has(mistake)
      == mistakes(other, branch, form, notes).has(mistake)
  }
}
