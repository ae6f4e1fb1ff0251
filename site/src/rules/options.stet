// The moves that are worth a planner's while.
import ./answers { Answer, Topic }
import ./branch { Branch, Form }
import ./bureaucracy { Bureaucracy, Desk }
import ./classifications { Classification }
import ./moves { Move }
import ./review { objections }

pub fn useful_moves(bureaucracy: Bureaucracy, branch: Branch) -> List<Move> {
  var moves = List<Move>()
  for desk in bureaucracy.desks {
    for form in take acceptable_forms(bureaucracy, branch, desk) { moves.push(:send(form)) }
  }

  moves.push(:wait)
  for desk in bureaucracy.desks {
    if desk.favour != :sympathy and branch.friend != desk.department {
      moves.push(:befriend(desk.department))
    }
  }

  for classification in bureaucracy.offers() + [Classification.office] {
    if classification != branch.classification { moves.push(:reclassify(classification)) }
  }

  moves
}

fn acceptable_forms(bureaucracy: Bureaucracy, branch: Branch, desk: Desk) -> List<Form> {
  var forms: List<Form> = [Form { department: desk.department }]
  for demand in branch.demands_at(desk) {
    :approval(issuer) = demand else continue
    serials = branch.valid_from(issuer)
    if serials.is_empty() { return [] }
    forms =
      forms.flat_map(form => serials.map(it => Form { ..form, enclosures: form.enclosures + [it] }))
  }

  for topic in desk.questions {
    answers = useful_answers(bureaucracy, topic)
    forms = forms.flat_map(form => answers.map(it => Form { ..form, answers: form.answers + [it] }))
  }

  forms.filter(form => objections(desk, branch, form).is_empty())
}

// Those that some desk or oath calls for. If none does, the truth is as good as anything.
fn useful_answers(bureaucracy: Bureaucracy, topic: Topic) -> List<Answer> {
  called_for = bureaucracy.desks.flat_map(desk => desk.insists_on())
    + bureaucracy.offers().filter_map(it => it.oath)
  useful = topic.answers().filter(answer => called_for.has(answer))
  if useful.is_empty() { [topic.truth()] } else { useful }
}
