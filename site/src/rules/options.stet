// The moves that are worth a planner's while.
import ./answers { Answer, Topic }
import ./branch { Branch, Form }
import ./bureaucracy { Bureaucracy, Desk }
import ./classifications { Classification }
import ./moves { Move }
import ./review { objections }

// What doesn't depend on the branch is worked out once for a whole search.
pub type Options { answers: List<Answer>, other_moves: List<Move> }

pub fn Options.new(bureaucracy: Bureaucracy) -> Options {
  helpful = bureaucracy.desks.filter(desk => desk.favour != :sympathy)
  classifications = bureaucracy.offers() + [Classification.office]
  Options {
    answers: Topic.all.flat_map(topic => useful_answers(bureaucracy, topic)),
    other_moves: [Move.wait]
      + helpful.map(desk => Move.befriend(desk.department))
      + classifications.map(it => Move.reclassify(it)),
  }
}

pub fn Options.moves(self, bureaucracy: Bureaucracy, branch: Branch) -> List<Move> {
  // A player may have declared anything, and a later form may have to agree with it.
  on_paper =
    branch.certificates.filter(it => it.is_valid_on(branch.today)).flat_map(it => it.answers)
  answers = Answer.all.filter(it => @answers.has(it) or on_paper.has(it))
  forms = bureaucracy.desks.flat_map(desk => acceptable_forms(branch, desk, answers))
  forms.map(form => Move.send(form)) + @other_moves.filter(move => match move {
    :befriend(department) => branch.friend != department
    :reclassify(classification) => branch.classification != classification
    :send(_) | :wait => true
  })
}

fn acceptable_forms(branch: Branch, desk: Desk, worth_trying: [Answer]) -> List<Form> {
  var forms: List<Form> = [Form { department: desk.department }]
  for demand in branch.demands_at(desk) {
    :approval(issuer) = demand else continue
    serials = branch.valid_from(issuer)
    if serials.is_empty() { return [] }
    forms =
      forms.flat_map(form => serials.map(it => Form { ..form, enclosures: form.enclosures + [it] }))
  }

  for topic in desk.questions {
    answers = worth_trying.filter(answer => answer.topic == topic)
    forms = forms.flat_map(form => answers.map(it => Form { ..form, answers: form.answers + [it] }))
  }

  forms.filter(form => objections(desk, branch, form).is_empty())
}

// Those that some desk or oath calls for. If none does, the truth is as good as anything.
fn useful_answers(bureaucracy: Bureaucracy, topic: Topic) -> List<Answer> {
  called_for = bureaucracy.desks.flat_map(desk => desk.insists_on())
    + bureaucracy.offers().filter_map(it => it.oath)
  useful = topic.answers().filter(answer => called_for.has(answer))
  if useful.is_empty() { [topic.truth()] } else { useful }
}
