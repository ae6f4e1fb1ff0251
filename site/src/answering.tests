// Plays at random through the page, and compares every form with a model of whose answers it holds.
import random
import test_tabs { BrowserTab, css, open_tab }
import ./helpers { become, case_save, load, press, restart, send }
import ./rules/answers { Answer, Topic }
import ./rules/bureaucracy { Desk }
import ./rules/classifications { Classification }
import ./rules/departments { Department }
import ./rules/generator { CaseNumber, case_for }

with test_tabs

// `mine` has the answers that have been clicked or faxed since the case began.
data Model { kind: Classification = :office, mine: Map<(Department, Topic), Answer> = Map() }

fn Model.answers(self, desk: Desk) -> List<Answer> {
  desk.questions.map(topic => {
    @mine.get((desk.department, topic))
      else topic.answers().first_where(it => it == @kind.oath)
      else topic.truth()
  })
}

fn ticked(tab: BrowserTab, desk: Desk) -> List<Text> {
  tab.click(desk.department.label)
  tab.texts(css(".boxes input:checked + span"))
}

test "an answer is the last that was clicked or faxed, and only otherwise follows the classification" {
  set_time_limit(120s)
  seed = each(0..6)
  var rng = random.new(seed), model = Model {}
  number = CaseNumber(if seed == 0 { 1 } else { rng.between(4000, 5999) })
  bureaucracy = case_for(number).bureaucracy
  kinds = [Classification.office] + bureaucracy.offers()
  tab = open_tab("/")
  load(tab, case_save(number))
  for _ in 0..20 {
    desk = bureaucracy.desks[rng.below(bureaucracy.desks.size)]
    shown = model.answers(desk)
    match rng.below(16) {
      0..=3 => {
        // Most clicks are on the box that's ticked already.
        held = shown[rng.below(shown.size)]
        answer = if rng.chance(0.5) { held } else { held.topic.answers()[rng.below(3)] }
        for label in [desk.department.label, answer.label] { tab.click(label) }

        model.mine[(desk.department, answer.topic)] = answer
      }
      4..=7 => {
        send(tab, desk.department.label)
        for answer in shown { model.mine[(desk.department, answer.topic)] = answer }
      }
      8..=12 => {
        others = kinds.filter(it => it != model.kind)
        model.kind = others[rng.below(others.size)]
        become(tab, model.kind.label)
      }
      13 => press(tab, "Wait a day")
      14 => tab.reload()
      else => {
        restart(tab, number)
        model = Model {}
      }
    }

    if tab.is_visible("You exist.") { return }
    for other in bureaucracy.desks {
      expect ticked(tab, other) == model.answers(other).map(it => "{it.label}")
    }
  }
}
