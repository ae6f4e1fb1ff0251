// All that the player can do to the game.
import ./game
import ./printer
import ./rules/advice
import ./rules/answers { Answer }
import ./rules/career { CareerNumber }
import ./rules/correspondence { Step }
import ./rules/departments { Department }
import ./rules/generator { CaseNumber }
import ./rules/moves { Move }
import ./rules/saved { Saved }
import ./saving { change_shown_game }
import ./scrolling

pub fn declare(reader: Department, answer: Answer) {
  var forms = game.paperwork
  forms.declare(reader, answer)
  change_shown_game(it => it.fill_in(forms))
}

pub fn enclose(reader: Department, issuer: Department, serial: Int?) {
  var forms = game.paperwork
  forms.enclose(reader, issuer, serial)
  change_shown_game(it => it.fill_in(forms))
}

pub fn make_move(move: Move) { take_step(:move(move)) }

pub live can_ask_for_page_two =
  not printer.is_busy and not game.has_page_two and game.can_afford_page_two

pub fn ask_for_page_two() {
  if not @can_ask_for_page_two { return }
  take_step(:page_two(advice.page_two(game.case, game.fax)))
}

fn take_step(step: Step) {
  if printer.is_busy { return }
  (rules, before) = (game.bureaucracy, game.branch)
  if change_shown_game(it => it.take_step(rules, before, step)) {
    printer.hold_line()
    scrolling.show_fax()
  }
}

pub fn open_case(number: CaseNumber) { start(it => it.open_case(number)) }

pub fn start_career(number: CareerNumber) { start(it => it.start_career(number)) }

pub fn resume_career() { start(it => it.resume_career()) }

pub fn go_on() { start(it => it.go_on()) }

pub fn try_again() {
  learned = game.notes
  start(it => it.restart(learned))
}

// A single case can be played at once. In a career, the rest of a double click could cost a
// biscuit.
fn start(change: pure fn(edit Saved)) {
  printer.free_line()
  if change_shown_game(change) and game.career is not none {
    printer.hold_line()
    scrolling.show_fax()
  }
}
