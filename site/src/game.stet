// The page's state. Only what the player chose is saved, since the rest follows from that.
import json { Json }
import storage
import ./rules/advice
import ./rules/answers { Answer }
import ./rules/bureaucracy { Desk }
import ./rules/correspondence { Correspondence, Note, Step, secrets }
import ./rules/departments { Department }
import ./rules/generator { CaseNumber, case_for }
import ./rules/moves { Move }
import ./rules/paperwork { Paperwork }

// `old_notes` has what was learned in earlier tries at the same case.
data Saved {
  case_number: CaseNumber = 1,
  steps: List<Step> = [],
  old_notes: List<Note> = [],
  paperwork: Paperwork = Paperwork(),
}

Saved is Json

// About as long as a sheet takes to come out of the machine.
const printing_time = 700ms

live saved = storage.slot("kindly-resend-page-two", Saved {})

pub live case_number = @saved.value.case_number
live case = case_for(@case_number)
pub live bureaucracy = @case.bureaucracy
pub live par = @case.par()
pub live fax = Correspondence(@bureaucracy, @saved.value.steps)
pub live branch = @fax.branch

// An old note may have been made when the case had other rules, so only true ones are shown.
live noted = @saved.value.old_notes + @fax.notes(@bureaucracy)
pub live notes = secrets(@bureaucracy).filter(note => @noted.has(note))

pub live is_under_way = not @saved.value.steps.is_empty() and not @branch.is_reinstated()
pub live is_printing = take_step.running

pub live paperwork = @saved.value.paperwork

// A tab that has been asleep may be showing a game that another has since changed or replaced. What
// the player did was meant for the one shown, so the tab only catches up, and this returns false.
fn change_shown_game(change: pure fn(edit Saved)) -> ignorable Bool {
  shown = @saved.value
  @saved.change(it => {
    is_shown = it == shown
    if is_shown { change(edit it) }
    is_shown
  })
}

pub fn declare(reader: Department, answer: Answer) {
  change_shown_game(it => it.paperwork.declare(reader, answer))
}

pub fn enclose(reader: Department, issuer: Department, serial: Int?) {
  change_shown_game(it => it.paperwork.enclose(reader, issuer, serial))
}

pub fn send_form(desk: Desk) { make_move(:send(@paperwork.form(@branch, desk))) }

pub fn make_move(move: Move) { take_step(:move(move)) }

pub live has_page_two = @fax.sheets.last()?.letter is some(:page_two(_))

pub fn ask_for_page_two() {
  if @is_printing or @has_page_two { return }
  take_step(:page_two(advice.page_two(@case, @fax)))
}

pub fn open_case(number: CaseNumber) { start(Saved { case_number: number }) }

pub fn try_again() {
  start(Saved { case_number: @case_number, old_notes: @notes })
}

fn start(game: Saved) {
  take_step.stop()
  change_shown_game(it => it = game)
}

// The line is busy while a sheet prints, so a double click doesn't cost two days.
action take_step(step: Step) {
  skip if running

  (rules, before) = (@bureaucracy, @branch)
  is_taken = change_shown_game(it => {
    it.steps.push(step)
    if step is :move(move) { it.paperwork.carry_over(rules, before, move) }
  })

  if not is_taken { return }
  Window.scroll("roll", 0, 0)
  Window.scroll_into_view("machine")
  await sleep(printing_time)
}
