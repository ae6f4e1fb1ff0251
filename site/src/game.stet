// The page's state. Only the case number and the steps are saved, and the rest follows from them.
import json { Json }
import storage
import ./rules/advice
import ./rules/answers { Answer }
import ./rules/bureaucracy { Desk }
import ./rules/correspondence { Correspondence, Step }
import ./rules/departments { Department }
import ./rules/generator { CaseNumber, case_for }
import ./rules/moves { Move }
import ./rules/paperwork { Paperwork }

data Saved { case_number: CaseNumber = 1, steps: List<Step> = [] }

Saved is Json

// About as long as a sheet takes to come out of the machine.
const printing_time = 700ms

// The rest of page two is always smudged.
const legible_lines = 3

live saved = storage.slot("kindly-resend-page-two", Saved {})

pub live case_number = @saved.value.case_number
live case = case_for(@case_number)
pub live bureaucracy = @case.bureaucracy
pub live par = @case.par()
pub live fax = Correspondence(@bureaucracy, @saved.value.steps)
pub live branch = @fax.branch
pub live notes = @fax.notes(@bureaucracy)
pub live is_printing = take_step.running

pub var paperwork = Paperwork()

pub fn declare(reader: Department, answer: Answer) { @paperwork.declare(reader, answer) }

pub fn enclose(reader: Department, issuer: Department, serial: Int?) {
  @paperwork.enclose(reader, issuer, serial)
}

pub fn send_form(desk: Desk) {
  if @is_printing { return }
  make_move(:send(@paperwork.form(@branch, desk)))
  @paperwork.clear_enclosures(desk.department)
}

pub fn make_move(move: Move) { take_step(:move(move)) }

pub live has_page_two = @fax.sheets.last()?.letter is some(:page_two(_))

pub fn ask_for_page_two() {
  if @is_printing or @has_page_two { return }
  route = advice.route_from(@case, @branch)
  take_step(:page_two(route[..min(route.size, legible_lines)]))
}

// The line is busy while a sheet prints, so a double click doesn't cost two days.
action take_step(step: Step) {
  skip if running

  @saved.change(it => it.steps.push(step))
  Window.scroll("roll", 0, 0)
  await sleep(printing_time)
}
