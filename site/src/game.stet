// The page's state. Only what the player chose is saved, since the rest follows from that.
import ./rules/advice
import ./rules/answers { Answer }
import ./rules/bureaucracy { Desk }
import ./rules/career { CareerNumber }
import ./rules/correspondence { Correspondence, Step, secrets }
import ./rules/departments { Department }
import ./rules/generator { CaseNumber, case_for }
import ./rules/moves { Move }
import ./rules/saved { Saved }
import ./saving { change_shown_game }

// About as long as a sheet takes to come out of the machine.
const printing_time = 700ms

live dossier = saving.current.dossier()

// This is none in a single case.
pub live career = saving.current.career
pub live career_aside = saving.current.aside
pub live unfinished_career = saving.current.unfinished()
pub live ranking = saving.current.scores.ranking()

pub live case_number = @dossier.case_number
live case = case_for(@case_number)
pub live bureaucracy = @case.bureaucracy
pub live par = @case.par()
pub live fax = Correspondence(@bureaucracy, @dossier.steps)
pub live branch = @fax.branch

// An old note may have been made when the case had other rules, so only true ones are shown.
live noted = @dossier.old_notes + @fax.notes(@bureaucracy)
pub live notes = secrets(@bureaucracy).filter(note => @noted.has(note))

pub live is_single_under_way = @career is none and @can_move and not @dossier.is_blank()
pub live is_lost = @career?.is_lost() else false
pub live is_career_over = @career?.is_over() else false
pub live can_move = not @branch.is_reinstated() and not @is_lost
pub live is_printing = print.running
pub live is_opening = @is_printing and @dossier.steps.is_empty()

pub live paperwork = @dossier.paperwork

pub fn declare(reader: Department, answer: Answer) {
  var forms = @paperwork
  forms.declare(reader, answer)
  change_shown_game(it => it.fill_in(forms))
}

pub fn enclose(reader: Department, issuer: Department, serial: Int?) {
  var forms = @paperwork
  forms.enclose(reader, issuer, serial)
  change_shown_game(it => it.fill_in(forms))
}

pub fn send_form(desk: Desk) { make_move(:send(@paperwork.form(@fax.moves, @branch, desk))) }

pub fn make_move(move: Move) { take_step(:move(move)) }

pub live has_page_two = @fax.sheets.last()?.letter is some(:page_two(_, _))
pub live can_afford_page_two = @career?.can_afford_page_two() else true
pub live can_ask_for_page_two = not @is_printing and not @has_page_two and @can_afford_page_two

pub fn ask_for_page_two() {
  if not @can_ask_for_page_two { return }
  take_step(:page_two(advice.page_two(@case, @fax)))
}

pub fn open_case(number: CaseNumber) { start(it => it.open_case(number)) }

pub fn start_career(number: CareerNumber) { start(it => it.start_career(number)) }

pub fn resume_career() { start(it => it.resume_career()) }

pub fn go_on() { start(it => it.go_on()) }

pub fn try_again() {
  learned = @notes
  start(it => it.restart(learned))
}

// In a career the line is then busy, or the rest of a double click could cost a biscuit.
fn start(change: pure fn(edit Saved)) {
  print.stop()
  if change_shown_game(change) and @career is not none { print() }
}

fn take_step(step: Step) {
  if @is_printing { return }
  (rules, before) = (@bureaucracy, @branch)
  if change_shown_game(it => it.take_step(rules, before, step)) { print() }
}

// The line is busy while a sheet prints, so a double click doesn't cost two days.
action print() {
  restart if running

  Window.scroll("roll", 0, 0)

  // The end of a career brings itself into view instead.
  if not @is_career_over { Window.scroll_into_view("machine") }
  await sleep(printing_time)
}
