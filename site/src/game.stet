// The game as it stands. Only what the player chose is saved, and all of this follows from that.
import ./rules/answers { Answer, Topic }
import ./rules/branch { Form }
import ./rules/bureaucracy { Desk }
import ./rules/correspondence { Correspondence, secrets }
import ./rules/departments { Department }
import ./rules/generator { case_for }
import ./saving

live dossier = saving.current.dossier()

// This is none in a single case.
pub live career = saving.current.career
pub live career_aside = saving.current.aside
pub live unfinished_career = saving.current.unfinished()
pub live ranking = saving.current.scores.ranking()

pub live case_number = @dossier.case_number
pub live case = case_for(@case_number)
pub live bureaucracy = @case.bureaucracy
pub live par = @case.par()
pub live fax = Correspondence(@bureaucracy, @dossier.steps)
pub live branch = @fax.branch

// An old note may have been made when the case had other rules, so only true ones are shown.
live noted = @dossier.old_notes + @fax.notes(@bureaucracy)
pub live notes = secrets(@bureaucracy).filter(note => @noted.has(note))

pub live has_no_steps = @dossier.steps.is_empty()
pub live is_single_under_way = @career is none and @can_move and not @dossier.is_blank()
pub live is_lost = @career?.is_lost() else false
pub live is_career_over = @career?.is_over() else false
pub live can_move = not @branch.is_reinstated() and not @is_lost

pub live has_page_two = @fax.sheets.last()?.letter is some(:page_two(_, _))
pub live can_afford_page_two = @career?.can_afford_page_two() else true

pub live paperwork = @dossier.paperwork

// What a form's boxes hold today, whether or not the player has touched them.
pub fn answer(reader: Department, topic: Topic) -> Answer {
  @paperwork.answer(@fax.moves, @branch, reader, topic)
}

pub fn enclosure(desk: Desk, issuer: Department) -> Int? {
  @paperwork.enclosure(@branch, desk, issuer)
}

pub fn form(desk: Desk) -> Form { @paperwork.form(@fax.moves, @branch, desk) }
