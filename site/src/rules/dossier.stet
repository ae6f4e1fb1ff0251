// What the player has done in one case. The fax and the branch follow from it.
import json { Json }
import ./branch { Branch }
import ./bureaucracy { Bureaucracy }
import ./correspondence { Note, Step }
import ./generator { CaseNumber }
import ./paperwork { Paperwork }

// `old_notes` has what was learned in earlier tries at the same case.
pub data Dossier {
  case_number: CaseNumber = 1,
  steps: List<Step> = [],
  old_notes: List<Note> = [],
  paperwork: Paperwork = Paperwork(),
}

pub Dossier is Json

// `branch` is where the steps so far have led.
pub fn Dossier.add_step(edit self, bureaucracy: Bureaucracy, branch: Branch, step: Step) {
  claim @steps == old @steps + [step]
  claim @case_number == old @case_number and @old_notes == old @old_notes

  @steps.push(step)
  if step is :move(move) { @paperwork.carry_over(bureaucracy, branch, move) }
}

pub fn Dossier.restart(edit self, notes: [Note]) {
  claim @steps.is_empty() and @old_notes == notes and @case_number == old @case_number

  self = Dossier { case_number: @case_number, old_notes: notes }
}

// Whether nothing has been done, learned or ticked.
pub fn Dossier.is_blank(self) -> Bool {
  @steps.is_empty() and @old_notes.is_empty() and @paperwork == Paperwork()
}
