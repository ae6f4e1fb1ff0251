// All that's saved, and every way in which it can change.
import format { Flat }
import json { Json }
import ./branch { Branch }
import ./bureaucracy { Bureaucracy }
import ./correspondence { Note, Step }
import ./dossier { Dossier }
import ./generator { CaseNumber }
import ./paperwork { Paperwork }

// The single case's fields are written at the top level, where older saves have them.
pub type Saved { single: Flat<Dossier> = Flat(Dossier {}) }

pub Saved is Json

pub fn Saved.new() -> Saved { Saved {} }

// The case that's being played.
pub fn Saved.dossier(self) -> Dossier { @single.value }

pub fn Saved.fill_in(edit self, take paperwork: Paperwork) { @single.value.paperwork = paperwork }

// `bureaucracy` and `branch` are those of the case that's being played.
pub fn Saved.take_step(edit self, bureaucracy: Bureaucracy, branch: Branch, step: Step) {
  @single.value.add_step(bureaucracy, branch, step)
}

pub fn Saved.restart(edit self, notes: [Note]) { @single.value.restart(notes) }

pub fn Saved.open_case(edit self, number: CaseNumber) {
  @single = Flat(Dossier { case_number: number })
}
