import ./correspondence { Correspondence }
import ./generator { case_for }
import ./moves { Move }

fn make(edit saved: Saved, moves: [Move]) {
  bureaucracy = case_for(saved.dossier().case_number).bureaucracy
  for move in moves {
    branch = Correspondence(bureaucracy, saved.dossier().steps).branch
    saved.take_step(bureaucracy, branch, :move(move))
  }
}

fn win_case(edit saved: Saved) {
  make(edit saved, case_for(saved.dossier().case_number).route)
}

fn win_career(edit saved: Saved, days_wasted: Size) {
  saved.start_career(253)
  make(edit saved, List.filled(days_wasted, Move.wait))
  saved.restart([])
  for _ in 0..5 {
    saved.go_on()
    win_case(edit saved)
  }
}

test "a score is raised by a better career, and outlasts a worse one, a lost one and a single case" {
  var saved = Saved()
  win_career(edit saved, 3)
  expect saved.scores.best.get(253) == 48
  win_career(edit saved, 0)
  win_career(edit saved, 1)
  saved.start_career(253)
  make(edit saved, List.filled(20, Move.wait))
  saved.open_case(8253)
  win_case(edit saved)
  expect saved.scores.best.size == 1 and saved.scores.best.get(253) == 51
}

test "a career is resumed as it stood, even between two cases, and through any single cases" {
  var saved = Saved()
  saved.start_career(253)
  if each(false, true) { win_case(edit saved) } else { make(edit saved, [:wait]) }
  before = copy saved
  saved.open_case(4253)
  expect saved.dossier().is_blank()
  win_case(edit saved)
  saved.go_on()
  saved.restart([Note { department: :fire, answer: :none_living }])
  saved.open_case(1)
  saved = json.decode<Saved>(json.encode(saved))
  saved.resume_career()
  expect saved == before
}

test "a career that's over isn't put aside" {
  var saved = Saved()
  win_career(edit saved, 0)
  saved.open_case(1)
  saved.resume_career()
  expect saved.career is none and saved.aside is none
}

test "a save from before careers is a single case" {
  saved = json.decode<Saved>(`{"case_number":6001,"steps":[{"move":"wait"}],"old_notes":[]}`)
  expect saved.dossier() == Dossier { case_number: 6001, steps: [:move(:wait)] }
  expect saved.unfinished() is none and saved.scores.ranking() == []
}
