// Plays generated cases through the page's own controls, by the route that each comes with.
import json { Json }
import test_tabs { BrowserTab, css, open_tab }
import ./helpers {
  card, case_save, date, days_on_fax, follow_route, load, make_move, open_on, press, saved_game,
}
import ./rules/correspondence { Correspondence, Step }
import ./rules/generator { CaseNumber, case_for }
import ./rules/moves { Move, replay }
import ./words/wording

test "a generated case's route wins in the page, in the official time" with test_tabs {
  set_time_limit(120s)
  number: CaseNumber = each(4001, 5002, 6027, 7003, 8001)
  case = case_for(number)
  tab = open_on(case_save(number))
  follow_route(tab, number)
  expect tab.texts(css("dd"))[..3] == ["{case.par()}", "{case.par()}", "0"]
}

data Save { case_number: CaseNumber, steps: List<Step> }

Save is Json

// The move that the first line of the newest page two asks for. The save has to hold the whole
// route, or the next page two couldn't keep to it.
fn first_advice(tab: BrowserTab) -> Move {
  save = json.decode<Save>(saved_game(tab) else "")
  some(:page_two([move, ..])) = save.steps.last() else panic("no page two")
  expect tab.texts(css(".newest .procedure li")).first() == wording.instruction(move)
  bureaucracy = case_for(save.case_number).bureaucracy
  expect replay(bureaucracy, Correspondence(bureaucracy, save.steps).advised_route).is_reinstated()
  move
}

test "asking for page two after every move wins case 8435, which once went in circles"
    with test_tabs {
  set_time_limit(120s)
  tab = open_on(case_save(8435))
  for _ in 0..14 {
    if tab.is_visible("You exist.") { break }
    press(tab, "Stuck? Ask for page two")
    tab.reload()
    make_move(tab, first_advice(tab))
  }

  expect tab.texts(css("dd"))[..3] == ["14", "14", "0"]
}

test "a museum that wins on a Friday keeps the certificates that end that day" with test_tabs {
  set_time_limit(120s)
  tab = open_on(case_save(4001))
  follow_route(tab, 4001)
  expect date(tab) == "Day 10, Friday"
  expect days_on_fax(tab)
    == ["Faded, and useless", "1 day left", "1 day left", "3 days left", "5 days left"]
  expect card(tab, :fire) == "1 day left"
}

// Plays the first line of page two, again and again, until the branch is paid.
fn follow_page_two(tab: BrowserTab) {
  for _ in 0..30 {
    if tab.is_visible("You exist.") { return }
    press(tab, "Stuck? Ask for page two")
    make_move(tab, first_advice(tab))
  }

  panic("page two didn't get the branch paid")
}

// This was saved when case 5946 had other rules, and Archives insisted on "Three".
const save_of_older_5946 = """
  \{"case_number": 5946, "steps": [
    \{"move": \{"befriend": "archives"}},
    \{"move": \{"reclassify": "monastery"}},
    \{"move": \{"send": \{"department": "stationery", "answers": ["last_tuesday"], "enclosures": []}}},
    \{"page_two": [\{"send": \{"department": "maps", "answers": ["herring"], "enclosures": [0]}}]},
    \{"move": \{"send": \{"department": "maps", "answers": ["herring"], "enclosures": [0]}}}
  ], "old_notes": [\{"department": "archives", "answer": "three"}]}
  """

test "a game saved under a case's older rules can still be won" with test_tabs {
  set_time_limit(120s)
  tab = open_tab("/")
  load(tab, save_of_older_5946)
  expect tab.is_visible("Case 5946") and date(tab) == "Day 6, Monday"
  follow_page_two(tab)
}

test "a note that was made under a case's older rules isn't pencilled on its form" with test_tabs {
  tab = open_tab("/")
  load(tab, save_of_older_5946)
  tab.click("Archives")
  expect tab.texts(css(".boxes ~ .pencil"))
    == ["They insist on “None living”.", "As a monastery, we must say “Contemplation”."]
}
