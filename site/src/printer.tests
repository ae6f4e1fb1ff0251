// The line is busy while a sheet prints, so that nothing is done twice by accident.
import test_tabs { BrowserTab, css, open_tab, wait }
import ./helpers { career_253, date, next_case, saved_game, set_scene }

with test_tabs

test "a double click costs one day, and a reload costs none" {
  tab = open_tab("/")
  tab.double_click("Wait a day")
  wait(1s)
  expect date(tab) == "Day 2, Tuesday"
  expect tab.texts(css(".newest")) == ["Day 1. Nothing sent, and nothing received."]
  tab.reload()
  expect date(tab) == "Day 2, Tuesday"
}

// The label of every button that shows. A card's label is less than its text.
fn buttons(tab: BrowserTab) -> List<Text> {
  tab.texts(css("button:not(.index-card, .icon), .index-card b")) + ["Sound"]
}

test "no button changes the game more when its key is pressed twice than when it's pressed once" {
  set_time_limit(120s)
  (moves_made, divider) = each((5, "Application"), (5, "Reclassification"), (7, "Application"))
  key = each("enter", "space")
  tab = open_tab("/")
  set_scene(tab, moves_made, divider)
  for label in buttons(tab) {
    set_scene(tab, moves_made, divider)
    tab.press_in(label, key)
    after_one = saved_game(tab)
    tab.press(key)
    expect (label, saved_game(tab)) == (label, after_one)
  }
}

test "the second click on the next case's button does nothing, whatever has appeared under it" {
  set_time_limit(120s)
  tab = career_253(moves: 6)
  tab.click(next_case)
  before = saved_game(tab)
  for label in ["Fax it to Payroll", "Befriend Mrs Okafor"] {
    expect tab.count(css(".desk[inert] button", text: label)) == 1
  }

  wait(1s)
  expect tab.count(css("[inert]")) == 0 and saved_game(tab) == before
}
