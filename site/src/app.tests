import test_tabs { BrowserTab, css, open_tab, wait }
import ./helpers { date, saved_game, send, set_scene }

with test_tabs

test "a new player finds the notice of deletion in the machine" {
  tab = open_tab("/")
  expect date(tab) == "Day 1, Monday"
  expect tab.texts(css(".newest h3")) == ["Notice of deletion"]
}

test "a double click costs one day, and a reload costs none" {
  tab = open_tab("/")
  tab.double_click("Wait a day")
  wait(1s)
  expect date(tab) == "Day 2, Tuesday"
  expect tab.texts(css(".newest")) == ["Day 1. Nothing sent, and nothing received."]
  tab.reload()
  expect date(tab) == "Day 2, Tuesday"
}

// The label of every button that shows. A card's label is less than its text.
fn buttons(tab: BrowserTab) -> List<Text> {
  tab.texts(css("button:not(.index-card, .icon), .index-card b")) + ["Sound"]
}

test "no button changes the game more when its key is pressed twice than when it's pressed once" {
  set_time_limit(120s)
  (moves_made, divider) = each((5, "Application"), (5, "Reclassification"), (7, "Application"))
  key = each("enter", "space")
  tab = open_tab("/")
  set_scene(tab, moves_made, divider)
  for label in buttons(tab) {
    set_scene(tab, moves_made, divider)
    tab.press_in(label, key)
    after_one = saved_game(tab)
    tab.press(key)
    expect (label, saved_game(tab)) == (label, after_one)
  }
}

test "nothing that can be clicked or typed breaks the page" {
  set_time_limit(120s)
  tab = open_tab("/")
  tab.run_random_steps(120)
}

test "the speaker is off at first, and a fax still goes with it on" {
  tab = open_tab("/")
  expect tab.attribute("Sound", "aria-pressed") == "false"
  tab.click("Sound")
  send(tab, "Payroll")
  expect tab.attribute("Sound", "aria-pressed") == "true" and date(tab) == "Day 2, Tuesday"
}
