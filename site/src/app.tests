import random
import test_tabs { BrowserTab, css, open_tab, wait }
import ./helpers { case_save, date, load, press, saved_game, send, tick_at_random }
import ./rules/first_case { first_case }

with test_tabs

test "a new player finds the notice of deletion in the machine" {
  tab = open_tab("/")
  expect date(tab) == "Day 1, Monday"
  expect tab.texts(css(".newest h3")) == ["Notice of deletion"]
}

test "a double click costs one day, and a reload costs none" {
  tab = open_tab("/")
  tab.double_click("Wait a day")
  wait(1s)
  expect date(tab) == "Day 2, Tuesday"
  expect tab.texts(css(".newest")) == ["Day 1. Nothing sent, and nothing received."]
  tab.reload()
  expect date(tab) == "Day 2, Tuesday"
}

// Shows case 1 after so many of its route's moves, with the folder open at `divider`.
fn set_scene(tab: BrowserTab, moves_made: Int, divider: Str) {
  load(tab, case_save(1, first_case.route[..moves_made]))
  tab.reload()
  if tab.is_visible(divider) { tab.click(divider) }
}

// The label of every button that shows. A card's label is less than its text.
fn buttons(tab: BrowserTab) -> List<Text> {
  tab.texts(css("button:not(.index-card, .icon), .index-card b")) + ["Sound"]
}

test "no button changes the game more when its key is pressed twice than when it's pressed once" {
  set_time_limit(120s)
  (moves_made, divider) = each((5, "Application"), (5, "Reclassification"), (7, "Application"))
  key = each("enter", "space")
  tab = open_tab("/")
  set_scene(tab, moves_made, divider)
  for label in buttons(tab) {
    set_scene(tab, moves_made, divider)
    tab.press_in(label, key)
    after_one = saved_game(tab)
    tab.press(key)
    expect (label, saved_game(tab)) == (label, after_one)
  }
}

// All that's shown for each department in case 1, which includes the boxes that are ticked.
fn screens(tab: BrowserTab) -> List<Text> {
  first_case.bureaucracy.desks.map(desk => {
    tab.click(desk.department.label)
    tab.screen()
  })
}

test "whatever has been done in one tab is there in another, and after a reload" {
  set_time_limit(120s)
  var rng = random.new(each(0..6))
  tab = open_tab("/")
  load(tab, case_save(1, first_case.route[..5]))
  for _ in 0..6 {
    department = first_case.bureaucracy.desks[rng.below(5)].department
    tab.click(department.label)
    tick_at_random(tab, edit rng, 1.0)
    if rng.chance(0.3) { press(tab, "Fax it to {department.label}") }
  }

  shown = screens(tab)
  expect screens(open_tab("/")) == shown
  tab.reload()
  expect screens(tab) == shown
}

test "two tabs play the same game" {
  one = open_tab("/")
  other = open_tab("/")
  one.click("Wait a day")
  press(other, "Wait a day")
  expect date(one) == "Day 3, Wednesday" and date(other) == "Day 3, Wednesday"
}

test "a tab that has been asleep doesn't fax its form to a case that it hasn't seen" {
  tab = open_tab("/")
  load(tab, `{"case_number": 6001}`, is_heard: false)
  send(tab, "Payroll")
  expect tab.is_visible("Case 6001") and date(tab) == "Day 1, Monday"
}

test "a tab that has slept through the save's removal catches up, and writes nothing" {
  tab = open_tab("/")
  press(tab, "Wait a day")
  load(tab, none, is_heard: false)
  press(tab, "Wait a day")
  expect date(tab) == "Day 1, Monday" and saved_game(tab) is none
}

// The clicks for each way in which the page changes its game.
const changes: List<List<Text>> = [
  ["Wait a day"],
  ["Stuck? Ask for page two"],
  ["Migratory"],
  ["Enclose nothing from Fire"],
  ["Fax it to Payroll"],
  ["Befriend Mrs Okafor"],
  ["Reclassification", "Become a museum"],
  ["New case", "Local, 4 departments"],
  ["New case", "Restart case 1, keeping my notes"],
]

test "a control changes the saved game only if that's the one on the screen" {
  set_time_limit(120s)
  clicks = each(changes)
  tab = open_tab("/")
  for unseen in [none, some(case_save(6001)), some(case_save(1, first_case.route[..6]))] {
    set_scene(tab, 5, "Application")
    if unseen is some(text) { load(tab, text, is_heard: false) }

    before = saved_game(tab)
    for label in clicks { tab.click(label) }

    wait(1s)
    expect (saved_game(tab) == before) == (unseen is not none)

    // Either way, the tab ends up showing the game that's saved.
    tab.click("Payroll")
    shown = tab.screen()
    tab.reload()
    expect tab.screen() == shown
  }
}

test "the game goes on while it can't be saved, and is saved whole once it can" {
  tab = open_tab("/")
  press(tab, "Wait a day")
  tab.set_storage_full(true)
  tab.click("Migratory")
  for _ in 0..2 { press(tab, "Wait a day") }

  expect date(tab) == "Day 4, Thursday"
  tab.set_storage_full(false)
  press(tab, "Wait a day")
  tab.reload()
  expect date(tab) == "Day 5, Friday" and tab.is_checked("Migratory")
}

test "a save from before forms were kept still loads" {
  tab = open_tab("/")
  old_save = `{"case_number":6001,"steps":[{"move":"wait"}],"old_notes":[]}`
  load(tab, old_save)
  tab.reload()
  expect tab.is_visible("Case 6001") and date(tab) == "Day 2, Tuesday"
}

test "a save that can't be read starts a new game" {
  tab = open_tab("/")
  load(tab, `{"case_number": 17}`)
  tab.reload()
  press(tab, "Wait a day")
  expect date(tab) == "Day 2, Tuesday"
}

test "the page fits a phone, and a reply is brought into view there" {
  tab = open_tab("/")
  tab.resize(360, 700)
  for label in ["Maps", "Registry", "Reclassification", "Certificates"] {
    tab.click(label)
    expect not tab.overflows_horizontally(css("html"))
  }

  send(tab, "Payroll")
  expect 0.0 <= tab.bounding_box(css(".newest .stamp")).y < 700.0
}

test "nothing that can be clicked or typed breaks the page" {
  set_time_limit(120s)
  tab = open_tab("/")
  tab.run_random_steps(120)
}

test "the speaker is off at first, and a fax still goes with it on" {
  tab = open_tab("/")
  expect tab.attribute("Sound", "aria-pressed") == "false"
  tab.click("Sound")
  send(tab, "Payroll")
  expect tab.attribute("Sound", "aria-pressed") == "true" and date(tab) == "Day 2, Tuesday"
}
