// Reloads and tabs come first, then saves from older versions, and then saves that can't be read.
import json
import random
import test_tabs { BrowserTab, css, open_blank_tab, open_tab, role, wait }
import ./helpers {
  case_save, date, first_advice, is_in_view, load, make_move, open_on, press, saved_game, send,
  set_scene, start_career, tick_at_random, tin, unread_save,
}
import ./rules/first_case { first_case }
import ./rules/saved { Saved, scores_in }

with test_tabs

// All that's shown for each department in case 1, which includes the boxes that are ticked.
fn screens(tab: BrowserTab) -> List<Text> {
  first_case.bureaucracy.desks.map(desk => {
    tab.click(desk.department.label)
    tab.screen()
  })
}

test "whatever has been done in one tab is there in another, and after a reload" {
  set_time_limit(120s)
  var rng = random.new(each(0..6))
  tab = open_tab("/")
  load(tab, case_save(1, first_case.route[..5]))
  for _ in 0..6 {
    department = first_case.bureaucracy.desks[rng.below(5)].department
    tab.click(department.label)
    tick_at_random(tab, edit rng, 1.0)
    if rng.chance(0.3) { press(tab, "Fax it to {department.label}") }
  }

  shown = screens(tab)
  expect screens(open_tab("/")) == shown
  tab.reload()
  expect screens(tab) == shown
}

test "two tabs play the same game" {
  one = open_tab("/")
  other = open_tab("/")
  one.click("Wait a day")
  press(other, "Wait a day")
  expect date(one) == "Day 3, Wednesday" and date(other) == "Day 3, Wednesday"
}

test "a tab that has been asleep doesn't fax its form to a case that it hasn't seen" {
  tab = open_tab("/")
  load(tab, `{"case_number": 6001}`, is_heard: false)
  send(tab, "Payroll")
  expect tab.is_visible("Case 6001") and date(tab) == "Day 1, Monday"
}

test "a tab that has slept through the save's removal catches up, and writes nothing" {
  tab = open_tab("/")
  press(tab, "Wait a day")
  load(tab, none, is_heard: false)
  press(tab, "Wait a day")
  expect date(tab) == "Day 1, Monday" and saved_game(tab) is none
}

// The clicks for each way in which the page changes its game.
const changes: List<List<Text>> = [
  ["Wait a day"],
  ["Stuck? Ask for page two"],
  ["Migratory"],
  ["Enclose nothing from Fire"],
  ["Fax it to Payroll"],
  ["Befriend Mrs Okafor"],
  ["Reclassification", "Become a museum"],
  ["New case", "Local, 4 departments"],
  ["New case", "Restart case 1, keeping my notes"],
]

test "a control changes the saved game only if that's the one on the screen" {
  set_time_limit(120s)
  clicks = each(changes)
  tab = open_tab("/")
  for unseen in [none, some(case_save(6001)), some(case_save(1, first_case.route[..6]))] {
    set_scene(tab, 5, "Application")
    if unseen is some(text) { load(tab, text, is_heard: false) }

    before = saved_game(tab)
    for label in clicks { tab.click(label) }

    wait(1s)
    expect (saved_game(tab) == before) == (unseen is not none)

    // Either way, the tab ends up showing the game that's saved.
    tab.click("Payroll")
    shown = tab.screen()
    tab.reload()
    expect tab.screen() == shown
  }
}

test "the game goes on while it can't be saved, and is saved whole once it can" {
  tab = open_tab("/")
  press(tab, "Wait a day")
  tab.set_storage_full(true)
  tab.click("Migratory")
  for _ in 0..2 { press(tab, "Wait a day") }

  expect date(tab) == "Day 4, Thursday"
  tab.set_storage_full(false)
  press(tab, "Wait a day")
  tab.reload()
  expect date(tab) == "Day 5, Friday" and tab.is_checked("Migratory")
}

test "a save from before forms were kept still loads" {
  tab = open_tab("/")
  old_save = `{"case_number":6001,"steps":[{"move":"wait"}],"old_notes":[]}`
  load(tab, old_save)
  tab.reload()
  expect tab.is_visible("Case 6001") and date(tab) == "Day 2, Tuesday"
}

// Plays the first line of page two, again and again, until the branch is paid.
fn follow_page_two(tab: BrowserTab) {
  for _ in 0..30 {
    if tab.is_visible("You exist.") { return }
    press(tab, "Stuck? Ask for page two")
    make_move(tab, first_advice(tab))
  }

  panic("page two didn't get the branch paid")
}

// This was saved when case 5946 had other rules, and Archives insisted on "Three".
const save_of_older_5946 = """
  \{"case_number": 5946, "steps": [
    \{"move": \{"befriend": "archives"}},
    \{"move": \{"reclassify": "monastery"}},
    \{"move": \{"send": \{"department": "stationery", "answers": ["last_tuesday"], "enclosures": []}}},
    \{"page_two": [\{"send": \{"department": "maps", "answers": ["herring"], "enclosures": [0]}}]},
    \{"move": \{"send": \{"department": "maps", "answers": ["herring"], "enclosures": [0]}}}
  ], "old_notes": [\{"department": "archives", "answer": "three"}]}
  """

test "a game saved under a case's older rules can still be won" {
  set_time_limit(120s)
  tab = open_tab("/")
  load(tab, save_of_older_5946)
  expect tab.is_visible("Case 5946") and date(tab) == "Day 6, Monday"
  follow_page_two(tab)
}

test "a note that was made under a case's older rules isn't pencilled on its form" {
  tab = open_tab("/")
  load(tab, save_of_older_5946)
  tab.click("Archives")
  expect tab.texts(css(".boxes ~ .pencil"))
    == ["They insist on “None living”.", "As a monastery, we must say “Contemplation”."]
}

const notice = "Some or all of your saved game couldn't be read."
const sound = `{"case_number":4253,"scores":{"best":[[253,51]]}}`

// Each career that "New case" lists, followed by its score.
fn scores(tab: BrowserTab) -> List<Text> {
  tab.click("New case")
  listed = tab.texts(css("dialog td"))
  tab.click("Cancel")
  listed
}

test "a save that can't be read keeps its scores, and the notice stays until the next change" {
  save = each(
    `{"case_number":12,"scores":{"best":[[253,51]]}}`,
    `{"career":{"number":1000},"scores":{"best":[[253,51]]}}`,
  )
  tab = open_on(save)
  expect tab.is_visible("Case 1") and scores(tab) == ["253", "51"]
  expect tab.texts(role(:alert)) == [notice]
  press(tab, "Wait a day")
  for _ in 0..2 {
    expect date(tab) == "Day 2, Tuesday" and not tab.is_visible(notice)
    expect scores(tab) == ["253", "51"] and unread_save(tab) == save
    tab.reload()
  }
}

test "looking round doesn't end the notice, and starting a career does" {
  tab = open_on(`{"case_number":12,"scores":{"best":[[253,51]]}}`)
  for label in ["Maps", "Certificates", "How to play", "Understood"] {
    tab.click(label)
    expect (label, tab.is_visible(notice)) == (label, true)
  }

  start_career(tab, "7")
  expect not tab.is_visible(notice)
  tab.reload()
  expect tab.is_visible("Case 4007") and tin(tab) == "20 biscuits left"
  expect not tab.is_visible(notice) and scores(tab) == ["253", "51"]
}

test "one score that can't be read loses the whole list, and the old text is kept" {
  save = `{"case_number":4253,"scores":{"best":[[253,51],[1000,3]]}}`
  tab = open_on(save)
  expect tab.is_visible("Case 1") and tab.is_visible(notice) and scores(tab) == []
  press(tab, "Wait a day")
  tab.reload()
  expect date(tab) == "Day 2, Tuesday" and not tab.is_visible(notice)
  expect unread_save(tab) == save
}

test "a first visit and a sound save show no notice" {
  expect not open_tab("/").is_visible(notice)
  tab = open_on(sound)
  expect tab.is_visible("Case 4253") and scores(tab) == ["253", "51"] and not tab.is_visible(notice)
}

test "a save that's cut short has no scores, and its notice is in view wherever the page is" {
  set_time_limit(120s)
  (width, height) = each((1280, 720), (390, 760), (320, 568), (900, 400))
  tab = open_on(sound[..sound.size - 2])
  tab.resize(width, height)
  expect tab.is_visible("Case 1") and scores(tab) == []
  for _ in 0..2 {
    expect tab.is_visible(notice) and is_in_view(tab, "[role=alert]", height)
    tab.scroll_by(css("figure"), 0, 5000)
    expect is_in_view(tab, "[role=alert]", height)
    tab.reload()
  }
}

// A career under way, with every kind of thing that's saved. Each ? is for one of `sound_values`.
const blanks = `{"case_number":?,"career":{"number":?,"eaten":[?],"is_paid":?,"dossier":{"case_number":?,"steps":[{"move":?},{"page_two":[?]}],"old_notes":[{"department":?,"answer":?}],"paperwork":{"answers":[[["fire",?],?]],"enclosures":?}}},"scores":{"best":[[253,51],[7,9]]},"aside":?}`

const sound_values: List<Str> = [
  "1", "253", "5", "false", "4253", `"wait"`, `{"befriend":"fire"}`, `"fire"`, `"none_living"`,
  `"staff"`, `"migratory"`, "[]", "null",
]

// Each is JSON, though a strict reader might balk at the last few.
const odd_values: List<Text> = [
  "null", "true", "-1", "12", "1000", "0.5", `"ship"`, "[[]]", `{"scores":1}`, "1e999", `"\ud800"`,
  `{"a":1,"a":2}`, "[".repeat(300) + "]".repeat(300),
]

// Puts an odd value in one place, away from the scores.
fn tampered_save(place: Int, odd_value: Str) -> Text {
  var text = ""
  for at, part in blanks.split('?').list() {
    text.add(part)
    value = sound_values.get(at) else break
    text.add(if at == place { odd_value } else { value })
  }

  text
}

test "the scores can be read whichever odd value is in whichever place" {
  save = tampered_save(each(0..sound_values.size), each(odd_values))
  expect scores_in(save)?.best.size == 2
}

test "the scores can be read though another field is there twice" {
  expect scores_in(`{"steps":[],"steps":[],"scores":{"best":[[253,51]]}}`)?.best.size == 1
}

// The save may be there as the page opens, or come from another tab, unheard if this one is asleep.
type Arrival = first | heard | unheard

test "however a save is damaged and found, the player is told, and readable scores are kept" {
  set_time_limit(120s)
  arrival = each(Arrival.all)
  var rng = random.new(Int(arrival))
  for round in 0..10 {
    whole = tampered_save(rng.below(sound_values.size), odd_values[rng.below(odd_values.size)])
    is_cut = rng.chance(0.2)
    save = if is_cut { whole[..rng.below(whole.size)] } else { whole }
    tab = open_blank_tab(browser: "browser {round}")
    if arrival != :first { tab.visit("/") }
    load(tab, save, is_heard: arrival == :heard)
    if arrival == :first { tab.visit("/") }
    if arrival == :unheard { press(tab, "Wait a day") }

    is_damaged = json.try_decode<Saved>(save) is none
    kept: List<Text> = if is_cut { [] } else { ["253", "51", "7", "9"] }
    expect (save, tab.is_visible(notice), scores(tab)) == (save, is_damaged, kept)
    expect saved_game(tab) == save

    tab.click("Three")
    for _ in 0..2 {
      expect (save, tab.is_visible(notice), scores(tab)) == (save, false, kept)
      tab.reload()
    }

    expect not is_damaged or unread_save(tab) == save
    tab.close()
  }
}

test "a tab that's open when its save is damaged keeps its game, and the better of each score" {
  tab = open_on(`{"case_number":4253,"scores":{"best":[[253,51],[7,9],[5,1]]}}`)
  load(tab, `{"case_number":12,"scores":{"best":[[253,40],[7,60],[30,2]]}}`)
  expect tab.is_visible(notice) and tab.is_visible("Case 4253")
  press(tab, "Wait a day")
  tab.reload()
  expect date(tab) == "Day 2, Tuesday"
  expect scores(tab) == ["7", "60", "253", "51", "30", "2", "5", "1"]
}

test "a change ends the notice even while storage is full, and the scores are saved once it isn't" {
  tab = open_on(`{"case_number":12,"scores":{"best":[[253,51]]}}`)
  tab.set_storage_full(true)
  press(tab, "Wait a day")
  expect date(tab) == "Day 2, Tuesday" and not tab.is_visible(notice)
  tab.set_storage_full(false)
  press(tab, "Wait a day")
  tab.reload()
  expect date(tab) == "Day 3, Wednesday" and scores(tab) == ["253", "51"]
}
