// Opens the page on saves that are sound, and on saves that can't be read.
import json
import random
import test_tabs { BrowserTab, css, open_blank_tab, open_tab, role }
import ./helpers {
  date, is_in_view, load, open_on, press, saved_game, start_career, tin, unread_save,
}
import ./rules/saved { Saved, scores_in }

with test_tabs

const notice = "Some or all of your saved game couldn't be read."
const sound = `{"case_number":4253,"scores":{"best":[[253,51]]}}`

// Each career that "New case" lists, followed by its score.
fn scores(tab: BrowserTab) -> List<Text> {
  tab.click("New case")
  listed = tab.texts(css("dialog td"))
  tab.click("Cancel")
  listed
}

test "a save that can't be read keeps its scores, and the notice stays until the next change" {
  save = each(
    `{"case_number":12,"scores":{"best":[[253,51]]}}`,
    `{"career":{"number":1000},"scores":{"best":[[253,51]]}}`,
  )
  tab = open_on(save)
  expect tab.is_visible("Case 1") and scores(tab) == ["253", "51"]
  expect tab.texts(role(:alert)) == [notice]
  press(tab, "Wait a day")
  for _ in 0..2 {
    expect date(tab) == "Day 2, Tuesday" and not tab.is_visible(notice)
    expect scores(tab) == ["253", "51"] and unread_save(tab) == save
    tab.reload()
  }
}

test "looking round doesn't end the notice, and starting a career does" {
  tab = open_on(`{"case_number":12,"scores":{"best":[[253,51]]}}`)
  for label in ["Maps", "Certificates", "How to play", "Understood"] {
    tab.click(label)
    expect (label, tab.is_visible(notice)) == (label, true)
  }

  start_career(tab, "7")
  expect not tab.is_visible(notice)
  tab.reload()
  expect tab.is_visible("Case 4007") and tin(tab) == "20 biscuits left"
  expect not tab.is_visible(notice) and scores(tab) == ["253", "51"]
}

test "one score that can't be read loses the whole list, and the old text is kept" {
  save = `{"case_number":4253,"scores":{"best":[[253,51],[1000,3]]}}`
  tab = open_on(save)
  expect tab.is_visible("Case 1") and tab.is_visible(notice) and scores(tab) == []
  press(tab, "Wait a day")
  tab.reload()
  expect date(tab) == "Day 2, Tuesday" and not tab.is_visible(notice)
  expect unread_save(tab) == save
}

test "a first visit and a sound save show no notice" {
  expect not open_tab("/").is_visible(notice)
  tab = open_on(sound)
  expect tab.is_visible("Case 4253") and scores(tab) == ["253", "51"] and not tab.is_visible(notice)
}

test "a save that's cut short has no scores, and its notice is in view wherever the page is" {
  set_time_limit(120s)
  (width, height) = each((1280, 720), (390, 760), (320, 568), (900, 400))
  tab = open_on(sound[..sound.size - 2])
  tab.resize(width, height)
  expect tab.is_visible("Case 1") and scores(tab) == []
  for _ in 0..2 {
    expect tab.is_visible(notice) and is_in_view(tab, "[role=alert]", height)
    tab.scroll_by(css("figure"), 0, 5000)
    expect is_in_view(tab, "[role=alert]", height)
    tab.reload()
  }
}

// A career under way, with every kind of thing that's saved. Each ? is for one of `sound_values`.
const blanks = `{"case_number":?,"career":{"number":?,"eaten":[?],"is_paid":?,"dossier":{"case_number":?,"steps":[{"move":?},{"page_two":[?]}],"old_notes":[{"department":?,"answer":?}],"paperwork":{"answers":[[["fire",?],?]],"enclosures":?}}},"scores":{"best":[[253,51],[7,9]]},"aside":?}`

const sound_values: List<Str> = [
  "1", "253", "5", "false", "4253", `"wait"`, `{"befriend":"fire"}`, `"fire"`, `"none_living"`,
  `"staff"`, `"migratory"`, "[]", "null",
]

// Each is JSON, though a strict reader might balk at the last few.
const odd_values: List<Text> = [
  "null", "true", "-1", "12", "1000", "0.5", `"ship"`, "[[]]", `{"scores":1}`, "1e999", `"\ud800"`,
  `{"a":1,"a":2}`, "[".repeat(300) + "]".repeat(300),
]

// Puts an odd value in one place, away from the scores.
fn tampered_save(place: Int, odd_value: Str) -> Text {
  var text = ""
  for at, part in blanks.split('?').list() {
    text.add(part)
    value = sound_values.get(at) else break
    text.add(if at == place { odd_value } else { value })
  }

  text
}

test "the scores can be read whichever odd value is in whichever place" {
  save = tampered_save(each(0..sound_values.size), each(odd_values))
  expect scores_in(save)?.best.size == 2
}

test "the scores can be read though another field is there twice" {
  expect scores_in(`{"steps":[],"steps":[],"scores":{"best":[[253,51]]}}`)?.best.size == 1
}

// The save may be there as the page opens, or come from another tab, unheard if this one is asleep.
type Arrival = first | heard | unheard

test "however a save is damaged and found, the player is told, and readable scores are kept" {
  set_time_limit(120s)
  arrival = each(Arrival.all)
  var rng = random.new(Int(arrival))
  for round in 0..10 {
    whole = tampered_save(rng.below(sound_values.size), odd_values[rng.below(odd_values.size)])
    is_cut = rng.chance(0.2)
    save = if is_cut { whole[..rng.below(whole.size)] } else { whole }
    tab = open_blank_tab(browser: "browser {round}")
    if arrival != :first { tab.visit("/") }
    load(tab, save, is_heard: arrival == :heard)
    if arrival == :first { tab.visit("/") }
    if arrival == :unheard { press(tab, "Wait a day") }

    is_damaged = json.try_decode<Saved>(save) is none
    kept: List<Text> = if is_cut { [] } else { ["253", "51", "7", "9"] }
    expect (save, tab.is_visible(notice), scores(tab)) == (save, is_damaged, kept)
    expect saved_game(tab) == save

    tab.click("Three")
    for _ in 0..2 {
      expect (save, tab.is_visible(notice), scores(tab)) == (save, false, kept)
      tab.reload()
    }

    expect not is_damaged or unread_save(tab) == save
    tab.close()
  }
}

test "a tab that's open when its save is damaged keeps its game, and the better of each score" {
  tab = open_on(`{"case_number":4253,"scores":{"best":[[253,51],[7,9],[5,1]]}}`)
  load(tab, `{"case_number":12,"scores":{"best":[[253,40],[7,60],[30,2]]}}`)
  expect tab.is_visible(notice) and tab.is_visible("Case 4253")
  press(tab, "Wait a day")
  tab.reload()
  expect date(tab) == "Day 2, Tuesday"
  expect scores(tab) == ["7", "60", "253", "51", "30", "2", "5", "1"]
}

test "a change ends the notice even while storage is full, and the scores are saved once it isn't" {
  tab = open_on(`{"case_number":12,"scores":{"best":[[253,51]]}}`)
  tab.set_storage_full(true)
  press(tab, "Wait a day")
  expect date(tab) == "Day 2, Tuesday" and not tab.is_visible(notice)
  tab.set_storage_full(false)
  press(tab, "Wait a day")
  tab.reload()
  expect date(tab) == "Day 3, Wednesday" and scores(tab) == ["253", "51"]
}

test "a board of eight still fits under the notice" {
  tab = open_on(`{"case_number":8253}`)
  load(tab, "")
  expect tab.is_visible(notice)
  tab.resize(1280, 720)
  expect is_in_view(tab, ".board", 720)
}
