// Plays careers through the page.
import test_tabs { BrowserTab, css, open_tab, role, wait }
import ./helpers {
  become, befriend, career_253, career_save, date, follow_route, load, next_case, open_by_number,
  paid_page_two, press, restart, saved_game, send, start_career, tin, wait_days,
}
import ./rules/generator { CaseNumber, case_for }

with test_tabs

fn standing(tab: BrowserTab) -> List<Text> { tab.texts(css(".standing p")) }

test "a career opens its first case on day 1, with 20 biscuits" {
  (typed, case, career) =
    each(("253", 4253, 253), ("5", 4005, 5), ("005", 4005, 5), ("0", 4000, 0), ("999", 4999, 999))
  tab = open_tab("/")
  expect standing(tab) == ["Case 1", "Day 1, Monday"]
  start_career(tab, typed)
  expect standing(tab)
    == ["Case {case}", "Day 1, Monday", "Career {career}, case 1 of 5", "20 biscuits left"]
}

test "a career can be started at random" {
  tab = open_tab("/")
  tab.click("New case")
  tab.click("Start a random career")
  expect tab.count(css(".index-card")) == 4 and tin(tab) == "20 biscuits left"
}

test "a number that isn't a career is refused with the range, and changes nothing" {
  tab = career_253()
  wait_days(tab, 1)
  before = saved_game(tab)
  start_career(tab, each("1000", "-1", "abc", ""))
  expect tab.texts(role(:alert)) == ["Enter a number from 0 to 999."]
  expect saved_game(tab) == before
}

test "a day that's lost eats a biscuit too" {
  tab = career_253()
  become(tab, "a wetland")
  wait_days(tab, 2)
  expect date(tab) == "Day 5, Friday" and tin(tab) == "16 biscuits left"
}

test "a restart keeps the notes, and what was eaten stays eaten" {
  tab = career_253()
  send(tab, "Fire", ["Swindon", "Three"])
  restart(tab, 4253)
  expect date(tab) == "Day 1, Monday" and tin(tab) == "19 biscuits left"
  expect tab.is_visible("They insist on “None living”.")
}

test "two tabs eat from one tin, and one that has slept neither eats nor puts back" {
  one = career_253()
  other = open_tab("/")
  one.click("Wait a day")
  press(other, "Wait a day")
  expect tin(one) == "18 biscuits left" and tin(other) == "18 biscuits left"

  earlier = saved_game(one) else panic("not saved")
  other.close()
  wait_days(one, 1)
  later = saved_game(one) else panic("not saved")
  load(one, earlier)
  load(one, later, is_heard: false)
  expect tin(one) == "18 biscuits left"
  for label in each(clicks_in_a_career) { one.click(label) }

  expect tin(one) == "17 biscuits left" and saved_game(one) == later
}

const clicks_in_a_career: List<List<Text>> = [
  ["Wait a day"],
  [paid_page_two],
  ["Migratory"],
  ["New case", "Restart case 4253, keeping my notes"],
  ["New case", "Local, 4 departments"],
  ["New case", "Start a random career"],
]

fn ledger(tab: BrowserTab) -> List<Text> { tab.texts(css(".ledger dt, .ledger dd")) }

// Nothing on the page, or under "New case", makes a move or goes back to day 1.
fn check_case_is_closed(tab: BrowserTab) {
  expect tab.count(css(".folder")) == 0 and not tab.is_visible("Retry this case")
  expect tab.texts(css("nav button")) == ["How to play", "New case"]
  tab.click("New case")
  expect tab.texts(css("dialog footer button")) == ["Cancel"]
  tab.click("Cancel")
}

test "a case that's won is closed, and going on brings 20 biscuits just once" {
  set_time_limit(120s)
  tab = career_253(moves: 6)
  for _ in 0..2 {
    expect tab.texts(css(".verdict")) == ["Branch 114 was reinstated on day 6, as a wetland."]
    expect tab.is_visible("14 biscuits left in the tin.") and tin(tab) == "14 biscuits left"
    check_case_is_closed(tab)
    tab.reload()
  }

  tab.double_click(next_case)
  wait(1s)
  for _ in 0..2 {
    expect standing(tab)
      == ["Case 5253", "Day 1, Monday", "Career 253, case 2 of 5", "34 biscuits left"]
    expect tab.is_visible("BRANCH 114") and tab.count(css(".friend")) == 0
    expect (saved_game(tab) else "").contains(`"case_number":5253,"steps":[],"old_notes":[]`)
    tab.reload()
  }
}

fn follow_official_procedure(tab: BrowserTab, career: Int) {
  for departments in 4..=8 {
    if departments > 4 { press(tab, next_case) }
    follow_route(tab, CaseNumber(departments * 1000 + career))
  }
}

test "the end of a career lists what each case ate, and scores what's left" {
  set_time_limit(300s)
  tab = career_253()
  follow_official_procedure(tab, 253)
  expect ledger(tab) == [
    "Case 4253", "6 biscuits eaten", "Case 5253", "8 biscuits eaten", "Case 6253",
    "10 biscuits eaten", "Case 7253", "12 biscuits eaten", "Case 8253", "13 biscuits eaten",
  ]
  expect tab.texts(css(".outcome")) == ["Your score is 51, for the 51 biscuits left."]
  expect tab.is_visible("You exist.") and not tab.is_visible(next_case)
  check_case_is_closed(tab)

  press(tab, "Play career 253 again")
  press(tab, paid_page_two)
  follow_official_procedure(tab, 253)
  expect tab.texts(css(".ledger dd")) == [10, 8, 10, 12, 13].map(count => "{count} biscuits eaten")
  expect tab.texts(css(".outcome b")) == ["47"]
  tab.click("New career")
  expect tab.is_visible("Start a random career") and tab.texts(css("dialog td")) == ["253", "51"]
}

test "the move that empties the tin is printed, moves the date on, and ends the career" {
  set_time_limit(120s)
  tab = career_253()
  wait_days(tab, 2)
  restart(tab, 4253)
  wait_days(tab, 17)
  expect date(tab) == "Day 18, Wednesday" and tin(tab) == "1 biscuit left"
  become(tab, "a wetland")
  expect date(tab) == "Day 20, Friday" and tin(tab) == "0 biscuits left"
  expect tab.texts(css(".newest h3")) == ["Reclassified"]
  expect tab.is_visible("The staff have gone home.")
  expect ledger(tab) == ["Case 4253", "20 biscuits eaten"]
  press(tab, "Play career 253 again")
  expect date(tab) == "Day 1, Monday" and tin(tab) == "20 biscuits left"
}

test "winning on the last biscuit counts" {
  set_time_limit(120s)
  tab = career_253()
  wait_days(tab, 14)
  restart(tab, 4253)
  follow_route(tab, 4253)
  expect tab.is_visible("0 biscuits left in the tin.") and ledger(tab) == []
  press(tab, next_case)
  expect tab.is_visible("Case 5253") and tin(tab) == "20 biscuits left"
}

test "a career that's one biscuit short is over, also after a reload" {
  set_time_limit(120s)
  tab = career_253()
  wait_days(tab, 15)
  restart(tab, 4253)
  follow_route(tab, 4253, moves: 5)
  for _ in 0..2 {
    expect tab.texts(css(".newest h3")) == ["Licence to Staple"]
    expect standing(tab)
      == ["Case 4253", "Day 6, Monday", "Career 253, case 1 of 5", "0 biscuits left"]
    expect tab.texts(css(".outcome")) == ["The tin ran out before this case was won."]
    tab.click("Payroll")
    check_case_is_closed(tab)
    tab.reload()
  }

  tab.click("New case")
  expect tab.count(css("dialog table")) == 0
}

// What "New case" says in bold, which is where it warns of shredding.
fn warnings(tab: BrowserTab) -> List<Text> {
  tab.click("New case")
  found = tab.texts(css("dialog p b"))
  tab.click("Cancel")
  found
}

test "a single case of the same number leaves a career just as it stood" {
  set_time_limit(120s)
  tab = career_253(moves: 2)
  for label in ["Drains", "Herring"] { tab.click(label) }

  before = tab.screen()
  tab.click("New case")
  expect tab.has_text(css("dialog"), "A single case leaves career 253 aside, for you to resume.")
  expect not tab.has_text(css("dialog"), "will be shredded")
  tab.click("Cancel")
  open_by_number(tab, "4253")
  expect standing(tab) == ["Case 4253", "Day 1, Monday"] and not tab.is_checked("Herring")

  press(tab, "Stuck? Ask for page two")
  befriend(tab, "Drains", "Mr Plumb")
  expect tab.is_visible("They insist on “At sea”, but that's waived for us.")
  tab.reload()
  tab.click("New case")
  expect tab.has_text(css(".resume"), "Case 1 of 5, with 18 biscuits left.")
  press(tab, "Resume career 253")
  expect date(tab) == "Day 3, Wednesday" and tin(tab) == "18 biscuits left"
  tab.click("Drains")
  expect tab.is_checked("Herring") and tab.is_checked("Enclose No. 1")
  expect tab.count(css(".boxes ~ .pencil")) == 0 and tab.count(css(".from-fire .friend")) == 1
  expect tab.screen() == before
}

test "New case warns of just what each choice would shred" {
  set_time_limit(120s)
  tab = open_tab("/")
  expect warnings(tab) == []
  tab.click("Migratory")
  expect warnings(tab) == [
    "Your present correspondence will be shredded.",
    "Starting a new career will shred single case 1.",
  ]

  start_career(tab, "253")
  expect warnings(tab) == ["Starting a new career will shred career 253."]
  open_by_number(tab, "6001")
  expect warnings(tab) == ["Starting a new career will shred career 253."]
  wait_days(tab, 1)
  expect warnings(tab) == [
    "Your present correspondence will be shredded.",
    "Resuming will shred single case 6001.",
    "Starting a new career will shred career 253 and single case 6001.",
  ]

  start_career(tab, "5")
  expect warnings(tab) == ["Starting a new career will shred career 5."]
  load(tab, career_save(5, [20]))
  expect warnings(tab) == []
  open_by_number(tab, "1")
  tab.click("New case")
  expect tab.count(css(".resume")) == 0
}

test "a single case can't be lost, even with a career's last biscuit put aside" {
  set_time_limit(120s)
  tab = open_tab("/")
  load(tab, career_save(253, [19]))
  open_by_number(tab, "4253")
  wait_days(tab, 21)
  restart(tab, 4253)
  tab.click("New case")
  press(tab, "Resume career 253")
  expect date(tab) == "Day 1, Monday" and tin(tab) == "1 biscuit left"
}

test "New case lists the careers won, highest first and ties by the lower number" {
  tab = open_tab("/")
  scores = `{"scores": {"best": [[30, 51], [999, 0], [7, 9], [4, 51], [253, 60]]}}`
  load(tab, scores)
  start_career(tab, "7")
  open_by_number(tab, "4007")
  tab.reload()
  tab.click("New case")
  expect tab.texts(css("dialog td")) == ["253", "60", "4", "51", "30", "51", "7", "9", "999", "0"]
}

test "the scores of all 1,000 careers scroll in a short box, under their headings" {
  set_time_limit(120s)
  tab = open_tab("/")
  tab.resize(each(1280, 320), 900)
  best = List.filled_by(1000, career => "[{career}, {career % 50}]").join(", ")
  load(tab, "\{\"scores\": \{\"best\": [{best}]}}")
  tab.click("New case")
  expect tab.texts(css("dialog th")) == ["Career won", "Best score"]
  expect tab.count(css("tbody tr")) == 1000 and not tab.overflows_horizontally(css("dialog"))
  expect tab.texts(css("tr:first-child td, tr:last-child td")) == ["49", "49", "950", "0"]

  tab.scroll_by(css(".honours"), 0, 40_000)
  box = tab.bounding_box(css(".honours"))
  expect box.height <= 208.0 and (tab.bounding_box(css("th.number")).y - box.y).abs() < 1.0
  expect box.y < tab.bounding_box(css("tbody tr:last-child")).y < box.y + box.height
}
