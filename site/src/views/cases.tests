import test_tabs { BrowserTab, css, open_tab, role }
import ../helpers {
  befriend, career_253, career_save, date, load, next_case, open_by_number, press, saved_game, send,
  standing, start_career, tin, wait_days,
}

with test_tabs

test "a new case has as many departments as its button says, and none of the old case's notes" {
  tab = open_tab("/")
  send(tab, "Census")
  tab.click("New case")
  expect tab.has_text(css("dialog"), "will be shredded")
  tab.click("Planetary, 8 departments")
  expect tab.count(css(".index-card")) == 8 and tab.count(css(".sheet")) == 2
  expect date(tab) == "Day 1, Monday" and tab.count(css("dialog")) == 0
  expect not (saved_game(tab) else "").contains("none_living")
}

test "a case opens by its number, even in the middle of faxing a department that it doesn't have" {
  tab = open_tab("/")
  tab.click("Maps")
  tab.click("Fax it to Maps")
  open_by_number(tab, " 6001 ")
  expect tab.is_visible("Fax it to Payroll")
  tab.reload()
  expect tab.is_visible("Case 6001")
  expect tab.texts(css(".index-card b"))
    == ["Legal", "Fire", "Morale", "Archives", "Census", "Payroll"]
}

test "a number that isn't a case loses nothing" {
  typed = each("", "ship", "3999", "9000")
  tab = open_tab("/")
  press(tab, "Wait a day")
  open_by_number(tab, typed)
  expect tab.texts(role(:alert)) == ["Enter 1, or a number from 4000 to 8999."]
  tab.click("Cancel")
  expect tab.is_visible("Case 1") and date(tab) == "Day 2, Tuesday"
}

test "pressing Enter twice on New case shreds nothing" {
  tab = open_tab("/")
  press(tab, "Wait a day")
  tab.press_in("New case", "enter")
  tab.press("enter")
  expect tab.texts(css(".case-number")) == ["Case 1"] and date(tab) == "Day 2, Tuesday"
}

test "a restart keeps the pencilled notes, and clears the forms" {
  tab = open_tab("/")
  send(tab, "Census", ["Migratory"])
  tab.click("New case")
  tab.click("Restart case 1, keeping my notes")
  expect date(tab) == "Day 1, Monday" and tab.is_checked("Three")
  expect tab.is_visible("They insist on “None living”.")
  send(tab, "Census")
  expect tab.count(css(".pencil", text: "They insist on “None living”.")) == 1
}

test "a career opens its first case on day 1, with 20 biscuits" {
  (typed, case, career) =
    each(("253", 4253, 253), ("5", 4005, 5), ("005", 4005, 5), ("0", 4000, 0), ("999", 4999, 999))
  tab = open_tab("/")
  expect standing(tab) == ["Case 1", "Day 1, Monday"]
  start_career(tab, typed)
  expect standing(tab)
    == ["Case {case}", "Day 1, Monday", "Career {career}, case 1 of 5", "20 biscuits left"]
}

test "a career can be started at random" {
  tab = open_tab("/")
  tab.click("New case")
  tab.click("Start a random career")
  expect tab.count(css(".index-card")) == 4 and tin(tab) == "20 biscuits left"
}

test "a number that isn't a career is refused with the range, and changes nothing" {
  tab = career_253()
  wait_days(tab, 1)
  before = saved_game(tab)
  start_career(tab, each("1000", "-1", "abc", ""))
  expect tab.texts(role(:alert)) == ["Enter a number from 0 to 999."]
  expect saved_game(tab) == before
}

// What "New case" says in bold, which is where it warns of shredding.
fn warnings(tab: BrowserTab) -> List<Text> {
  tab.click("New case")
  found = tab.texts(css("dialog p b"))
  tab.click("Cancel")
  found
}

test "New case warns of just what each choice would shred" {
  set_time_limit(120s)
  tab = open_tab("/")
  expect warnings(tab) == []
  tab.click("Migratory")
  expect warnings(tab) == [
    "Your present correspondence will be shredded.",
    "Starting a new career will shred single case 1.",
  ]

  start_career(tab, "253")
  expect warnings(tab) == ["Starting a new career will shred career 253."]
  open_by_number(tab, "6001")
  expect warnings(tab) == ["Starting a new career will shred career 253."]
  wait_days(tab, 1)
  expect warnings(tab) == [
    "Your present correspondence will be shredded.",
    "Resuming will shred single case 6001.",
    "Starting a new career will shred career 253 and single case 6001.",
  ]

  start_career(tab, "5")
  expect warnings(tab) == ["Starting a new career will shred career 5."]
  load(tab, career_save(5, [20]))
  expect warnings(tab) == []
  open_by_number(tab, "1")
  tab.click("New case")
  expect tab.count(css(".resume")) == 0
}

test "a single case of the same number leaves a career just as it stood" {
  set_time_limit(120s)
  tab = career_253(moves: 2)
  for label in ["Drains", "Herring"] { tab.click(label) }

  before = tab.screen()
  tab.click("New case")
  expect tab.has_text(css("dialog"), "A single case leaves career 253 aside, for you to resume.")
  expect not tab.has_text(css("dialog"), "will be shredded")
  tab.click("Cancel")
  open_by_number(tab, "4253")
  expect standing(tab) == ["Case 4253", "Day 1, Monday"] and not tab.is_checked("Herring")

  press(tab, "Stuck? Ask for page two")
  befriend(tab, "Drains", "Mr Plumb")
  expect tab.is_visible("They insist on “At sea”, but that's waived for us.")
  tab.reload()
  tab.click("New case")
  expect tab.has_text(css(".resume"), "Case 1 of 5, with 18 biscuits left.")
  press(tab, "Resume career 253")
  expect date(tab) == "Day 3, Wednesday" and tin(tab) == "18 biscuits left"
  tab.click("Drains")
  expect tab.is_checked("Herring") and tab.is_checked("Enclose No. 1")
  expect tab.count(css(".boxes ~ .pencil")) == 0 and tab.count(css(".from-fire .friend")) == 1
  expect tab.screen() == before
}

test "a career that's put aside between two cases is resumed at its win, and can go on" {
  set_time_limit(120s)
  tab = career_253(moves: 6)
  open_by_number(tab, "1")
  tab.reload()
  tab.click("New case")
  expect tab.texts(css(".resume p")) == ["Case 1 of 5, with 14 biscuits left."]
  press(tab, "Resume career 253")
  expect tab.texts(css(".verdict")) == ["Branch 114 was reinstated on day 6, as a wetland."]
  press(tab, next_case)
  expect tab.is_visible("Case 5253") and tin(tab) == "34 biscuits left"
}
