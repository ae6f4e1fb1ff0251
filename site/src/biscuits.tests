// What eats a career's biscuits, and that nothing puts one back. Page two's price is tested in
// page_two.tests.
import test_tabs { open_tab }
import ./helpers {
  become, career_253, career_save, date, load, open_by_number, paid_page_two, press, restart,
  saved_game, send, tin, wait_days,
}

with test_tabs

test "a day that's lost eats a biscuit too" {
  tab = career_253()
  become(tab, "a wetland")
  wait_days(tab, 2)
  expect date(tab) == "Day 5, Friday" and tin(tab) == "16 biscuits left"
}

test "a restart keeps the notes, and what was eaten stays eaten" {
  tab = career_253()
  send(tab, "Fire", ["Swindon", "Three"])
  restart(tab, 4253)
  expect date(tab) == "Day 1, Monday" and tin(tab) == "19 biscuits left"
  expect tab.is_visible("They insist on “None living”.")
}

test "two tabs eat from one tin, and one that has slept neither eats nor puts back" {
  one = career_253()
  other = open_tab("/")
  one.click("Wait a day")
  press(other, "Wait a day")
  expect tin(one) == "18 biscuits left" and tin(other) == "18 biscuits left"

  earlier = saved_game(one) else panic("not saved")
  other.close()
  wait_days(one, 1)
  later = saved_game(one) else panic("not saved")
  load(one, earlier)
  load(one, later, is_heard: false)
  expect tin(one) == "18 biscuits left"
  for label in each(clicks_in_a_career) { one.click(label) }

  expect tin(one) == "17 biscuits left" and saved_game(one) == later
}

const clicks_in_a_career: List<List<Text>> = [
  ["Wait a day"],
  [paid_page_two],
  ["Migratory"],
  ["New case", "Restart case 4253, keeping my notes"],
  ["New case", "Local, 4 departments"],
  ["New case", "Start a random career"],
]

test "a single case can't be lost, even with a career's last biscuit put aside" {
  set_time_limit(120s)
  tab = open_tab("/")
  load(tab, career_save(253, [19]))
  open_by_number(tab, "4253")
  wait_days(tab, 21)
  restart(tab, 4253)
  tab.click("New case")
  press(tab, "Resume career 253")
  expect date(tab) == "Day 1, Monday" and tin(tab) == "1 biscuit left"
}
