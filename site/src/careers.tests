// Plays careers through the page.
import test_tabs { BrowserTab, css, open_tab, role, wait }
import ./helpers {
  become, date, paid_page_two, press, restart, saved_game, send, start_career, tin, wait_days,
}

with test_tabs

fn career_253() -> BrowserTab {
  tab = open_tab("/")
  start_career(tab, "253")
  tab
}

fn standing(tab: BrowserTab) -> List<Text> { tab.texts(css(".standing p")) }

test "a career opens its first case on day 1, with 20 biscuits" {
  (typed, case, career) =
    each(("253", 4253, 253), ("5", 4005, 5), ("005", 4005, 5), ("0", 4000, 0), ("999", 4999, 999))
  tab = open_tab("/")
  expect standing(tab) == ["Case 1", "Day 1, Monday"]
  start_career(tab, typed)
  expect standing(tab)
    == ["Case {case}", "Day 1, Monday", "Career {career}, case 1 of 5", "20 biscuits left"]
}

test "a career can be started at random" {
  tab = open_tab("/")
  tab.click("New case")
  tab.click("Start a random career")
  expect tab.count(css(".index-card")) == 4 and tin(tab) == "20 biscuits left"
}

test "a number that isn't a career is refused with the range, and changes nothing" {
  tab = career_253()
  wait_days(tab, 1)
  before = saved_game(tab)
  start_career(tab, each("1000", "-1", "abc", ""))
  expect tab.texts(role(:alert)) == ["Enter a number from 0 to 999."]
  expect saved_game(tab) == before
}

test "a day that's lost eats a biscuit too" {
  tab = career_253()
  become(tab, "a wetland")
  wait_days(tab, 2)
  expect date(tab) == "Day 5, Friday" and tin(tab) == "16 biscuits left"
}

test "page two costs 4 and no time, and can be had with 5 in the tin" {
  tab = career_253()
  tab.double_click(paid_page_two)
  wait(1s)
  expect date(tab) == "Day 1, Monday" and tin(tab) == "16 biscuits left"
  wait_days(tab, 11)
  expect tin(tab) == "5 biscuits left" and tab.count(css("#too-few")) == 0
  press(tab, paid_page_two)
  expect tin(tab) == "1 biscuit left" and tab.count(css(".procedure")) == 2
}

test "page two is unavailable with 4 in the tin, and the page says why" {
  tab = career_253()
  press(tab, paid_page_two)
  wait_days(tab, 12)
  expect tin(tab) == "4 biscuits left" and tab.is_disabled(paid_page_two)
  expect tab.texts(css("#too-few")) == ["Page two needs 5 in the tin"]
}

test "a restart keeps the notes, and what was eaten stays eaten" {
  tab = career_253()
  send(tab, "Fire", ["Swindon", "Three"])
  restart(tab, 4253)
  expect date(tab) == "Day 1, Monday" and tin(tab) == "19 biscuits left"
  expect tab.is_visible("They insist on “None living”.")
}

test "two tabs eat from one tin, and one that has slept neither eats nor puts back" {
  one = career_253()
  other = open_tab("/")
  one.click("Wait a day")
  press(other, "Wait a day")
  expect tin(one) == "18 biscuits left" and tin(other) == "18 biscuits left"

  earlier = saved_game(one) else panic("not saved")
  other.close()
  wait_days(one, 1)
  later = saved_game(one) else panic("not saved")
  one.store(:local, "kindly-resend-page-two", earlier)
  one.store(:local, "kindly-resend-page-two", later, is_heard: false)
  expect tin(one) == "18 biscuits left"
  for label in each(clicks_in_a_career) { one.click(label) }

  expect tin(one) == "17 biscuits left" and saved_game(one) == later
}

const clicks_in_a_career: List<List<Text>> = [
  ["Wait a day"],
  [paid_page_two],
  ["Migratory"],
  ["New case", "Restart case 4253, keeping my notes"],
  ["New case", "Local, 4 departments"],
  ["New case", "Start a random career"],
]

test "the career and its tin are beside the date on a phone" {
  tab = career_253()
  tab.resize(each(320, 390), 700)
  for shown in [".career", ".biscuits"] {
    expect (tab.bounding_box(css(shown)).y - tab.bounding_box(css(".date")).y).abs() < 50.0
  }

  expect not tab.overflows_horizontally(css("html"))
  tab.click("New case")
  expect not tab.overflows_horizontally(css("dialog"))
}
