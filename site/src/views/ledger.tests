// How a career ends. That its end comes into view is tested in ../scrolling.tests.
import test_tabs { BrowserTab, css }
import ../helpers {
  become, career_253, check_case_is_closed, date, follow_route, next_case, paid_page_two, press,
  restart, standing, tin, wait_days,
}
import ../rules/generator { CaseNumber }

with test_tabs

fn ledger(tab: BrowserTab) -> List<Text> { tab.texts(css(".ledger dt, .ledger dd")) }

fn follow_official_procedure(tab: BrowserTab, career: Int) {
  for departments in 4..=8 {
    if departments > 4 { press(tab, next_case) }
    follow_route(tab, CaseNumber(departments * 1000 + career))
  }
}

test "the end of a career lists what each case ate, and scores what's left" {
  set_time_limit(300s)
  tab = career_253()
  follow_official_procedure(tab, 253)
  expect ledger(tab) == [
    "Case 4253", "6 biscuits eaten", "Case 5253", "8 biscuits eaten", "Case 6253",
    "10 biscuits eaten", "Case 7253", "12 biscuits eaten", "Case 8253", "13 biscuits eaten",
  ]
  expect tab.texts(css(".outcome")) == ["Your score is 51, for the 51 biscuits left."]
  expect tab.is_visible("You exist.") and not tab.is_visible(next_case)
  check_case_is_closed(tab)

  press(tab, "Play career 253 again")
  press(tab, paid_page_two)
  follow_official_procedure(tab, 253)
  expect tab.texts(css(".ledger dd")) == [10, 8, 10, 12, 13].map(count => "{count} biscuits eaten")
  expect tab.texts(css(".outcome b")) == ["47"]
  tab.click("New career")
  expect tab.is_visible("Start a random career") and tab.texts(css("dialog td")) == ["253", "51"]
}

test "the move that empties the tin is printed, moves the date on, and ends the career" {
  set_time_limit(120s)
  tab = career_253()
  wait_days(tab, 2)
  restart(tab, 4253)
  wait_days(tab, 17)
  expect date(tab) == "Day 18, Wednesday" and tin(tab) == "1 biscuit left"
  become(tab, "a wetland")
  expect date(tab) == "Day 20, Friday" and tin(tab) == "0 biscuits left"
  expect tab.texts(css(".newest h3")) == ["Reclassified"]
  expect tab.is_visible("The staff have gone home.")
  expect ledger(tab) == ["Case 4253", "20 biscuits eaten"]
  press(tab, "Play career 253 again")
  expect date(tab) == "Day 1, Monday" and tin(tab) == "20 biscuits left"
}

test "winning on the last biscuit counts" {
  set_time_limit(120s)
  tab = career_253()
  wait_days(tab, 14)
  restart(tab, 4253)
  follow_route(tab, 4253)
  expect tab.is_visible("0 biscuits left in the tin.") and ledger(tab) == []
  press(tab, next_case)
  expect tab.is_visible("Case 5253") and tin(tab) == "20 biscuits left"
}

test "a career that's one biscuit short is over, also after a reload" {
  set_time_limit(120s)
  tab = career_253()
  wait_days(tab, 15)
  restart(tab, 4253)
  follow_route(tab, 4253, moves: 5)
  for _ in 0..2 {
    expect tab.texts(css(".newest h3")) == ["Licence to Staple"]
    expect standing(tab)
      == ["Case 4253", "Day 6, Monday", "Career 253, case 1 of 5", "0 biscuits left"]
    expect tab.texts(css(".outcome")) == ["The tin ran out before this case was won."]
    tab.click("Payroll")
    check_case_is_closed(tab)
    tab.reload()
  }

  tab.click("New case")
  expect tab.count(css("dialog table")) == 0
}
