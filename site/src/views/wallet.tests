import test_tabs { css, open_tab }
import ../helpers { get_as_far_as_census, press }

with test_tabs

test "the wallet is empty at first" {
  tab = open_tab("/")
  tab.click("Certificates")
  expect tab.count(css(".holding-row")) == 0 and tab.count(css(".heading .lost")) == 0
  expect tab.has_text(css(".wallet"), "You hold no valid certificates.")
}

test "each certificate's bar covers the days that it has left, and a lost day is marked" {
  tab = open_tab("/")
  get_as_far_as_census(tab)
  tab.click("Certificates")
  expect tab.texts(css(".holding-row p")) == [
    "No. 1 Notice of No Fire, through day 9",
    "Staff: Three",
    "No. 2 Grant of Position, through day 9",
    "Whereabouts: At sea",
    "No. 3 Return of Heads, through day 8",
    "Staff: None living (copied to Fire)",
  ]
  expect ["fire", "maps", "census"].map(it => tab.count(css(".from-{it} .valid"))) == [4, 4, 3]
  expect tab.texts(css(".heading .lost b")) == ["8", "13"]

  expect not tab.is_visible("Tomorrow will be lost")
  press(tab, "Wait a day")
  expect tab.is_visible("Tomorrow will be lost")
  press(tab, "Wait a day")
  expect tab.texts(css(".holding-row b")) == ["No. 1 Notice of No Fire", "No. 2 Grant of Position"]
}
