import test_tabs { css, open_tab, wait }
import ../helpers { date, get_as_far_as_census, objections, press, send }

with test_tabs

test "the first case can be won in the official time" {
  tab = open_tab("/")
  get_as_far_as_census(tab)
  send(tab, "Registry", ["Last Tuesday"])
  expect tab.is_visible("Wait a day") and not tab.is_visible("You exist.")
  send(tab, "Payroll", ["Last Tuesday"])
  expect tab.is_visible("You exist.") and tab.is_visible("REINSTATED")
  expect tab.texts(css(".verdict")) == ["Branch 114 was reinstated on day 7, as a ship."]
  expect tab.texts(css("dd")) == ["7", "7", "0", "3", "0"]
  expect not tab.is_visible("Wait a day") and date(tab) == "Day 7, Tuesday"
  tab.reload()
  expect tab.is_visible("You exist.")
}

test "page two gets a player out of a muddle, and the ending counts it" {
  tab = open_tab("/")
  get_as_far_as_census(tab)
  send(tab, "Registry", ["Last Tuesday"])
  send(tab, "Payroll")
  expect objections(tab) == [
    "Founded is “1987” on this form, but “Last Tuesday” on the enclosed Proof of Existence of day 6.",
  ]
  press(tab, "Stuck? Ask for page two")
  expect tab.texts(css(".procedure li"))
    == ["Fax Payroll, declaring “Three” and “Last Tuesday”, and enclose No. 1 and No. 4."]
  send(tab, "Payroll", ["Last Tuesday"])
  expect tab.texts(css("dd")) == ["9", "7", "1", "3", "1"]
}

test "page two shows three steps, takes no time, and isn't sent twice running" {
  tab = open_tab("/")
  press(tab, "Stuck? Ask for page two")
  expect tab.count(css(".procedure li")) == 3 and date(tab) == "Day 1, Monday"
  expect tab.attribute(css("button", text: "Stuck? Ask for page two"), "aria-disabled") == "true"
}

test "the case can be retried, but not until the payslip has printed" {
  tab = open_tab("/")
  get_as_far_as_census(tab)
  send(tab, "Registry", ["Last Tuesday"])
  for label in ["Payroll", "Last Tuesday", "Fax it to Payroll"] { tab.click(label) }

  expect tab.is_disabled("Retry this case")
  wait(1s)
  tab.click("Retry this case")
  expect date(tab) == "Day 1, Monday" and tab.is_visible("DELETED")
}
