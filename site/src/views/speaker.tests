import test_tabs { open_tab }
import ../helpers { date, send }

with test_tabs

test "the speaker is off at first, and a fax still goes with it on" {
  tab = open_tab("/")
  expect tab.attribute("Sound", "aria-pressed") == "false"
  tab.click("Sound")
  send(tab, "Payroll")
  expect tab.attribute("Sound", "aria-pressed") == "true" and date(tab) == "Day 2, Tuesday"
}
