import test_tabs { css, open_tab, role }
import ../helpers { career_253, date, open_by_number, press, saved_game, send, tin }

with test_tabs

test "a new case has as many departments as its button says, and none of the old case's notes" {
  tab = open_tab("/")
  send(tab, "Census")
  tab.click("New case")
  expect tab.has_text(css("dialog"), "will be shredded")
  tab.click("Planetary, 8 departments")
  expect tab.count(css(".index-card")) == 8 and tab.count(css(".sheet")) == 2
  expect date(tab) == "Day 1, Monday" and tab.count(css("dialog")) == 0
  expect not (saved_game(tab) else "").contains("none_living")
}

test "a case opens by its number, even in the middle of faxing a department that it doesn't have" {
  tab = open_tab("/")
  tab.click("Maps")
  tab.click("Fax it to Maps")
  open_by_number(tab, " 6001 ")
  expect tab.is_visible("Fax it to Payroll")
  tab.reload()
  expect tab.is_visible("Case 6001")
  expect tab.texts(css(".index-card b"))
    == ["Legal", "Fire", "Morale", "Archives", "Census", "Payroll"]
}

test "a number that isn't a case loses nothing" {
  typed = each("", "ship", "3999", "9000")
  tab = open_tab("/")
  press(tab, "Wait a day")
  open_by_number(tab, typed)
  expect tab.texts(role(:alert)) == ["Enter 1, or a number from 4000 to 8999."]
  tab.click("Cancel")
  expect tab.is_visible("Case 1") and date(tab) == "Day 2, Tuesday"
}

test "pressing Enter twice on New case shreds nothing" {
  tab = open_tab("/")
  press(tab, "Wait a day")
  tab.press_in("New case", "enter")
  tab.press("enter")
  expect tab.texts(css(".case-number")) == ["Case 1"] and date(tab) == "Day 2, Tuesday"
}

test "a restart keeps the pencilled notes, and clears the forms" {
  tab = open_tab("/")
  send(tab, "Census", ["Migratory"])
  tab.click("New case")
  tab.click("Restart case 1, keeping my notes")
  expect date(tab) == "Day 1, Monday" and tab.is_checked("Three")
  expect tab.is_visible("They insist on “None living”.")
  send(tab, "Census")
  expect tab.count(css(".pencil", text: "They insist on “None living”.")) == 1
}

test "a career that's put aside between two cases is resumed at its win, and can go on" {
  set_time_limit(120s)
  tab = career_253(moves: 6)
  open_by_number(tab, "1")
  tab.reload()
  tab.click("New case")
  expect tab.texts(css(".resume p")) == ["Case 1 of 5, with 14 biscuits left."]
  press(tab, "Resume career 253")
  expect tab.texts(css(".verdict")) == ["Branch 114 was reinstated on day 6, as a wetland."]
  press(tab, "Next case, with 20 more biscuits")
  expect tab.is_visible("Case 5253") and tin(tab) == "34 biscuits left"
}
