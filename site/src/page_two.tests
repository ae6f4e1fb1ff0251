// Asks for page two through the page. The routes that it gives are tested in rules/advice.tests.
import test_tabs { css, open_tab, wait }
import ./helpers {
  befriend, career_253, career_save, case_save, date, first_advice, get_as_far_as_census, load,
  make_move, objections, open_on, paid_page_two, press, send, tin, wait_days,
}
import ./rules/generator { case_for }

with test_tabs

test "page two shows three steps, takes no time, and isn't sent twice running" {
  tab = open_tab("/")
  press(tab, "Stuck? Ask for page two")
  expect tab.count(css(".procedure li")) == 3 and date(tab) == "Day 1, Monday"
  expect tab.attribute(css("button", text: "Stuck? Ask for page two"), "aria-disabled") == "true"
}

test "page two gets a player out of a muddle, and the ending counts it" {
  tab = open_tab("/")
  get_as_far_as_census(tab)
  send(tab, "Registry", ["Last Tuesday"])
  send(tab, "Payroll")
  expect objections(tab) == [
    "Founded is “1987” on this form, but “Last Tuesday” on the enclosed Proof of Existence of day 6.",
  ]
  press(tab, "Stuck? Ask for page two")
  expect tab.texts(css(".procedure li"))
    == ["Fax Payroll, declaring “Three” and “Last Tuesday”, and enclose No. 1 and No. 4."]
  send(tab, "Payroll", ["Last Tuesday"])
  expect tab.texts(css("dd")) == ["9", "7", "1", "3", "1"]
}

test "page two repeats an answer that's on a certificate, even if no department insists on it" {
  tab = open_tab("/")
  get_as_far_as_census(tab)
  befriend(tab, "Registry", "Mr Voss")
  send(tab, "Registry", ["1987"])
  press(tab, "Stuck? Ask for page two")
  expect tab.texts(css(".procedure li"))
    == ["Fax Payroll, declaring “Three” and “1987”, and enclose No. 1 and No. 4."]
  send(tab, "Payroll")
  expect tab.texts(css(".verdict")) == ["Branch 114 was reinstated on day 9, as a ship."]
}

test "asking for page two after every move wins case 8435, which once went in circles" {
  set_time_limit(120s)
  tab = open_on(case_save(8435))
  for _ in 0..14 {
    if tab.is_visible("You exist.") { break }
    press(tab, "Stuck? Ask for page two")
    tab.reload()
    make_move(tab, first_advice(tab))
  }

  expect tab.texts(css("dd"))[..3] == ["14", "14", "0"]
}

test "a single case's page two is free, and says nothing of biscuits" {
  tab = open_tab("/")
  press(tab, "Stuck? Ask for page two")
  expect tab.count(css(".procedure")) == 1 and tab.count(css(".appetite, .biscuits")) == 0
}

test "page two costs 4 and no time, and can be had with 5 in the tin" {
  tab = career_253()
  tab.double_click(paid_page_two)
  wait(1s)
  expect date(tab) == "Day 1, Monday" and tin(tab) == "16 biscuits left"
  wait_days(tab, 11)
  expect tin(tab) == "5 biscuits left" and tab.count(css("#too-few")) == 0
  press(tab, paid_page_two)
  expect tin(tab) == "1 biscuit left" and tab.count(css(".procedure")) == 2
}

test "page two is unavailable with 4 in the tin, and the page says why" {
  tab = career_253()
  press(tab, paid_page_two)
  wait_days(tab, 12)
  expect tin(tab) == "4 biscuits left" and tab.is_disabled(paid_page_two)
  expect tab.texts(css("#too-few")) == ["Page two needs 5 in the tin"]
}

test "page two says what its whole route would eat from its own day, affordable or not" {
  tab = career_253()
  press(tab, paid_page_two)
  first: List<Text> = ["From here, the whole route would eat 6 biscuits."]
  expect tab.texts(css(".appetite")) == first
  wait_days(tab, 12)
  expect tab.texts(css(".appetite")) == first

  // Three of the official procedure's six days are left.
  load(tab, career_save(253, [15], case_for(4253).route[..3]))
  press(tab, paid_page_two)
  expect tin(tab) == "1 biscuit left"
  expect tab.texts(css(".appetite")) == ["From here, the whole route would eat 3 biscuits."]
}
