import test_tabs { BrowserTab, css, open_tab, role, wait }
import ../helpers {
  become, befriend, card, career_253, case_save, check_case_is_closed, date, days_on_fax,
  follow_route, get_as_far_as_census, ink_on_fax, ink_on_floor, load, next_case, open_on,
  saved_game, send, standing, tin, wait_days,
}
import ../rules/departments { Department }

with test_tabs

test "the first case can be won in the official time" {
  tab = open_tab("/")
  get_as_far_as_census(tab)
  send(tab, "Registry", ["Last Tuesday"])
  expect tab.is_visible("Wait a day") and not tab.is_visible("You exist.")
  send(tab, "Payroll", ["Last Tuesday"])
  expect tab.is_visible("You exist.") and tab.is_visible("REINSTATED")
  expect tab.texts(css(".verdict")) == ["Branch 114 was reinstated on day 7, as a ship."]
  expect tab.texts(css("dd")) == ["7", "7", "0", "3", "0"]
  expect not tab.is_visible("Wait a day") and date(tab) == "Day 7, Tuesday"
  tab.reload()
  expect tab.is_visible("You exist.")
}

// The official procedure in case 4931 becomes an office again, which it has no need to do.
fn win_case_4931(tab: BrowserTab, becomes_an_office: Bool) {
  load(tab, case_save(4931))
  become(tab, "a ship")
  send(tab, "Drains", ["None living"])
  if becomes_an_office { become(tab, "an office") }
  send(tab, "Archives", ["Paperclips", "Enclose No. 1"])
  befriend(tab, "Census", "Mr Tanaka")
  send(tab, "Census", ["Migratory"])
  send(tab, "Payroll", ["Migratory", "Enclose No. 2", "Enclose No. 3"])
}

test "someone who wastes a day as the official procedure does is told only that they matched it" {
  tab = open_tab("/")
  win_case_4931(tab, true)
  expect tab.texts(css("dd"))[..2] == ["8", "8"]
  expect tab.texts(css(".appraisal"))
    == ["You matched the official procedure. Head Office finds this suspicious."]
}

test "the same moves without that day are quicker than the official procedure" {
  tab = open_tab("/")
  win_case_4931(tab, false)
  expect tab.texts(css("dd"))[..2] == ["7", "8"]
  expect tab.texts(css(".appraisal"))
    == ["Quicker than the official procedure. There will be an inquiry."]
}

test "the case can be retried, but not until the payslip has printed" {
  tab = open_tab("/")
  get_as_far_as_census(tab)
  send(tab, "Registry", ["Last Tuesday"])
  for label in ["Payroll", "Last Tuesday", "Fax it to Payroll"] { tab.click(label) }

  expect tab.is_disabled("Retry this case")
  wait(1s)
  tab.click("Retry this case")
  expect date(tab) == "Day 1, Monday" and tab.is_visible("DELETED")
}

test "a slow win meets expectations, leaves nothing to shred, and is retried with its notes" {
  set_time_limit(120s)
  tab = open_tab("/")
  wait_days(tab, 5)
  follow_route(tab, 1)
  expect tab.texts(css(".verdict")) == ["Branch 114 was reinstated on day 12, as a ship."]
  expect tab.texts(css("dd")) == ["12", "7", "0", "3", "0"]
  expect tab.texts(css(".appraisal")) == ["Meets expectations, of which there were none."]
  tab.click("Get deleted again")
  expect tab.is_visible(role(:dialog, "New case")) and not tab.has_text(css("dialog"), "shred")
  tab.click("Cancel")

  tab.click("Retry this case")
  expect date(tab) == "Day 1, Monday"
  tab.click("Fire")
  expect tab.texts(css(".boxes ~ .pencil")) == ["They insist on “Three”."]
  tab.click("Census")
  expect tab.is_checked("Three") and tab.count(css(".boxes ~ .pencil")) == 0
}

test "a case that's won is closed, and going on brings 20 biscuits just once" {
  set_time_limit(120s)
  tab = career_253(moves: 6)
  for _ in 0..2 {
    expect tab.texts(css(".verdict")) == ["Branch 114 was reinstated on day 6, as a wetland."]
    expect tab.is_visible("14 biscuits left in the tin.") and tin(tab) == "14 biscuits left"
    check_case_is_closed(tab)
    tab.reload()
  }

  tab.double_click(next_case)
  wait(1s)
  for _ in 0..2 {
    expect standing(tab)
      == ["Case 5253", "Day 1, Monday", "Career 253, case 2 of 5", "34 biscuits left"]
    expect tab.is_visible("BRANCH 114") and tab.count(css(".friend")) == 0
    expect (saved_game(tab) else "").contains(`"case_number":5253,"steps":[],"old_notes":[]`)
    tab.reload()
  }
}

// Who issues Nos. 1 to 5 in the first case's own route.
const issuers: List<Department> = [:fire, :maps, :census, :registry, :payroll]

// How dark a department's certificate is on the fax, and on the floor.
fn ink(tab: BrowserTab, issuer: Department) -> (F64, F64) {
  (ink_on_fax(tab, issuer), ink_on_floor(tab, issuer) else panic("no seal"))
}

test "the winning fax ages no certificate, and nor does a reload" {
  set_time_limit(120s)
  tab = open_tab("/")
  get_as_far_as_census(tab)
  send(tab, "Registry", ["Last Tuesday"])
  ink_before = issuers[..4].map(issuer => ink(tab, issuer))
  send(tab, "Payroll", ["Three", "Last Tuesday"])
  if each(false, true) { tab.reload() }

  left: List<Text> = ["3 days left", "3 days left", "2 days left", "6 days left", "5 days left"]
  expect date(tab) == "Day 7, Tuesday"
  expect days_on_fax(tab) == left
  expect issuers.map(issuer => card(tab, issuer)) == left
  expect issuers[..4].map(issuer => ink(tab, issuer)) == ink_before
  expect ink(tab, :payroll) == (1.0, 1.0)
  expect tab.texts(css("dd")) == ["7", "7", "0", "3", "0"]
}

test "a rejection from Payroll ages certificates, and what has faded stays faded after the win" {
  tab = open_tab("/")
  get_as_far_as_census(tab)
  send(tab, "Registry", ["Last Tuesday"])
  send(tab, "Payroll", ["Three", "1987"])
  left: List<Text> = ["1 day left", "1 day left", "Faded, and useless", "4 days left"]
  expect date(tab) == "Day 9, Thursday" and days_on_fax(tab) == left

  send(tab, "Payroll", ["Three", "Last Tuesday"])
  expect date(tab) == "Day 9, Thursday"
  expect days_on_fax(tab) == left + ["5 days left"]
  expect card(tab, :census) == "faded"
  expect tab.texts(css(".newest .term")) == ["Valid for 5 days, through day 14"]
}

test "a museum that wins on a Friday keeps the certificates that end that day" {
  set_time_limit(120s)
  tab = open_on(case_save(4001))
  follow_route(tab, 4001)
  expect date(tab) == "Day 10, Friday"
  expect days_on_fax(tab)
    == ["Faded, and useless", "1 day left", "1 day left", "3 days left", "5 days left"]
  expect card(tab, :fire) == "1 day left"
}
