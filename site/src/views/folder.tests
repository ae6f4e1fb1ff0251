import test_tabs { css, open_tab }
import ../helpers { become, befriend, date, get_as_far_as_census, objections, press, send }

with test_tabs

test "a friend overlooks what she said she would, until someone else is befriended" {
  tab = open_tab("/")
  befriend(tab, "Fire", "Ms Ashby")
  expect tab.texts(css(".favour"))
    == ["Ms Ashby is your friend, and will overlook a missing Payslip."]
  expect tab.is_visible("Between us, our rule is that Staff must be “Three”.")
  send(tab, "Fire")
  expect tab.texts(css(".newest h3")) == ["Notice of No Fire"]
  tab.click("Maps")
  expect tab.has_text(css(".cost"), "You would lose Ms Ashby.")
  befriend(tab, "Maps", "Miss Lindqvist")
  expect tab.is_visible("Ms Ashby has heard, and is no longer your friend.")
  expect tab.texts(css(".terms")) == ["Issues the Grant of Position, valid for 8 days."]
  send(tab, "Fire")
  expect objections(tab) == ["No valid Payslip from Payroll was enclosed."]
}

test "a clerk with only sympathy to offer still costs the last friend, whose secret stays noted" {
  tab = open_tab("/")
  befriend(tab, "Fire", "Ms Ashby")
  befriend(tab, "Payroll", "Mrs Okafor")
  expect date(tab) == "Day 3, Wednesday"
  expect tab.has_text(css(".newest"), "For you, I will feel very sorry, and do nothing.")
  expect tab.has_text(css(".newest"), "Ms Ashby has heard, and is no longer your friend.")
  tab.click("Fire")
  expect tab.texts(css(".boxes ~ .pencil")) == ["They insist on “Three”."]
  expect tab.texts(css(".enclosure.from-payroll .pencil"))
    == ["We have no valid one. It's waived for a friend."]
}

test "an offer states its loophole and its price, and a ship pays it" {
  tab = open_tab("/")
  tab.click("Reclassification")
  expect tab.texts(css(".offer-ship p")) == [
    "Maps waives the Proof of Existence from Registry.",
    "When asked, you must declare Whereabouts as “At sea”.",
    "You lose every Wednesday.",
  ]
  expect tab.texts(css(".offer-museum .gain")) == ["Census waives its rule about Staff."]
  press(tab, "Become a ship")
  expect tab.attribute(css(".demand.waived"), "data-link") == "registry to maps"
  send(tab, "Maps", ["Underground"])
  expect tab.texts(css(".objections li"))
    == ["Your classification obliges you to declare Whereabouts as “At sea”."]
  expect date(tab) == "Day 4, Thursday"
}

test "a certificate is offered on its last day, and is faded the day after" {
  tab = open_tab("/")
  get_as_far_as_census(tab)
  expect tab.texts(css(".holding"))
    == ["4 days left", "3 days left", "not held", "4 days left", "your goal"]
  become(tab, "an office")
  press(tab, "Wait a day")
  tab.click("Registry")
  expect date(tab) == "Day 8, Wednesday"
  expect tab.texts(css(".slip")) == ["No. 3, through day 8. Staff: None living"]
  expect tab.texts(css(".remaining")) == ["1 day left", "2 days left", "2 days left"]
  press(tab, "Wait a day")
  expect tab.count(css(".slip")) == 0
  expect tab.texts(css(".remaining")) == ["Faded, and useless", "1 day left", "1 day left"]
  expect tab.texts(css(".holding"))[1] == "faded"
  send(tab, "Registry", ["Last Tuesday"])
  expect objections(tab)
    == ["No valid Return of Heads from Census was enclosed. Yours was valid only through day 8."]
}

test "a carbon copy is shown on the desk that it reached, and is held against the branch there" {
  tab = open_tab("/")
  get_as_far_as_census(tab)
  tab.click("Payroll")
  expect tab.count(css(".carbon-copy")) == 0
  tab.click("Fire")
  expect tab.texts(css(".carbon-copy"))
    == ["Carbon copy from Census, through day 8. Staff: None living"]
  send(tab, "Fire")
  expect objections(tab) == [
    "Staff is “Three” on this form, but “None living” on our carbon copy of your Return of Heads of day 5.",
  ]

  // Day 8 is lost, and by day 9 the copy has faded.
  press(tab, "Wait a day")
  expect tab.count(css(".carbon-copy")) == 0
  send(tab, "Fire")
  expect tab.texts(css(".newest h3")) == ["Notice of No Fire"]
}

test "a clerk doesn't offer to lose a carbon copy that has already gone" {
  tab = open_tab("/")
  get_as_far_as_census(tab)
  expect tab.texts(css(".favour"))
    == ["For a friend, Mr Tanaka would lose the carbon copy of any new certificate."]
  befriend(tab, "Census", "Mr Tanaka")
  expect tab.texts(css(".terms")) == ["Issues the Return of Heads, valid for 3 days."]
  tab.click("Fire")
  expect tab.texts(css(".carbon-copy"))
    == ["Carbon copy from Census, through day 8. Staff: None living"]
}

test "of two certificates, the clerk reads the one that's chosen" {
  tab = open_tab("/")
  befriend(tab, "Fire", "Ms Ashby")
  send(tab, "Fire")
  send(tab, "Fire")
  tab.click("Payroll")
  expect tab.is_checked("Enclose No. 2")
  send(tab, "Payroll", ["Migratory", "Enclose No. 1"])
  expect objections(tab)[1..] == [
    "Staff is “Migratory” on this form, but “Three” on the enclosed Notice of No Fire of day 2.",
  ]
  expect tab.is_checked("Enclose No. 1")
  send(tab, "Payroll", ["Enclose nothing from Fire"])
  expect objections(tab)[1..] == ["No valid Notice of No Fire from Fire was enclosed."]
}
