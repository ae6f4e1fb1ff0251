import test_tabs { BrowserTab, css, open_tab }
import ../helpers {
  become, case_4253, case_save, date, load, newest_certificate, objections, press, restart, send,
}
import ../rules/answers { Topic }
import ../rules/branch { Form }

with test_tabs

test "applying to Payroll straight away is rejected for both missing certificates" {
  tab = open_tab("/")
  send(tab, "Payroll")
  expect objections(tab) == [
    "No valid Proof of Existence from Registry was enclosed.",
    "No valid Notice of No Fire from Fire was enclosed.",
  ]
  expect tab.is_visible("You declared Staff: Three · Founded: 1987")
  expect tab.is_visible("Kindly resend page two.")
  expect date(tab) == "Day 2, Tuesday"
}

test "a form states its terms, and how to get round a circle" {
  tab = open_tab("/")
  tab.click("Census")
  expect tab.texts(css(".terms"))
    == ["Issues the Return of Heads, valid for 3 days, with a carbon copy to Fire."]
  expect tab.texts(css(".pencil")) == ["We have no valid one."]
  tab.click("Maps")
  expect tab.texts(css(".pencil")) == ["We have no valid one. It's waived for a ship."]
  tab.click("Fire")
  expect tab.texts(css(".pencil")) == ["We have no valid one. It's waived for a friend."]
}

test "what a rejection reveals is pencilled on that department's form alone" {
  tab = open_tab("/")
  send(tab, "Census", ["Migratory"])
  expect objections(tab).last() == "Staff must be declared as “None living”."
  expect tab.is_visible("They insist on “None living”.")
  tab.click("Fire")
  expect not tab.is_visible("They insist on “None living”.")
}

test "a half-filled form is still there after a look at another" {
  tab = open_tab("/")
  tab.click("Migratory")
  tab.click("Census")
  expect tab.is_checked("Three") and not tab.is_checked("Migratory")
  tab.click("Payroll")
  expect tab.is_checked("Migratory") and not tab.is_checked("Three")
}

test "a half-filled form is still there after a reload" {
  tab = open_tab("/")
  tab.click("Migratory")
  tab.reload()
  expect tab.is_checked("Migratory")
}

test "a restart in another tab clears this tab's forms too" {
  (tab, other) = (open_tab("/"), open_tab("/"))
  tab.click("Migratory")
  other.click("New case")
  other.click("Restart case 1, keeping my notes")
  expect tab.is_checked("Three")
}

test "a faxed answer outlasts a new classification and a reload, but not a restart" {
  tab = open_tab("/")
  become(tab, "a ship")
  send(tab, "Maps", if each(false, true) { ["At sea"] } else { [] })
  become(tab, "an office")
  for _ in 0..2 {
    tab.click("Maps")
    expect date(tab) == "Day 5, Friday" and tab.is_checked("At sea")
    tab.reload()
  }

  restart(tab, 1)
  tab.click("Maps")
  expect tab.is_checked("Swindon")
}

test "an answer that was clicked while it was ticked, or was rejected, doesn't give way to an oath" {
  tab = open_tab("/")
  tab.click("Maps")
  expect tab.is_checked("Swindon")
  if each(true, false) {
    tab.click("Swindon")
  } else {
    send(tab, "Maps")
    expect objections(tab) == ["No valid Proof of Existence from Registry was enclosed."]
  }

  become(tab, "a ship")
  tab.click("Maps")
  expect tab.is_checked("Swindon")
  expect tab.texts(css(".opinion li"))
    == ["Your classification obliges you to declare Whereabouts as “At sea”."]
}

test "an answer that's left and come back to with the arrow keys doesn't give way to an oath" {
  tab = open_tab("/")
  tab.click("Maps")
  tab.press_in("Swindon", "down")
  expect tab.is_checked("At sea")
  tab.press("up")
  become(tab, "a ship")
  tab.reload()
  tab.click("Maps")
  expect tab.is_checked("Swindon")
}

test "an answer that's neither clicked nor faxed follows the classification" {
  tab = open_tab("/")
  become(tab, "a ship")
  tab.click("Maps")
  expect tab.is_checked("At sea") and tab.is_visible("I can't see anything wrong with it.")
}

test "a faxed answer stands in a save that has only the fax, and no ticks" {
  tab = open_tab("/")
  load(tab, case_save(1, [
    :reclassify(:ship),
    :send(Form { department: :maps, answers: [:at_sea] }),
  ]))
  become(tab, "an office")
  tab.click("Maps")
  expect tab.is_checked("At sea")
}

// On day 4, Drains rejects a form for its answer. It encloses No. 1, though No. 2 is newer.
fn rejected_with_the_older_one() -> BrowserTab {
  tab = case_4253(moves: 2)
  send(tab, "Fire", ["Swindon", "None living"])
  send(tab, "Drains", ["Swindon", "Paperclips", "Enclose No. 1"])
  expect objections(tab).first() == "Whereabouts must be declared as “At sea”."
  tab
}

test "a chosen certificate stays chosen after a rejection, but not after an approval" {
  tab = rejected_with_the_older_one()
  expect tab.is_checked("Enclose No. 1")
  tab.reload()
  tab.click("Drains")
  expect tab.is_checked("Enclose No. 1")
  send(tab, "Drains", ["At sea"])
  expect newest_certificate(tab) == ["Certificate No. 3", "Valid for 6 days, through day 11"]
  expect tab.is_checked("Enclose No. 2")
}

test "a chosen certificate stays chosen until it fades" {
  tab = rejected_with_the_older_one()
  for _ in 0..3 { press(tab, "Wait a day") }

  expect date(tab) == "Day 8, Wednesday" and tab.is_checked("Enclose No. 1")
  press(tab, "Wait a day")
  expect date(tab) == "Day 9, Thursday" and tab.is_checked("Enclose No. 2")
}

test "choosing to enclose nothing stands after the rejection that it earns" {
  tab = case_4253(moves: 2)
  send(tab, "Drains", ["At sea", "Paperclips", "Enclose nothing from Fire"])
  expect objections(tab) == ["No valid Notice of No Fire from Fire was enclosed."]
  expect tab.is_checked("Enclose nothing from Fire")
}

test "a box that's chosen while it's ticked already doesn't give way to a newer certificate" {
  tab = case_4253(moves: 2)
  tab.click("Drains")
  expect tab.is_checked("Enclose No. 1")
  is_chosen = each(true, false)
  send(tab, "Drains", if is_chosen { ["Swindon", "Enclose No. 1"] } else { ["Swindon"] })
  send(tab, "Fire", ["Swindon"])
  tab.click("Drains")
  expect tab.is_checked(if is_chosen { "Enclose No. 1" } else { "Enclose No. 2" })
}

test "an enclosure can be chosen with the arrow keys" {
  tab = case_4253(moves: 2)
  tab.click("Drains")
  tab.press_in("Enclose No. 1", "down")
  expect tab.is_checked("Enclose nothing from Fire")
  tab.reload()
  tab.click("Drains")
  expect tab.is_checked("Enclose nothing from Fire")
}

// How often each answer is named on the whole screen.
fn mentions(tab: BrowserTab, topic: Topic) -> List<Int> {
  screen = tab.texts(css("body")).join("")
  topic.answers().map(answer => screen.split_text(answer.label).list().size - 1)
}

test "until it's revealed, an insisted answer is named no more than the others" {
  tab = open_tab("/")
  tab.click("Census")
  expect mentions(tab, :staff) == [1, 1, 1] and tab.is_checked("Three")
  tab.click("Registry")
  expect mentions(tab, :founded) == [1, 1, 1] and tab.is_checked("1987")
  tab.click("Reclassification")
  expect tab.is_visible("Census waives its rule about Staff.")
  expect mentions(tab, :staff) == [0, 0, 0]

  // Nor does Maureen let it slip, whichever box is ticked.
  tab.click("Census")
  for answer in Topic.staff.answers() {
    tab.click(answer.label)
    expect mentions(tab, :staff) == [1, 1, 1]
  }

  // The rejection says what was declared and what's wanted, the form gets a note, and Maureen
  // objects to sending it again.
  send(tab, "Census", ["Migratory"])
  expect mentions(tab, :staff) == [1, 4, 2]
}

test "every answer has room in its box, whatever the window's width" {
  set_time_limit(120s)
  tab = open_tab("/")
  tab.resize(each(1280, 320, 390, 760, 1100, 1920), 800)

  // Between them, these ask about every topic.
  for department in ["Registry", "Maps", "Census"] {
    tab.click(department)
    words = tab.bounding_boxes(css(".boxes span"))
    for at, box in tab.bounding_boxes(css(".boxes label")) {
      expect box.x + box.width - words[at].x - words[at].width >= 6.0
    }

    expect not tab.overflows_horizontally(css(".boxes"))
  }
}
