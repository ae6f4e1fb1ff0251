// Reads Maureen's opinion back from the page. The rule behind it is tested in rules/opinion.tests.
import random
import test_tabs { BrowserTab, css, open_tab }
import ./helpers {
  befriend, career_253, case_save, date, load, objections, open_by_number, press, restart,
  saved_game, send, tick_at_random, tin, wait_days,
}
import ./rules/generator { CaseNumber, case_for }
import ./rules/rule_helpers { wander }

with test_tabs

// The mistakes that she lists, having checked that she says the right thing above them.
fn mistakes(tab: BrowserTab) -> List<Text> {
  listed = tab.texts(css(".opinion li"))
  verdict = if listed.is_empty() {
    "I can't see anything wrong with it."
  } else {
    "This will bounce. They'll say:"
  }

  expect tab.texts(css(".opinion p")) == ["Maureen's opinion", verdict]
  listed
}

fn mistakes_after(tab: BrowserTab, clicks: [Str]) -> List<Text> {
  for label in clicks { tab.click(label) }

  mistakes(tab)
}

const no_payslip = "No valid Payslip from Payroll was enclosed."
const none_living = "Staff must be declared as “None living”."

test "she lists Payroll's missing certificates, in a career, a single case and after a reload" {
  tab = career_253()
  if each(false, true) { open_by_number(tab, "4253") }
  for _ in 0..2 {
    expect mistakes(tab) == [
      "No valid Licence to Staple from Stationery was enclosed.",
      "No valid Permit to Drain from Drains was enclosed.",
    ]
    tab.reload()
  }
}

test "her opinion follows the ticks for free, and a form that she objects to can be sent" {
  tab = career_253(moves: 1)
  sheets = tab.texts(css(".sheet"))
  expect mistakes_after(tab, ["Fire", "Swindon", "Three"]) == [none_living]
  expect mistakes_after(tab, ["None living"]) == []
  expect date(tab) == "Day 2, Tuesday" and tin(tab) == "19 biscuits left"
  expect tab.texts(css(".sheet")) == sheets
  send(tab, "Fire", ["Three"])
  expect objections(tab) == [none_living] and tin(tab) == "18 biscuits left"
}

test "after a restart she remembers the notes, and not the friend" {
  tab = career_253(moves: 1)
  restart(tab, 4253)
  expect mistakes_after(tab, ["Fire", "Swindon", "Three"]) == [no_payslip, none_living]
}

test "she doesn't mention an answer that a friend waives" {
  tab = career_253()
  befriend(tab, "Drains", "Mr Plumb")
  expect mistakes_after(tab, ["Drains", "Swindon", "Paperclips"])
    == ["No valid Notice of No Fire from Fire was enclosed."]
}

test "she holds a carbon copy against the form until it fades" {
  set_time_limit(120s)
  tab = career_253(moves: 3)
  clash: List<Text> = [
    "Whereabouts is “Swindon” on this form, but “At sea” on our carbon copy of your Permit to Drain of day 3.",
  ]
  expect mistakes_after(tab, ["Fire", "Swindon", "None living"]) == clash
  wait_days(tab, 5)
  expect date(tab) == "Day 9, Thursday" and mistakes(tab) == clash
  wait_days(tab, 1)
  expect mistakes(tab) == []
}

test "she objects either way when the classification and the department want different answers" {
  tab = career_253(moves: 4)
  expect mistakes_after(tab, ["Fire", "At sea", "None living"])
    == ["Your classification obliges you to declare Staff as “Migratory”."]
  expect mistakes_after(tab, ["Migratory"]) == [none_living]
}

test "she compares the form with its enclosures, and says when one ran out" {
  set_time_limit(120s)
  tab = career_253(moves: 5)
  clicks: List<Str> = ["Payroll", "Swindon", "Migratory", "Enclose No. 2", "Enclose No. 3"]
  expect mistakes_after(tab, clicks) == [
    "Whereabouts is “Swindon” on this form, but “At sea” on the enclosed Permit to Drain of day 3.",
  ]
  expect mistakes_after(tab, ["At sea"]) == []
  expect mistakes_after(tab, ["Enclose nothing from Drains"])
    == ["No valid Permit to Drain from Drains was enclosed."]
  expect mistakes_after(tab, ["Enclose No. 2"]) == []
  wait_days(tab, 3)
  expect date(tab) == "Day 10, Friday"
  expect mistakes(tab)
    == ["No valid Permit to Drain from Drains was enclosed. Yours was valid only through day 9."]
}

test "she says the same of every answer, until a rejection reveals the one that's insisted on" {
  tab = career_253()
  for answer in ["Three", "None living", "Migratory"] {
    expect mistakes_after(tab, ["Fire", answer]) == [no_payslip]
  }

  send(tab, "Fire")
  expect objections(tab) == [no_payslip, none_living] and mistakes(tab) == objections(tab)
}

test "she can't see anything wrong with a form whose only fault is a secret" {
  tab = career_253(moves: 1)
  send(tab, "Fire", ["Swindon", "None living"])
  expect mistakes_after(tab, ["Drains", "Swindon"]) == []
  send(tab, "Drains")
  expect objections(tab) == ["Whereabouts must be declared as “At sea”."]
  expect mistakes(tab) == objections(tab)
}

test "reading every form changes nothing that's saved" {
  tab = career_253(moves: 3)
  before = saved_game(tab)
  for department in ["Stationery", "Fire", "Drains", "Payroll"] {
    _ = mistakes_after(tab, [department])
  }

  expect saved_game(tab) == before
}

test "the clerk then says just what she did, and any answer that wasn't pencilled on the form" {
  set_time_limit(120s)
  var rng = random.new(each(0..8))
  number = CaseNumber(rng.between(4000, 8999))
  bureaucracy = case_for(number).bureaucracy
  tab = open_tab("/")
  load(tab, case_save(number, wander(edit rng, bureaucracy, 12)))
  for desk in bureaucracy.desks {
    department = desk.department.label
    tab.click(department)
    tick_at_random(tab, edit rng, 0.6)
    foretold = mistakes(tab)
    pencilled = tab.texts(css(".pencil"))
    press(tab, "Fax it to {department}")
    expect foretold == objections(tab).filter(reason => {
      (_, some(answer)) = reason.cut_text(" must be declared as ") else return true
      pencilled.has("They insist on {answer}")
    })
  }
}

test "her opinion is just above the Fax button, and can be read on a phone" {
  set_time_limit(120s)
  tab = career_253(moves: 4)
  width = each(320, 390)
  tab.resize(width, 760)
  expect mistakes_after(tab, ["Fire", "Swindon", "Three"]).size == 3
  (opinion, button) = (tab.bounding_box(css(".opinion")), tab.bounding_box("Fax it to Fire"))
  expect 0.0 <= button.y - opinion.y - opinion.height < 20.0
  expect opinion.x >= 0.0 and opinion.x + opinion.width <= F64(width)
  expect not tab.overflows_horizontally(css(".opinion"))
  expect not tab.overflows_horizontally(css("html"))
}
