import random
import test_tabs { BrowserTab, css, open_tab }
import ../helpers {
  become, case_4253, case_save, date, get_as_far_as_census, ink_on_fax, load, newest_certificate,
  objections, press, send,
}
import ../rules/bureaucracy { Bureaucracy }
import ../rules/generator { CaseNumber, case_for }
import ../rules/moves { replay }
import ../rules/paperwork { Paperwork }
import ../rules/rule_helpers { aimless_move }

with test_tabs

test "a certificate goes on stating its terms while its ink fades" {
  tab = open_tab("/")
  get_as_far_as_census(tab)
  expect ink_on_fax(tab, :census) == 1.0
  press(tab, "Wait a day")
  expect 0.8 < ink_on_fax(tab, :census) < 0.9
  expect tab.texts(css(".from-census .certificate p")) == [
    "Certificate No. 3",
    "Staff: None living",
    "Valid for 3 days, through day 8",
    "Carbon copy to Fire",
  ]
  press(tab, "Wait a day")
  expect ink_on_fax(tab, :census) < 0.2
}

test "an old rejection is worded as of its own day, as a certificate fades and is replaced" {
  set_time_limit(120s)
  missing = "No valid Grant of Position from Maps was enclosed."
  tab = open_tab("/")
  send(tab, "Census", ["None living"])
  become(tab, "a ship")
  send(tab, "Maps")
  send(tab, "Census", ["Enclose nothing from Maps"])
  for _ in 0..3 { press(tab, "Wait a day") }

  expect date(tab) == "Day 10, Friday"
  send(tab, "Census")
  newest_first: List<Text> = ["{missing} Yours was valid only through day 9.", missing, missing]
  expect tab.texts(css(".objections li")) == newest_first
  send(tab, "Maps")
  expect tab.texts(css(".newest h3")) == ["Grant of Position"]
  expect tab.texts(css("article:has(.objections) .banner span:first-child"))
    == ["Day 10", "Day 5", "Day 1"]
  expect tab.texts(css(".objections li")) == newest_first
}

// Leaves two carbon copies on Fire's desk, which disagree about something that it doesn't ask.
fn two_stories_told_to_drains() -> BrowserTab {
  tab = case_4253(moves: 3)
  send(tab, "Drains", ["At sea", "Paperclips", "Enclose No. 1"])
  tab.click("Fire")
  expect tab.count(css(".carbon-copy")) == 2
  tab
}

test "two carbon copies that disagree only with each other reject nothing" {
  tab = two_stories_told_to_drains()
  send(tab, "Fire", ["At sea", "None living"])
  expect objections(tab) == []
  expect newest_certificate(tab) == ["Certificate No. 4", "Valid for 6 days, through day 11"]
}

test "a form that disagrees with one of those copies is rejected for that alone" {
  tab = two_stories_told_to_drains()
  send(tab, "Fire", ["Swindon", "None living"])
  expect objections(tab) == [
    "Whereabouts is “Swindon” on this form, but “At sea” on our carbon copy of your Permit to Drain of day 3.",
  ]
}

// Any move but the winning one. About half are forms that nobody has checked.
fn careless_move(edit rng: random.Rng, bureaucracy: Bureaucracy, made: [Move]) -> Move {
  branch = replay(bureaucracy, made)
  if rng.chance(0.5) { return aimless_move(edit rng, bureaucracy, branch) }
  desk = bureaucracy.desks[rng.below(bureaucracy.desks.size)]
  var form = Paperwork().form([], branch, desk)
  form.answers = desk.questions.map(topic => topic.answers()[rng.below(3)])
  if desk.department == :payroll or rng.chance(0.3) { form.enclosures.clear() }
  :send(form)
}

// Every printed line, oldest first. The days left beside a certificate do change.
fn printed_lines(tab: BrowserTab) -> List<Text> {
  tab.texts(css(".sheet :is(h3, li, p:not(.remaining))")).reversed()
}

test "nothing that's been printed is reworded later" {
  set_time_limit(120s)
  number: CaseNumber = each(1, 4007, 6333)
  bureaucracy = case_for(number).bureaucracy
  tab = open_tab("/")
  var rng = random.new(number), made = List<Move>(), earlier = List<Text>()
  for _ in 0..30 {
    made.push(careless_move(edit rng, bureaucracy, made))
    load(tab, case_save(number, made))
    lines = printed_lines(tab)
    expect lines.size > earlier.size and lines[..earlier.size] == earlier
    earlier = lines
  }

  expect earlier.has("Rejected") and tab.is_visible("Faded, and useless")
}
