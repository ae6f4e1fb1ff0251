// Steps and questions that the page's tests share. Those that need no page are in
// rules/rule_helpers.tests.
import json { Json }
import random { Rng }
import test_tabs { BrowserTab, css, open_blank_tab, open_tab, wait }
import ./rules/branch { Form }
import ./rules/correspondence { Correspondence, Step }
import ./rules/departments { Department }
import ./rules/first_case { first_case }
import ./rules/generator { CaseNumber, case_for }
import ./rules/moves { Move, replay }
import ./words/wording

// This is spelled apart from the page's own key, since changing that would lose everyone's game.
const save_key = "kindly-resend-page-two"

// The saved text of a single case in which these moves have been made.
pub fn case_save(number: CaseNumber, moves: [Move] = []) -> Text {
  steps = json.encode(moves.map(move => Step.move(move)))
  "\{\"case_number\": {number}, \"steps\": {steps}}"
}

// That of a career with this much eaten in each case, and these moves made in the last of them.
pub fn career_save(number: Int, eaten: [Int], moves: [Move] = []) -> Text {
  dossier = case_save(CaseNumber(3000 + 1000 * eaten.size + number), moves)
  fields = "\"number\": {number}, \"eaten\": {json.encode(eaten)}, \"is_paid\": false"
  "\{\"career\": \{{fields}, \"dossier\": {dossier}}}"
}

// Writes the save as another tab would. A tab that's frozen, or kept for the Back button, doesn't
// hear of it.
pub fn load(tab: BrowserTab, save: Str?, is_heard: Bool = true) {
  tab.store(:local, save_key, save, is_heard: is_heard)
}

// Opens the page on a save that's there already.
pub fn open_on(save: Str) -> BrowserTab {
  tab = open_blank_tab()
  load(tab, save)
  tab.visit("/")
  tab
}

pub fn saved_game(tab: BrowserTab) -> Text? { tab.stored(:local, save_key) }

// The text that's kept of a save that couldn't be read.
pub fn unread_save(tab: BrowserTab) -> Text? { tab.stored(:local, "{save_key}.unread") }

// Presses a button that uses the fax machine, and lets the reply print.
pub fn press(tab: BrowserTab, label: Str) {
  tab.click(label)
  wait(1s)
}

pub fn date(tab: BrowserTab) -> Text { tab.texts(css(".date")).join("") }

pub fn standing(tab: BrowserTab) -> List<Text> { tab.texts(css(".standing p")) }

pub fn send(tab: BrowserTab, department: Str, answers: [Str] = []) {
  tab.click(department)
  for answer in answers { tab.click(answer) }

  press(tab, "Fax it to {department}")
}

// What the newest sheet objects to.
pub fn objections(tab: BrowserTab) -> List<Text> { tab.texts(css(".newest .objections li")) }

// What the fax says that each certificate has left, from No. 1 on.
pub fn days_on_fax(tab: BrowserTab) -> List<Text> { tab.texts(css(".remaining")).reversed() }

pub fn card(tab: BrowserTab, department: Department) -> Text {
  tab.texts(css("#holding-{department.name}")).join("")
}

// How dark a department's newest certificate is on the fax.
pub fn ink_on_fax(tab: BrowserTab, issuer: Department) -> F64 {
  newest = css(":nth-child(1 of .sheet:has(.from-{issuer.name})) .certificate")
  style = tab.attribute(newest, "style") else panic("no ink")
  (_, opacity) = style.replace(";", "").cut(':')
  (opacity else "").trim().to_float() else panic("not a number")
}

// How dark the nearest of a department's certificates is on the floor, if any can be seen.
pub fn ink_on_floor(tab: BrowserTab, issuer: Department) -> F64? {
  nearest = css(":nth-child(1 of .seal.from-{issuer.name})")
  if tab.count(nearest) == 0 { return none }
  opacity = tab.attribute(nearest, "opacity") else panic("no ink")
  opacity.to_float() else panic("not a number")
}

pub fn befriend(tab: BrowserTab, department: Str, clerk: Str) {
  tab.click(department)
  press(tab, "Befriend {clerk}")
}

pub fn become(tab: BrowserTab, classification: Str) {
  tab.click("Reclassification")
  press(tab, "Become {classification}")
}

fn fill_in(tab: BrowserTab, form: Form) {
  tab.click(form.department.label)
  for answer in form.answers { tab.click(answer.label) }

  for serial in form.enclosures { tab.click("Enclose No. {serial + 1}") }
}

// Clicks a box at random in about this share of the form's sets of boxes.
pub fn tick_at_random(tab: BrowserTab, edit rng: Rng, share: F64) {
  for box in 1..=tab.count(css("fieldset")) {
    choices = "fieldset:nth-of-type({box}) label"
    count = tab.count(css(choices))
    if count > 0 and rng.chance(share) {
      tab.click(css("{choices}:nth-of-type({rng.between(1, count)}) input"))
    }
  }
}

pub fn make_move(tab: BrowserTab, move: Move) {
  match move {
    :send(form) => {
      fill_in(tab, form)
      press(tab, "Fax it to {form.department.label}")
    }
    :befriend(department) => befriend(tab, department.label, department.clerk)
    :reclassify(classification) => become(tab, classification.label)
    :wait => press(tab, "Wait a day")
  }
}

// Plays the official procedure of the case that's open, or as many of its moves as are asked for.
pub fn follow_route(tab: BrowserTab, number: CaseNumber, moves: Int? = none) {
  route = case_for(number).route
  for move in route[..(moves else route.size)] { make_move(tab, move) }
}

// The first five moves of the first case's own route, which end on day 6.
pub fn get_as_far_as_census(tab: BrowserTab) {
  befriend(tab, "Fire", "Ms Ashby")
  send(tab, "Fire")
  become(tab, "a ship")
  send(tab, "Maps")
  send(tab, "Census", ["None living"])
}

// The number and last day of the certificate on the newest sheet.
pub fn newest_certificate(tab: BrowserTab) -> List<Text> {
  tab.texts(css(".newest .certificate .caption"))
    + tab.texts(css(".newest .term")).filter(it => it.starts_with("Valid"))
}

pub fn is_in_view(tab: BrowserTab, selector: Str, height: Int) -> Bool {
  box = tab.bounding_box(css(selector))
  box.y > -1.0 and box.y + box.height < F64(height) + 1.0
}

// Nothing on the page, or under "New case", makes a move or goes back to day 1.
pub fn check_case_is_closed(tab: BrowserTab) {
  expect tab.count(css(".folder")) == 0 and not tab.is_visible("Retry this case")
  expect tab.texts(css("nav button")) == ["How to play", "New case"]
  tab.click("New case")
  expect tab.texts(css("dialog footer button")) == ["Cancel"]
  tab.click("Cancel")
}

pub fn open_by_number(tab: BrowserTab, number: Str) {
  tab.click("New case")
  tab.type("Or open a case by its number", number)
  tab.click("Open")
}

pub fn start_career(tab: BrowserTab, number: Str) {
  tab.click("New case")
  tab.type("Or start a career by its number", number)
  press(tab, "Start")
}

// Career 253, so far along its first case, which is 4253. That one's route befriends Ms Ashby,
// faxes Fire for No. 1 and Drains for No. 2, becomes a wetland, and faxes Stationery and then
// Payroll. Drains wants Fire's certificate, and sends its copies to Fire.
pub fn career_253(moves: Int = 0) -> BrowserTab {
  tab = open_tab("/")
  start_career(tab, "253")
  follow_route(tab, 4253, moves: moves)
  tab
}

// The same, as a single case.
pub fn case_4253(moves: Int = 0) -> BrowserTab {
  tab = open_on(case_save(4253))
  follow_route(tab, 4253, moves: moves)
  tab
}

// What's shown beside the date.
pub fn tin(tab: BrowserTab) -> Text { tab.texts(css(".biscuits")).join("") }

pub fn wait_days(tab: BrowserTab, count: Int) {
  for _ in 0..count { press(tab, "Wait a day") }
}

pub fn restart(tab: BrowserTab, number: CaseNumber) {
  tab.click("New case")
  press(tab, "Restart case {number}, keeping my notes")
}

pub const paid_page_two = "Stuck? Ask for page two Costs 4 biscuits"

// Shows case 1 after so many of its route's moves, with the folder open at `divider`.
pub fn set_scene(tab: BrowserTab, moves_made: Int, divider: Str) {
  load(tab, case_save(1, first_case.route[..moves_made]))
  tab.reload()
  if tab.is_visible(divider) { tab.click(divider) }
}

data Save is Json { case_number: CaseNumber, steps: List<Step> }

// The move that the first line of the newest page two asks for. The save has to hold the whole
// route, or the next page two couldn't keep to it.
pub fn first_advice(tab: BrowserTab) -> Move {
  save = json.decode<Save>(saved_game(tab) else "")
  some(:page_two([move, ..])) = save.steps.last() else panic("no page two")
  expect tab.texts(css(".newest .procedure li")).first() == wording.instruction(move)
  bureaucracy = case_for(save.case_number).bureaucracy
  expect replay(bureaucracy, Correspondence(bureaucracy, save.steps).advised_route).is_reinstated()
  move
}

pub const next_case = "Next case, with 20 more biscuits"
