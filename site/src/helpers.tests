// Steps and questions that the page tests share.
import test_tabs { BrowserTab, css, wait }
import ./rules/departments { Department }

// Presses a button that uses the fax machine, and lets the reply print.
pub fn press(tab: BrowserTab, label: Str) {
  tab.click(label)
  wait(1s)
}

pub fn date(tab: BrowserTab) -> Text { tab.texts(css(".date")).join("") }

pub fn send(tab: BrowserTab, department: Str, answers: [Str] = []) {
  tab.click(department)
  for answer in answers { tab.click(answer) }

  press(tab, "Fax it to {department}")
}

// What the newest sheet objects to.
pub fn objections(tab: BrowserTab) -> List<Text> { tab.texts(css(".newest .objections li")) }

// What the fax says that each certificate has left, from No. 1 on.
pub fn days_on_fax(tab: BrowserTab) -> List<Text> { tab.texts(css(".remaining")).reversed() }

pub fn card(tab: BrowserTab, department: Department) -> Text {
  tab.texts(css("#holding-{department.name}")).join("")
}

pub fn befriend(tab: BrowserTab, department: Str, clerk: Str) {
  tab.click(department)
  press(tab, "Befriend {clerk}")
}

pub fn become(tab: BrowserTab, classification: Str) {
  tab.click("Reclassification")
  press(tab, "Become {classification}")
}

// The first five moves of the first case's own route, which end on day 6.
pub fn get_as_far_as_census(tab: BrowserTab) {
  befriend(tab, "Fire", "Ms Ashby")
  send(tab, "Fire")
  become(tab, "a ship")
  send(tab, "Maps")
  send(tab, "Census", ["None living"])
}
