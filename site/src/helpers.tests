// Steps and questions that the page tests share.
import test_tabs { BrowserTab, css, wait }

// Presses a button that uses the fax machine, and lets the reply print.
pub fn press(tab: BrowserTab, label: Str) {
  tab.click(label)
  wait(1s)
}

pub fn date(tab: BrowserTab) -> Text { tab.texts(css(".date")).join("") }

pub fn send(tab: BrowserTab, department: Str, answers: [Str] = []) {
  tab.click(department)
  for answer in answers { tab.click(answer) }

  press(tab, "Fax it to {department}")
}

// What the newest sheet objects to.
pub fn objections(tab: BrowserTab) -> List<Text> { tab.texts(css(".newest .objections li")) }
