// Plays generated cases through the page's own controls, by the route that each comes with.
import test_tabs { BrowserTab, css, open_tab }
import ./helpers { become, befriend, press }
import ./rules/branch { Form }
import ./rules/generator { CaseNumber, case_for }

fn fill_in(tab: BrowserTab, form: Form) {
  tab.click(form.department.label)
  for answer in form.answers { tab.click(answer.label) }

  for serial in form.enclosures { tab.click("Enclose No. {serial + 1}") }
}

test "a generated case's route wins in the page, in the official time" with test_tabs {
  set_time_limit(120s)
  number: CaseNumber = each(4001, 5002, 6027, 7003, 8001)
  case = case_for(number)
  tab = open_tab("/")
  tab.store(:local, "kindly-resend-page-two", "\{\"case_number\": {number}}")
  for move in case.route {
    match move {
      :send(form) => {
        fill_in(tab, form)
        press(tab, "Fax it to {form.department.label}")
      }
      :befriend(department) => befriend(tab, department.label, department.clerk)
      :reclassify(classification) => become(tab, classification.label)
      :wait => press(tab, "Wait a day")
    }
  }

  expect tab.texts(css("dd"))[..3] == ["{case.par()}", "{case.par()}", "0"]
}
