// Plays generated cases through the page's own controls, by the route that each comes with.
import test_tabs { css }
import ./helpers { case_save, follow_route, open_on }
import ./rules/generator { CaseNumber, case_for }

test "a generated case's route wins in the page, in the official time" with test_tabs {
  set_time_limit(120s)
  number: CaseNumber = each(4001, 5002, 6027, 7003, 8001)
  case = case_for(number)
  tab = open_on(case_save(number))
  follow_route(tab, number)
  expect tab.texts(css("dd"))[..3] == ["{case.par()}", "{case.par()}", "0"]
}
