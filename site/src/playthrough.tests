// Plays generated cases through the page's own controls, by the route that each comes with.
import test_tabs { css }
import ./helpers {
  card, case_save, date, days_on_fax, first_advice, follow_route, make_move, open_on, press,
}
import ./rules/generator { CaseNumber, case_for }

test "a generated case's route wins in the page, in the official time" with test_tabs {
  set_time_limit(120s)
  number: CaseNumber = each(4001, 5002, 6027, 7003, 8001)
  case = case_for(number)
  tab = open_on(case_save(number))
  follow_route(tab, number)
  expect tab.texts(css("dd"))[..3] == ["{case.par()}", "{case.par()}", "0"]
}

test "asking for page two after every move wins case 8435, which once went in circles"
    with test_tabs {
  set_time_limit(120s)
  tab = open_on(case_save(8435))
  for _ in 0..14 {
    if tab.is_visible("You exist.") { break }
    press(tab, "Stuck? Ask for page two")
    tab.reload()
    make_move(tab, first_advice(tab))
  }

  expect tab.texts(css("dd"))[..3] == ["14", "14", "0"]
}

test "a museum that wins on a Friday keeps the certificates that end that day" with test_tabs {
  set_time_limit(120s)
  tab = open_on(case_save(4001))
  follow_route(tab, 4001)
  expect date(tab) == "Day 10, Friday"
  expect days_on_fax(tab)
    == ["Faded, and useless", "1 day left", "1 day left", "3 days left", "5 days left"]
  expect card(tab, :fire) == "1 day left"
}
