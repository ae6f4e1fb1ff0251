import test_tabs { css, open_tab }
import ./helpers { career_save, date, load }
import ./rules/generator { case_for }

with test_tabs

test "a new player finds the notice of deletion in the machine" {
  tab = open_tab("/")
  expect date(tab) == "Day 1, Monday"
  expect tab.texts(css(".newest h3")) == ["Notice of deletion"]
}

test "nothing that can be clicked or typed breaks the page" {
  set_time_limit(120s)
  tab = open_tab("/")
  tab.run_random_steps(120)
}

test "nothing that can be clicked or typed breaks a career that's near its end" {
  set_time_limit(120s)
  tab = open_tab("/")
  load(tab, career_save(253, [14], case_for(4253).route[..5]))
  tab.run_random_steps(80)
}
