import test_tabs { BrowserTab, css, open_tab }
import ../helpers {
  become, befriend, career_253, career_save, case_save, date, ink_on_floor, load, open_by_number,
  press, send, tin, wait_days,
}
import ../rules/generator { case_for }
import ../rules/moves { Move }
import ./curl

test "the room and its diary follow the classification" with test_tabs {
  tab = open_tab("/")
  expect tab.is_visible("BRANCH 114") and tab.is_visible("DELETED")
  expect tab.texts(css("figcaption")) == ["Maureen has checked, and we are all still here."]
  become(tab, "a ship")
  expect tab.is_visible("S.S. BRANCH 114") and tab.count(css(".wheel")) == 1
  expect tab.texts(css("figcaption")) == ["Clive was seasick, forty miles from the coast."]
  become(tab, "a museum")
  expect tab.is_visible("Stapler at Rest") and tab.count(css(".wheel")) == 0
}

test "a monastery loses its Friday, and its diary knows whether there's a tin" with test_tabs {
  tab = career_253()
  (is_career, diary) = each(
    (true, "We have renounced the biscuits, except once a day."),
    (false, "We have renounced the biscuits, which had run out."),
  )
  if not is_career { open_by_number(tab, "4253") }
  become(tab, "a monastery")
  wait_days(tab, 3)
  expect date(tab) == "Day 6, Monday"
  expect tin(tab) == if is_career { "15 biscuits left" } else { "" }
  expect tab.texts(css(".newest")).first()
    == "Day 5 is lost. The Great Silence. The fax machine has taken it hardest."
  expect tab.texts(css("figcaption")) == [diary]
}

fn ink_of_fire(tab: BrowserTab) -> F64 { ink_on_floor(tab, :fire) else panic("no seal") }

test "the paper grows by a sheet a day, and a certificate on the floor fades" with test_tabs {
  tab = open_tab("/")
  at_first = tab.count(css(".strip"))
  befriend(tab, "Fire", "Ms Ashby")
  send(tab, "Fire")
  expect tab.count(css(".strip")) == at_first + 28
  expect ink_of_fire(tab) == 1.0
  for _ in 0..6 { press(tab, "Wait a day") }

  expect 0.5 < ink_of_fire(tab) < 0.6
  press(tab, "Wait a day")
  expect ink_of_fire(tab) < 0.2
}

test "a fax that's longer than the floor runs out of the picture" with test_tabs {
  tab = open_tab("/")
  load(tab, case_save(1, List.filled(60, Move.wait)))
  send(tab, "Payroll")
  expect tab.count(css(".strip")) == curl.strips.size and tab.count(css(".red-stamp")) == 2
}

// How many biscuits, staff and worried faces are drawn.
fn head_count(tab: BrowserTab) -> List<Int> {
  [".tin .biscuit", ".staff", ".worry"].map(it => Int(tab.count(css(it))))
}

test "the tin empties in any room, Maureen worries at 5, and then everyone goes" with test_tabs {
  classification = each(Classification.all)
  tab = open_tab("/")
  expect tab.count(css(".tin")) == 0 and head_count(tab) == [0, 2, 0]
  load(tab, career_save(253, [6, 3], [:reclassify(classification)]))
  expect head_count(tab) == [31, 2, 0]
  load(tab, career_save(253, [14], [:reclassify(classification)]))
  expect head_count(tab) == [6, 2, 0]
  load(tab, career_save(253, [15], [:reclassify(classification)]))
  expect head_count(tab) == [5, 2, 1]
  expect tab.has_text(css("figcaption"), "Maureen is worried.")
  load(tab, career_save(253, [19], [:reclassify(classification)]))
  press(tab, "Wait a day")
  expect tab.count(css(".tin")) == 1 and head_count(tab) == [0, 0, 0]
  expect tab.has_text(css("figcaption"), "everyone has gone home")
}

test "staff who are paid on the last biscuit stay, and stop worrying" with test_tabs {
  tab = open_tab("/")
  load(tab, career_save(253, [19], case_for(4253).route[..5]))
  expect head_count(tab) == [1, 2, 1]
  send(tab, "Payroll", ["At sea", "Migratory"])
  expect head_count(tab) == [0, 2, 0]
}
