import test_tabs { css, open_tab }
import ../helpers { become }

test "the room and its diary follow the classification" with test_tabs {
  tab = open_tab("/")
  expect tab.is_visible("BRANCH 114") and tab.is_visible("DELETED")
  expect tab.texts(css("figcaption")) == ["Maureen has checked, and we are all still here."]
  become(tab, "a ship")
  expect tab.is_visible("S.S. BRANCH 114") and tab.count(css(".wheel")) == 1
  expect tab.texts(css("figcaption")) == ["Clive was seasick, forty miles from the coast."]
  become(tab, "a museum")
  expect tab.is_visible("Stapler at Rest") and tab.count(css(".wheel")) == 0
}
