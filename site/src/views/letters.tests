import test_tabs { BrowserTab, css, open_tab }
import ../helpers { get_as_far_as_census, press }

with test_tabs

fn ink_of_census(tab: BrowserTab) -> F64 {
  style = tab.attribute(css(".from-census .certificate"), "style") else panic("no certificate")
  (_, opacity) = style.replace(";", "").cut(':')
  (opacity else "").trim().to_float() else panic("not a number")
}

test "a certificate goes on stating its terms while its ink fades" {
  tab = open_tab("/")
  get_as_far_as_census(tab)
  expect ink_of_census(tab) == 1.0
  press(tab, "Wait a day")
  expect 0.8 < ink_of_census(tab) < 0.9
  expect tab.texts(css(".from-census .certificate p")) == [
    "Certificate No. 3",
    "Staff: None living",
    "Valid for 3 days, through day 8",
    "Carbon copy to Fire",
  ]
  press(tab, "Wait a day")
  expect ink_of_census(tab) < 0.2
}
