import test_tabs { css, open_tab }
import ../helpers { get_as_far_as_census, ink_on_fax, press }

with test_tabs

test "a certificate goes on stating its terms while its ink fades" {
  tab = open_tab("/")
  get_as_far_as_census(tab)
  expect ink_on_fax(tab, :census) == 1.0
  press(tab, "Wait a day")
  expect 0.8 < ink_on_fax(tab, :census) < 0.9
  expect tab.texts(css(".from-census .certificate p")) == [
    "Certificate No. 3",
    "Staff: None living",
    "Valid for 3 days, through day 8",
    "Carbon copy to Fire",
  ]
  press(tab, "Wait a day")
  expect ink_on_fax(tab, :census) < 0.2
}
