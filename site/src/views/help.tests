import test_tabs { css, open_tab }

with test_tabs

test "the help opens and closes" {
  tab = open_tab("/")
  tab.click("How to play")
  expect tab.is_visible("How to exist")
  expect tab.has_text(
    css("dialog"),
    "only if at least one half is on your form or a valid enclosure",
  )
  expect tab.has_text(css("dialog"), "five cases on one tin of biscuits")
  expect tab.has_text(css("dialog"), "Maureen pencils what a clerk would say")
  tab.press("escape")
  expect not tab.is_visible("How to exist")
}
