// The best scores, as "New case" lists them.
import test_tabs { css, open_tab }
import ../helpers { load, open_by_number, start_career }

with test_tabs

test "New case lists the careers won, highest first and ties by the lower number" {
  tab = open_tab("/")
  scores = `{"scores": {"best": [[30, 51], [999, 0], [7, 9], [4, 51], [253, 60]]}}`
  load(tab, scores)
  start_career(tab, "7")
  open_by_number(tab, "4007")
  tab.reload()
  tab.click("New case")
  expect tab.texts(css("dialog td")) == ["253", "60", "4", "51", "30", "51", "7", "9", "999", "0"]
}

test "the scores of all 1,000 careers scroll in a short box, under their headings" {
  set_time_limit(120s)
  tab = open_tab("/")
  tab.resize(each(1280, 320), 900)
  best = List.filled_by(1000, career => "[{career}, {career % 50}]").join(", ")
  load(tab, "\{\"scores\": \{\"best\": [{best}]}}")
  tab.click("New case")
  expect tab.texts(css("dialog th")) == ["Career won", "Best score"]
  expect tab.count(css("tbody tr")) == 1000 and not tab.overflows_horizontally(css("dialog"))
  expect tab.texts(css("tr:first-child td, tr:last-child td")) == ["49", "49", "950", "0"]

  tab.scroll_by(css(".honours"), 0, 40_000)
  box = tab.bounding_box(css(".honours"))
  expect box.height <= 208.0 and (tab.bounding_box(css("th.number")).y - box.y).abs() < 1.0
  expect box.y < tab.bounding_box(css("tbody tr:last-child")).y < box.y + box.height
}
