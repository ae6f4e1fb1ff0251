// Opens the page on saves that are sound, and on saves that can't be read.
import test_tabs { BrowserTab, css, open_blank_tab, open_tab, role }
import ./helpers { date, is_in_view, press, saved_game }

with test_tabs

const key = "kindly-resend-page-two"
const notice = "Some or all of your saved game couldn't be read."
const sound = `{"case_number":4253,"scores":{"best":[[253,51]]}}`

fn open_on(save: Str) -> BrowserTab {
  tab = open_blank_tab()
  tab.store(:local, key, save)
  tab.visit("/")
  tab
}

// Each career that "New case" lists, followed by its score.
fn scores(tab: BrowserTab) -> List<Text> {
  tab.click("New case")
  listed = tab.texts(css("dialog td"))
  tab.click("Cancel")
  listed
}

test "a save that can't be read keeps its scores, and the notice stays until the next change" {
  save = each(
    `{"case_number":12,"scores":{"best":[[253,51]]}}`,
    `{"career":{"number":1000},"scores":{"best":[[253,51]]}}`,
  )
  tab = open_on(save)
  expect tab.is_visible("Case 1") and scores(tab) == ["253", "51"]
  expect tab.texts(role(:alert)) == [notice]
  press(tab, "Wait a day")
  for _ in 0..2 {
    expect date(tab) == "Day 2, Tuesday" and not tab.is_visible(notice)
    expect scores(tab) == ["253", "51"] and tab.stored(:local, "{key}.unread") == save
    tab.reload()
  }
}

test "a first visit and a sound save show no notice" {
  expect not open_tab("/").is_visible(notice)
  tab = open_on(sound)
  expect tab.is_visible("Case 4253") and scores(tab) == ["253", "51"] and not tab.is_visible(notice)
}

test "a save that's cut short has no scores, and its notice is in view wherever the page is" {
  set_time_limit(120s)
  (width, height) = each((1280, 720), (390, 760), (320, 568), (900, 400))
  tab = open_on(sound[..sound.size - 2])
  tab.resize(width, height)
  expect tab.is_visible("Case 1") and scores(tab) == []
  for _ in 0..2 {
    expect tab.is_visible(notice) and is_in_view(tab, "[role=alert]", height)
    tab.scroll_by(css("figure"), 0, 5000)
    expect is_in_view(tab, "[role=alert]", height)
    tab.reload()
  }
}
