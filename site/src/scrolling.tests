// Measures what the page brings into view.
import test_tabs { BrowserTab, css, open_tab, wait }
import ./helpers {
  career_253, career_save, is_in_view, load, make_move, open_on, press, saved_game, send, wait_days,
}
import ./rules/generator { CaseNumber, case_for }

with test_tabs

test "on a phone, a reply is brought into view" {
  tab = open_tab("/")
  tab.resize(360, 700)
  tab.click("Certificates")
  send(tab, "Payroll")
  expect 0.0 <= tab.bounding_box(css(".newest .stamp")).y < 700.0
}

test "on a phone, the fax that loses a career brings its end into view" {
  set_time_limit(120s)
  tab = career_253()
  tab.resize(390, 760)
  wait_days(tab, 19)
  send(tab, "Payroll")
  expect tab.texts(css(".ledger h2")) == ["The staff have gone home."]
  expect is_in_view(tab, ".ledger", 760)

  // The next career's replies are brought into view as usual.
  press(tab, "Play career 253 again")
  send(tab, "Payroll")
  expect is_in_view(tab, ".newest .stamp", 760)
}

test "on a phone, a reload brings a lost career's end back from the top of the page" {
  set_time_limit(120s)
  tab = career_253()
  tab.resize(390, 760)
  wait_days(tab, 19)
  send(tab, "Payroll")
  tab.scroll_by(css(".ledger"), 0, -5000)
  expect is_in_view(tab, "h1", 760)
  tab.reload()
  wait(1s)
  expect tab.is_visible("The staff have gone home.") and is_in_view(tab, ".ledger h2", 760)
}

fn check_end_is_in_view(tab: BrowserTab, height: Int) {
  expect is_in_view(tab, ".ledger h2", height)
  expect height < 700 or is_in_view(tab, ".ledger", height)
}

test "a career's end comes into view in any window, however it ends, and after a reload from anywhere" {
  set_time_limit(120s)
  (width, height) = each((390, 760), (700, 320), (900, 700), (1280, 720))
  route = case_for(8253).route
  last_move = each(route[route.size - 1], :wait, :befriend(:payroll))
  tab = open_tab("/")
  tab.resize(width, height)
  load(tab, career_save(253, [20, 20, 20, 20, 19], route[..route.size - 1]))
  make_move(tab, last_move)
  expect tab.count(css(".ledger.lost")) == if last_move is :send(_) { 0 } else { 1 }
  check_end_is_in_view(tab, height)
  for distance in [0, -5000, -400, 5000] {
    tab.scroll_by(css(".ledger h2"), 0, F64(distance))

    // The player can scroll away, and isn't pulled back.
    wait(1s)
    expect distance != -5000 or is_in_view(tab, "h1", height)
    tab.reload()
    wait(1s)
    check_end_is_in_view(tab, height)
  }
}

test "a reload shows an end that the tab slept through, and otherwise keeps the player's place" {
  set_time_limit(120s)
  tab = career_253()
  tab.resize(390, 760)
  load(tab, career_save(253, [20]))
  lost = saved_game(tab)
  press(tab, "Play career 253 again")
  tab.scroll_by(css("figure"), 0, 200)
  place = tab.bounding_box(css("h1")).y
  tab.reload()
  wait(1s)
  expect place < 0.0 and tab.bounding_box(css("h1")).y == place

  load(tab, lost, is_heard: false)
  tab.reload()
  wait(1s)
  check_end_is_in_view(tab, 760)
}

test "the keyboard goes to the win of a case, but to the ledger if that also ends a career" {
  set_time_limit(120s)
  (number, eaten, heading): (CaseNumber, List<Int>, Str) =
    each((4253, [5], ".ending h2"), (8253, [6, 8, 10, 12, 12], ".ledger h2"))
  route = case_for(number).route
  tab = open_on(career_save(253, eaten, route[..route.size - 1]))
  make_move(tab, route[route.size - 1])
  expect tab.is_visible("You exist.") and tab.is_focused(css(heading))
}
