// Measures the page and its dialogs in narrow windows, to see that nothing sticks out or is cut
// off.
import test_tabs { BoundingBox, BrowserTab, css, open_blank_tab, open_tab, wait }
import ./helpers {
  career_253, career_save, case_save, load, make_move, open_by_number, start_career,
}
import ./rules/generator { case_for }

with test_tabs

test "the page fits a phone" {
  tab = open_tab("/")
  tab.resize(360, 700)
  for label in ["Maps", "Registry", "Reclassification", "Certificates"] {
    tab.click(label)
    expect not tab.overflows_horizontally(css("html"))
  }
}

test "the career and its tin are beside the date on a phone" {
  tab = career_253()
  tab.resize(each(320, 390), 700)
  for shown in [".career", ".biscuits"] {
    expect (tab.bounding_box(css(shown)).y - tab.bounding_box(css(".date")).y).abs() < 50.0
  }

  expect not tab.overflows_horizontally(css("html"))
  tab.click("New case")
  expect not tab.overflows_horizontally(css("dialog"))
}

// A touch screen has larger buttons.
fn open_window(width: Int, has_touch: Bool, height: Int = 568) -> BrowserTab {
  tab = open_blank_tab()
  if has_touch { tab.add_touch_screen() }
  tab.resize(width, height)
  tab.visit("/")
  tab
}

fn is_between_sides(box: BoundingBox, frame: BoundingBox) -> Bool {
  frame.x <= box.x and box.x + box.width <= frame.x + frame.width
}

test "on a narrow phone, all of Restart is inside the dialog" {
  set_time_limit(120s)
  tab = open_window(each(320, 330, 344), true)
  start_career(tab, "253")
  tab.click("New case")
  restart = "Restart case 4253, keeping my notes"
  (button, dialog) = (tab.bounding_box(restart), tab.bounding_box(css("dialog")))
  expect is_between_sides(button, dialog) and not tab.overflows_horizontally(restart)
  expect dialog.y <= button.y and button.y + button.height <= dialog.y + dialog.height
}

// On both sides of each width at which the layout changes, and a few between.
const widths = [320, 339, 340, 360, 390, 430, 559, 560, 759, 760, 1099, 1100]

// Each button in these parts is inside its part and the window, and has room for its words.
fn check_buttons(tab: BrowserTab, parts: [Str]) {
  for width in widths {
    tab.resize(width, 568)
    wait(100ms)
    for part in parts {
      frame = tab.bounding_box(css(part))
      expect frame.x >= 0.0 and frame.x + frame.width <= F64(width)
      buttons = css("{part} button")
      strays = tab.bounding_boxes(buttons).filter(it => not is_between_sides(it, frame))
      expect (width, part, strays, tab.overflows_horizontally(buttons)) == (width, part, [], false)
    }
  }
}

test "no button in a dialog is cut off, whatever the dialog has to offer" {
  set_time_limit(120s)
  tab = open_window(320, each(true, false))
  load(tab, `{"scores": {"best": [[253, 51]]}}`)
  start_career(tab, "999")
  open_by_number(tab, "8888")
  tab.click("How to play")
  check_buttons(tab, ["dialog"])
  tab.click("Understood")

  // It now has every button, and both complaints about a number.
  for label in ["New case", "Open", "Start"] { tab.click(label) }

  expect tab.is_visible("Resume career 999") and tab.count(css("dialog [role=alert]")) == 2
  check_buttons(tab, ["dialog"])
}

test "nor is any on the page, in play or at any ending" {
  set_time_limit(120s)
  tab = open_window(320, each(true, false))
  load(tab, career_save(253, [6, 8, 10, 12, 0]))
  tab.click("Maps")
  check_buttons(tab, ["nav", ".folder", "form", ".clerk", ".machine"])
  tab.click("Reclassification")
  check_buttons(tab, [".offers"])
  load(tab, career_save(253, [20]))
  check_buttons(tab, [".ledger"])
  route = case_for(4253).route
  load(tab, case_save(4253, route))
  check_buttons(tab, [".ending"])
  load(tab, career_save(253, [5], route[..5]))
  make_move(tab, route[5])
  check_buttons(tab, [".ending"])
}

test "on a phone, the range of careers isn't hidden behind the dialog's buttons" {
  (width, height, has_touch) = each((320, 568, true), (390, 700, false))
  tab = open_window(width, has_touch, height: height)
  start_career(tab, "1000")
  range = tab.bounding_box(css("dialog [role=alert]"))
  expect range.y > 0.0 and range.y + range.height <= tab.bounding_box(css("dialog footer")).y
}
