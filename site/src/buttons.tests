// Measures buttons in narrow windows, to see that none is cut off.
import test_tabs { BoundingBox, BrowserTab, css, open_blank_tab }
import ./helpers { start_career }

with test_tabs

// A touch screen has larger buttons.
fn open_window(width: Int, has_touch: Bool) -> BrowserTab {
  tab = open_blank_tab()
  if has_touch { tab.add_touch_screen() }
  tab.resize(width, 568)
  tab.visit("/")
  tab
}

fn is_between_sides(box: BoundingBox, frame: BoundingBox) -> Bool {
  frame.x <= box.x and box.x + box.width <= frame.x + frame.width
}

test "on a narrow phone, all of Restart is inside the dialog" {
  set_time_limit(120s)
  tab = open_window(each(320, 330, 344), true)
  start_career(tab, "253")
  tab.click("New case")
  restart = "Restart case 4253, keeping my notes"
  (button, dialog) = (tab.bounding_box(restart), tab.bounding_box(css("dialog")))
  expect is_between_sides(button, dialog) and not tab.overflows_horizontally(restart)
  expect dialog.y <= button.y and button.y + button.height <= dialog.y + dialog.height
}
