import test_tabs { BoundingBox, BrowserTab, css, open_tab, wait }
import ../helpers { befriend, career_save, case_save, is_in_view, load, open_on, send }
import ../rules/generator { CaseNumber, case_for }

with test_tabs

test "the board has a string for each approval that's wanted, and each carbon copy" {
  tab = open_tab("/")
  expect tab.texts(css(".index-card b")) == ["Maps", "Census", "Registry", "Fire", "Payroll"]
  links = [
    "registry to maps",
    "maps to census",
    "census to registry",
    "payroll to fire",
    "registry to payroll",
    "fire to payroll",
  ]
  expect tab.count(css(".demand")) == links.size
  for link in links { expect tab.count(css(".demand[data-link='{link}']")) == 1 }

  expect tab.attribute(css(".carbon"), "data-link") == "census to fire"
  expect tab.count(css(".waiver")) == 2
}

test "the legend has no line for a museum, whose loophole waives only an answer" {
  tab = open_tab("/")
  expect tab.texts(css(".legend li"))
    == ["is wanted by", "is copied to", "waived for a friend", "for a ship"]
}

test "a carbon copy's string is drawn as waived only while its clerk is the friend" {
  tab = open_tab("/")
  string = css("[data-link='census to fire']")
  expect tab.attribute(string, "class") == "carbon"
  befriend(tab, "Census", "Mr Tanaka")
  expect tab.attribute(string, "class") == "carbon waived"
  befriend(tab, "Fire", "Ms Ashby")
  expect tab.attribute(string, "class") == "carbon"
}

test "choosing a department lights up what it wants" {
  tab = open_tab("/")
  expect tab.count(css(".demand.lit")) == 2
  tab.click("Census")
  expect tab.attribute(css(".demand.lit"), "data-link") == "maps to census"
}

test "an arrow points at the department that wants the certificate" {
  tab = open_tab("/")
  tip = tab.bounding_box(css(".demand[data-link='registry to maps'] path"))
  maps = tab.bounding_box("Maps")
  expect (tip.x - maps.x).abs() < 30.0 and maps.y < tip.y < maps.y + maps.height + 20.0
}

test "a card counts down the certificate that will last longest" {
  tab = open_tab("/")
  befriend(tab, "Fire", "Ms Ashby")
  send(tab, "Fire")
  send(tab, "Fire")
  expect tab.texts(css("#holding-fire")) == ["7 days left"]
}

// Where a string is drawn in the window, as a small box round each of its points.
fn string_on_screen(tab: BrowserTab, link: Str) -> List<BoundingBox> {
  cork = tab.bounding_box(css(".cork"))
  view_box = tab.attribute(css(".cork > svg"), "viewBox") else panic("no viewBox")
  scale = cork.width / numbers_in(view_box)[2]
  points = tab.attribute(css("[data-link='{link}'] polyline"), "points") else panic("no string")
  numbers_in(points).chunks(2).map(point => BoundingBox {
    x: cork.x + point[0] * scale - 4.0,
    y: cork.y + point[1] * scale - 4.0,
    width: 8.0,
    height: 8.0,
  })
}

fn numbers_in(text: Str) -> List<F64> {
  text.replace(",", " ").words().list().map(word => word.to_float() else panic("not a number"))
}

test "the string to Census goes round Stationery's card, on a phone and on a wide screen" {
  (number, width, link): (CaseNumber, Int, Str) =
    each((7000, 390, "maps to census"), (8005, 1280, "legal to census"))
  tab = open_tab("/")
  tab.resize(width, 800)
  load(tab, case_save(number))
  card = tab.bounding_box("Stationery")
  string = string_on_screen(tab, link)
  expect string.size > 20 and string.count(point => point.overlaps(card)) == 0
}

test "as drawn, no string touches another's card or badge, and no card covers a badge" {
  set_time_limit(120s)
  number: CaseNumber = each(1, 7000, 8005, 8483)
  bureaucracy = case_for(number).bureaucracy
  tab = open_tab("/")
  load(tab, case_save(number))
  for width in [320, 390, 760, 1280] {
    tab.resize(width, 800)
    wait(1s)
    cards = tab.bounding_boxes(css(".index-card"))
    badges = tab.bounding_boxes(css(".waiver circle"))
    expect not badges.any(badge => cards.any(card => card.overlaps(badge)))
    for link in strings.links_in(bureaucracy) {
      (from, to) = (bureaucracy.desks[link.from].department, bureaucracy.desks[link.to].department)
      string = string_on_screen(tab, "{from.name} to {to.name}")
      for at, card in cards {
        if at != link.from and at != link.to { expect not string.any(it => it.overlaps(card)) }
      }

      worn = badges.count(badge => string.any(it => is_under(it, badge)))
      expect worn == if link.kind == :waivable { 1 } else { 0 }
    }
  }
}

test "as drawn, no string starts on another's arrowhead" {
  set_time_limit(120s)
  (number, width): (CaseNumber, Int) = (each(4931, 1, 5253), each(1280, 390))
  bureaucracy = case_for(number).bureaucracy
  tab = open_tab("/")
  tab.resize(width, 800)
  load(tab, case_save(number))
  names = strings.links_in(bureaucracy).map(link => {
    "{bureaucracy.desks[link.from].department.name} to {bureaucracy.desks[link.to].department.name}"
  })

  heads = tab.bounding_boxes(css("[data-link] path"))
  expect heads.size == names.size
  for name in names {
    start = string_on_screen(tab, name)[0]
    (x, y) = (start.x + start.width / 2.0, start.y + start.height / 2.0)
    expect (name, heads.filter(it => it.overlaps(BoundingBox { x, y, width: 0.1, height: 0.1 })))
      == (name, [])
  }
}

fn is_under(point: BoundingBox, badge: BoundingBox) -> Bool {
  across = point.x + point.width / 2.0 - badge.x - badge.width / 2.0
  down = point.y + point.height / 2.0 - badge.y - badge.height / 2.0
  across.hypot(down) < badge.width / 2.0 + 2.0
}

// At 1280 by 720, all eight cards and the legend are in view, at a size that can be read.
fn check_board_fits(tab: BrowserTab) {
  tab.resize(1280, 720)
  wait(1s)
  cards = tab.bounding_boxes(css(".index-card"))
  expect cards.size == 8 and cards.all(it => it.width > 88.0 and it.height > 38.0)
  picture = tab.bounding_box(css("figure svg"))
  expect picture.width > 360.0 and (picture.width / picture.height - 800.0 / 430.0).abs() < 0.01
  for box in cards + [tab.bounding_box(css(".legend")), picture] {
    expect box.y >= 0.0 and box.y + box.height <= 720.0
  }
}

test "a board of eight fits a window of 1280 by 720 without scrolling" {
  tab = open_tab("/")
  load(tab, case_save(each(8005, 8253, 8483)))
  check_board_fits(tab)
}

test "a career's last board fits at 1280 by 720, even under both warnings" {
  set_time_limit(120s)
  tab = open_tab("/")
  load(tab, career_save(5, [20, 20, 20, 20, 16], [:reclassify(:ship)]))
  expect tab.count(css(".warning-note")) == 2
  check_board_fits(tab)
}

test "a board of eight still fits under the notice of a save that can't be read" {
  tab = open_on(`{"case_number":8253}`)
  load(tab, "")
  expect tab.is_visible("Some or all of your saved game couldn't be read.")
  tab.resize(1280, 720)
  expect is_in_view(tab, ".board", 720)
}
