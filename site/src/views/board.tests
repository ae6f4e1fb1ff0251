import test_tabs { css, open_tab }
import ../helpers { befriend, send }

with test_tabs

test "the board has a string for each approval that's wanted, and each carbon copy" {
  tab = open_tab("/")
  expect tab.texts(css(".index-card b")) == ["Maps", "Census", "Registry", "Fire", "Payroll"]
  links = [
    "registry to maps",
    "maps to census",
    "census to registry",
    "payroll to fire",
    "registry to payroll",
    "fire to payroll",
  ]
  expect tab.count(css(".demand")) == links.size
  for link in links { expect tab.count(css(".demand[data-link='{link}']")) == 1 }

  expect tab.attribute(css(".carbon"), "data-link") == "census to fire"
  expect tab.count(css(".waiver")) == 2
}

test "choosing a department lights up what it wants" {
  tab = open_tab("/")
  expect tab.count(css(".demand.lit")) == 2
  tab.click("Census")
  expect tab.attribute(css(".demand.lit"), "data-link") == "maps to census"
}

test "an arrow points at the department that wants the certificate" {
  tab = open_tab("/")
  tip = tab.bounding_box(css(".demand[data-link='registry to maps'] path"))
  maps = tab.bounding_box("Maps")
  expect (tip.x - maps.x).abs() < 30.0 and maps.y < tip.y < maps.y + maps.height + 20.0
}

test "a card counts down the certificate that will last longest" {
  tab = open_tab("/")
  befriend(tab, "Fire", "Ms Ashby")
  send(tab, "Fire")
  send(tab, "Fire")
  expect tab.texts(css("#holding-fire")) == ["7 days left"]
}
