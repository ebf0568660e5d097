import test_tabs { css, open_tab }

with test_tabs

test "picking a plate offers an agenda, and lights up its arrows" {
  tab = open_tab("/")
  expect tab.count(css(".faded")) == 0
  tab.click("Pick Salad")
  expect tab.is_visible("An agenda that crowns Salad")
  expect tab.texts(css(".agenda .tag-name")) == ["Tacos", "Pizza", "Noodles", "Curry", "Salad"]
  expect tab.texts(css(".score:not(.faded)")) == ["4–3", "4–3", "5–2", "4–3"]
}

test "a plate can be picked by the keyboard" {
  tab = open_tab("/")
  tab.press_in("Pick Curry", each("enter", "space"))
  expect tab.is_visible("An agenda that crowns Curry")
  expect tab.attribute("Pick Curry", "aria-pressed") == "true"
}
