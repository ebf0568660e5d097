import test_tabs { css, open_tab }

with test_tabs

test "the table has each dinner's figures, with the likeliest winner first" {
  tab = open_tab("/")
  expect tab.is_visible("These dinners can be put in 120 orders. Here's who wins them.")
  expect tab.texts(css(".odds .tag-name")) == ["Pizza", "Tacos", "Noodles", "Curry", "Salad"]
  expect tab.texts(css(".odds td:nth-child(2)")) == ["2", "2", "1", "2", "0"]
  expect tab.texts(css(".odds td:nth-child(3)")) == ["3", "3", "2", "1", "1"]
  expect tab.texts(css(".odds .share")) == ["48", "32", "30", "8", "2"]
  tab.click("Remove Tacos")
  tab.click("Remove Salad")
  expect tab.texts(css(".odds .share")) == ["2", "2", "2"]
}

test "the table can be sorted by name, and stays so when the menu changes" {
  tab = open_tab("/")
  tab.click("Dinner")
  expect tab.texts(css(".odds .tag-name")) == ["Curry", "Noodles", "Pizza", "Salad", "Tacos"]
  expect tab.texts(css(".odds .share")) == ["8", "30", "48", "2", "32"]
  tab.click("Remove Tacos")
  expect tab.texts(css(".odds .tag-name")) == ["Curry", "Noodles", "Pizza", "Salad"]
  expect tab.texts(css(".odds .share")) == ["6", "10", "6", "2"]
}
