import test_tabs { css, open_tab }

with test_tabs

test "the table has each dinner's figures, with the likeliest winner first" {
  tab = open_tab("/")
  expect tab.is_visible("These dinners can be put in 120 orders. Here's who wins them.")
  expect tab.texts(css(".odds .tag-name")) == ["Pizza", "Tacos", "Noodles", "Curry", "Salad"]
  expect tab.texts(css(".odds td:nth-child(2)")) == ["2", "2", "1", "2", "0"]
  expect tab.texts(css(".odds td:nth-child(3)")) == ["3", "3", "2", "1", "1"]
  expect tab.texts(css(".odds .share")) == ["48", "32", "30", "8", "2"]
  tab.click("Remove Tacos")
  tab.click("Remove Salad")
  expect tab.texts(css(".odds .share")) == ["2", "2", "2"]
}
