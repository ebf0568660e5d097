import test_tabs { css, open_tab, wait }

with test_tabs

test "each friend holds up their vote, and each side shows its count" {
  tab = open_tab("/")
  tab.click("Pick Salad")
  tab.click("Vote 3")
  expect tab.texts(css(".voter-name")) == ["Ada", "Ben", "Cleo", "Dev", "Eli", "Fay", "Gus"]
  expect tab.texts(css(".sign")) == ["🍛", "🍛", "🍜", "🍛", "🍛", "🍜", "🍛"]
  expect tab.count(css(".count")) == 0
  wait(3s)
  expect tab.texts(css(".count")) == ["2", "5"] and tab.texts(css(".count.won")) == ["5"]
}

test "a friend ends up on the rug below the dinner that they prefer" {
  tab = open_tab("/")
  tab.set_reduced_motion(true)
  tab.click("Pick Salad")
  tab.click("Vote 3")
  for (name, dinner, side) in [("Ada", "Curry", "right"), ("Cleo", "Noodles", "left")] {
    rug = tab.bounding_box(css(".camp.{side} .rug"))
    expect rug.x < tab.bounding_box(css(".voter-name", text: name)).x < rug.x + rug.width
    expect rug.x < tab.bounding_box(css(".served .name", text: dinner)).x < rug.x + rug.width
  }
}

test "each count is drawn over its own side's rug" {
  tab = open_tab("/")
  tab.set_reduced_motion(true)
  tab.click("Pick Salad")
  tab.click("Vote 3")
  wait(3s)
  for (count, side) in [("5", "right"), ("2", "left")] {
    rug = tab.bounding_box(css(".camp.{side} .rug"))
    expect rug.x < tab.bounding_box(css(".count", text: count)).x < rug.x + rug.width
  }
}

test "at the crowning, each friend shows where they ranked the winner" {
  tab = open_tab("/")
  tab.click("Pick Salad")
  expect tab.count(css(".crown")) == 0
  wait(1m)
  expect tab.count(css(".crown")) == 1 and tab.texts(css(".served .name")) == ["Salad"]
  expect tab.texts(css(".sign")) == ["5th", "3rd", "4th", "5th", "5th", "4th", "3rd"]
  expect tab.count(css(".voter .glum")) == 3
}
