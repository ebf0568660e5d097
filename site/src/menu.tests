import test_tabs { css, open_tab, role, wait }
import ./gestures { enter, move_by_keys, plate_colors, share }

with test_tabs

test "a new dinner joins the pool, at the bottom of every ranking" {
  tab = open_tab("/")
  tab.type("New dinner", " Gumbo ")
  tab.press("enter")
  expect tab.value("New dinner") == "" and tab.count(css(".current")) == 15
  expect tab.texts(css(".ballot li:last-child .tag-name")) == List<Text>.filled(7, "Gumbo")
  tab.type("New dinner", "sus")
  tab.click(role(:option, "🍣 Sushi"))
  expect tab.texts(css(".tie-order .tag-name"))[5..] == ["Gumbo", "Sushi"]
  expect tab.is_visible("The table is full. Remove a dinner to add another.")
}

test "a blank or repeated dinner is refused, and can be corrected" {
  tab = open_tab("/")
  tab.click("Add dinner")
  expect tab.is_visible("Type a name first.")
  tab.type("New dinner", "PIZZA")
  expect not tab.is_visible("Type a name first.")
  tab.click("Add dinner")
  expect tab.is_visible("That name is taken.") and tab.value("New dinner") == "PIZZA"
  expect tab.count(css(".seat")) == 5
}

test "removing the favorite ends its meeting, and the last two dinners stay" {
  tab = open_tab("/")
  tab.click("Pick Salad")
  wait(14s)
  tab.click("Remove Tacos")
  expect tab.texts(css(".agenda .tag-name")) == ["Pizza", "Noodles", "Curry", "Salad"]
  tab.click("Remove Salad")
  wait(1m)
  expect tab.is_visible("You're in the chair")
  tab.click("Remove Curry")
  expect tab.is_disabled("Remove Pizza")
  expect tab.is_visible("Calm water: Noodles beats every other dinner, so it wins in any order.")
}

test "changing the tie order turns a tied arrow round" {
  tab = open_tab("/")
  expect tab.has_text(css(".tie-note"), "Nothing is tied just now.")
  tab.click("Send Ada home")
  expect tab.has_text(css(".tie-note"), "settles 2 dashed arrows.") and tab.count(css(".tied")) == 2
  expect tab.count(css(".tied[aria-label='Pizza beats Noodles 3–3 by the tie order']")) == 1
  move_by_keys(tab, "Noodles in the tie order", "left", 2)
  expect tab.count(css(".tied[aria-label='Noodles beats Pizza 3–3 by the tie order']")) == 1
}

test "a dinner keeps its color as others come and go, and through Undo, a reload and a link" {
  set_time_limit(120s)
  tab = open_tab("/")
  menu = ["Pizza", "Noodles", "Tacos", "Salad", "Sushi"]
  expect plate_colors(tab, menu[..4]) == [0, 2, 3, 4]
  tab.click("Remove Curry")
  expect plate_colors(tab, menu[..4]) == [0, 2, 3, 4]
  enter(tab, "New dinner", "Sushi")
  expect plate_colors(tab, menu) == [0, 2, 3, 4, 1]
  tab.click("Remove Noodles")
  tab.click("Undo")
  expect plate_colors(tab, menu) == [0, 2, 3, 4, 1]
  tab.reload()
  expect plate_colors(tab, menu) == [0, 2, 3, 4, 1]
  expect plate_colors(open_tab(share(tab), browser: "friend"), menu) == [0, 2, 3, 4, 1]
}
