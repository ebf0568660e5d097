import test_tabs { BrowserTab, css, open_blank_tab, open_tab, role, wait }
import ./gestures { enter, move_by_keys, open_example, rename_dinner, share, type_name }
import ./readings {
  agenda_in, has_arrow, is_in_window, menu_in, plate_colors, plate_marks, tie_order_in,
}
import ./setups { save_in }

with test_tabs

test "a new dinner joins the pool, at the bottom of every ranking" {
  tab = open_tab("/")
  tab.type("New dinner", " Gumbo ")
  tab.press("enter")
  expect tab.value("New dinner") == "" and tab.count(css(".current")) == 15
  expect tab.texts(css(".ballot li:last-child .tag-name")) == List<Text>.filled(7, "Gumbo")
  tab.type("New dinner", "sus")
  tab.click(role(:option, "🍣 Sushi"))
  expect tie_order_in(tab)[5..] == ["Gumbo", "Sushi"]
  expect tab.is_visible("The table is full. Remove a dinner to add another.")
}

test "the suggestions are the known dishes that start as typed, and aren't on the menu" {
  tab = open_tab("/")
  tab.type("New dinner", "p")
  expect tab.texts(role(:option))
    == ["🍝 Pasta", "🥘 Paella", "🥞 Pancakes", "🍜 Pho", "🥧 Pie", "🥔 Potato"]
  tab.type("New dinner", "o")
  expect tab.texts(role(:option)) == ["🍳 Omelet"]
}

test "a blank or repeated dinner is refused, and can be corrected" {
  tab = open_tab("/")
  tab.click("Add dinner")
  expect tab.is_visible("Type a name first.")
  tab.type("New dinner", "PIZZA")
  expect not tab.is_visible("Type a name first.")
  tab.click("Add dinner")
  expect tab.is_visible("That name is taken.") and tab.value("New dinner") == "PIZZA"
  expect tab.count(css(".seat")) == 5
}

test "removing the favorite ends its meeting, and the last two dinners stay" {
  tab = open_tab("/")
  tab.click("Pick Salad")
  wait(14s)
  tab.click("Remove Tacos")
  expect agenda_in(tab) == ["Pizza", "Noodles", "Curry", "Salad"]
  tab.click("Remove Salad")
  wait(1m)
  expect tab.is_visible("You're in the chair")
  tab.click("Remove Curry")
  expect tab.is_disabled("Remove Pizza")
  expect tab.is_visible("Calm water: Noodles beats every other dinner, so it wins in any order.")
}

test "changing the tie order turns a tied arrow round" {
  tab = open_tab("/")
  expect tab.has_text(css(".tie-note"), "Nothing is tied just now.")
  tab.click("Send Ada home")
  expect tab.has_text(css(".tie-note"), "settles 2 dashed arrows.") and tab.count(css(".tied")) == 2
  expect tab.count(css(".tied[aria-label='Pizza beats Noodles 3–3 by the tie order']")) == 1
  move_by_keys(tab, "Noodles in the tie order", "left", 2)
  expect tab.count(css(".tied[aria-label='Noodles beats Pizza 3–3 by the tie order']")) == 1
}

test "a dinner keeps its color as others come and go, and through Undo, a reload and a link" {
  set_time_limit(120s)
  tab = open_tab("/")
  menu = ["Pizza", "Noodles", "Tacos", "Salad", "Sushi"]
  expect plate_colors(tab, menu[..4]) == [0, 2, 3, 4]
  tab.click("Remove Curry")
  expect plate_colors(tab, menu[..4]) == [0, 2, 3, 4]
  enter(tab, "New dinner", "Sushi")
  expect plate_colors(tab, menu) == [0, 2, 3, 4, 1]
  tab.click("Remove Noodles")
  tab.click("Undo")
  expect plate_colors(tab, menu) == [0, 2, 3, 4, 1]
  tab.reload()
  expect plate_colors(tab, menu) == [0, 2, 3, 4, 1]
  expect plate_colors(open_tab(share(tab), browser: "friend"), menu) == [0, 2, 3, 4, 1]
}

test "a renamed dinner keeps its picture, color, places and votes, after a reload and by a link" {
  set_time_limit(120s)
  var tab = open_tab("/")
  rename_dinner(tab, "Noodles", " Pad  Thai ")
  route = each("at once", "reload", "link")
  if route == "reload" { tab.reload() }
  if route == "link" { tab = open_tab(share(tab), browser: "friend") }
  expect menu_in(tab) == ["Pizza", "Curry", "Pad Thai", "Tacos", "Salad"]
  expect tie_order_in(tab) == menu_in(tab)
  expect not tab.screen().contains("Noodles")
  expect plate_marks(tab, ["Pad Thai"]) == ["🍜"] and plate_colors(tab, ["Pad Thai"]) == [2]
  expect tab.texts(css(".ballot:nth-child(6) .tag-name"))[0] == "Pad Thai"
  expect has_arrow(tab, "Pad Thai beats Pizza 4–3") and tab.has_text(css(".odds"), "in 120 orders")
  expect tab.texts(css(".odds .tag-name"))[2] == "Pad Thai"
  expect tab.texts(css(".odds .share"))[2] == "30"
}

test "a plate takes a new name's picture or keeps its own, and each rename is one Undo" {
  set_time_limit(120s)
  tab = open_tab("/")
  for (name, mark) in [("Fish soup", "🥣"), ("Grandma's", "🥣"), ("🦑 Squid", "🦑")] {
    rename_dinner(tab, menu_in(tab)[1], name)
    expect plate_marks(tab, [name]) == [mark]
  }

  for _ in 0..3 { tab.click("Undo") }
  expect plate_marks(tab, ["Curry"]) == ["🍛"] and tab.is_disabled("Undo")
  enter(tab, "New dinner", "Goulash")
  expect plate_marks(tab, ["Goulash"]) == ["G"]
  rename_dinner(tab, "Goulash", "Moussaka")
  expect plate_marks(tab, ["Moussaka"]) == ["M"]
}

test "a name that's refused, given up or unchanged changes nothing" {
  set_time_limit(120s)
  tab = open_tab("/")
  for button in ["Pick Salad", "Vote 2"] { tab.click(button) }
  wait(3s)
  before = tab.texts(css("main"))
  tab.click("Rename Pizza")
  for (typed, message) in [
    ("", "Type a name first."),
    ("curry", "That name is taken."),
    ("Grandma's Sunday moussaka", "Keep the name to 24 characters."),
  ] {
    enter(tab, "New name for Pizza", typed)
    expect tab.is_visible(message) and tab.value("New name for Pizza") == typed
  }

  tab.type("New name for Pizza", "Luigi's")
  expect not tab.is_visible("Keep the name to 24 characters.")
  tab.press("escape")
  expect tab.is_focused("Rename Pizza")
  rename_dinner(tab, "Pizza", " Pizza ")
  expect tab.texts(css("main")) == before
  expect tab.is_disabled("Undo") and save_in(tab) is none
}

test "a dinner's own name isn't taken, and an example that's renamed back is untouched" {
  set_time_limit(120s)
  tab = open_tab("/")
  for name in ["PIZZA", "Luigi's", "Pizza"] {
    rename_dinner(tab, menu_in(tab)[0], name)
    expect menu_in(tab)[0] == name
    tab.click("Shuffle")
    expect tab.is_visible("Keep mine") == (name != "Pizza")
    if name != "Pizza" { tab.click("Keep mine") }
  }
}

test "leaving the field accepts a good name and drops a bad one, and the focus goes on" {
  tab = open_tab("/")
  (typed, kept) = each(("Luigi's", "Luigi's"), ("curry", "Pizza"))
  type_name(tab, "Pizza", typed)
  tab.press("tab")
  expect menu_in(tab)[0] == kept and tab.is_focused("Rename Curry")
  expect tab.is_visible("That name is taken.") == (kept == "Pizza")
}

test "a dinner's name that's still in its field is kept when the page goes" {
  set_time_limit(120s)
  tab = open_tab("/")
  type_name(tab, "Pizza", "Luigi's")
  match each("reload", "close", "hide") {
    "reload" => tab.reload()
    "close" => tab.close()
    else => tab.hide()
  }

  expect menu_in(open_tab("/"))[0] == "Luigi's"
}

const long_name = "Grandma's Sunday goulash"

test "a long name is whole on the menu, and shortened on its plate" {
  tab = open_tab("/")
  rename_dinner(tab, "Pizza", long_name)
  expect menu_in(tab)[0] == long_name
  expect tab.texts(css(".seat .dish-0 .name")) == ["Grandma's Sun…"]
}

fn open_banquet_on_phone() -> BrowserTab {
  tab = open_blank_tab()
  tab.add_touch_screen()
  tab.set_reduced_motion(true)
  tab.resize(390, 800)
  tab.visit("/")
  open_example(tab, "The banquet")
  tab
}

test "a long name is given by keyboard on a phone, and the focus stays in view" {
  set_time_limit(120s)
  tab = open_banquet_on_phone()
  (key, focused) = each(("enter", long_name), ("shift+tab", "Burgers"))
  tab.press_in("Rename Dumplings", "enter")
  expect tab.is_focused("New name for Dumplings")
  tab.press("g")
  expect tab.value("New name for Dumplings") == "g"
  tab.type("New name for Dumplings", long_name)
  tab.set_reduced_motion(false)
  tab.press(key)
  wait(1s)
  expect tab.is_focused("{if key == "enter" { "Rename" } else { "Remove" }} {focused}")
  expect is_in_window(tab, css(":focus"), 800)
  expect tab.texts(css(".dinners li:last-child .tag")) == ["🥟 {long_name}"]
  expect not tab.overflows_horizontally(css(".tag-name, .dinners li, html"))
}

test "Enter brings an entry back into view if the page was scrolled away from it" {
  set_time_limit(120s)
  tab = open_banquet_on_phone()
  type_name(tab, "Dumplings", long_name)
  tab.hover("Shuffle")
  expect not is_in_window(tab, css(":focus"), 800)
  tab.press("enter")
  wait(1s)
  expect is_in_window(tab, "Rename {long_name}", 800)
}

test "the tap that leaves the field reaches its own button, though the cards above grow" {
  set_time_limit(120s)
  tab = open_banquet_on_phone()
  tab.tap("Rename Tacos")
  tab.type("New name for Tacos", long_name)
  tab.tap(each("Rename Curry", css(".dinners .tag-name", text: "Curry")))
  expect tab.is_focused("New name for Curry") and menu_in(tab).has(long_name)
}

test "the click that leaves the field can pick the renamed dinner" {
  set_time_limit(120s)
  tab = open_tab("/")
  tab.resize(1280, 1800)
  type_name(tab, "Salad", "Greens")
  tab.point_at(css("{each(".seat", ".served")} .dish-4"), 30.0, 30.0)
  tab.pointer_down()
  wait(100ms)
  tab.pointer_up()
  expect tab.is_visible("An agenda that crowns Greens")
}

test "a double click on a dinner's tag leaves its field open" {
  set_time_limit(120s)
  tab = open_tab("/")
  tab.double_click(css(".dinners li:nth-child(2) {each(".tag-name", ".saucer")}"))
  expect tab.is_focused("New name for Curry")
}

test "a name that only starts like a dish keeps a renamed dinner's picture, or shows its initial" {
  set_time_limit(120s)
  tab = open_tab("/")
  for (dinner, name) in [
    ("Pizza", "Pietro's"), ("Curry", "Stewart's"), ("Tacos", "Phoenix Grill"),
    ("Salad", "Friends' choice"),
  ] {
    rename_dinner(tab, dinner, name)
  }

  for name in ["Pierogi", "Cheeseburger"] { enter(tab, "New dinner", name) }
  expect tab.texts(css(".dinners .saucer")) == ["🍕", "🍛", "🍜", "🌮", "🥗", "P", "C"]
}

test "a new dinner's dish can be a plural, or have punctuation after it" {
  set_time_limit(120s)
  tab = open_tab("/")
  open_example(tab, "The smallest whirlpool")
  tab.click("Remove Noodles")
  for name in ["Apple pies", "Potatoes", "Sandwiches", "Omelette", "One big taco!"] {
    enter(tab, "New dinner", name)
  }

  expect tab.texts(css(".dinners .saucer"))[2..] == ["🥧", "🥔", "🥪", "🍳", "🌮"]
}
