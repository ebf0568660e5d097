import test_tabs { css, open_tab, wait }
import ./fixtures { party_with_menu }
import ./gestures { move_by_keys }
import ./readings { agenda_in }
import ./setups { open_with }

with test_tabs

test "picking a plate offers an agenda, and lights up its arrows" {
  tab = open_tab("/")
  expect tab.count(css(".faded")) == 0
  tab.click("Pick Salad")
  expect tab.is_visible("An agenda that crowns Salad")
  expect agenda_in(tab) == ["Tacos", "Pizza", "Noodles", "Curry", "Salad"]
  expect tab.texts(css(".score:not(.faded)")) == ["4–3", "4–3", "5–2", "4–3"]
}

test "a plate can be picked by the keyboard" {
  tab = open_tab("/")
  tab.press_in("Pick Curry", each("enter", "space"))
  expect tab.is_visible("An agenda that crowns Curry")
  expect tab.attribute("Pick Curry", "aria-pressed") == "true"
}

test "a rearranged agenda starts over, and says whom it really crowns" {
  set_time_limit(120s)
  tab = open_tab("/")
  tab.click("Pick Salad")
  wait(8s)
  move_by_keys(tab, "Salad in the agenda", "left", 4)
  expect agenda_in(tab) == ["Salad", "Tacos", "Pizza", "Noodles", "Curry"]
  expect tab.is_visible("Your agenda crowns Curry")
  expect tab.texts(css(".result")) == ["…", "…", "…", "…"]
  tab.click("Play")
  wait(20s)
  expect tab.texts(css(".result")) == ["🌮 7–0 🥗", "🍕 4–3 🌮", "🍜 4–3 🍕", "🍛 5–2 🍜"]
  tab.click("Back to Salad")
  expect tab.is_visible("An agenda that crowns Salad")
}

test "a move that's abandoned changes nothing" {
  tab = open_tab("/")
  tab.click("Pick Salad")
  tab.press_in("Move Salad in the agenda", "space")
  tab.press("left")
  tab.press("escape")
  expect tab.is_visible("An agenda that crowns Salad")
  expect agenda_in(tab) == ["Tacos", "Pizza", "Noodles", "Curry", "Salad"]
}

test "the first screen suggests the long shot" {
  tab = open_tab("/")
  tab.click("Make Salad win")
  expect tab.is_visible("An agenda that crowns Salad")
}

test "the plates on the table can be picked until a meeting starts" {
  tab = open_tab("/")
  tab.click(css(".served .name", text: "Curry"))
  tab.click(css(".served .name", text: "Pizza"))
  expect tab.is_visible("An agenda that crowns Curry")
}

test "a rearranged agenda outlasts a change of friends, but not a change of menu" {
  tab = open_tab("/")
  tab.click("Pick Salad")
  move_by_keys(tab, "Salad in the agenda", "left", 4)
  tab.click("Send Ada home")
  expect tab.is_visible("Your agenda crowns Pizza")
  tab.click("Remove Tacos")
  expect tab.is_visible("No agenda can crown Salad")
}

test "when every name is as wide as can be, each of the chamber's screens fits a phone" {
  set_time_limit(120s)
  (first, second) = ("W".repeat(24), "W".repeat(23))
  tab = open_with(party_with_menu([first, second]))
  tab.resize(320, 800)
  tab.set_reduced_motion(true)
  expect not tab.overflows_horizontally(css("#chamber, html"))
  for button in [
    "Make {first} win",
    "Pick {second}",
    "Try an order anyway",
    "Vote 1",
    "Next vote",
  ] {
    tab.click(button)
    expect not tab.overflows_horizontally(css("#chamber, html"))
  }
}
