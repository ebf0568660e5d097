import test_tabs { BrowserTab, css, open_tab, role, wait }
import ./fixtures { full_party, party_with_menu }
import ./gestures { move_by_keys, open_example }
import ./readings { agenda_in, is_in_view }
import ./samples { Sample }
import ./saved { SavedParty }
import ./setups { link_to, open_with }

with test_tabs

test "picking a plate offers an agenda, and lights up its arrows" {
  tab = open_tab("/")
  expect tab.count(css(".faded")) == 0
  tab.click("Pick Salad")
  expect tab.is_visible("An agenda that crowns Salad")
  expect agenda_in(tab) == ["Tacos", "Pizza", "Noodles", "Curry", "Salad"]
  expect tab.texts(css(".score:not(.faded)")) == ["4–3", "4–3", "5–2", "4–3"]
}

test "a plate can be picked by the keyboard" {
  tab = open_tab("/")
  tab.press_in("Pick Curry", each("enter", "space"))
  expect tab.is_visible("An agenda that crowns Curry")
  expect tab.attribute("Pick Curry", "aria-pressed") == "true"
}

test "a rearranged agenda starts over, and says whom it really crowns" {
  set_time_limit(120s)
  tab = open_tab("/")
  tab.click("Pick Salad")
  wait(8s)
  move_by_keys(tab, "Salad in the agenda", "left", 4)
  expect agenda_in(tab) == ["Salad", "Tacos", "Pizza", "Noodles", "Curry"]
  expect tab.is_visible("Your agenda crowns Curry")
  expect tab.texts(css(".result")) == ["…", "…", "…", "…"]
  tab.click("Play")
  wait(20s)
  expect tab.texts(css(".result")) == ["🌮 7–0 🥗", "🍕 4–3 🌮", "🍜 4–3 🍕", "🍛 5–2 🍜"]
  tab.click("Back to Salad")
  expect tab.is_visible("An agenda that crowns Salad")
}

test "a move that's abandoned changes nothing" {
  tab = open_tab("/")
  tab.click("Pick Salad")
  tab.press_in("Move Salad in the agenda", "space")
  tab.press("left")
  tab.press("escape")
  expect tab.is_visible("An agenda that crowns Salad")
  expect agenda_in(tab) == ["Tacos", "Pizza", "Noodles", "Curry", "Salad"]
}

test "the first screen suggests the long shot" {
  tab = open_tab("/")
  tab.click("Make Salad win")
  expect tab.is_visible("An agenda that crowns Salad")
}

test "the plates on the table can be picked until a meeting starts" {
  tab = open_tab("/")
  tab.click(css(".served .name", text: "Curry"))
  tab.click(css(".served .name", text: "Pizza"))
  expect tab.is_visible("An agenda that crowns Curry")
}

test "on a phone, a pick brings the floor into view" {
  tab = open_tab("/")
  tab.resize(360, 700)
  tab.set_reduced_motion(true)
  tab.click("Pick Salad")
  expect 0.0 < tab.bounding_box("Pause").y < 660.0
}

test "a rearranged agenda outlasts a change of friends, but not a change of menu" {
  tab = open_tab("/")
  tab.click("Pick Salad")
  move_by_keys(tab, "Salad in the agenda", "left", 4)
  tab.click("Send Ada home")
  expect tab.is_visible("Your agenda crowns Pizza")
  tab.click("Remove Tacos")
  expect tab.is_visible("No agenda can crown Salad")
}

// The heading is in the window, with these other parts of the page. Either all of the answer is
// there too, or it starts at the top.
fn expect_answer_shown(tab: BrowserTab, heading: Str, height: Int, along_with: [Text] = []) {
  expect is_in_view(tab, css("#chamber h2#answer", text: heading), height)
  expect is_in_view(tab, css("#chamber"), height) or tab.bounding_box(css("#chamber")).y < 10.0
  for target in along_with { expect is_in_view(tab, target, height) }
}

const the_focus: List<Text> = [css(":focus")]
const the_way: List<Text> = [css(".way"), "Open the way"]
const the_floor: List<Text> = [role(:img, "The friends on the voting floor")]

test "a keyboard pick leaves the answer and the focus in view" {
  set_time_limit(120s)
  width = each(390, 1280)
  tab = open_tab("/")
  tab.resize(width, 800)
  tab.press_in("Pick Pizza", "enter")
  wait(2s)
  expect_answer_shown(tab, "An agenda that crowns Pizza", 800, along_with: the_focus)
  expect tab.is_focused("Pick Pizza") == (width == 1280)
}

// The pool is above the answer or beside it, and the answer is shorter than the window or taller.
const windows = [(320, 480), (390, 1000), (800, 390), (1000, 420), (1280, 800)]

test "in any window, a plate keeps the focus just if it stays in view along with the answer" {
  set_time_limit(5m)
  (width, height) = windows[each(0..windows.size)]
  tab = open_tab("/")
  tab.resize(width, height)
  tab.set_reduced_motion(true)
  open_example(tab, "Stuck behind a wall")
  for (dinner, heading) in [
    ("Sushi", "An agenda that crowns Sushi"),
    ("Dumplings", "An agenda that crowns Dumplings"),
    ("Omelet", "No agenda can crown Omelet"),
  ] {
    for (start, key) in [
      ("Share", "enter"), ("Name of friend 1", "space"), ("Add dinner", "enter"),
    ] {
      tab.focus(start)
      tab.press_in("Pick {dinner}", key)
      expect_answer_shown(tab, heading, height, along_with: the_focus)
      expect tab.is_focused("Pick {dinner}") == is_in_view(tab, "Pick {dinner}", height)
    }
  }
}

test "in any window, the buttons that pick leave the answer and the focus in view" {
  set_time_limit(5m)
  (width, height) = windows[each(0..windows.size)]
  tab = open_tab("/")
  tab.resize(width, height)
  tab.set_reduced_motion(true)
  tab.press_in("Make Salad win", "enter")
  expect_answer_shown(tab, "An agenda that crowns Salad", height, along_with: the_focus)
  move_by_keys(tab, "Salad in the agenda", "left", 1)
  tab.press_in("Back to Salad", "space")
  expect_answer_shown(tab, "An agenda that crowns Salad", height, along_with: the_focus)
}

test "when every name is as wide as can be, each of the chamber's screens fits a phone" {
  set_time_limit(120s)
  (first, second) = ("W".repeat(24), "W".repeat(23))
  tab = open_with(party_with_menu([first, second]))
  tab.resize(320, 800)
  tab.set_reduced_motion(true)
  expect not tab.overflows_horizontally(css("#chamber, html"))
  for button in [
    "Make {first} win",
    "Pick {second}",
    "Try an order anyway",
    "Vote 1",
    "Next vote",
  ] {
    tab.click(button)
    expect not tab.overflows_horizontally(css("#chamber, html"))
  }
}

test "in any window, and from anywhere on the page, a pick shows the heading and the way" {
  set_time_limit(5m)
  (width, height) = windows[each(0..windows.size)]
  tab = open_tab("/")
  tab.resize(width, height)
  tab.set_reduced_motion(true)
  open_example(tab, "Stuck behind a wall")
  for start in ["Share", "Add dinner"] {
    for by_keyboard in [false, true] {
      tab.focus(start)
      if by_keyboard { tab.press_in("Pick Omelet", "enter") } else { tab.click("Pick Omelet") }
      expect_answer_shown(tab, "No agenda can crown Omelet", height, along_with: the_way)
    }
  }

  tab.press_in("Open the way", "space")
  expect_answer_shown(tab, "An agenda that crowns Omelet", height, along_with: the_focus)
}

test "on a phone, opening the way by keyboard leaves the answer and the focus in view" {
  set_time_limit(120s)
  tab = open_tab("/")
  tab.resize(390, 800)
  open_example(tab, "Stuck behind a wall")
  for (button, heading) in [
    ("Pick Omelet", "No agenda can crown Omelet"),
    ("Open the way", "An agenda that crowns Omelet"),
  ] {
    tab.press_in(button, "enter")
    wait(2s)
    expect_answer_shown(tab, heading, 800, along_with: the_focus)
  }
}

test "a way with ten movers and six blockers fits a phone, even with the widest names" {
  set_time_limit(120s)
  var saved = SavedParty(full_party(1))
  for i, edit dinner in saved.menu { dinner = "{"W".repeat(23)}{i}" }
  for i, edit friend in saved.friends { friend.0 = "{"W".repeat(22)}{10 + i}" }
  tab = open_with(saved.restore() else panic("the long names were refused"))
  tab.resize(390, 800)
  tab.set_reduced_motion(true)
  tab.click("Pick {saved.menu[6]}")
  expect_answer_shown(tab, "No agenda can crown {saved.menu[6]}", 800, along_with: the_way)
  expect not tab.overflows_horizontally(css(".way, #chamber, html"))
}

test "a link that's pasted into an open tab brings its meeting into view" {
  set_time_limit(120s)
  width = each(390, 1280)
  tab = open_tab("/")
  tab.resize(width, 800)
  if width == 1280 { tab.scroll_by(css("h1"), 0.0, 9000.0) }
  wait(1s)
  tab.visit(link_to(Sample.friday.party(), "Salad"))
  wait(2s)
  expect_answer_shown(tab, "An agenda that crowns Salad", 800, along_with: the_floor)
}

test "a link that's pasted into an open tab brings its wall and its way into view" {
  set_time_limit(120s)
  tab = open_tab("/")
  tab.resize(390, 800)
  tab.visit(link_to(Sample.wall.party(), "Lobster"))
  wait(2s)
  expect_answer_shown(tab, "No agenda can crown Lobster", 800, along_with: the_way)
}

test "in a low window, a click on a plate from far down the page shows the heading" {
  set_time_limit(120s)
  height = each(600, 550)
  tab = open_tab("/")
  tab.resize(1280, height)
  tab.hover("Add dinner")
  tab.click("Pick Noodles")
  wait(2s)
  expect_answer_shown(tab, "An agenda that crowns Noodles", height)
}

test "however an answer is asked for, its heading shows, with as much beneath it as fits" {
  set_time_limit(5m)
  (width, height) = windows[each(0..windows.size)]
  start = each("Share", "Add dinner")
  tab = open_tab("/")
  tab.resize(width, height)
  tab.set_reduced_motion(true)
  tab.click(if start == "Share" { "Make Salad win" } else { css(".served .name", text: "Salad") })
  wait(100ms)
  expect_answer_shown(tab, "An agenda that crowns Salad", height)
  tab.focus(start)
  tab.click("Pick Noodles")
  wait(100ms)
  expect_answer_shown(tab, "An agenda that crowns Noodles", height)
  move_by_keys(tab, "Noodles in the agenda", "left", 1)
  tab.click("Back to Noodles")
  wait(100ms)
  expect_answer_shown(tab, "An agenda that crowns Noodles", height)

  // These make the page longer and shorter, and the last has to ask first.
  for (link, heading) in [
    (link_to(Sample.banquet.party(), "Sushi"), "An agenda that crowns Sushi"),
    (
      link_to(Sample.classic.party(), none, own_agenda: Sample.classic.party().menu),
      "Your agenda crowns Noodles",
    ),
    (link_to(Sample.wall.party(), "Lobster"), "No agenda can crown Lobster"),
    (link_to(Sample.friday.party(), "Salad"), "An agenda that crowns Salad"),
  ] {
    is_own_party = heading.ends_with("Salad")
    if is_own_party { tab.click("Add a friend") }
    tab.focus(if start == "Share" { start } else { css(".dinners li:last-child .rename button") })
    tab.visit(link)
    if is_own_party { tab.click("Open it") }
    wait(100ms)
    expect_answer_shown(tab, heading, height)
  }
}
