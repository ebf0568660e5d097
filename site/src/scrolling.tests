// What's in view, and what has the focus, once an answer has been asked for.
import test_tabs { BrowserTab, css, open_tab, role, wait }
import ./fixtures { full_party }
import ./gestures { move_by_keys, open_example }
import ./readings { is_in_window }
import ./samples { Sample }
import ./saved { SavedParty }
import ./setups { link_to, open_with }

with test_tabs

// The heading is in the window, with these other parts of the page. Either all of the answer is
// there too, or it starts at the top.
fn expect_answer_shown(tab: BrowserTab, heading: Str, height: Int, along_with: [Text] = []) {
  expect is_in_window(tab, css("#chamber h2#answer", text: heading), height)
  expect is_in_window(tab, css("#chamber"), height) or tab.bounding_box(css("#chamber")).y < 10.0
  for target in along_with { expect is_in_window(tab, target, height) }
}

const the_focus: List<Text> = [css(":focus")]
const the_way: List<Text> = [css(".way"), "Open the way"]
const the_floor: List<Text> = [role(:img, "The friends on the voting floor")]

// The pool is above the answer or beside it, and the answer is shorter than the window or taller.
const windows = [(320, 480), (390, 1000), (800, 390), (1000, 420), (1280, 800)]

test "on a phone, a pick brings the floor into view" {
  tab = open_tab("/")
  tab.resize(360, 700)
  tab.set_reduced_motion(true)
  tab.click("Pick Salad")
  expect 0.0 < tab.bounding_box("Pause").y < 660.0
}

test "a keyboard pick leaves the answer and the focus in view" {
  set_time_limit(120s)
  width = each(390, 1280)
  tab = open_tab("/")
  tab.resize(width, 800)
  tab.press_in("Pick Pizza", "enter")
  wait(2s)
  expect_answer_shown(tab, "An agenda that crowns Pizza", 800, along_with: the_focus)
  expect tab.is_focused("Pick Pizza") == (width == 1280)
}

test "in any window, a plate keeps the focus just if it stays in view along with the answer" {
  set_time_limit(5m)
  (width, height) = windows[each(0..windows.size)]
  tab = open_tab("/")
  tab.resize(width, height)
  tab.set_reduced_motion(true)
  open_example(tab, "Stuck behind a wall")
  for (dinner, heading) in [
    ("Sushi", "An agenda that crowns Sushi"),
    ("Dumplings", "An agenda that crowns Dumplings"),
    ("Omelet", "No agenda can crown Omelet"),
  ] {
    for (start, key) in [
      ("Share", "enter"), ("Name of friend 1", "space"), ("Add dinner", "enter"),
    ] {
      tab.focus(start)
      tab.press_in("Pick {dinner}", key)
      expect_answer_shown(tab, heading, height, along_with: the_focus)
      expect tab.is_focused("Pick {dinner}") == is_in_window(tab, "Pick {dinner}", height)
    }
  }
}

test "in any window, the buttons that pick leave the answer and the focus in view" {
  set_time_limit(5m)
  (width, height) = windows[each(0..windows.size)]
  tab = open_tab("/")
  tab.resize(width, height)
  tab.set_reduced_motion(true)
  tab.press_in("Make Salad win", "enter")
  expect_answer_shown(tab, "An agenda that crowns Salad", height, along_with: the_focus)
  move_by_keys(tab, "Salad in the agenda", "left", 1)
  tab.press_in("Back to Salad", "space")
  expect_answer_shown(tab, "An agenda that crowns Salad", height, along_with: the_focus)
}

test "in any window, and from anywhere on the page, a pick shows the heading and the way" {
  set_time_limit(5m)
  (width, height) = windows[each(0..windows.size)]
  tab = open_tab("/")
  tab.resize(width, height)
  tab.set_reduced_motion(true)
  open_example(tab, "Stuck behind a wall")
  for start in ["Share", "Add dinner"] {
    for by_keyboard in [false, true] {
      tab.focus(start)
      if by_keyboard { tab.press_in("Pick Omelet", "enter") } else { tab.click("Pick Omelet") }
      expect_answer_shown(tab, "No agenda can crown Omelet", height, along_with: the_way)
    }
  }

  tab.press_in("Open the way", "space")
  expect_answer_shown(tab, "An agenda that crowns Omelet", height, along_with: the_focus)
}

test "on a phone, opening the way by keyboard leaves the answer and the focus in view" {
  set_time_limit(120s)
  tab = open_tab("/")
  tab.resize(390, 800)
  open_example(tab, "Stuck behind a wall")
  for (button, heading) in [
    ("Pick Omelet", "No agenda can crown Omelet"),
    ("Open the way", "An agenda that crowns Omelet"),
  ] {
    tab.press_in(button, "enter")
    wait(2s)
    expect_answer_shown(tab, heading, 800, along_with: the_focus)
  }
}

test "a way with ten movers and six blockers fits a phone, even with the widest names" {
  set_time_limit(120s)
  var saved = SavedParty(full_party(1))
  for i, edit dinner in saved.menu { dinner = "{"W".repeat(23)}{i}" }
  for i, edit friend in saved.friends { friend.0 = "{"W".repeat(22)}{10 + i}" }
  tab = open_with(saved.restore() else panic("the long names were refused"))
  tab.resize(390, 800)
  tab.set_reduced_motion(true)
  tab.click("Pick {saved.menu[6]}")
  expect_answer_shown(tab, "No agenda can crown {saved.menu[6]}", 800, along_with: the_way)
  expect not tab.overflows_horizontally(css(".way, #chamber, html"))
}

test "a link that's pasted into an open tab brings its meeting into view" {
  set_time_limit(120s)
  width = each(390, 1280)
  tab = open_tab("/")
  tab.resize(width, 800)
  if width == 1280 { tab.scroll_by(css("h1"), 0.0, 9000.0) }
  wait(1s)
  tab.visit(link_to(Sample.friday.party(), "Salad"))
  wait(2s)
  expect_answer_shown(tab, "An agenda that crowns Salad", 800, along_with: the_floor)
}

test "a link that's pasted into an open tab brings its wall and its way into view" {
  set_time_limit(120s)
  tab = open_tab("/")
  tab.resize(390, 800)
  tab.visit(link_to(Sample.wall.party(), "Lobster"))
  wait(2s)
  expect_answer_shown(tab, "No agenda can crown Lobster", 800, along_with: the_way)
}

test "in a low window, a click on a plate from far down the page shows the heading" {
  set_time_limit(120s)
  height = each(600, 550)
  tab = open_tab("/")
  tab.resize(1280, height)
  tab.hover("Add dinner")
  tab.click("Pick Noodles")
  wait(2s)
  expect_answer_shown(tab, "An agenda that crowns Noodles", height)
}

test "however an answer is asked for, its heading shows, with as much beneath it as fits" {
  set_time_limit(5m)
  (width, height) = windows[each(0..windows.size)]
  start = each("Share", "Add dinner")
  tab = open_tab("/")
  tab.resize(width, height)
  tab.set_reduced_motion(true)
  tab.click(if start == "Share" { "Make Salad win" } else { css(".served .name", text: "Salad") })
  wait(100ms)
  expect_answer_shown(tab, "An agenda that crowns Salad", height)
  tab.focus(start)
  tab.click("Pick Noodles")
  wait(100ms)
  expect_answer_shown(tab, "An agenda that crowns Noodles", height)
  move_by_keys(tab, "Noodles in the agenda", "left", 1)
  tab.click("Back to Noodles")
  wait(100ms)
  expect_answer_shown(tab, "An agenda that crowns Noodles", height)

  // These make the page longer and shorter, and the last has to ask first.
  for (link, heading) in [
    (link_to(Sample.banquet.party(), "Sushi"), "An agenda that crowns Sushi"),
    (
      link_to(Sample.classic.party(), none, own_agenda: Sample.classic.party().menu),
      "Your agenda crowns Noodles",
    ),
    (link_to(Sample.wall.party(), "Lobster"), "No agenda can crown Lobster"),
    (link_to(Sample.friday.party(), "Salad"), "An agenda that crowns Salad"),
  ] {
    is_own_party = heading.ends_with("Salad")
    if is_own_party { tab.click("Add a friend") }
    tab.focus(if start == "Share" { start } else { css(".dinners li:last-child .rename button") })
    tab.visit(link)
    if is_own_party { tab.click("Open it") }
    wait(100ms)
    expect_answer_shown(tab, heading, height)
  }
}
