// Where the pick and a dragged agenda end up when the party changes, in this tab or another.
import test_tabs { BrowserTab, css, open_tab }
import ./gestures { enter, move_by_keys, open_example, rename_dinner, share }

with test_tabs

fn pick_in(tab: BrowserTab) -> Text? { tab.texts(css(".seat[aria-pressed=true] .name")).first() }

fn replace_with_example(tab: BrowserTab, title: Str) {
  open_example(tab, title)
  if tab.is_visible("Open it") { tab.click("Open it") }
}

test "Undo and Redo of an example go by the name, and those of a rename by the dinner" {
  set_time_limit(120s)
  tab = open_tab("/")
  rename_dinner(tab, "Pizza", "Steak")
  rename_dinner(tab, "Curry", "Pizza")
  replace_with_example(tab, "The banquet")
  tab.click("Pick Pizza")
  for (button, pick) in [
    ("Undo", "Pizza"), ("Undo", "Curry"), ("Redo", "Pizza"), ("Redo", "Pizza"),
  ] {
    tab.click(button)
    expect tab.is_visible("An agenda that crowns {pick}")
  }
}

test "undoing an example drops a pick whose name wasn't on the earlier menu" {
  set_time_limit(120s)
  tab = open_tab("/")
  rename_dinner(tab, "Pizza", "Steak")
  replace_with_example(tab, "The banquet")
  for button in ["Pick Pizza", "Undo"] { tab.click(button) }
  expect pick_in(tab) is none and tab.is_visible("You're in the chair")
}

test "when another tab opens a friend's link, the pick goes by its name" {
  set_time_limit(120s)
  friend = open_tab("/", browser: "friend")
  rename_dinner(friend, "Pizza", "Steak")
  rename_dinner(friend, "Curry", "Lasagne")
  tab = open_tab("/")
  rename_dinner(tab, "Pizza", "Lasagne")
  tab.click("Pick Lasagne")
  open_tab(share(friend)).click("Open it")
  expect tab.is_visible("An agenda that crowns Lasagne")
}

test "when another tab opens a link, a dragged agenda goes by its names" {
  set_time_limit(120s)
  friend = open_tab("/", browser: "friend")
  rename_dinner(friend, "Pizza", "Steak")
  rename_dinner(friend, "Curry", "Pizza")
  has_same_names = each(true, false)
  if has_same_names { rename_dinner(friend, "Steak", "Curry") }
  tab = open_tab("/")
  tab.click("Pick Salad")
  move_by_keys(tab, "Salad in the agenda", "left", 1)
  _ = open_tab(share(friend))
  expect tab.is_visible("Back to Salad") == has_same_names and pick_in(tab) == "Salad"
  if has_same_names {
    expect tab.texts(css(".agenda .tag-name")) == ["Tacos", "Pizza", "Noodles", "Salad", "Curry"]
  }
}

test "another tab's first change can be a rename, and renaming back leaves an untouched example" {
  set_time_limit(120s)
  (first, second) = (open_tab("/"), open_tab("/"))
  first.click("Pick Salad")
  rename_dinner(second, "Salad", "Greens")
  expect first.is_visible("An agenda that crowns Greens")
  rename_dinner(second, "Greens", "Salad")
  expect first.is_visible("An agenda that crowns Salad")
  second.click("Shuffle")
  expect not second.is_visible("Keep mine")
}

test "a tab that missed its pick's removal doesn't take a newcomer for it" {
  set_time_limit(120s)
  tab = open_tab("/")
  rename_dinner(tab, "Salad", "Greens")
  tab.click("Pick Greens")
  other = open_tab("/", browser: "other")
  other.store(:local, "party", tab.stored(:local, "party"))
  other.click("Remove Greens")
  enter(other, "New dinner", "Salad")
  tab.store(:local, "party", other.stored(:local, "party"), is_heard: false)
  tab.click("Remove Tacos")
  expect tab.is_visible("Pick Salad") and pick_in(tab) is none
}
