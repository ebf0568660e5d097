// Where the pick, a dragged agenda and an edit that's under way end up when a dinner is renamed or
// replaced, in this tab or another.
import test_tabs { css, open_tab, wait }
import ./gestures {
  enter, move_by_keys, open_example, rename_dinner, replace_with_example, share, type_name,
}
import ./readings { agenda_in, menu_in, pick_in, tie_order_in }
import ./samples { Sample }
import ./setups { open_unheard_tab, open_with, save_in, store_save }

with test_tabs

test "a renamed dinner stays the pick and in a dragged agenda, through Undo and Redo" {
  set_time_limit(120s)
  tab = open_tab("/")
  tab.click("Pick Salad")
  wait(6s)
  expect tab.texts(css("[aria-current] small")) == ["Vote 2"]
  rename_dinner(tab, "Salad", "Greens")
  expect tab.is_visible("An agenda that crowns Greens")
  expect tab.is_visible("Order, order! We'll have 4 votes.")
  move_by_keys(tab, "Greens in the agenda", "left", 1)
  rename_dinner(tab, "Curry", "Korma")
  expect tab.is_visible("Your agenda crowns Korma")
  for (button, pick, winner) in [("Undo", "Salad", "Curry"), ("Redo", "Greens", "Korma")] {
    for _ in 0..2 { tab.click(button) }
    expect agenda_in(tab) == ["Tacos", "Pizza", "Noodles", pick, winner]
    expect tab.is_visible("Your agenda crowns {winner}") and tab.is_visible("Back to {pick}")
  }
}

test "another tab's pick, wall and way follow a rename" {
  set_time_limit(120s)
  (first, second) = (open_tab("/"), open_tab("/"))
  first.click("Let Ada step out")
  second.click("Pick Salad")
  rename_dinner(first, "Pizza", "Luigi's")
  rename_dinner(first, "Salad", "Greens")
  expect second.is_visible("No agenda can crown Greens")
  expect second.is_visible("It's blocked by Luigi's.")
  expect second.texts(css(".ballot:first-child .tag-name"))[3] == "Luigi's"
  expect second.has_text(css(".way p"), "Nobody moves.")
  second.click("Open the way")
  expect second.is_visible("An agenda that crowns Greens")
}

test "a tab that missed a rename among other changes still keeps its pick" {
  set_time_limit(120s)
  tab = open_tab("/")
  tab.click("Pick Salad")
  other = open_tab("/", browser: "other")
  rename_dinner(other, "Salad", "Greens")
  enter(other, "New dinner", "Salad")
  store_save(tab, save_in(other), is_heard: false)
  tab.click("Remove Tacos")
  expect pick_in(tab) == "Greens"
}

test "a rename ends on the dinner that it began on, whatever another tab does meanwhile" {
  set_time_limit(120s)
  (tab, other) = (open_tab("/"), open_tab("/"))
  (is_typed, change, menu) = each(
    (true, "Remove Pizza", "Korma Noodles Tacos Salad"),
    (true, "Remove Curry", "Pizza Noodles Tacos Salad"),
    (true, "rename", "Pizza Korma Noodles Tacos Salad"),
    (false, "rename", "Pizza Dal Noodles Tacos Salad"),
  )
  if is_typed { type_name(tab, "Curry", "Korma") } else { tab.click("Rename Curry") }
  if change == "rename" { rename_dinner(other, "Curry", "Dal") } else { other.click(change) }
  wait(3s)
  tab.press("enter")
  expect menu_in(tab).join(" ") == menu
}

test "a dinner that's in the air when another tab renames it lands safely" {
  set_time_limit(120s)
  (first, second) = (open_tab("/"), open_tab("/"))
  first.press_in("Move Pizza in the tie order", "space")
  first.press("right")
  rename_dinner(second, "Pizza", "Pie")
  first.press("space")
  order = tie_order_in(first)
  expect order.sorted() == ["Curry", "Noodles", "Pie", "Salad", "Tacos"]
}

test "Undo and Redo of an example go by the name, and those of a rename by the dinner" {
  set_time_limit(120s)
  tab = open_tab("/")
  rename_dinner(tab, "Pizza", "Steak")
  rename_dinner(tab, "Curry", "Pizza")
  replace_with_example(tab, "The banquet")
  tab.click("Pick Pizza")
  for (button, pick) in [
    ("Undo", "Pizza"), ("Undo", "Curry"), ("Redo", "Pizza"), ("Redo", "Pizza"),
  ] {
    tab.click(button)
    expect tab.is_visible("An agenda that crowns {pick}")
  }
}

test "undoing an example drops a pick whose name wasn't on the earlier menu" {
  set_time_limit(120s)
  tab = open_tab("/")
  rename_dinner(tab, "Pizza", "Steak")
  replace_with_example(tab, "The banquet")
  for button in ["Pick Pizza", "Undo"] { tab.click(button) }
  expect pick_in(tab) is none and tab.is_visible("You're in the chair")
}

test "when another tab opens a friend's link, the pick goes by its name" {
  set_time_limit(120s)
  friend = open_tab("/", browser: "friend")
  rename_dinner(friend, "Pizza", "Steak")
  rename_dinner(friend, "Curry", "Lasagne")
  tab = open_tab("/")
  rename_dinner(tab, "Pizza", "Lasagne")
  tab.click("Pick Lasagne")
  open_tab(share(friend)).click("Open it")
  expect tab.is_visible("An agenda that crowns Lasagne")
}

test "when another tab opens a link, a dragged agenda goes by its names" {
  set_time_limit(120s)
  friend = open_tab("/", browser: "friend")
  rename_dinner(friend, "Pizza", "Steak")
  rename_dinner(friend, "Curry", "Pizza")
  has_same_names = each(true, false)
  if has_same_names { rename_dinner(friend, "Steak", "Curry") }
  tab = open_tab("/")
  tab.click("Pick Salad")
  move_by_keys(tab, "Salad in the agenda", "left", 1)
  _ = open_tab(share(friend))
  expect tab.is_visible("Back to Salad") == has_same_names and pick_in(tab) == "Salad"
  if has_same_names {
    expect agenda_in(tab) == ["Tacos", "Pizza", "Noodles", "Salad", "Curry"]
  }
}

test "another tab's first change can be a rename, and renaming back leaves an untouched example" {
  set_time_limit(120s)
  (first, second) = (open_tab("/"), open_tab("/"))
  first.click("Pick Salad")
  rename_dinner(second, "Salad", "Greens")
  expect first.is_visible("An agenda that crowns Greens")
  rename_dinner(second, "Greens", "Salad")
  expect first.is_visible("An agenda that crowns Salad")
  second.click("Shuffle")
  expect not second.is_visible("Keep mine")
}

test "a tab that missed its pick's removal doesn't take a newcomer for it" {
  set_time_limit(120s)
  tab = open_tab("/")
  rename_dinner(tab, "Salad", "Greens")
  tab.click("Pick Greens")
  other = open_unheard_tab(tab)
  other.click("Remove Greens")
  enter(other, "New dinner", "Salad")
  store_save(tab, save_in(other), is_heard: false)
  tab.click("Remove Tacos")
  expect tab.is_visible("Pick Salad") and pick_in(tab) is none
}

test "the pick goes by its name if the save is lost, and another tab starts again from Friday" {
  set_time_limit(120s)
  (tab, other) = (open_tab("/"), open_tab("/", browser: "other"))
  rename_dinner(tab, "Pizza", "Lasagne")
  tab.click("Pick Lasagne")
  rename_dinner(other, "Pizza", "Steak")
  rename_dinner(other, "Curry", "Lasagne")
  store_save(tab, save_in(other))
  expect tab.is_visible("Pick Steak") and pick_in(tab) == "Lasagne"
}

test "the pick follows a rename that begins from an earlier page's save, but not from another's" {
  set_time_limit(120s)
  (tab, other) = (open_with(Sample.classic.party()), open_tab("/", browser: "other"))
  tab.click("Pick Pizza")
  is_same_save = each(true, false)
  if is_same_save { store_save(other, save_in(tab)) }
  rename_dinner(other, "Pizza", "Steak")
  store_save(tab, save_in(other))
  expect pick_in(tab) == if is_same_save { some("Steak") } else { none }
}

test "an example or a link that's just like the party asks nothing, and is no change" {
  set_time_limit(120s)
  tab = open_tab("/")
  open_example(tab, "The smallest whirlpool")
  if each(true, false) {
    open_example(tab, "The smallest whirlpool")
  } else {
    friend = open_tab("/", browser: "friend")
    open_example(friend, "The smallest whirlpool")
    for it in [tab, friend] { enter(it, "New dinner", "Stew") }
    tab.visit(share(friend))
    expect not tab.is_visible("Open it")
    tab.click("Undo")
  }

  tab.click("Undo")
  expect tab.count(css(".seat")) == 5 and tab.is_disabled("Undo")
}
