import json
import test_tabs { BrowserTab, css, open_tab, wait }
import ./fixtures { full_party, with_out }
import ./gestures { open_example }
import ./readings {
  agenda_in, expect_door_clear, expect_no_way, has_arrow, menu_in, plate_colors, tie_order_in,
  way_in, who_is_out,
}
import ./samples { Sample }
import ./saved { SavedParty }
import ./setups { missed_notice, open_with, save_in, store_save }

with test_tabs

fn pick_behind_the_wall(dinner: Str) -> BrowserTab {
  tab = open_tab("/")
  open_example(tab, "Stuck behind a wall")
  tab.click("Pick {dinner}")
  tab
}

test "a blocked dinner gets no agenda, and its blockers are shown with their votes" {
  tab = pick_behind_the_wall("Omelet")
  expect tab.is_visible("No agenda can crown Omelet") and tab.count(css(".agenda")) == 0
  expect tab.texts(css(".blockers .name")) == ["Sushi", "Burgers", "Dumplings"]
  expect tab.texts(css(".seat.blocker .name")) == ["Sushi", "Burgers", "Dumplings"]
  expect tab.texts(css(".trapped .name")) == ["Omelet", "Lobster", "Fondue"]
  expect tab.has_text(css(".reason"), "beats Omelet, and beats Lobster and Fondue too.")
  expect tab.count(css(".current:not(.faded)")) == 9
  expect tab.texts(css(".wins")) == [
    "beats Omelet 3–2, Lobster 4–1 and Fondue 4–1",
    "beats Omelet 3–2, Lobster 4–1 and Fondue 4–1",
    "beats Omelet 3–2, Lobster 5–0 and Fondue 3–2",
  ]
}

test "trying an order anyway crowns a blocker" {
  tab = pick_behind_the_wall("Omelet")
  tab.click("Try an order anyway")
  expect tab.is_visible("Your agenda crowns Dumplings")
  tab.click("Back to Omelet")
  expect tab.is_visible("No agenda can crown Omelet")
}

test "the blockers can be removed, unless that would leave nothing to vote on" {
  tab = pick_behind_the_wall("Fondue")
  expect not tab.is_visible("Take the blockers off the menu")
  tab.click("Pick Omelet")
  tab.click("Take the blockers off the menu")
  expect tab.is_visible("An agenda that crowns Omelet")
  expect agenda_in(tab) == ["Fondue", "Lobster", "Omelet"]
}

test "taking the blockers off keeps the others' colors, waits for Play, and is one step to undo" {
  set_time_limit(120s)
  tab = pick_behind_the_wall("Omelet")
  tab.click("Take the blockers off the menu")
  expect plate_colors(tab, ["Omelet", "Fondue", "Lobster"]) == [3, 4, 5]
  wait(5s)
  expect tab.is_visible("An agenda that crowns Omelet") and tab.is_visible("Play")
  expect tab.is_visible("Order, order! We'll have 2 votes.")
  tab.click("Undo")
  expect menu_in(tab) == ["Sushi", "Burgers", "Dumplings", "Omelet", "Fondue", "Lobster"]
  expect tab.is_visible("No agenda can crown Omelet")
}

test "a way that's only a new tie order moves nobody, and its agenda plays" {
  tab = open_with(with_out(Sample.friday.party(), [0]))
  tab.click("Pick Salad")
  expect tab.is_visible("It's blocked by Pizza.") and tab.count(css(".door")) == 1
  expect way_in(tab) == "Nobody moves. The tie order becomes:"
  offered = tab.texts(css(".way .tag-name"))
  tab.click("Open the way")
  expect who_is_out(tab) == ["Ada"] and tie_order_in(tab) == offered
  expect has_arrow(tab, "Noodles beats Pizza 3–3 by the tie order")
  expect tab.is_visible("An agenda that crowns Salad")
  wait(1m)
  expect tab.count(css(".crown")) == 1 and tab.texts(css(".served .name")) == ["Salad"]
}

test "showing a way changes nothing, and opening it is one step to undo" {
  tab = open_tab("/")
  open_example(tab, "Stuck behind a wall")
  untouched = save_in(tab) else panic("the example wasn't saved")
  expect SavedParty.read(untouched)?.restore()?.looks_like(Sample.wall.party()) == true
  tab.click("Pick Omelet")
  expect way_in(tab) == "Ada steps out. The tie order becomes:"
  expect who_is_out(tab).is_empty() and save_in(tab) == untouched
  tab.click("Open the way")
  expect tab.is_visible("An agenda that crowns Omelet") and tab.count(css(".agenda .tag")) == 6
  for vote in 1..=5 {
    tab.click("Vote {vote}")
    expect tab.count(css(".sign")) == 4 and who_is_out(tab) == ["Ada"]
  }

  tab.click("Undo")
  expect who_is_out(tab).is_empty() and tie_order_in(tab) == Sample.wall.party().tie_order
  expect tab.is_visible("No agenda can crown Omelet") and save_in(tab) == untouched
}

test "a way may keep the tie order, and may bring someone back" {
  tab = open_with(with_out(Sample.friday.party(), [1, 3]))
  tab.click("Pick Pizza")
  expect way_in(tab) == "Ada steps out. The tie order stays."
  tab.click("Pick Curry")
  expect tab.is_visible("It's blocked by Tacos.")
  expect way_in(tab) == "Dev comes back. The tie order stays." and tab.count(css(".way .tag")) == 0
  tab.click("Open the way")
  expect who_is_out(tab) == ["Ben"] and tie_order_in(tab) == Sample.friday.party().tie_order
}

test "a way can send ten friends to the door, where they cover nothing" {
  set_time_limit(120s)
  tab = open_with(full_party(1))
  tab.resize(each(390, 1280), 800)
  tab.set_reduced_motion(true)
  tab.click("Pick Dumplings")
  expect way_in(tab)
    == "Ada, Ben, Cleo, Dev, Eli, Fay, Gus, Hana, Ivo and Jun step out. The tie order becomes:"
  tab.click("Open the way")
  for _ in 0..6 {
    tab.click("Next vote")
    wait(2.5s)
    expect tab.texts(css(".count")) == ["1", "1"] and tab.count(css(".voter.out")) == 10
    expect_door_clear(tab)
  }

  tab.click("Next vote")
  expect tab.has_text(css(".narration"), "It's Dumplings for dinner!")
  expect_door_clear(tab)
}

test "with no way through, the blockers can still be taken off the menu" {
  set_time_limit(120s)
  tab = open_with(full_party(0))
  tab.click("Pick Curry")
  expect tab.is_visible("It's blocked by Pizza.")
  expect_no_way(tab, "Curry")
  tab.click("Take the blockers off the menu")
  expect tab.is_visible("An agenda that crowns Curry")
}

test "a way doesn't write over a save that was missed" {
  tab = pick_behind_the_wall("Omelet")
  theirs = json.encode(SavedParty(with_out(Sample.wall.party(), [0, 2, 3])))
  store_save(tab, theirs, is_heard: false)
  tab.click("Open the way")
  expect tab.is_visible(missed_notice)
  expect save_in(tab) == theirs and tab.is_visible("Play")
}
