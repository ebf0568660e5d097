import test_tabs { BrowserTab, css, open_tab }
import ./gestures { open_example }

with test_tabs

fn pick_behind_the_wall(dinner: Str) -> BrowserTab {
  tab = open_tab("/")
  open_example(tab, "Stuck behind a wall")
  tab.click("Pick {dinner}")
  tab
}

test "a blocked dinner gets no agenda, and its blockers are shown with their votes" {
  tab = pick_behind_the_wall("Omelet")
  expect tab.is_visible("No agenda can crown Omelet") and tab.count(css(".agenda")) == 0
  expect tab.texts(css(".blockers .name")) == ["Sushi", "Burgers", "Dumplings"]
  expect tab.texts(css(".seat.blocker .name")) == ["Sushi", "Burgers", "Dumplings"]
  expect tab.texts(css(".trapped .name")) == ["Omelet", "Lobster", "Fondue"]
  expect tab.has_text(css(".reason"), "beats Omelet, and beats Lobster and Fondue too.")
  expect tab.count(css(".current:not(.faded)")) == 9
  expect tab.texts(css(".wins")) == [
    "beats Omelet 3–2, Lobster 4–1 and Fondue 4–1",
    "beats Omelet 3–2, Lobster 4–1 and Fondue 4–1",
    "beats Omelet 3–2, Lobster 5–0 and Fondue 3–2",
  ]
}

test "trying an order anyway crowns a blocker" {
  tab = pick_behind_the_wall("Omelet")
  tab.click("Try an order anyway")
  expect tab.is_visible("Your agenda crowns Dumplings")
  tab.click("Back to Omelet")
  expect tab.is_visible("No agenda can crown Omelet")
}

test "the blockers can be removed, unless that would leave nothing to vote on" {
  tab = pick_behind_the_wall("Fondue")
  expect not tab.is_visible("Take the blockers off the menu")
  tab.click("Pick Omelet")
  tab.click("Take the blockers off the menu")
  expect tab.is_visible("An agenda that crowns Omelet")
  expect tab.texts(css(".agenda .tag-name")) == ["Fondue", "Lobster", "Omelet"]
}
