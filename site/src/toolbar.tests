import test_tabs { css, open_tab, wait }
import ./gestures { open_example }

with test_tabs

test "an example replaces the party, even in the middle of a longer meeting" {
  tab = open_tab("/")
  tab.click("Pick Pizza")
  tab.click("Vote 4")
  open_example(tab, "The smallest whirlpool")
  wait(3s)
  expect tab.is_visible("You're in the chair")
  expect tab.texts(css(".score")) == ["2–1", "2–1", "2–1"]
}

test "a shuffle changes the rankings, and is one step to undo" {
  tab = open_tab("/")
  before = tab.texts(css(".ballot .tag-name"))
  tab.click("Shuffle")
  after = tab.texts(css(".ballot .tag-name"))
  expect after != before and after.sorted() == before.sorted()
  tab.click("Undo")
  expect tab.texts(css(".ballot .tag-name")) == before and tab.is_disabled("Undo")
  tab.click("Redo")
  expect tab.texts(css(".ballot .tag-name")) == after and tab.is_disabled("Redo")
}

test "redoing the removal of the favorite drops the pick" {
  tab = open_tab("/")
  tab.click("Remove Salad")
  tab.click("Undo")
  tab.click("Pick Salad")
  tab.click("Vote 4")
  tab.click("Redo")
  expect tab.is_visible("You're in the chair")
}

test "a look at the examples doesn't cost someone their own party" {
  tab = open_tab("/")
  tab.click("Add a friend")
  open_example(tab, "The banquet")
  tab.reload()
  expect tab.count(css(".ballot")) == 8
}

test "every example asks before it replaces someone's own party" {
  set_time_limit(120s)
  sample = Sample.all[each(0..Sample.all.size)]
  tab = open_tab("/")
  tab.click("Add a friend")
  mine = tab.stored(:local, "party")
  open_example(tab, sample.title)
  tab.click("Keep mine")
  expect tab.stored(:local, "party") == mine and tab.count(css(".ballot")) == 8
  open_example(tab, sample.title)
  tab.click("Open it")
  expect tab.count(css(".ballot")) == sample.party().friends.size
  tab.click("Undo")
  expect tab.stored(:local, "party") == mine
}
