import json
import test_tabs { BrowserTab, css, open_tab, wait }
import ./fixtures { party_of }
import ./gestures { enter, move_by_keys, open_example }
import ./readings { rankings_in }
import ./saved { SavedParty }
import ./setups { save_in, store_save }

with test_tabs

test "an example replaces the party, even in the middle of a longer meeting" {
  tab = open_tab("/")
  tab.click("Pick Pizza")
  tab.click("Vote 4")
  open_example(tab, "The smallest whirlpool")
  wait(3s)
  expect tab.is_visible("You're in the chair")
  expect tab.texts(css(".score")) == ["2–1", "2–1", "2–1"]
}

test "a shuffle changes the rankings, and is one step to undo" {
  tab = open_tab("/")
  before = rankings_in(tab)
  tab.click("Shuffle")
  after = rankings_in(tab)
  expect after != before and after.sorted() == before.sorted()
  tab.click("Undo")
  expect rankings_in(tab) == before and tab.is_disabled("Undo")
  tab.click("Redo")
  expect rankings_in(tab) == after and tab.is_disabled("Redo")
}

test "redoing the removal of the favorite drops the pick" {
  tab = open_tab("/")
  tab.click("Remove Salad")
  tab.click("Undo")
  tab.click("Pick Salad")
  tab.click("Vote 4")
  tab.click("Redo")
  expect tab.is_visible("You're in the chair")
}

test "a look at the examples doesn't cost someone their own party" {
  tab = open_tab("/")
  tab.click("Add a friend")
  open_example(tab, "The banquet")
  tab.reload()
  expect tab.count(css(".ballot")) == 8
}

test "every example asks before it replaces someone's own party" {
  set_time_limit(120s)
  sample = Sample.all[each(0..Sample.all.size)]
  tab = open_tab("/")
  tab.click("Add a friend")
  mine = save_in(tab)
  open_example(tab, sample.title)
  tab.click("Keep mine")
  expect save_in(tab) == mine and tab.count(css(".ballot")) == 8
  open_example(tab, sample.title)
  tab.click("Open it")
  expect tab.count(css(".ballot")) == sample.party().friends.size
  tab.click("Undo")
  expect save_in(tab) == mine
}

const question = "Shuffle everyone's rankings?"

fn expect_shuffle_at_once(tab: BrowserTab) {
  before = rankings_in(tab)
  tab.click("Shuffle")
  expect not tab.is_visible(question) and rankings_in(tab) != before
}

fn expect_shuffle_to_ask(tab: BrowserTab) {
  (before, saved) = (rankings_in(tab), save_in(tab))
  tab.click("Shuffle")
  expect tab.is_visible(question)
  tab.click("Keep mine")
  expect rankings_in(tab) == before and save_in(tab) == saved
}

test "Shuffle asks once for a party of one's own, and not again while it's as Shuffle left it" {
  set_time_limit(120s)
  tab = open_tab("/")
  for _ in 0..3 { expect_shuffle_at_once(tab) }
  enter(tab, "Name of friend 1", "Zoe")
  mine = rankings_in(tab)
  expect_shuffle_to_ask(tab)
  for button in ["Shuffle", "Shuffle them"] { tab.click(button) }
  expect rankings_in(tab) != mine
  tab.click("Undo")
  expect rankings_in(tab) == mine and tab.value("Name of friend 1") == "Zoe"
  expect_shuffle_to_ask(tab)
  tab.click("Redo")
  expect_shuffle_at_once(tab)
}

test "no untouched example needs asking about, even with a pick" {
  set_time_limit(120s)
  tab = open_tab("/")
  for sample in Sample.all {
    open_example(tab, sample.title)
    tab.click("Pick {sample.party().menu[0]}")
    expect_shuffle_at_once(tab)
    tab.click("Undo")
  }
}

test "after anything else has changed the party, Shuffle asks again" {
  set_time_limit(120s)
  tab = open_tab("/")
  for _ in 0..2 { tab.click("Shuffle") }
  match each("Remove Tacos", "Add a friend", "Undo", "tie", "ranking", "other tab", "reload") {
    "tie" => move_by_keys(tab, "Pizza in the tie order", "right", 1)
    "ranking" => move_by_keys(tab, "{rankings_in(tab)[0]} in Ada's ranking", "down", 1)
    "other tab" => {
      other = open_tab("/")
      for button in ["Shuffle", "Shuffle them"] { other.click(button) }
    }
    "reload" => tab.reload()
    button => tab.click(button)
  }

  expect_shuffle_to_ask(tab)
}

test "a Shuffle that only caught up with another tab doesn't count as this tab's last" {
  tab = open_tab("/")
  theirs = json.encode(SavedParty(party_of("abc", ["cab", "bca"])))
  store_save(tab, theirs, is_heard: false)
  tab.click("Shuffle")
  expect_shuffle_to_ask(tab)
  expect save_in(tab) == theirs
}

test "declining a shuffle leaves the pick, the meeting, Undo and Redo alone" {
  set_time_limit(120s)
  tab = open_tab("/")
  for button in ["Remove Tacos", "Add a friend", "Undo", "Pick Salad", "Vote 2"] {
    tab.click(button)
  }

  wait(3s)
  tab.click("Shuffle")
  if each(true, false) { tab.click("Keep mine") } else { tab.press("escape") }
  expect tab.is_visible("An agenda that crowns Salad")
    and tab.is_visible("Curry beats Noodles 5–2.")
  tab.click("Undo")
  expect tab.count(css(".seat")) == 5 and tab.is_disabled("Undo")
  for _ in 0..2 { tab.click("Redo") }
  expect tab.count(css(".ballot")) == 8
}
