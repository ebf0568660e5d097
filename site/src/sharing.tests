import json
import test_tabs { css, open_tab, wait }
import ./fixtures { AnyParty }
import ./gestures { move_by_keys, open_example, share }
import ./readings { agenda_in, rankings_in, tie_order_in }
import ./samples { Sample }
import ./saved { SavedParty }
import ./setups { link_to, link_to_save, save_in }

with test_tabs

fn link_without_tacos() -> Text {
  tab = open_tab("/", browser: "sender")
  tab.click("Remove Tacos")
  tab.click("Pick Salad")
  share(tab)
}

test "a link opens the party and its pick in another browser, just once" {
  tab = open_tab(link_without_tacos())
  expect agenda_in(tab) == ["Pizza", "Noodles", "Curry", "Salad"]
  tab.click("Remove Curry")
  tab.reload()
  expect tab.count(css(".seat")) == 3 and tab.address() == "/"
}

test "a link asks before it replaces someone's own party" {
  (answer, friends) = each(("Open it", 7), ("Keep mine", 8))
  link = link_without_tacos()
  tab = open_tab("/")
  tab.click("Add a friend")
  tab.visit(link)
  tab.click(answer)
  expect tab.count(css(".ballot")) == friends
}

test "a damaged link is explained" {
  tab = open_tab("/#nonsense")
  expect tab.is_visible("That link is damaged, so it wasn't opened.")
  expect tab.count(css(".seat")) == 5
}

test "the largest party survives a link and a reload" {
  party = AnyParty { dinner_count: 7, friend_count: 12, seed: 1 }.build()
  var saved = SavedParty(party)
  for i, edit dinner in saved.menu { dinner = "{i}\"#%{"🦑".repeat(20)}" }
  renamed = saved.restore() else panic("the long names were refused")
  tab = open_tab(link_to(renamed, none, own_agenda: renamed.tie_order))
  expect agenda_in(tab) == renamed.tie_order and tab.is_visible("Pause")
  tab.reload()
  expect tie_order_in(tab) == renamed.tie_order
  expect rankings_in(tab) == renamed.friends.flat_map(friend => friend.ranking)
}

test "a link plays the sender's own agenda, which isn't saved, and keeps their pick" {
  set_time_limit(120s)
  sender = open_tab("/", browser: "sender")
  sender.click("Pick Salad")
  move_by_keys(sender, "Salad in the agenda", "left", 1)
  link = share(sender)
  tab = open_tab(link)
  expect tab.is_visible("Your agenda crowns Curry")
  expect agenda_in(tab) == ["Tacos", "Pizza", "Noodles", "Salad", "Curry"]
  wait(20s)
  expect tab.texts(css(".result")) == ["🍕 4–3 🌮", "🍜 4–3 🍕", "🍜 5–2 🥗", "🍛 5–2 🍜"]
  tab.click("Back to Salad")
  expect tab.is_visible("An agenda that crowns Salad")
  sender.reload()
  expect sender.is_visible("You're in the chair")
}

test "an order that's tried anyway is shared too, and a link without one takes it away" {
  set_time_limit(120s)
  sender = open_tab("/", browser: "sender")
  open_example(sender, "Stuck behind a wall")
  sender.click("Pick Omelet")
  link_to_wall = share(sender)
  sender.click("Try an order anyway")
  tab = open_tab("/")
  tab.click("Add a friend")
  tab.visit(share(sender))
  tab.click("Open it")
  expect tab.is_visible("Your agenda crowns Dumplings") and tab.is_visible("Back to Omelet")
  expect agenda_in(tab) == agenda_in(sender) and tab.is_visible("Pause")
  tab.visit(link_to_wall)
  expect tab.is_visible("No agenda can crown Omelet")
}

test "a link whose order lacks a dinner, or has one twice, is refused and changes nothing" {
  var order: List<Text> = ["Tacos", "Pizza", "Noodles", "Salad"]
  if each(false, true) { order.extend(["Curry", "Salad"]) }
  tab = open_tab("/")
  open_example(tab, "The smallest whirlpool")
  tab.click("Pick Pizza")
  saved = save_in(tab)
  tab.visit(link_to(Sample.friday.party(), "Salad", own_agenda: order))
  expect tab.is_visible("That link is damaged, so it wasn't opened.")
  expect tab.is_visible("An agenda that crowns Pizza") and save_in(tab) == saved
}

test "a link in which everyone's out is refused as damaged" {
  is_cleo_out = each(true, false)
  saved = SavedParty { ..SavedParty(Sample.classic.party()), out: some([true, true, is_cleo_out]) }
  tab = open_tab(link_to_save(json.encode(saved)))
  expect tab.is_visible("That link is damaged, so it wasn't opened.") == is_cleo_out
  expect tab.count(css(".ballot")) == if is_cleo_out { 7 } else { 3 }
}
