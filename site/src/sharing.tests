import json
import test_tabs { css, open_tab, wait }
import ./fixtures { AnyParty }
import ./gestures { move_by_keys, open_example, share }
import ./readings { agenda_in, plate_colors, ranking_of, rankings_in, tie_order_in, who_is_out }
import ./samples { Sample }
import ./saved { SavedParty }
import ./setups { damaged_notice, link_to, link_to_save, open_with_save, save_in }

with test_tabs

fn link_without_tacos() -> Text {
  tab = open_tab("/", browser: "sender")
  tab.click("Remove Tacos")
  tab.click("Pick Salad")
  share(tab)
}

test "a link opens the party and its pick in another browser, just once" {
  tab = open_tab(link_without_tacos())
  expect agenda_in(tab) == ["Pizza", "Noodles", "Curry", "Salad"]
  tab.click("Remove Curry")
  tab.reload()
  expect tab.count(css(".seat")) == 3 and tab.address() == "/"
}

test "a link asks before it replaces someone's own party" {
  (answer, friends) = each(("Open it", 7), ("Keep mine", 8))
  link = link_without_tacos()
  tab = open_tab("/")
  tab.click("Add a friend")
  tab.visit(link)
  tab.click(answer)
  expect tab.count(css(".ballot")) == friends
}

test "a damaged link is explained" {
  tab = open_tab("/#nonsense")
  expect tab.is_visible("That link is damaged, so it wasn't opened.")
  expect tab.count(css(".seat")) == 5
}

test "the largest party survives a link and a reload" {
  party = AnyParty { dinner_count: 7, friend_count: 12, seed: 1 }.build()
  var saved = SavedParty(party)
  for i, edit dinner in saved.menu { dinner = "{i}\"#%{"🦑".repeat(20)}" }
  renamed = saved.restore() else panic("the long names were refused")
  tab = open_tab(link_to(renamed, none, own_agenda: renamed.tie_order))
  expect agenda_in(tab) == renamed.tie_order and tab.is_visible("Pause")
  tab.reload()
  expect tie_order_in(tab) == renamed.tie_order
  expect rankings_in(tab) == renamed.friends.flat_map(friend => friend.ranking)
}

// The page made these before it kept colors or shared an agenda, for Friday without Curry.
const earlier_link = "/#W3sibWVudSI6WyJQaXp6YSIsIk5vb2RsZXMiLCJUYWNvcyIsIlNhbGFkIl0sInRpZXMiOlsw"
  + "LDEsMiwzXSwiZnJpZW5kcyI6W1siQWRhIixbMiwxLDAsM11dLFsiQmVuIixbMCwyLDMsMV1d"
  + "LFsiQ2xlbyIsWzIsMSwwLDNdXSxbIkRldiIsWzEsMCwyLDNdXSxbIkVsaSIsWzAsMSwyLDNd"
  + "XSxbIkZheSIsWzEsMCwyLDNdXSxbIkd1cyIsWzIsMCwzLDFdXV19LCJTYWxhZCJd"

const earlier_save = `{"menu":["Pizza","Noodles","Tacos","Salad"],"ties":[0,1,2,3],"friends":[`
  + `["Ada",[2,1,0,3]],["Ben",[0,2,3,1]],["Cleo",[2,1,0,3]],["Dev",[1,0,2,3]],`
  + `["Eli",[0,1,2,3]],["Fay",[1,0,2,3]],["Gus",[2,0,3,1]]]}`

test "an earlier page's link and save open, with the colors that they had" {
  linked = open_tab(earlier_link)
  expect linked.is_visible("No agenda can crown Salad")
  expect linked.is_visible("It's blocked by Pizza, Noodles and Tacos.")
  loaded = open_with_save(earlier_save, browser: "other")
  for tab in [linked, loaded] {
    expect not tab.is_visible(damaged_notice)
    expect ranking_of(tab, 1) == "Tacos Noodles Pizza Salad"
    expect plate_colors(tab, ["Pizza", "Noodles", "Tacos", "Salad"]) == [0, 1, 2, 3]
    expect tab.count(css(".ballot")) == 7 and who_is_out(tab).is_empty()
  }
}

// This is in the form of the page that gave Pietro's a pie, after renames of Pizza and Noodles.
const renamed_save = `{"menu":["Pietro's","Curry","Pad Thai"],"ties":[0,1,2],`
  + `"friends":[["Ada",[2,1,0]]],"colors":[0,1,2],"out":[false],`
  + `"lineages":[{"origin":249388139},{"origin":3386513093},{"origin":71,"picture":"🍜"}]}`

test "in an earlier page's save or link, a name that no longer has a dish shows its initial" {
  linked = open_tab(link_to_save(renamed_save))
  loaded = open_with_save(renamed_save, browser: "other")
  for tab in [linked, loaded] {
    expect tab.texts(css(".dinners .saucer")) == ["P", "🍛", "🍜"]
  }
}

test "a link plays the sender's own agenda, which isn't saved, and keeps their pick" {
  set_time_limit(120s)
  sender = open_tab("/", browser: "sender")
  sender.click("Pick Salad")
  move_by_keys(sender, "Salad in the agenda", "left", 1)
  link = share(sender)
  tab = open_tab(link)
  expect tab.is_visible("Your agenda crowns Curry")
  expect agenda_in(tab) == ["Tacos", "Pizza", "Noodles", "Salad", "Curry"]
  wait(20s)
  expect tab.texts(css(".result")) == ["🍕 4–3 🌮", "🍜 4–3 🍕", "🍜 5–2 🥗", "🍛 5–2 🍜"]
  tab.click("Back to Salad")
  expect tab.is_visible("An agenda that crowns Salad")
  sender.reload()
  expect sender.is_visible("You're in the chair")
}

test "an order that's tried anyway is shared too, and a link without one takes it away" {
  set_time_limit(120s)
  sender = open_tab("/", browser: "sender")
  open_example(sender, "Stuck behind a wall")
  sender.click("Pick Omelet")
  link_to_wall = share(sender)
  sender.click("Try an order anyway")
  tab = open_tab("/")
  tab.click("Add a friend")
  tab.visit(share(sender))
  tab.click("Open it")
  expect tab.is_visible("Your agenda crowns Dumplings") and tab.is_visible("Back to Omelet")
  expect agenda_in(tab) == agenda_in(sender) and tab.is_visible("Pause")
  tab.visit(link_to_wall)
  expect tab.is_visible("No agenda can crown Omelet")
}

test "a link whose order lacks a dinner, or has one twice, is refused and changes nothing" {
  var order: List<Text> = ["Tacos", "Pizza", "Noodles", "Salad"]
  if each(false, true) { order.extend(["Curry", "Salad"]) }
  tab = open_tab("/")
  open_example(tab, "The smallest whirlpool")
  tab.click("Pick Pizza")
  saved = save_in(tab)
  tab.visit(link_to(Sample.friday.party(), "Salad", own_agenda: order))
  expect tab.is_visible("That link is damaged, so it wasn't opened.")
  expect tab.is_visible("An agenda that crowns Pizza") and save_in(tab) == saved
}

test "a link in which everyone's out is refused as damaged" {
  is_cleo_out = each(true, false)
  saved = SavedParty { ..SavedParty(Sample.classic.party()), out: some([true, true, is_cleo_out]) }
  tab = open_tab(link_to_save(json.encode(saved)))
  expect tab.is_visible("That link is damaged, so it wasn't opened.") == is_cleo_out
  expect tab.count(css(".ballot")) == if is_cleo_out { 7 } else { 3 }
}
