import test_tabs { css, open_tab }
import ./fixtures { AnyParty }
import ./saved { SavedParty }

with test_tabs

fn link_without_tacos() -> Text {
  tab = open_tab("/", browser: "sender")
  tab.click("Remove Tacos")
  tab.click("Pick Salad")
  tab.click("Share")
  link = tab.copied() else panic("nothing was copied")
  (_, fragment) = link.cut('#')
  "/#{fragment else panic("the link has no fragment")}"
}

test "a link opens the party and its pick in another browser, just once" {
  tab = open_tab(link_without_tacos())
  expect tab.texts(css(".agenda .tag-name")) == ["Pizza", "Noodles", "Curry", "Salad"]
  tab.click("Remove Curry")
  tab.reload()
  expect tab.count(css(".seat")) == 3 and tab.address() == "/"
}

test "a link asks before it replaces someone's own party" {
  (answer, friends) = each(("Open it", 7), ("Keep mine", 8))
  link = link_without_tacos()
  tab = open_tab("/")
  tab.click("Add a friend")
  tab.visit(link)
  tab.click(answer)
  expect tab.count(css(".ballot")) == friends
}

test "a damaged link is explained" {
  tab = open_tab("/#nonsense")
  expect tab.is_visible("That link is damaged, so it wasn't opened.")
  expect tab.count(css(".seat")) == 5
}

test "the largest party survives a link and a reload" {
  party = AnyParty { dinner_count: 7, friend_count: 12, seed: 1 }.build()
  var saved = SavedParty(party)
  for i, edit dinner in saved.menu { dinner = "{i}\"#%{"🦑".repeat(20)}" }
  renamed = saved.restore() else panic("the long names were refused")
  tab = open_tab("/#{Invitation { party: renamed, favorite: none }.write()}")
  tab.reload()
  expect tab.texts(css(".tie-order .tag-name")) == renamed.tie_order
  expect tab.texts(css(".ballot .tag-name")) == renamed.friends.flat_map(friend => friend.ranking)
}
