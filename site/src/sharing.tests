import test_tabs { css, open_tab }
import ./fixtures { AnyParty }
import ./gestures { plate_colors, share }
import ./saved { SavedParty }

with test_tabs

fn link_without_tacos() -> Text {
  tab = open_tab("/", browser: "sender")
  tab.click("Remove Tacos")
  tab.click("Pick Salad")
  share(tab)
}

test "a link opens the party and its pick in another browser, just once" {
  tab = open_tab(link_without_tacos())
  expect tab.texts(css(".agenda .tag-name")) == ["Pizza", "Noodles", "Curry", "Salad"]
  tab.click("Remove Curry")
  tab.reload()
  expect tab.count(css(".seat")) == 3 and tab.address() == "/"
}

test "a link asks before it replaces someone's own party" {
  (answer, friends) = each(("Open it", 7), ("Keep mine", 8))
  link = link_without_tacos()
  tab = open_tab("/")
  tab.click("Add a friend")
  tab.visit(link)
  tab.click(answer)
  expect tab.count(css(".ballot")) == friends
}

test "a damaged link is explained" {
  tab = open_tab("/#nonsense")
  expect tab.is_visible("That link is damaged, so it wasn't opened.")
  expect tab.count(css(".seat")) == 5
}

test "the largest party survives a link and a reload" {
  party = AnyParty { dinner_count: 7, friend_count: 12, seed: 1 }.build()
  var saved = SavedParty(party)
  for i, edit dinner in saved.menu { dinner = "{i}\"#%{"🦑".repeat(20)}" }
  renamed = saved.restore() else panic("the long names were refused")
  tab = open_tab("/#{Invitation { party: renamed, favorite: none }.write()}")
  tab.reload()
  expect tab.texts(css(".tie-order .tag-name")) == renamed.tie_order
  expect tab.texts(css(".ballot .tag-name")) == renamed.friends.flat_map(friend => friend.ranking)
}

// The page made these before it kept colors or shared an agenda, for Friday without Curry.
const earlier_link = "/#W3sibWVudSI6WyJQaXp6YSIsIk5vb2RsZXMiLCJUYWNvcyIsIlNhbGFkIl0sInRpZXMiOlsw"
  + "LDEsMiwzXSwiZnJpZW5kcyI6W1siQWRhIixbMiwxLDAsM11dLFsiQmVuIixbMCwyLDMsMV1d"
  + "LFsiQ2xlbyIsWzIsMSwwLDNdXSxbIkRldiIsWzEsMCwyLDNdXSxbIkVsaSIsWzAsMSwyLDNd"
  + "XSxbIkZheSIsWzEsMCwyLDNdXSxbIkd1cyIsWzIsMCwzLDFdXV19LCJTYWxhZCJd"

const earlier_save = `{"menu":["Pizza","Noodles","Tacos","Salad"],"ties":[0,1,2,3],"friends":[`
  + `["Ada",[2,1,0,3]],["Ben",[0,2,3,1]],["Cleo",[2,1,0,3]],["Dev",[1,0,2,3]],`
  + `["Eli",[0,1,2,3]],["Fay",[1,0,2,3]],["Gus",[2,0,3,1]]]}`

test "an earlier page's link and save open, with the colors that they had" {
  linked = open_tab(earlier_link)
  expect linked.is_visible("No agenda can crown Salad")
  expect linked.is_visible("It's blocked by Pizza, Noodles and Tacos.")
  loaded = open_tab("/", browser: "other")
  loaded.store(:local, "party", earlier_save)
  loaded.reload()
  for tab in [linked, loaded] {
    expect not tab.is_visible("Your saved party couldn't be read, so here's an example.")
    expect tab.texts(css(".ballot:first-child .tag-name")) == ["Tacos", "Noodles", "Pizza", "Salad"]
    expect plate_colors(tab, ["Pizza", "Noodles", "Tacos", "Salad"]) == [0, 1, 2, 3]
  }
}
