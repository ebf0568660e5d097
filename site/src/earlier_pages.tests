// Saves and links that earlier versions of the page wrote, oldest first. They all still open.
import test_tabs { css, open_tab }
import ./readings { expect_no_way, plate_colors, ranking_of, way_in, who_is_out }
import ./setups { damaged_notice, link_to_save, open_with_save }

with test_tabs

// The page made these before it kept colors or shared an agenda, for Friday without Curry.
const link_before_colors =
  "/#W3sibWVudSI6WyJQaXp6YSIsIk5vb2RsZXMiLCJUYWNvcyIsIlNhbGFkIl0sInRpZXMiOlsw"
    + "LDEsMiwzXSwiZnJpZW5kcyI6W1siQWRhIixbMiwxLDAsM11dLFsiQmVuIixbMCwyLDMsMV1d"
    + "LFsiQ2xlbyIsWzIsMSwwLDNdXSxbIkRldiIsWzEsMCwyLDNdXSxbIkVsaSIsWzAsMSwyLDNd"
    + "XSxbIkZheSIsWzEsMCwyLDNdXSxbIkd1cyIsWzIsMCwzLDFdXV19LCJTYWxhZCJd"

const save_before_colors =
  `{"menu":["Pizza","Noodles","Tacos","Salad"],"ties":[0,1,2,3],"friends":[`
    + `["Ada",[2,1,0,3]],["Ben",[0,2,3,1]],["Cleo",[2,1,0,3]],["Dev",[1,0,2,3]],`
    + `["Eli",[0,1,2,3]],["Fay",[1,0,2,3]],["Gus",[2,0,3,1]]]}`

test "an earlier page's link and save open, with the colors that they had" {
  linked = open_tab(link_before_colors)
  expect linked.is_visible("No agenda can crown Salad")
  expect linked.is_visible("It's blocked by Pizza, Noodles and Tacos.")
  loaded = open_with_save(save_before_colors, browser: "other")
  for tab in [linked, loaded] {
    expect not tab.is_visible(damaged_notice)
    expect ranking_of(tab, 1) == "Tacos Noodles Pizza Salad"
    expect plate_colors(tab, ["Pizza", "Noodles", "Tacos", "Salad"]) == [0, 1, 2, 3]
    expect tab.count(css(".ballot")) == 7 and who_is_out(tab).is_empty()
  }
}

// The page made this before anyone could step out, for Friday without Curry and with Salad picked.
const link_before_stepping_out =
  "/#W3sibWVudSI6WyJQaXp6YSIsIk5vb2RsZXMiLCJUYWNvcyIsIlNhbGFkIl0sInRpZXMiOl"
    + "swLDEsMiwzXSwiZnJpZW5kcyI6W1siQWRhIixbMiwxLDAsM11dLFsiQmVuIixbMCwyLDMsMV"
    + "1dLFsiQ2xlbyIsWzIsMSwwLDNdXSxbIkRldiIsWzEsMCwyLDNdXSxbIkVsaSIsWzAsMSwyLD"
    + "NdXSxbIkZheSIsWzEsMCwyLDNdXSxbIkd1cyIsWzIsMCwzLDFdXV0sImNvbG9ycyI6WzAsMi"
    + "wzLDRdfSwiU2FsYWQiLG51bGxd"

test "an earlier page's link has a way through, until the menu leaves none" {
  tab = open_tab(link_before_stepping_out)
  expect tab.count(css(".ballot")) == 7 and who_is_out(tab).is_empty()
  expect plate_colors(tab, ["Pizza", "Noodles", "Tacos", "Salad"]) == [0, 2, 3, 4]
  expect way_in(tab) == "Ada, Cleo and Eli step out. The tie order becomes:"
  tab.click("Remove Noodles")
  expect tab.is_visible("It's blocked by Pizza and Tacos.")
  expect_no_way(tab, "Salad")
}

// This is in the form of the page that gave Pietro's a pie, after renames of Pizza and Noodles.
const save_before_whole_dishes = `{"menu":["Pietro's","Curry","Pad Thai"],"ties":[0,1,2],`
  + `"friends":[["Ada",[2,1,0]]],"colors":[0,1,2],"out":[false],`
  + `"lineages":[{"origin":249388139},{"origin":3386513093},{"origin":71,"picture":"🍜"}]}`

test "in an earlier page's save or link, a name that no longer has a dish shows its initial" {
  linked = open_tab(link_to_save(save_before_whole_dishes))
  loaded = open_with_save(save_before_whole_dishes, browser: "other")
  for tab in [linked, loaded] {
    expect tab.texts(css(".dinners .saucer")) == ["P", "🍛", "🍜"]
  }
}
