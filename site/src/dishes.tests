import test_tabs { BrowserTab, css, open_tab, wait }
import ./gestures { enter }
import ./readings { plate_colors, plate_marks }
import ./saved { SavedParty }
import ./setups { open_with }

with test_tabs

fn open_three_ts() -> BrowserTab {
  saved = SavedParty {
    menu: ["Thai", "Tapas", "Turkish"],
    ties: [0, 1, 2],
    friends: [("Ada", [0, 1, 2]), ("Ben", [1, 2, 0]), ("Cleo", [2, 0, 1])],
  }

  open_with(saved.restore() else panic("the test's party isn't valid"))
}

test "dinners with one initial have different signs and minutes, which match their plates" {
  tab = open_three_ts()
  expect plate_marks(tab, ["Thai", "Tapas", "Turkish"]) == ["T1", "T2", "T3"]
  tab.click("Pick Thai")
  tab.click("Vote 1")
  wait(3s)
  expect tab.is_visible("Tapas beats Turkish 2–1.")
  expect tab.texts(css(".sign")) == ["T2", "T2", "T3"]
  expect tab.texts(css(".sign.dish-1")) == ["T2", "T2"] and tab.texts(css(".sign.dish-2")) == ["T3"]
  tab.click("Vote 2")
  wait(3s)
  expect tab.is_visible("Thai beats Tapas 2–1.")
  expect tab.texts(css(".sign")) == ["T1", "T2", "T1"]
  expect tab.texts(css(".sign.dish-0")) == ["T1", "T1"] and tab.texts(css(".sign.dish-1")) == ["T2"]
  expect tab.texts(css(".result")) == ["T2 2–1 T3", "T1 2–1 T2"]
  expect List.filled_by(3, color => tab.texts(css(".result .dish-{color}")))
    == [["T1"], ["T2", "T2"], ["T3"]]
}

test "each of seven dinners wears its own mark and color, on every plate and tag" {
  set_time_limit(120s)
  tab = open_three_ts()
  menu = ["Thai", "Tapas", "Turkish", "Pizza", "Ramen", "Pho", "T"]
  for dinner in menu[3..] { enter(tab, "New dinner", dinner) }
  worn = plate_marks(tab, menu)
  expect worn == ["T1", "T2", "T3", "🍕", "🍜5", "🍜6", "T7"]
  for i, color in plate_colors(tab, menu) {
    expect tab.texts(css(".plate.dish-{color} .food")) == List.filled(2, worn[i])

    // The tags are on three cards, the menu, the tie order and the table.
    expect tab.texts(css(".tag.dish-{color} .saucer")) == List.filled(6, worn[i])
    expect tab.texts(css(".tag.dish-{color} .tag-name")) == List<Text>.filled(6, menu[i])
  }
}

// Each name is inside its tag, and each tag is inside its card or its cell.
fn expect_whole_names(tab: BrowserTab) {
  for holder in [".ballot li", ".odds td:first-child"] {
    boxes = tab.bounding_boxes(css(holder))
    for i, name in tab.bounding_boxes(css("{holder} .tag-name")) {
      box = boxes[i]
      expect box.x <= name.x and name.x + name.width <= box.x + box.width
      expect box.y <= name.y and name.y + name.height <= box.y + box.height
    }
  }

  expect not tab.overflows_horizontally(css(".tag-name, .tag, .ballot, .odds :has(table), html"))
}

test "the cards and the table show whole names, also in a vote, and nothing scrolls sideways" {
  set_time_limit(120s)
  tab = open_tab("/")
  tab.resize(each(1280, 390), 800)
  tab.set_reduced_motion(true)
  (first, second): (Text, Text) =
    each(("Thai Palace Downtown", "Thai Palace Riverside"), ("W".repeat(24), "🦑".repeat(24)))
  for dinner in [first, second] { enter(tab, "New dinner", dinner) }
  expect tab.count(css(".ballot .tag-name, .odds .tag-name", text: second)) == 8
  expect_whole_names(tab)
  tab.click("Pick Salad")
  tab.click("Vote 6")
  expect tab.count(css(".dimmed .tag-name", text: first)) == 7
  expect_whole_names(tab)
}
