// Steps that several page tests take.
import json
import test_tabs { BrowserTab, css, open_blank_tab }
import ./party { Party }
import ./saved { SavedParty }

pub fn open_with(party: Party) -> BrowserTab {
  tab = open_blank_tab()
  tab.store(:local, "party", json.encode(SavedParty(party)))
  tab.visit("/")
  tab
}

// Lifts a dinner by its handle, presses an arrow key some number of times, and drops it.
pub fn move_by_keys(tab: BrowserTab, dinner_in_list: Str, arrow: Str, places: Int) {
  tab.press_in("Move {dinner_in_list}", "space")
  for _ in 0..places { tab.press(arrow) }
  tab.press("space")
}

pub fn open_example(tab: BrowserTab, title: Str) {
  tab.click("Examples")
  tab.click(title)
}

pub fn enter(tab: BrowserTab, field: Str, text: Str) {
  tab.type(field, text)
  tab.press("enter")
}

// Presses Share, and returns an address that opens the link.
pub fn share(tab: BrowserTab) -> Text {
  tab.click("Share")
  link = tab.copied() else panic("nothing was copied")
  (_, fragment) = link.cut('#')
  "/#{fragment else panic("the link has no fragment")}"
}

// The colors of these dinners' plates in the pool.
pub fn plate_colors(tab: BrowserTab, dinners: [Str]) -> List<Int> {
  dinners.map(dinner => {
    classes = tab.attribute(css(".seat[aria-label='Pick {dinner}'] .plate"), "class")
    classes?.cut_text("dish-").1?.first_bytes(1).to_int() else panic("{dinner} has no color")
  })
}

// Those by the door are wholly in the hall and cover nothing, and the page doesn't scroll sideways.
pub fn expect_door_clear(tab: BrowserTab) {
  hall = tab.bounding_box(css(".hall"))
  others = tab.bounding_boxes(css(".voter:not(.waiting), .served, .count, .rug, .legend, .door"))
  for box in tab.bounding_boxes(css(".waiting")) {
    expect not others.any(other => other.overlaps(box))
    expect hall.x < box.x and box.x + box.width < hall.x + hall.width
    expect hall.y < box.y and box.y + box.height < hall.y + hall.height
  }

  expect not tab.overflows_horizontally(css("#chamber, html"))
}

pub fn who_is_out(tab: BrowserTab) -> List<Text> {
  var names = List<Text>()
  for card in 1..=tab.count(css(".ballot")) {
    if tab.has_text(css(".ballot:nth-child({card})"), "Out of the room") {
      names.push(tab.value("Name of friend {card}"))
    }
  }

  names
}

pub fn has_arrow(tab: BrowserTab, vote: Str) -> Bool {
  tab.count(css(".current[aria-label='{vote}']")) == 1
}

pub fn plate_marks(tab: BrowserTab, dinners: [Str]) -> List<Text> {
  dinners.flat_map(dinner => tab.texts(css(".seat[aria-label=\"Pick {dinner}\"] .food")))
}

// Opens a dinner's field and types in it, but doesn't accept the name.
pub fn type_name(tab: BrowserTab, dinner: Str, name: Str) {
  tab.click("Rename {dinner}")
  tab.type("New name for {dinner}", name)
}

pub fn rename_dinner(tab: BrowserTab, dinner: Str, name: Str) {
  type_name(tab, dinner, name)
  tab.press("enter")
}

// Scrolling stops at whole pixels, so an edge may be out by less than one.
pub fn is_in_view(tab: BrowserTab, target: Str, window_height: Int) -> Bool {
  box = tab.bounding_box(target)
  box.y > -1.0 and box.y + box.height < F64(window_height) + 1.0
}
