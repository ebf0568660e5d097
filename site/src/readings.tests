// What several page tests read back from the page.
import test_tabs { BrowserTab, css }

pub fn menu_in(tab: BrowserTab) -> List<Text> { tab.texts(css(".dinners .tag-name")) }

pub fn agenda_in(tab: BrowserTab) -> List<Text> { tab.texts(css(".agenda .tag-name")) }

pub fn tie_order_in(tab: BrowserTab) -> List<Text> { tab.texts(css(".tie-order .tag-name")) }

// Every card's ranking, one after another.
pub fn rankings_in(tab: BrowserTab) -> List<Text> { tab.texts(css(".ballot .tag-name")) }

// The cards are numbered from 1.
pub fn ranking_of(tab: BrowserTab, card: Int) -> Text {
  tab.texts(css(".ballot:nth-child({card}) .tag-name")).join(" ")
}

pub fn pick_in(tab: BrowserTab) -> Text? {
  picked = tab.texts(css(".seat[aria-pressed=true] .name"))
  expect picked.size <= 1
  picked.first()
}

// The colors of these dinners' plates in the pool.
pub fn plate_colors(tab: BrowserTab, dinners: [Str]) -> List<Int> {
  dinners.map(dinner => {
    classes = tab.attribute(css(".seat[aria-label='Pick {dinner}'] .plate"), "class")
    classes?.cut_text("dish-").1?.first_bytes(1).to_int() else panic("{dinner} has no color")
  })
}

pub fn plate_marks(tab: BrowserTab, dinners: [Str]) -> List<Text> {
  dinners.flat_map(dinner => tab.texts(css(".seat[aria-label=\"Pick {dinner}\"] .food")))
}

pub fn has_arrow(tab: BrowserTab, vote: Str) -> Bool {
  tab.count(css(".current[aria-label='{vote}']")) == 1
}

pub fn who_is_out(tab: BrowserTab) -> List<Text> {
  var names = List<Text>()
  for card in 1..=tab.count(css(".ballot")) {
    if tab.has_text(css(".ballot:nth-child({card})"), "Out of the room") {
      names.push(tab.value("Name of friend {card}"))
    }
  }

  names
}

// Scrolling stops at whole pixels, so an edge may be out by less than one.
pub fn is_in_window(tab: BrowserTab, target: Str, window_height: Int) -> Bool {
  box = tab.bounding_box(target)
  box.y > -1.0 and box.y + box.height < F64(window_height) + 1.0
}

// Those by the door are wholly in the hall and cover nothing, and the page doesn't scroll sideways.
pub fn expect_door_clear(tab: BrowserTab) {
  hall = tab.bounding_box(css(".hall"))
  others = tab.bounding_boxes(css(".voter:not(.out), .served, .count, .rug, .legend, .door"))
  for box in tab.bounding_boxes(css(".voter.out")) {
    expect not others.any(other => other.overlaps(box))
    expect hall.x < box.x and box.x + box.width < hall.x + hall.width
    expect hall.y < box.y and box.y + box.height < hall.y + hall.height
  }

  expect not tab.overflows_horizontally(css("#chamber, html"))
}

pub fn way_in(tab: BrowserTab) -> Text { tab.texts(css(".way p")).join("") }

pub fn expect_no_way(tab: BrowserTab, favorite: Str) {
  expect tab.is_visible(
    "There's no way through. {favorite} can't win on this menu, whoever's in the room and "
      + "whatever the tie order."
  )
  expect tab.count(css(".door")) == 0 and not tab.is_visible("Open the way")
}
