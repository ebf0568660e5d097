// Steps that several page tests take.
import test_tabs { BrowserTab }

// Lifts a dinner by its handle, presses an arrow key some number of times, and drops it.
pub fn move_by_keys(tab: BrowserTab, dinner_in_list: Str, arrow: Str, places: Int) {
  tab.press_in("Move {dinner_in_list}", "space")
  for _ in 0..places { tab.press(arrow) }
  tab.press("space")
}

pub fn open_example(tab: BrowserTab, title: Str) {
  tab.click("Examples")
  tab.click(title)
}

pub fn enter(tab: BrowserTab, field: Str, text: Str) {
  tab.type(field, text)
  tab.press("enter")
}

// Presses Share, and returns an address that opens the link.
pub fn share(tab: BrowserTab) -> Text {
  tab.click("Share")
  link = tab.copied() else panic("nothing was copied")
  (_, fragment) = link.cut('#')
  "/#{fragment else panic("the link has no fragment")}"
}

// Opens a dinner's field and types in it, but doesn't accept the name.
pub fn type_name(tab: BrowserTab, dinner: Str, name: Str) {
  tab.click("Rename {dinner}")
  tab.type("New name for {dinner}", name)
}

pub fn rename_dinner(tab: BrowserTab, dinner: Str, name: Str) {
  type_name(tab, dinner, name)
  tab.press("enter")
}

// Agrees to replace the party, if the page asks.
pub fn agree_to_open(tab: BrowserTab) {
  if tab.is_visible("Open it") { tab.click("Open it") }
}

pub fn replace_with_example(tab: BrowserTab, title: Str) {
  open_example(tab, title)
  agree_to_open(tab)
}
