// The browser's own Undo and Redo for typing.
import test_tabs { BrowserTab, css, open_tab }
import ./gestures { enter }

with test_tabs

// Measuring moves the test to Chromium, since the simulated browser can't undo typing.
fn open_in_chromium() -> BrowserTab {
  tab = open_tab("/")
  _ = tab.bounding_box(css("main"))
  tab
}

test "Ctrl+Z in the field for a new dinner doesn't take back a friend's name" {
  set_time_limit(120s)
  tab = open_in_chromium()
  enter(tab, "Name of friend 1", "Zoe")
  enter(tab, "New dinner", "Goulash")
  for _ in 0..5 { tab.press("ctrl+z") }
  expect tab.is_focused("New dinner")
  tab.click("Pick Pizza")
  tab.reload()
  expect tab.value("Name of friend 1") == "Zoe" and tab.is_visible("Pick Goulash")
}
