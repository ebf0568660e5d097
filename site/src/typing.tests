import random
import test_tabs { BrowserTab, css, open_tab }
import ./gestures { enter }
import ./setups { save_in }

with test_tabs

// Measuring moves the test to Chromium, since the simulated browser can't undo typing.
fn open_in_chromium() -> BrowserTab {
  tab = open_tab("/")
  _ = tab.bounding_box(css("main"))
  tab
}

test "Ctrl+Z in the field for a new dinner doesn't take back a friend's name" {
  set_time_limit(120s)
  tab = open_in_chromium()
  enter(tab, "Name of friend 1", "Zoe")
  enter(tab, "New dinner", "Goulash")
  for _ in 0..5 { tab.press("ctrl+z") }
  expect tab.is_focused("New dinner")
  tab.click("Pick Pizza")
  tab.reload()
  expect tab.value("Name of friend 1") == "Zoe" and tab.is_visible("Pick Goulash")
}

test "in each field, the keys undo and redo what was just typed there" {
  set_time_limit(120s)
  tab = open_in_chromium()
  enter(tab, "Name of friend 2", "Max")
  for field in ["Name of friend 1", "New dinner", "New name for Pizza"] {
    if field == "New name for Pizza" { tab.click("Rename Pizza") } else { tab.click(field) }
    before = tab.value(field)
    tab.press("x")
    typed = tab.value(field)
    tab.press("ctrl+z")
    expect tab.value(field) == before and typed != before
    tab.press("ctrl+shift+z")
    expect tab.value(field) == typed
  }
}

const fields: List<Text> = ["Name of friend 1", "Name of friend 2", "New dinner"]
const keys: List<Text> = ["ctrl+z", "ctrl+shift+z", "ctrl+y"]

test "whatever was typed before, the keys change no other field, and leave the focus alone" {
  set_time_limit(5m)
  var rng = random.new(each(0..3))
  tab = open_in_chromium()
  for _ in 0..8 {
    // Outside a field the first two keys are the page's own, and may undo a change.
    (target, presses) = match rng.below(5) {
      0 => ("Share", keys[2..])
      1 => {
        tab.click("Rename Pizza")
        ("New name for Pizza", keys[..])
      }
      else => (fields[rng.below(fields.size)][..], keys[..])
    }

    tab.focus(target)
    if fields.has(target) { tab.press(["x", "y", "z"][rng.below(3)]) }
    others = fields.filter(field => field != target)
    (values, save) = (others.map(field => tab.value(field)), save_in(tab))
    for _ in 0..2 {
      key = presses[rng.below(presses.size)]
      for _ in 0..1 + rng.below(3) { tab.press(key) }
      expect tab.is_focused(target) and save_in(tab) == save
      expect others.map(field => tab.value(field)) == values
    }
  }
}
