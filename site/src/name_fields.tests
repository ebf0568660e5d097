// Where the three fields differ. menu.tests and ballots.tests try each of them in full.
import test_tabs { open_tab, role }
import ./readings { menu_in }

with test_tabs

test "Escape gives up a dinner's new name, but not a friend's" {
  set_time_limit(120s)
  tab = open_tab("/")
  tab.click("Rename Pizza")
  for field in ["New name for Pizza", "Name of friend 1"] {
    tab.type(field, "Zoe")
    tab.press("escape")
  }

  tab.press("tab")
  expect menu_in(tab)[0] == "Pizza" and tab.is_focused("Send Zoe home")
}

test "a new dinner isn't added by Escape, or by leaving its field or the page" {
  set_time_limit(120s)
  tab = open_tab("/")
  tab.type("New dinner", "Sus")
  expect tab.count(role(:option)) == 1
  tab.press("escape")
  expect tab.count(role(:option)) == 0
  tab.click("Name of friend 1")
  tab.hide()
  tab.show()
  expect menu_in(tab).size == 5 and tab.value("New dinner") == "Sus"
}

test "hiding the page closes a dinner's field, even if nothing was typed" {
  set_time_limit(120s)
  tab = open_tab("/")
  tab.click("Rename Pizza")
  tab.hide()
  tab.show()
  expect tab.is_visible("Rename Pizza") and tab.is_disabled("Undo")
}
