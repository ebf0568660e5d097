import test_tabs { BrowserTab, css, open_tab, wait }
import ./gestures { move_by_keys }

with test_tabs

fn ranking_of(tab: BrowserTab, friend: Int) -> Text {
  tab.texts(css(".ballot:nth-child({friend}) .tag-name")).join(" ")
}

fn cards(tab: BrowserTab) -> List<Text> {
  names = tab.texts(css(".voter-name"))
  List.filled_by(names.size, i => "{names[i]} {ranking_of(tab, i + 1)}")
}

test "during a vote, each ballot picks out the two dinners" {
  tab = open_tab("/")
  expect ranking_of(tab, 3) == "Tacos Noodles Pizza Salad Curry"
  tab.click("Pick Salad")
  tab.click("Vote 3")
  expect tab.texts(css(".ballot:nth-child(3) .tag:not(.dimmed) .tag-name")) == ["Noodles", "Curry"]
}

test "one changed ranking can turn an arrow, and withdraw the agenda" {
  tab = open_tab("/")
  tab.click("Pick Salad")
  move_by_keys(tab, "Curry in Ben's ranking", "up", 1)
  expect ranking_of(tab, 2) == "Pizza Tacos Curry Salad Noodles"
  expect tab.count(css(".current[aria-label='Curry beats Salad 4–3']")) == 1
  expect tab.is_visible("No agenda can crown Salad") and tab.count(css(".agenda")) == 0
  expect tab.is_visible("It's blocked by Pizza, Curry, Noodles and Tacos.")
}

test "a dinner can be dragged with the mouse" {
  tab = open_tab("/")
  tab.resize(1280, 1400)
  tab.drag(css(".ballot:first-child .tag-name", text: "Salad"), "Name of friend 1")
  expect ranking_of(tab, 1) == "Salad Curry Tacos Noodles Pizza"
}

test "a change in the middle of a meeting throws out the votes so far" {
  tab = open_tab("/")
  tab.click("Pick Pizza")
  wait(8s)
  tab.click("Send Ada home")
  wait(1m)
  expect tab.texts(css(".result")) == ["…", "…", "…", "…"]
  expect tab.count(css(".faded")) == 0
  tab.click("Play")
  wait(1m)
  expect tab.texts(css(".result")) == ["🌮 6–0 🥗", "🍜 3–3 🌮", "🍛 4–2 🍜", "🍕 5–1 🍛"]
}

test "a friend can be renamed, but not to nothing or to a name that's taken" {
  tab = open_tab("/")
  (typed, notice) = each((" ", "Type a name first."), ("ben", "That name is taken."))
  for name in [" Zoë ", typed] {
    tab.type("Name of friend 1", name)
    tab.press("enter")
  }

  tab.click("Pick Pizza")
  expect tab.is_visible(notice) and tab.value("Name of friend 1") == "Zoë"
  expect tab.texts(css(".voter-name"))[0] == "Zoë"
}

test "there's room for twelve friends, and the last one can't leave" {
  tab = open_tab("/")
  for _ in 0..5 { tab.click("Add a friend") }
  expect tab.count(css(".voter")) == 12 and tab.is_disabled("The room is full")
  expect tab.is_focused("Name of friend 12")
  for name in friend_names[..11] { tab.click("Send {name} home") }
  expect tab.texts(css(".voter-name")) == ["Lola"] and tab.is_disabled("Send Lola home")
}

test "a double click sends just one friend home" {
  set_time_limit(120s)
  tab = open_tab("/")
  tab.double_click("Send Ada home")
  expect tab.texts(css(".voter-name")) == ["Ben", "Cleo", "Dev", "Eli", "Fay", "Gus"]
}

test "what's begun on a friend's card ends on that friend, whoever leaves meanwhile" {
  set_time_limit(120s)
  (tab, other) = (open_tab("/"), open_tab("/"))
  (is_typing, leaver) = (each(true, false), each("Ada", "Ben", "Gus"))
  if is_typing {
    tab.type("Name of friend 2", "Zoe")
  } else {
    tab.press_in("Move Pizza in Ben's ranking", "space")
    tab.press("down")
  }

  other.click("Send {leaver} home")
  edited = if is_typing {
    "Zoe Pizza Tacos Salad Curry Noodles"
  } else {
    "Ben Tacos Pizza Salad Curry Noodles"
  }

  expected = cards(other).map(card => if card.starts_with("Ben") { "{edited}" } else { card })
  wait(1s)
  tab.press(if is_typing { "enter" } else { "space" })
  expect cards(tab) == expected
}

test "a card keeps the focus through a rename, and the old name can be used again" {
  tab = open_tab("/")
  tab.type("Name of friend 1", "Zoe")
  tab.press("tab")
  expect tab.is_focused("Send Zoe home")
  tab.click("Add a friend")
  expect tab.value("Name of friend 1") == "Zoe" and tab.value("Name of friend 8") == "Ada"
}

test "the keyboard keeps its place when a friend goes home" {
  tab = open_tab("/")
  (leaver, neighbor) = each(("Cleo", "Dev"), ("Gus", "Fay"))
  tab.press_in("Send {leaver} home", "enter")
  expect tab.is_focused("Send {neighbor} home")
}

test "a name that's still in its field is kept when the page goes" {
  set_time_limit(120s)
  tab = open_tab("/")
  (typed, kept) = each((" Zoe ", "Zoe"), ("ada", "Ben"))
  tab.type("Name of friend 2", typed)
  match each("reload", "close", "hide") {
    "reload" => tab.reload()
    "close" => tab.close()
    else => tab.hide()
  }

  expect open_tab("/").texts(css(".voter-name"))[..3] == ["Ada", kept, "Cleo"]
}
