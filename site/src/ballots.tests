import test_tabs { BrowserTab, css, open_tab, wait }
import ./gestures { enter, move_by_keys, open_example, share }
import ./readings { has_arrow, ranking_of, who_is_out }

with test_tabs

fn cards(tab: BrowserTab) -> List<Text> {
  names = tab.texts(css(".voter-name"))
  List.filled_by(names.size, i => "{names[i]} {ranking_of(tab, i + 1)}")
}

test "during a vote, each ballot picks out the two dinners" {
  tab = open_tab("/")
  expect ranking_of(tab, 3) == "Tacos Noodles Pizza Salad Curry"
  tab.click("Pick Salad")
  tab.click("Vote 3")
  expect tab.texts(css(".ballot:nth-child(3) .tag:not(.dimmed) .tag-name")) == ["Noodles", "Curry"]
}

test "one changed ranking can turn an arrow, and withdraw the agenda" {
  tab = open_tab("/")
  tab.click("Pick Salad")
  move_by_keys(tab, "Curry in Ben's ranking", "up", 1)
  expect ranking_of(tab, 2) == "Pizza Tacos Curry Salad Noodles"
  expect has_arrow(tab, "Curry beats Salad 4–3")
  expect tab.is_visible("No agenda can crown Salad") and tab.count(css(".agenda")) == 0
  expect tab.is_visible("It's blocked by Pizza, Curry, Noodles and Tacos.")
}

test "a dinner can be dragged with the mouse" {
  tab = open_tab("/")
  tab.resize(1280, 1400)
  tab.drag(css(".ballot:first-child .tag-name", text: "Salad"), "Name of friend 1")
  expect ranking_of(tab, 1) == "Salad Curry Tacos Noodles Pizza"
}

test "a change in the middle of a meeting throws out the votes so far" {
  tab = open_tab("/")
  tab.click("Pick Pizza")
  wait(8s)
  tab.click("Send Ada home")
  wait(1m)
  expect tab.texts(css(".result")) == ["…", "…", "…", "…"]
  expect tab.count(css(".faded")) == 0
  tab.click("Play")
  wait(1m)
  expect tab.texts(css(".result")) == ["🌮 6–0 🥗", "🍜 3–3 🌮", "🍛 4–2 🍜", "🍕 5–1 🍛"]
}

test "a friend can be renamed, but not to nothing or to a name that's taken" {
  tab = open_tab("/")
  (typed, notice) = each((" ", "Type a name first."), ("ben", "That name is taken."))
  for name in [" Zoë ", typed] {
    tab.type("Name of friend 1", name)
    tab.press("enter")
  }

  tab.click("Pick Pizza")
  expect tab.is_visible(notice) and tab.value("Name of friend 1") == "Zoë"
  expect tab.texts(css(".voter-name"))[0] == "Zoë"
}

test "a friend's name that's too long is dropped, and only the floor shortens a long one" {
  tab = open_tab("/")
  enter(tab, "Name of friend 1", "Alexandra Featherstonhaugh")
  expect tab.is_visible("Keep the name to 24 characters.")
  expect tab.value("Name of friend 1") == "Ada" and tab.is_disabled("Undo")
  enter(tab, "Name of friend 1", "Christopher")
  expect tab.value("Name of friend 1") == "Christopher"
  expect tab.texts(css(".voter-name"))[0] == "Christop…"
}

test "there's room for twelve friends, and the last one can't leave" {
  tab = open_tab("/")
  for _ in 0..5 { tab.click("Add a friend") }
  expect tab.count(css(".voter")) == 12 and tab.is_disabled("The room is full")
  expect tab.is_focused("Name of friend 12")
  for name in friend_names[..11] { tab.click("Send {name} home") }
  expect tab.texts(css(".voter-name")) == ["Lola"] and tab.is_disabled("Send Lola home")
}

test "a double click sends just one friend home" {
  set_time_limit(120s)
  tab = open_tab("/")
  tab.double_click("Send Ada home")
  expect tab.texts(css(".voter-name")) == ["Ben", "Cleo", "Dev", "Eli", "Fay", "Gus"]
}

test "what's begun on a friend's card ends on that friend, whoever leaves meanwhile" {
  set_time_limit(120s)
  (tab, other) = (open_tab("/"), open_tab("/"))
  (is_typing, leaver) = (each(true, false), each("Ada", "Ben", "Gus"))
  if is_typing {
    tab.type("Name of friend 2", "Zoe")
  } else {
    tab.press_in("Move Pizza in Ben's ranking", "space")
    tab.press("down")
  }

  other.click("Send {leaver} home")
  edited = if is_typing {
    "Zoe Pizza Tacos Salad Curry Noodles"
  } else {
    "Ben Tacos Pizza Salad Curry Noodles"
  }

  expected = cards(other).map(card => if card.starts_with("Ben") { "{edited}" } else { card })
  wait(1s)
  tab.press(if is_typing { "enter" } else { "space" })
  expect cards(tab) == expected
}

test "a card keeps the focus through a rename, and the old name can be used again" {
  tab = open_tab("/")
  tab.type("Name of friend 1", "Zoe")
  tab.press("tab")
  expect tab.is_focused("Send Zoe home")
  tab.click("Add a friend")
  expect tab.value("Name of friend 1") == "Zoe" and tab.value("Name of friend 8") == "Ada"
}

test "the keyboard keeps its place when a friend goes home" {
  tab = open_tab("/")
  (leaver, neighbor) = each(("Cleo", "Dev"), ("Gus", "Fay"))
  tab.press_in("Send {leaver} home", "enter")
  expect tab.is_focused("Send {neighbor} home")
}

test "a name that's still in its field is kept when the page goes" {
  set_time_limit(120s)
  tab = open_tab("/")
  (typed, kept) = each((" Zoe ", "Zoe"), ("ada", "Ben"))
  tab.type("Name of friend 2", typed)
  match each("reload", "close", "hide") {
    "reload" => tab.reload()
    "close" => tab.close()
    else => tab.hide()
  }

  expect open_tab("/").texts(css(".voter-name"))[..3] == ["Ada", kept, "Cleo"]
}

test "a friend who steps out isn't counted, even after a reload or by a link, until they're back" {
  set_time_limit(120s)
  tab = open_tab("/")
  tab.click("Let Ada step out")
  expect tab.texts(css(".head-count")) == ["6 of 7 are in the room."]
  expect has_arrow(tab, "Pizza beats Curry 5–1")
  expect has_arrow(tab, "Pizza beats Noodles 3–3 by the tie order")
  expect tab.texts(css(".odds .tag-name")) == ["Pizza", "Curry", "Noodles", "Tacos", "Salad"]
  expect tab.texts(css(".odds .share")) == ["120", "0", "0", "0", "0"]
  expect tab.texts(css(".odds td:nth-child(2)")) == ["2", "1", "1", "2", "0"]
  for button in ["Pick Pizza", "Vote 1"] { tab.click(button) }
  expect tab.count(css(".sign")) == 6 and tab.texts(css(".voter.out .voter-name")) == ["Ada"]
  expect tab.count(css(".ballot:nth-child(1) .dimmed")) == 0
  expect tab.count(css(".ballot:nth-child(2) .dimmed")) == 3
  tab.reload()
  expect who_is_out(tab) == ["Ada"]
  expect who_is_out(open_tab(share(tab), browser: "other")) == ["Ada"]
  tab.click("Let Ada come back")
  expect who_is_out(tab).is_empty() and not tab.has_text(css("main"), "in the room")
  expect has_arrow(tab, "Noodles beats Pizza 4–3")
  before = cards(tab)
  tab.click("Shuffle")
  expect cards(tab) != before
}

test "the last one in the room stays, and those who are out can be edited or sent home" {
  set_time_limit(120s)
  tab = open_tab("/")
  open_example(tab, "The smallest whirlpool")
  for name in ["Ada", "Ben"] { tab.click("Let {name} step out") }
  expect has_arrow(tab, "Noodles beats Pizza 1–0") and tab.is_visible("1 of 3 is in the room.")
  expect tab.is_disabled("Let Cleo step out") and tab.is_disabled("Send Cleo home")
  tab.press_in("Send Ben home", "enter")
  expect tab.is_focused("Send Ada home")
  enter(tab, "New dinner", "Sushi")
  expect ranking_of(tab, 1) == "Pizza Curry Noodles Sushi"
  move_by_keys(tab, "Sushi in Ada's ranking", "up", 3)
  expect ranking_of(tab, 1) == "Sushi Pizza Curry Noodles"
  cleos = ["Noodles", "Pizza", "Curry", "Sushi"]
  for place, winner in cleos {
    expect cleos[place + 1..].all(loser => has_arrow(tab, "{winner} beats {loser} 1–0"))
  }

  for button in ["Shuffle", "Shuffle them", "Add a friend"] { tab.click(button) }
  expect ranking_of(tab, 1) != "Sushi Pizza Curry Noodles" and who_is_out(tab) == ["Ada"]
  expect tab.is_visible("2 of 3 are in the room.")
}

test "a friend who's out is one of the twelve, and stays out through a rename" {
  tab = open_tab("/")
  tab.press_in("Let Ben step out", "enter")
  expect tab.is_focused("Let Ben come back")
  enter(tab, "Name of friend 2", "Zoe")
  for _ in 0..5 { tab.click("Add a friend") }
  expect tab.is_disabled("The party is full") and who_is_out(tab) == ["Zoe"]
}

test "stepping out starts the meeting over, keeps the pick and the agenda, and can be undone" {
  set_time_limit(120s)
  (tab, other) = (open_tab("/"), open_tab("/"))
  tab.click("Pick Salad")
  move_by_keys(tab, "Salad in the agenda", "left", 4)
  for button in ["Vote 3", "Let Ada step out"] { tab.click(button) }
  expect tab.is_visible("Your agenda crowns Pizza") and tab.is_visible("Back to Salad")
  expect tab.texts(css(".result")) == ["…", "…", "…", "…"] and who_is_out(other) == ["Ada"]
  tab.click("Undo")
  expect tab.is_visible("Your agenda crowns Curry") and who_is_out(other).is_empty()
}

test "an example with someone out is no longer untouched" {
  tab = open_tab("/")
  tab.click("Let Ada step out")
  if each(true, false) { tab.click("Shuffle") } else { open_example(tab, "Friday night") }
  tab.click("Keep mine")
  expect who_is_out(tab) == ["Ada"]
}
