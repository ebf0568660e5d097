import test_tabs { css, open_tab, wait }
import ./gestures { enter, move_by_keys, open_example, rename_dinner }
import ./readings { agenda_in, menu_in, ranking_of, rankings_in, tie_order_in, who_is_out }
import ./setups {
  damaged_notice, link_to, missed_notice, open_unheard_tab, save_in, save_set_aside_in, store_save,
}

with test_tabs

test "changes and undos outlast a reload" {
  tab = open_tab("/")
  tab.click("Remove Tacos")
  tab.click("Remove Salad")
  tab.click("Undo")
  tab.reload()
  expect menu_in(tab) == ["Pizza", "Curry", "Noodles", "Salad"]
}

test "a change in another tab restarts the meeting, and can't be undone from this one" {
  (first, second) = (open_tab("/"), open_tab("/"))
  first.click("Remove Tacos")
  first.click("Pick Pizza")
  first.click("Vote 3")
  second.click("Remove Salad")
  wait(5s)
  expect first.is_visible("Order, order! We'll have 2 votes.") and first.is_disabled("Undo")
}

test "a dinner that's in the air when another tab changes the menu lands safely" {
  set_time_limit(120s)
  (first, second) = (open_tab("/"), open_tab("/"))
  first.click("Pick Pizza")
  first.click("Vote 4")
  first.press_in("Move Pizza in {each("the agenda", "the tie order")}", "space")
  first.press(each("left", "right"))
  second.click("Remove Salad")
  first.press("space")
  wait(5s)
  for order in [agenda_in(first), tie_order_in(first)] {
    expect order.sorted() == ["Curry", "Noodles", "Pizza", "Tacos"]
  }

  expect first.is_visible("Order, order! We'll have 3 votes.")
}

test "the page works when storage is full" {
  tab = open_tab("/")
  if each(false, true) { tab.click("Shuffle") }
  tab.set_storage_full(true)
  tab.click("Remove Tacos")
  expect tab.count(css(".seat")) == 4
  tab.click("Add a friend")
  tab.set_storage_full(false)
  tab.click("Remove Salad")
  tab.reload()
  expect tab.count(css(".seat")) == 3 and tab.count(css(".ballot")) == 8
}

const zoes_party = `{"menu":["Stew","Pho"],"ties":[0,1],"friends":[["Zoe",[1,0]]]}`

// There's one for each step at which a save can be refused.
const damaged_saves: List<Text> = [
  "oops",
  `{"menu":["a"],"ties":[0],"friends":[]}`,
  zoes_party.replace("[0,1]", "[0,2]"),
  zoes_party.replace("[1,0]", "[1,1]"),
  zoes_party.replace("Pho", "STEW"),
]

test "a damaged save gives the first example, with a notice, and is set aside" {
  set_time_limit(120s)
  tab = open_tab("/")
  expect not tab.is_visible(damaged_notice)
  damaged = damaged_saves[each(0..damaged_saves.size)]
  store_save(tab, damaged)
  tab.reload()
  expect tab.count(css(".seat")) == 5 and tab.is_visible(damaged_notice)
  tab.click("Remove Tacos")
  expect tab.count(css(".seat")) == 4 and save_set_aside_in(tab) == damaged
}

test "a damaged save from another tab doesn't take this one's party away" {
  set_time_limit(120s)
  tab = open_tab("/")
  tab.click("Add a friend")
  damaged = damaged_saves[each(0..damaged_saves.size)]
  store_save(tab, damaged, is_heard: each(true, false))
  tab.click("Remove Tacos")
  tab.reload()
  expect tab.count(css(".ballot")) == 8 and tab.count(css(".seat")) == 4
  expect save_set_aside_in(tab) == damaged
}

test "a tab that missed another's save catches up, whichever change is tried" {
  set_time_limit(120s)
  tab = open_tab("/")
  for button in ["Shuffle", "Shuffle", "Undo"] { tab.click(button) }
  store_save(tab, zoes_party, is_heard: false)
  match each(
    "Remove Tacos",
    "Add a friend",
    "Send Ben home",
    "Let Ben step out",
    "Shuffle",
    "Undo",
    "Redo",
    "New dinner",
    "Name of friend 1",
    "the tie order",
    "Ada's ranking",
    "Rename Pizza",
  ) {
    "Shuffle" => for button in ["Shuffle", "Shuffle them"] { tab.click(button) }
    "New dinner" => enter(tab, "New dinner", "Gumbo")
    "Name of friend 1" => enter(tab, "Name of friend 1", "Max")
    "the tie order" => move_by_keys(tab, "Pizza in the tie order", "right", 1)
    "Ada's ranking" => {
      top = rankings_in(tab)[0]
      move_by_keys(tab, "{top} in Ada's ranking", "down", 1)
    }
    "Rename Pizza" => rename_dinner(tab, "Pizza", "Luigi's")
    button => tab.click(button)
  }

  expect save_in(tab) == zoes_party
  expect tab.texts(css(".voter-name")) == ["Zoe"]
  expect tab.is_disabled("Undo") and tab.is_disabled("Redo")
  expect tab.is_visible(missed_notice)
  tab.click("Add a friend")
  tab.reload()
  expect tab.texts(css(".voter-name")) == ["Zoe", "Ada"]
}

test "nor does a link write over a save that was missed" {
  tab = open_tab("/")
  store_save(tab, zoes_party, is_heard: false)
  tab.visit(link_to(Sample.classic.party(), "Curry"))
  expect save_in(tab) == zoes_party and tab.count(css(".ballot")) == 1
}

test "a link that meets a missed save of another party drops the pick" {
  set_time_limit(120s)
  tab = open_tab("/")
  tab.click("Pick Pizza")
  other = open_unheard_tab(tab)
  other.click("Remove Tacos")
  store_save(tab, save_in(other), is_heard: false)
  tab.visit(link_to(Sample.classic.party(), "Curry"))
  expect tab.is_visible(missed_notice) and tab.is_visible("You're in the chair")
  expect menu_in(tab) == ["Pizza", "Curry", "Noodles", "Salad"]
}

test "a link that meets a missed save of its own party plays its pick" {
  set_time_limit(120s)
  tab = open_tab("/")
  other = open_unheard_tab(tab)
  open_example(other, "The smallest whirlpool")
  store_save(tab, save_in(other), is_heard: false)
  tab.visit(link_to(Sample.classic.party(), "Curry"))
  expect tab.is_visible(missed_notice) and tab.is_disabled("Undo")
  expect tab.is_visible("An agenda that crowns Curry") and tab.is_visible("Pause")
}

test "a way that another tab has opened unheard plays, unless that tab replaced the dinners first" {
  set_time_limit(120s)
  tab = open_tab("/")
  open_example(tab, "Stuck behind a wall")
  other = open_unheard_tab(tab)
  has_same_dinners = each(true, false)
  if not has_same_dinners {
    for title in ["Friday night", "Stuck behind a wall"] { open_example(other, title) }
  }

  for it in [tab, other] { it.click("Pick Omelet") }
  other.click("Open the way")
  store_save(tab, save_in(other), is_heard: false)
  tab.click("Open the way")
  expect tab.is_visible(missed_notice) and who_is_out(tab) == ["Ada"]
  expect tab.is_visible("An agenda that crowns Omelet")
  expect tab.is_visible(if has_same_dinners { "Pause" } else { "Play" })
}

test "a dinner can be removed by another tab while it's being dragged" {
  set_time_limit(120s)
  (first, second) = (open_tab("/"), open_tab("/"))
  first.resize(1280, 1400)
  first.hover(css(".ballot:first-child .tag-name", text: "Salad"))
  first.pointer_down()
  first.hover("Name of friend 1")
  second.click("Remove Salad")
  first.pointer_up()
  expect ranking_of(first, 1) == "Curry Tacos Noodles Pizza"
}
