// Makes random changes in one tab, and compares its pick and another tab's with a plain model.
import json
import random { Rng }
import test_tabs { BrowserTab, open_tab }
import ./gestures { agree_to_open, enter, rename_dinner, replace_with_example, share }
import ./party { Party }
import ./readings { menu_in, pick_in }
import ./samples { Sample }
import ./saved { SavedParty }
import ./setups { link_to, save_in, store_save }

with test_tabs

// The model, in which a dinner has a number that no other has ever had.

data Dish { number: Int, name: Text }

fn arrivals(names: [Text], step: Int) -> List<Dish> {
  List.filled_by(names.size, i => Dish { number: step * 10 + i, name: names[i] })
}

// The pick stays with its dinner. If that has gone, only a newcomer of its name stands in.
fn plain_follow(pick: Text?, earlier: [Dish], later: [Dish]) -> Text? {
  picked = try earlier.first_where(dish => pick == dish.name)
  newcomers = later.filter(dish => not earlier.any(other => other.number == dish.number))
  later.first_where(dish => dish.number == picked.number)?.name
    else newcomers.first_where(dish => dish.name == picked.name)?.name
}

data Link { address: Text, pick: Text? }

type Change =
  | rename(dinner: Text, name: Text)
  | swap_out(dinner: Text, newcomer: Text)
  | open_friday
  | open_link(Link)
  | save_by_earlier_page(Party)
  | undo
  | redo

data PlainTab {
  menu: List<Dish>,
  pick: Text? = none,
  done: List<List<Dish>> = [],
  undone: List<List<Dish>> = [],
}

fn PlainTab.show(edit self, menu: [Dish]) {
  @pick = plain_follow(@pick, @menu, menu)
  @menu = menu
}

fn PlainTab.change_to(edit self, menu: [Dish]) {
  @done.push(@menu)
  @undone.clear()
  @show(menu)
}

fn PlainTab.allows(self, change: Change) -> Bool {
  not (change is :undo and @done.is_empty()) and not (change is :redo and @undone.is_empty())
}

// The model has no rankings, so it can't tell if an example or a link is just like the party. It's
// told by `opened`, which is the menu that the page saved, if it saved one.
fn PlainTab.apply(edit self, change: Change, step: Int, opened: List<Text>?) {
  match change {
    :rename(dinner, name) =>
      @change_to(@menu.map(dish => if dish.name == dinner { Dish { ..dish, name } } else { dish }))
    :swap_out(dinner, newcomer) => {
      @change_to(@menu.filter(dish => dish.name != dinner))
      @change_to(@menu + arrivals([newcomer], step))
    }
    :open_friday | :open_link(_) => {
      if opened is some(names) { @change_to(arrivals(names, step)) }
      @pick = if change is :open_link(link) { link.pick } else { none }
    }
    :save_by_earlier_page(party) => {
      @done.clear()
      @undone.clear()
      @show(arrivals(party.menu, step))
    }
    :undo => {
      @undone.push(@menu)
      @show(@done.pop() else panic("there's nothing to undo"))
    }
    :redo => {
      @done.push(@menu)
      @show(@undone.pop() else panic("there's nothing to redo"))
    }
  }
}

// The changes, and the gestures that make them.

// With so few names, different dinners often have the same one.
const few_names: List<Text> = ["Pizza", "Curry", "Noodles", "Tacos", "Salad", "Steak"]

const friends_party =
  Sample.friday.party().with_dinner_renamed("Pizza", "Steak").with_dinner_renamed("Curry", "Pizza")

fn draw_change(edit rng: Rng, menu: [Dish], dinner: Text, link: Link, step: Int) -> Change {
  free_names = few_names.filter(name => not menu.any(dish => dish.name == name))
  name = free_names[rng.below(free_names.size)]
  if rng.below(4) == 0 { return :rename(dinner, name) }
  match rng.below(6) {
    0 => :rename(dinner, name)
    1 => :swap_out(dinner, name)
    2 => if rng.below(2) == 0 { :open_friday } else { :open_link(link) }
    3 => {
      var party = if rng.below(2) == 0 { copy friends_party } else { Sample.classic.party() }
      party.rename_friend(0, "Friend {step}")
      :save_by_earlier_page(party)
    }
    4 => :undo
    else => :redo
  }
}

fn make_change(tab: BrowserTab, change: Change) {
  match change {
    :rename(dinner, name) => rename_dinner(tab, dinner, name)
    :swap_out(dinner, newcomer) => {
      tab.click("Remove {dinner}")
      enter(tab, "New dinner", newcomer)
    }
    :open_friday => replace_with_example(tab, "Friday night")
    :open_link(link) => {
      tab.visit(link.address)
      agree_to_open(tab)
    }
    :save_by_earlier_page(party) => store_save(tab, json.encode(SavedParty(party)))
    :undo => tab.click("Undo")
    :redo => tab.click("Redo")
  }
}

fn pick_if_none(tab: BrowserTab, edit model: PlainTab, place: Int) {
  if model.pick is not none { return }
  dinner = copy model.menu[place % model.menu.size].name
  tab.click("Pick {dinner}")
  model.pick = dinner
}

// The checks.

test "after any changes, a pick has another name only if its own dinner was given that name" {
  set_time_limit(5m)
  var rng = random.new(each(0..8))
  (editor, watcher) = (open_tab("/"), open_tab("/", browser: "watcher"))
  var edited = PlainTab { menu: arrivals(Sample.friday.party().menu, 0) }
  var watched = copy edited
  var link = Link { address: link_to(friends_party, none), pick: none }
  for step in 1..=14 {
    place = rng.below(edited.menu.size)
    pick_if_none(editor, edit edited, place)
    pick_if_none(watcher, edit watched, place)
    change = draw_change(edit rng, edited.menu, edited.menu[place].name, link, step)
    if not edited.allows(change) { continue }

    // The next link is this party's own, which will have changed by then.
    if change is :open_link(_) { link = Link { address: share(editor), pick: edited.pick } }
    save = save_in(editor)
    make_change(editor, change)
    edited.apply(change, step, if save_in(editor) != save { menu_in(editor) } else { none })
    expect pick_in(editor) == edited.pick

    // The other tab misses some of the saves.
    if rng.below(2) == 0 { continue }
    store_save(watcher, save_in(editor))
    watched.show(edited.menu)
    expect pick_in(watcher) == watched.pick
  }
}
