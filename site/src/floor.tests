import random
import test_tabs { BrowserTab, css, open_tab, wait }
import ./fixtures { AnyParty, with_out }
import ./gestures { enter }
import ./readings { expect_door_clear }
import ./samples { Sample }
import ./saved { SavedParty }
import ./setups { open_with }

with test_tabs

test "each friend holds up their vote, and each side shows its count" {
  tab = open_tab("/")
  tab.click("Pick Salad")
  tab.click("Vote 3")
  expect tab.texts(css(".voter-name")) == ["Ada", "Ben", "Cleo", "Dev", "Eli", "Fay", "Gus"]
  expect tab.texts(css(".sign")) == ["🍛", "🍛", "🍜", "🍛", "🍛", "🍜", "🍛"]
  expect tab.count(css(".count")) == 0
  wait(3s)
  expect tab.texts(css(".count")) == ["2", "5"] and tab.texts(css(".count.won")) == ["5"]
}

test "a friend ends up on the rug below the dinner that they prefer" {
  tab = open_tab("/")
  tab.set_reduced_motion(true)
  tab.click("Pick Salad")
  tab.click("Vote 3")
  for (name, dinner, side) in [("Ada", "Curry", "right"), ("Cleo", "Noodles", "left")] {
    rug = tab.bounding_box(css(".camp.{side} .rug"))
    expect rug.x < tab.bounding_box(css(".voter-name", text: name)).x < rug.x + rug.width
    expect rug.x < tab.bounding_box(css(".served .name", text: dinner)).x < rug.x + rug.width
  }
}

test "each count is drawn over its own side's rug" {
  tab = open_tab("/")
  tab.set_reduced_motion(true)
  tab.click("Pick Salad")
  tab.click("Vote 3")
  wait(3s)
  for (count, side) in [("5", "right"), ("2", "left")] {
    rug = tab.bounding_box(css(".camp.{side} .rug"))
    expect rug.x < tab.bounding_box(css(".count", text: count)).x < rug.x + rug.width
  }
}

test "at the crowning, each friend shows where they ranked the winner" {
  tab = open_tab("/")
  tab.click("Pick Salad")
  expect tab.count(css(".crown")) == 0
  wait(1m)
  expect tab.count(css(".crown")) == 1 and tab.texts(css(".served .name")) == ["Salad"]
  expect tab.texts(css(".sign")) == ["5th", "3rd", "4th", "5th", "5th", "4th", "3rd"]
  expect tab.count(css(".voter .glum")) == 3
}

test "a friend who's out waits by the door in every scene, and holds no sign" {
  set_time_limit(120s)
  expect open_tab("/", browser: "other").count(css(".door")) == 0
  tab = open_with(with_out(Sample.friday.party(), [0]))
  tab.set_reduced_motion(true)
  for (button, signs) in [("Pick Pizza", 0), ("Vote 4", 6), ("Next vote", 6)] {
    tab.click(button)
    expect tab.texts(css(".voter.out .voter-name")) == ["Ada"]
    expect tab.count(css(".sign")) == signs and tab.count(css(".voter.out .sign")) == 0
    (door, ada) = (tab.bounding_box(css(".door")), tab.bounding_box(css(".voter.out")))
    expect door.x < ada.x < door.x + 2.0 * door.width and door.y < ada.y < door.y + door.height
    expect_door_clear(tab)
  }

  expect tab.count(css(".crown")) == 1
}

test "however many are out, they fit in the hall and cover nothing" {
  set_time_limit(120s)
  count = each(1, 8, 9, 11)
  party = AnyParty { dinner_count: 7, friend_count: 12, seed: 1 }.build()
  tab = open_with(with_out(party, List.filled_by(count, friend => friend)))
  tab.resize(320, 800)
  tab.set_reduced_motion(true)
  tab.click(css(".suggestion"))
  tab.click("Vote 1")
  wait(3s)
  expect tab.count(css(".voter.out")) == count and tab.count(css(".count")) == 2
  expect_door_clear(tab)
}

// The first few friends rank Pizza above Curry, and the first few are out.
fn open_with_friends(names: [Text], for_pizza: Int, out: Int) -> BrowserTab {
  saved = SavedParty {
    menu: ["Pizza", "Curry"],
    ties: [0, 1],
    friends: List.filled_by(
      names.size,
      i => (copy names[i], if i < for_pizza { [0, 1] } else { [1, 0] }),
    ),
    out: List.filled_by(names.size, i => i < out),
  }

  tab = open_with(saved.restore() else panic("the names were refused"))
  tab.set_reduced_motion(true)
  tab
}

fn expect_names_apart(tab: BrowserTab) {
  names = tab.bounding_boxes(css(".voter-name"))
  for i, name in names { expect not names[..i].any(other => other.overlaps(name)) }
}

const long_names: List<Text> = [
  "Alexandra", "Mohammed", "Emmanuel", "Guillermo", "Rosemary", "Christopher", "Margaret",
  "Benjamin", "Samantha", "Jonathan", "Elizabeth", "Muhammad",
]

test "twelve long names keep apart before the vote, at the count and at the crowning" {
  set_time_limit(120s)
  (width, out) = (each(320, 390, 1280), each(0, 11))
  tab = open_with_friends(long_names, 8, out)
  tab.resize(width, 800)
  tab.click("Pick Pizza")
  if out > 0 { tab.click("Try an order anyway") }
  expect_names_apart(tab)
  tab.click("Vote 1")
  wait(3s)
  expect tab.texts(css(".count")) == if out == 0 { ["4", "8"] } else { ["1", "0"] }
  expect_names_apart(tab)
  tab.click("Next vote")
  expect tab.count(css(".crown")) == 1
  expect_names_apart(tab)
}

// A count of letters says little about how wide these are drawn.
const letters: List<Text> = ["W", "m", "i", "@", "Щ", "寿", "🦑", "ஔ", "ش", "﷽", "⸻"]

test "whatever the names, the crowds and the window's width, no two names overlap" {
  set_time_limit(5m)
  var rng = random.new(each(0..6))
  names = List.filled_by(12 - rng.below(4), i => {
    "{letters[rng.below(letters.size)].repeat(1 + rng.below(10))}{i}"
  })

  tab = open_with_friends(names, rng.below(13), rng.below(names.size))
  tab.click(css(".suggestion"))
  tab.click("Pause")
  enter(tab, "Name of friend {1 + rng.below(names.size)}", "W".repeat(24))
  for button in ["Vote 1", "Next vote"] {
    tab.click(button)

    // The names' type is larger up to 480 wide.
    for width in [1280, 320, 480, 481] {
      tab.resize(width, 800)
      wait(100ms)
      expect_names_apart(tab)
    }
  }
}

test "the widest names of four letters keep apart too" {
  set_time_limit(120s)
  tab = open_with_friends(["WWWW", "WWWm", "mWWW", "@@@@", "W@WW"], 5, each(0, 4))
  tab.resize(320, 800)
  wait(100ms)
  expect_names_apart(tab)
}

test "a short name is whole and at full size, even between long ones" {
  set_time_limit(120s)
  (width, type_size) = each((320, 15.0), (1280, 12.0))
  tab = open_with_friends(["Alexandra", "Cleo", "Mohammed", "Cl", "eo", "Gemma"], 6, 0)
  tab.resize(width, 800)
  wait(100ms)
  shown = tab.texts(css(".voter-name"))
  expect shown[1] == "Cleo" and shown[5] == "Gemma"
  boxes = tab.bounding_boxes(css(".voter-name"))
  scale = 1.3 * tab.bounding_box(css(".boards")).width / floor_width
  expect boxes[1].height >= type_size * scale and boxes[1].width >= 2.0 * type_size * scale
  expect (boxes[1].width - boxes[3].width - boxes[4].width).abs() < 1.0
}
