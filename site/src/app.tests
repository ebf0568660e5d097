import json
import test_tabs { BrowserTab, css, open_tab, wait }
import ./fixtures { AnyParty, plain_winner }
import ./gestures { open_example }
import ./readings { agenda_in, has_arrow }
import ./samples { Sample }
import ./saved { SavedParty }
import ./setups { open_with, open_with_save }

with test_tabs

test "the pool has an arrow and a score for every majority" {
  tab = open_tab("/")
  votes: List<(Text, Text, Text)> = [
    ("Pizza", "Curry", "5–2"), ("Noodles", "Pizza", "4–3"), ("Pizza", "Tacos", "4–3"),
    ("Pizza", "Salad", "7–0"), ("Curry", "Noodles", "5–2"), ("Tacos", "Curry", "4–3"),
    ("Salad", "Curry", "4–3"), ("Tacos", "Noodles", "4–3"), ("Noodles", "Salad", "5–2"),
    ("Tacos", "Salad", "7–0"),
  ]
  for (winner, loser, score) in votes { expect has_arrow(tab, "{winner} beats {loser} {score}") }

  expect tab.count(css(".current")) == 10
  expect tab.texts(css(".score")) == votes.map(vote => vote.2)
  expect tab.texts(css(".seat .name")) == ["Pizza", "Tacos", "Salad", "Curry", "Noodles"]
  expect tab.has_text(
    css(".waters"),
    "Curry beats Noodles and Noodles beats Pizza. Any dinner can win.",
  )
}

test "a full table with a long name fits a phone" {
  set_time_limit(120s)
  tab = open_tab("/")
  tab.resize(360, 740)
  open_example(tab, "Stuck behind a wall")
  tab.type("New dinner", "W".repeat(24))
  tab.press("enter")
  for dinner in ["Sushi", "Omelet"] {
    tab.press_in("Pick {dinner}", "enter")
    expect not tab.overflows_horizontally(css("html"))
  }

  tab.click("Pick {"W".repeat(24)}")
  tab.click("Try an order anyway")
  expect not tab.overflows_horizontally(css("html"))
}

test "the keyboard can undo and redo" {
  tab = open_tab("/")
  tab.click("Send Gus home")
  tab.press("ctrl+z")
  expect tab.count(css(".ballot")) == 7
  tab.press("ctrl+shift+z")
  expect tab.count(css(".ballot")) == 6
}

test "for parties of every size, what the page offers is what a plain election gives" {
  set_time_limit(5m)
  seed = each(0..12)
  party = AnyParty { dinner_count: 2 + seed % 6, friend_count: 12 - seed, seed: u32(seed) }.build()
  tab = open_with(party)
  for dinner in party.menu {
    tab.click("Pick {dinner}")
    blockers = tab.texts(css(".blockers .name"))
    if blockers.is_empty() {
      agenda = agenda_in(tab)
      expect agenda.sorted() == party.menu and plain_winner(party, agenda) == dinner
    } else {
      trapped = tab.texts(css(".trapped .name"))
      expect trapped.has(dinner) and (blockers + trapped).sorted() == party.menu
      expect blockers.all(
        blocker => trapped.all(it => plain_winner(party, [it, blocker]) == blocker)
      )
    }
  }
}

test "random clicking and typing breaks nothing" {
  set_time_limit(120s)
  open_tab("/").run_random_steps(60)
}

test "an arrow's head is drawn at the loser's plate" {
  tab = open_tab("/")
  head = tab.bounding_box(css(".current[aria-label='Pizza beats Salad 7–0'] .head"))
  (pizza, salad) = (tab.bounding_box("Pick Pizza"), tab.bounding_box("Pick Salad"))
  expect (head.y - salad.y).abs() < (head.y - pizza.y).abs()
  expect salad.x < head.x < salad.x + salad.width
}

// Outside a pair of isolating marks, no sentence has a Hebrew letter or a mark that sets a
// direction.
fn expect_names_isolated(tab: BrowserTab) {
  for sentence in tab.texts(css("h2, p, button, .wins, .legend")) {
    var depth = 0
    for letter in sentence.chars {
      match letter {
        '\u{2066}'..='\u{2068}' => depth += 1
        '\u{2069}' => depth -= 1
        'א'..='ת' | '\u{202a}'..='\u{202e}' => expect depth > 0
        else => expect depth >= 0
      }
    }

    expect depth == 0
  }
}

test "no name can reorder the sentence that it's in, on any screen" {
  set_time_limit(120s)
  var saved = SavedParty(each(Sample.wall, Sample.compromise).party())
  stray_marks = each("", "\u{2069}\u{202e}\u{2067}")
  for i, edit dinner in saved.menu { dinner = "מרק{stray_marks}{i}" }
  tab = open_with_save(json.encode(saved))
  tab.set_frame_rate(4)
  expect_names_isolated(tab)
  for dinner in saved.menu[3..] {
    tab.click("Pick {dinner}")
    expect_names_isolated(tab)
  }

  tab.click("Try an order anyway")
  expect_names_isolated(tab)
  tab.click("Pick {saved.menu[0]}")
  while not tab.is_visible("Replay") {
    wait(2s)
    expect_names_isolated(tab)
  }
}
