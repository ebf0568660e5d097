import test_tabs { css, open_tab, wait }

with test_tabs

test "a pick plays through its votes, and ends with the pick" {
  tab = open_tab("/")
  tab.click("Pick Salad")
  expect tab.is_visible("Order, order! We'll have 4 votes.")
  lines = [
    "Tacos or Pizza? Everyone walks to the one they rank higher.",
    "Pizza beats Tacos 4–3.",
    "Noodles challenges Pizza.",
    "Noodles beats Pizza 4–3.",
    "Curry challenges Noodles.",
    "Curry beats Noodles 5–2.",
    "Salad challenges Curry.",
    "Salad beats Curry 4–3.",
    "It's Salad for dinner! And yet every single friend would rather have Pizza.",
  ]
  for line in lines {
    wait(2s)
    expect tab.is_visible(line)
  }

  expect tab.texts(css(".result")) == ["🍕 4–3 🌮", "🍜 4–3 🍕", "🍛 5–2 🍜", "🥗 4–3 🍛"]
  expect tab.is_disabled("Next vote")
  tab.click("Replay")
  wait(4s)
  expect tab.texts(css(".result")) == ["🍕 4–3 🌮", "…", "…", "…"]
}

test "a pause lets the count finish, and calls no more votes" {
  tab = open_tab("/")
  tab.click("Pick Salad")
  wait(2s)
  tab.click("Pause")
  expect tab.texts(css(".result")) == ["…", "…", "…", "…"]
  wait(1m)
  expect tab.is_visible("Pizza beats Tacos 4–3.")
  expect tab.attribute(css(".current:not(.faded)"), "aria-label") == "Pizza beats Tacos 4–3"
  tab.click("Play")
  wait(3s)
  expect tab.is_visible("Noodles challenges Pizza.")
}

test "stepping quickly doesn't let an earlier count arrive late" {
  tab = open_tab("/")
  tab.click("Pick Salad")
  expect tab.is_disabled("Previous vote")
  tab.click("Vote 4")
  wait(1s)
  tab.click("Next vote")
  tab.click("Previous vote")
  tab.click("Previous vote")
  wait(1m)
  expect tab.is_visible("Curry beats Noodles 5–2.")
}

test "a new pick in the middle of a meeting starts over" {
  tab = open_tab("/")
  tab.click("Pick Salad")
  wait(10s)
  tab.click("Pick Tacos")
  expect tab.texts(css(".result")) == ["…", "…", "…", "…"]
  wait(1m)
  expect tab.is_visible(
    "It's Tacos for dinner! And yet 4 of the 7 friends would rather have Pizza."
  )
}
