import ./fixtures { party_of, with_out }

expect listed(["a"]) == "a" and listed(["a", "b", "c"]) == "a, b and c"

test "the waters are described by who can win" {
  circle = "A whirlpool! a beats b, b beats c and c beats a."
  unbeaten = "d beats every other dinner, so it wins in any order."
  expect describe_tiers([["a", "b", "c"]]) == "{circle} Any dinner can win."
  expect describe_tiers([["a", "b", "c"], ["d"]]) == "{circle} Only these 3 can win."
  expect describe_tiers([["d"], ["a", "b", "c"]]) == "There's a whirlpool, but {unbeaten}"
  expect describe_tiers([["d"], ["a"]]) == "Calm water: {unbeaten}"
}

test "a blockade names the dinners that can't help" {
  alone = Blockade { blockers: ["a"], trapped: ["b"] }
  expect describe_blockade(alone, "b").starts_with("b loses to every other dinner")
  together = Blockade { blockers: ["a"], trapped: ["d", "c", "b"] }
  expect describe_blockade(together, "b").contains("beats b, and beats c and d too")
}

test "a name that's read from right to left is kept apart from the score" {
  vote = Vote { winner: "Pizza", loser: "קארי", for_winner: 2, for_loser: 1 }
  expect describe_vote(vote) == "Pizza beats \u{2068}קארי\u{2069} 2–1"
}

test "a way names who'd step out and who'd come back" {
  var opened = with_out(party_of("ab", ["ab"; 5]), [1, 2])
  for card, name in ["Ada", "דן", "Cleo", "Dev", "Eli"] { opened.rename_friend(card, name) }
  expect describe_movers(Way { movers: [0, 1, 4], has_new_tie_order: false, opened })
    == "\u{2068}דן\u{2069} steps out. Ada and Eli come back."
}
