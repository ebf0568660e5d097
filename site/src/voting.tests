import ./fixtures { party_of }

test "majorities can go round in a circle" {
  party = party_of("abc", ["abc", "bca", "cab"])
  expect beats(party, "a", "b") and beats(party, "b", "c") and beats(party, "c", "a")
}

test "a majority wins, whatever the tie order says" {
  party = party_of("abc", ["cba", "bca", "bac", "acb"])
  expect hold_vote(party, "a", "b") == Vote { winner: "b", loser: "a", for_winner: 3, for_loser: 1 }
}

test "a tie goes by the declared order, whichever dinner is named first" {
  party = party_of("ba", ["ab", "ba"])
  tie = Vote { winner: "b", loser: "a", for_winner: 1, for_loser: 1 }
  expect hold_vote(party, "a", "b") == tie and hold_vote(party, "b", "a") == tie
  expect tie.is_tied()
}
