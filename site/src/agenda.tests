import ./fixtures { dinners, party_of }

test "in a whirlpool of three, the last dinner to enter wins" {
  party = party_of("abc", ["abc", "bca", "cab"])
  (agenda, winner) = each(("abc", "c"), ("bac", "c"), ("bca", "a"), ("cab", "b"))
  expect elected(party, dinners(agenda)) == winner
}

test "each winner meets the next challenger" {
  party = party_of("abcd", ["dabc", "dacb", "bdac"])
  expect hold_votes(party, dinners("abcd")) == [
    Vote { winner: "a", loser: "b", for_winner: 2, for_loser: 1 },
    Vote { winner: "a", loser: "c", for_winner: 3, for_loser: 0 },
    Vote { winner: "d", loser: "a", for_winner: 3, for_loser: 0 },
  ]
}
