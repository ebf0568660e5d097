import ./fixtures { dinners, party_of }

test "the last word is about the vote that was never held" {
  party = party_of("abcd", ["abcd", "bcda", "cdab"])
  expect regrets(party, "d") == "And yet every single friend would rather have c."
  expect regrets(party, "b") == "And yet 2 of the 3 friends would rather have a."
  expect regrets(party_of("ab", ["ba"]), "b") == "It would have won in any order."
}

test "a challenger meets the last vote's winner, which may not be the last to enter" {
  party = party_of("abc", ["abc", "bac"])
  meeting = Meeting(party, dinners("abc"))
  expect narrate(party, meeting, :counted(0)) == "a beats b 1–1 by the tie order."
  expect narrate(party, meeting, :crossing(1)) == "c challenges a."
}
