import ./fixtures { AnyParty }

test "a party reads back as it was" (any_party: AnyParty) {
  party = any_party.build()
  expect json.decode<SavedParty>(json.encode(SavedParty(party))).restore() == party
}

test "a party that breaks a rule isn't restored" {
  good = SavedParty { menu: ["a", "b"], ties: [0, 1], friends: [("Ada", [1, 0])] }
  expect good.restore() is not none
  bad = each(
    SavedParty { ..good, menu: ["a", "A"] },
    SavedParty { ..good, ties: [0, 2] },
    SavedParty { ..good, friends: [("Ada", [1, 1])] },
    SavedParty { ..good, friends: [("Ada", [1, 0, -1])] },
    SavedParty { ..good, friends: [("", [1, 0])] },
  )
  expect bad.restore() is none
}
