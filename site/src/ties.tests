import ./fixtures { AnyParty, dinners, every_order, party_of, plain_can_win }

test "a tie order can lead the favorite to a dinner that beats it outright" {
  expect find_tie_order(party_of("abc", ["acb", "bac"]), "c") == dinners("cba")
  expect find_tie_order(party_of("abc", ["acb", "abc"]), "c") is none
}

test "a tie order is found just if one of them all would work" (any_party: AnyParty) {
  party = any_party.with_dinners_up_to(4).build()
  for favorite in party.menu {
    working = every_order(party.menu).filter(order => {
      var changed = copy party
      changed.set_tie_order(order)
      plain_can_win(changed, favorite)
    })

    found = find_tie_order(party, favorite)
    expect if found is some(order) { working.has(order) } else { working.is_empty() }
  }
}
