import ./fixtures { AnyParty, dinners, every_order, party_of, plain_winner }

test "a winner, a whirlpool and a loser make three tiers" {
  party = party_of("abcde", ["eacbd", "ecbad", "ebacd"])
  expect tiers(party) == [dinners("e"), dinners("acb"), dinners("d")]
  expect majorities(party).size == 10
}

test "each tier goes round in a circle, and beats all the later ones" (any_party: AnyParty) {
  party = any_party.build()
  var above = List<Dinner>()
  for tier in tiers(party) {
    for i, dinner in tier {
      expect tier.size == 1 or beats(party, dinner, tier[(i + 1) % tier.size])
      expect above.all(stronger => beats(party, stronger, dinner))
    }

    above.extend(tier)
  }

  expect above.sorted() == party.menu.sorted()
}

test "the first tier is the dinners that win some agenda" (any_party: AnyParty) {
  party = any_party.with_dinners_up_to(5).build()
  winners = every_order(party.menu).map(agenda => plain_winner(party, agenda))
  expect tiers(party)[0].sorted() == party.menu.filter(dinner => winners.has(dinner))
}
