import ./fixtures { AnyParty, dinners, every_order, party_of, plain_winner }

test "the favorite enters a whirlpool last" {
  expect find_agenda(party_of("abc", ["abc", "bca", "cab"]), "a") == :agenda(dinners("cba"))
}

test "a dinner can win though everyone prefers another" {
  party = party_of("abcd", ["abcd", "bcda", "cdab"])
  expect find_agenda(party, "d") == :agenda(dinners("cbad"))
}

test "a whirlpool blocks the dinners beneath it" {
  party = party_of("edcba", ["abcde", "bcade", "cabed"])
  expect find_agenda(party, "d")
    == :blocked(Blockade { blockers: dinners("abc"), trapped: dinners("ed") })
  expect find_agenda(party, "e")
    == :blocked(Blockade { blockers: dinners("abcd"), trapped: dinners("e") })
}

test "the tie order alone can block a dinner" {
  expect find_agenda(party_of("ab", ["ab", "ba"]), "a") is :agenda(_)
  expect find_agenda(party_of("ba", ["ab", "ba"]), "a") is :blocked(_)
}

test "the blockers are the dinners that no arrows lead to, and without them the favorite wins" (
  any_party: AnyParty,
) {
  party = any_party.build()
  for favorite in party.menu {
    :blocked(blockade) = find_agenda(party, favorite) else continue
    var reached: List<Dinner> = [favorite]
    for _ in party.menu {
      reached =
        party.menu.filter(dinner => reached.any(it => plain_winner(party, [it, dinner]) == it))
    }

    expect blockade.blockers == party.menu.filter(dinner => not reached.has(dinner))
    if reached.size > 1 {
      expect find_agenda(party.without_dinners(blockade.blockers), favorite) is :agenda(_)
    }
  }
}

test "the search agrees with trying every agenda" (any_party: AnyParty) {
  party = any_party.with_dinners_up_to(5).build()
  winners = every_order(party.menu).map(agenda => plain_winner(party, agenda))
  for favorite in party.menu {
    match find_agenda(party, favorite) {
      :agenda(agenda) => {
        expect agenda.sorted() == party.menu.sorted()
        expect plain_winner(party, agenda) == favorite
      }
      :blocked(_) => expect not winners.has(favorite)
    }
  }
}
