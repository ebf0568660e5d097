import ./fixtures {
  AnyParty, dinners, every_order, friends_who_rank, party_of, plain_winner, with_out,
}

fn is_accepted(menu: Str, tie_order: Str, rankings: [Str]) -> Bool {
  Party.from_names(dinners(menu), dinners(tie_order), friends_who_rank(rankings)) is not none
}

test "every ranking has each dinner exactly once" {
  expect is_accepted("abc", "cab", ["abc", "bca"])
  broken = each("ab", "abb", "abd", "abca", "")
  expect not is_accepted("abc", "cab", ["abc", broken])
  expect not is_accepted("abc", broken, ["abc"])
}

test "a party has 2 to 7 different dinners, and 1 to 12 friends" {
  expect not is_accepted("a", "a", ["a"])
  expect not is_accepted("aab", "ab", ["ab"])
  expect is_accepted("abcdefg", "abcdefg", ["abcdefg"])
  expect not is_accepted("abcdefgh", "abcdefgh", ["abcdefgh"])
  expect not is_accepted("ab", "ab", [])
  expect is_accepted("ab", "ab", ["ab"; 12])
  expect not is_accepted("ab", "ab", ["ab"; 13])
}

test "adding or removing a dinner leaves the others in their order" {
  longer = party_of("cab", ["abc", "cba"]).with_dinner("d", 1)
  expect longer.friends.map(friend => friend.ranking.join("")) == ["abcd", "cbad"]
  shorter = longer.without_dinner("a")
  expect shorter.friends.map(friend => friend.ranking.join("")) == ["bcd", "cbd"]
  expect shorter.menu == dinners("bcd") and shorter.tie_order == dinners("cbd")
}

test "removing several dinners leaves the others in their order" {
  smaller = party_of("dbeca", ["abcde", "ecdab"]).without_dinners(dinners("da"))
  expect smaller.friends.map(friend => friend.ranking.join("")) == ["bce", "ecb"]
  expect smaller.menu == dinners("bce") and smaller.tie_order == dinners("bec")
}

test "a change to one friend leaves the others alone" {
  var party = party_of("abc", ["acb", "bca", "cab"])
  party.add_friend("Zoe")
  party.remove_friend(0)
  party.set_ranking(1, dinners("cba"))
  party.rename_friend(0, "Max")
  summary = party.friends.map(friend => "{friend.name} {friend.ranking.join("")}")
  expect summary == ["Max bca", "cab cba", "Zoe abc"]
}

fn colors_of(party: Party) -> List<Int> { party.profiles.map(profile => profile.id.color) }

test "a new dinner takes the first color that's free" {
  party = party_of("abcdefg", ["abcdefg"]).without_dinners(dinners("eb"))
  expect colors_of(party) == [0, 2, 3, 5, 6]
  expect colors_of(party.with_dinner("x", 1).with_dinner("y", 2)) == [0, 2, 3, 5, 6, 1, 4]
}

fn who_is_out(party: Party) -> List<Text> {
  party.friends.filter(friend => friend.is_out).map(friend => copy friend.name)
}

test "stepping out and coming back leaves the party as it was" {
  party = party_of("abc", ["acb", "bca", "cab"])
  var changed = with_out(party, [1])
  expect changed != party and changed.voter_count() == 2 and who_is_out(changed) == ["bca"]
  changed.set_out(1, false)
  expect changed == party
}

test "someone is always in the room" {
  party = with_out(party_of("abc", ["acb", "bca", "cab"]), [0, 2])
  expect List.filled_by(3, friend => party.is_last_in_room(friend)) == [false, true, false]
  nobody = party.friends.map(friend => Friend { ..friend, is_out: true })
  expect Party.from_parts(party.menu, party.profiles, party.tie_order, nobody) is none
}

test "changes reach a friend who's out and leave them out, and a new friend is in the room" {
  var party =
    with_out(party_of("abcd", ["cbad", "abcd"]), [0]).with_dinner("e", 1).without_dinner("b")
  expect party.friends[0].ranking == dinners("cade")
  party.shuffle_rankings(1)
  party.add_friend("Zoe")
  expect party.friends[0].ranking != dinners("cade") and who_is_out(party) == ["cbad"]
}

test "a renamed dinner keeps its color and its places, even with a friend who's out" {
  party = with_out(party_of("cab", ["abc", "bca"]), [1]).with_dinner_renamed("a", "z")
  expect party.menu == dinners("zbc") and party.tie_order == dinners("czb")
  expect party.friends.map(friend => friend.ranking.join("")) == ["zbc", "bcz"]
  expect colors_of(party) == [0, 1, 2] and who_is_out(party) == ["bca"]
}

test "a rename changes no agenda's winner, apart from the name" (any_party: AnyParty, place: u8) {
  party = any_party.with_dinners_up_to(4).build()
  dinner = party.menu[place % party.menu.size]
  changed = party.with_dinner_renamed(dinner, "z")
  for agenda in every_order(party.menu) {
    expect plain_winner(changed, dinners(agenda.join("").replace(dinner, "z")))
      == plain_winner(party, agenda).replace(dinner, "z")
  }
}
