import ./fixtures { AnyParty, dinners, party_of }

test "a winner keeps its side" {
  meeting = Meeting(party_of("abcde", ["dbcae"]), dinners("abcde"))
  expect List.filled_by(4, round => dinner_on(:left, meeting, round)) == dinners("acdd")
  expect List.filled_by(4, round => dinner_on(:right, meeting, round)) == dinners("bbbe")
}

test "each side's crowd is those who prefer its dinner, and matches its count" (
  any_party: AnyParty,
) {
  party = any_party.build()
  var sitting = Sitting(party)
  sitting.arrange(party.menu)
  for round in 0..party.menu.size - 1 {
    sitting.show(:counted(round))
    staging = stage(sitting)
    [left, right] = staging.camps else panic("a vote has two sides")
    expect left.count == staging.friends.count(spot => spot.at.x < middle)
    expect right.count == staging.friends.count(spot => spot.at.x > middle)
    for i, spot in staging.friends {
      preferred =
        party.friends[i].ranking.first_where(it => it == left.dinner or it == right.dinner)
      expect spot.choice == preferred and (spot.at.x < middle) == (preferred == left.dinner)
      expect staging.friends[..i].all(other => other.at.distance_to(spot.at) >= 60.0)
    }
  }
}
