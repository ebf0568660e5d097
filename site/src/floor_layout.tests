import ./fixtures { AnyParty, dinners, party_of }

test "a winner keeps its side" {
  meeting = Meeting(party_of("abcde", ["dbcae"]), dinners("abcde"))
  expect List.filled_by(4, round => dinner_on(:left, meeting, round)) == dinners("acdd")
  expect List.filled_by(4, round => dinner_on(:right, meeting, round)) == dinners("bbbe")
}

test "each side's crowd is those who prefer its dinner, and matches its count" (
  any_party: AnyParty,
) {
  party = any_party.build()
  var sitting = Sitting(party)
  sitting.arrange(party.menu)
  for round in 0..party.menu.size - 1 {
    sitting.show(:counted(round))
    staging = stage(sitting)
    [left, right] = staging.camps else panic("a vote has two sides")
    on_floor = staging.friends.filter(spot => spot.at.y < floor_height)
    expect left.count == on_floor.count(spot => spot.at.x < middle)
    expect right.count == on_floor.count(spot => spot.at.x > middle)
    for i, spot in staging.friends {
      if party.friends[i].is_out {
        expect spot.choice is none and spot.at.y > floor_height and spot.at.x < floor_width - 30.0
        expect staging.friends.count(other => other.at.distance_to(spot.at) < 60.0 * spot.scale)
          == 1
        continue
      }

      preferred =
        party.friends[i].ranking.first_where(it => it == left.dinner or it == right.dinner)
      expect spot.choice == preferred and (spot.at.x < middle) == (preferred == left.dinner)
      expect staging.friends[..i].all(other => other.at.distance_to(spot.at) >= 60.0)
    }
  }
}
