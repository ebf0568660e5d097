import ./fixtures { AnyParty, party_of }
import ./meeting { Meeting }
import ./narration { narrate }
import ./odds { long_shot, standings }
import ./pool_layout { lay_out }
import ./search { find_agenda }
import ./wording { describe_waters }

test "majorities can go round in a circle" {
  party = party_of("abc", ["abc", "bca", "cab"])
  expect beats(party, "a", "b") and beats(party, "b", "c") and beats(party, "c", "a")
}

test "a majority wins, whatever the tie order says" {
  party = party_of("abc", ["cba", "bca", "bac", "acb"])
  expect hold_vote(party, "a", "b") == Vote { winner: "b", loser: "a", for_winner: 3, for_loser: 1 }
}

test "a tie goes by the declared order, whichever dinner is named first" {
  party = party_of("ba", ["ab", "ba"])
  tie = Vote { winner: "b", loser: "a", for_winner: 1, for_loser: 1 }
  expect hold_vote(party, "a", "b") == tie and hold_vote(party, "b", "a") == tie
  expect tie.is_tied()
}

test "every count and answer is what it would be if those who are out had gone home" (
  any_party: AnyParty,
) {
  party = any_party.with_dinners_up_to(5).build()
  voters = party.friends.filter(friend => not friend.is_out)
  room = Party.from_parts(party.menu, party.profiles, party.tie_order, voters)
    else panic("nobody is in the room")
  expect lay_out(party) == lay_out(room) and describe_waters(party) == describe_waters(room)
  expect standings(party) == standings(room) and long_shot(party) == long_shot(room)
  expect party.menu.all(dinner => find_agenda(party, dinner) == find_agenda(room, dinner))
  meeting = Meeting(party, party.menu)
  expect meeting == Meeting(room, party.menu)
  expect narrate(party, meeting, :crowned) == narrate(room, meeting, :crowned)
}
