// An agenda is a list of dinners. The first two meet in a vote, and each winner meets the next.
import ./party { Party }
import ./ranking { Dinner, is_order_of, renamed, renamed_in }
import ./voting {
  Vote, a_rename_changes_no_vote, beats, hold_vote, is_room_of, only_the_room_votes,
}

// The dinner that's left when the agenda's last vote is over.
pub fn elected(party: Party, agenda: [Dinner]) -> Dinner {
  require agenda.size > 0
  claim terminates
  claim never panics except ["deep recursion"]
  claim agenda.has(result)

  last = agenda.size - 1
  if last == 0 { return agenda[0] }
  hold_vote(party, elected(party, agenda[..last]), agenda[last]).winner
}

// The agenda's votes, in the order that they're held.
pub fn hold_votes(party: Party, agenda: [Dinner]) -> List<Vote> {
  require agenda.size >= 2
  claim result.size == agenda.size - 1
  claim result[0] == hold_vote(party, agenda[0], agenda[1])
  claim every i in 1..result.size {
    result[i] == hold_vote(party, result[i - 1].winner, agenda[i + 1])
  }

  claim result[result.size - 1].winner == elected(party, agenda)

  var votes = List<Vote>(), holder = agenda[0]
  for next in 1..agenda.size {
    invariant holder == elected(party, agenda[..next])
    invariant next == 1 or votes[0] == hold_vote(party, agenda[0], agenda[1])

    vote = hold_vote(party, holder, agenda[next])
    holder = vote.winner
    votes.push(vote)
  }

  votes
}

pub proof fn only_the_room_elects(room: Party, party: Party, agenda: [Dinner]) {
  require is_room_of(room, party) and agenda.size > 0
  claim elected(room, agenda) == elected(party, agenda)

  spec last = agenda.size - 1
  if last > 0 {
    only_the_room_elects(room, party, agenda[..last])
    only_the_room_votes(room, party, elected(party, agenda[..last]), agenda[last])
  }
}

pub proof fn a_rename_changes_no_winner(
  before: Party,
  after: Party,
  from: Dinner,
  to: Dinner,
  agenda: [Dinner],
) {
  require after.is_renaming_of(before, from, to)
  require agenda.size > 0 and agenda.all(dinner => before.menu.has(dinner))
  claim elected(after, renamed_in(agenda, from, to)) == renamed(elected(before, agenda), from, to)

  spec last = agenda.size - 1
  if last > 0 {
    a_rename_changes_no_winner(before, after, from, to, agenda[..last])
    prove renamed_in(agenda, from, to)[..last] == renamed_in(agenda[..last], from, to)
    a_rename_changes_no_vote(before, after, from, to, elected(before, agenda[..last]), agenda[last])
  }
}

pub spec fn can_win(party: Party, dinner: Dinner) -> Bool {
  any agenda: List<Dinner> {
    is_order_of(agenda, party.menu) and elected(party, agenda) == dinner
  }
}

pub spec fn wins_in_any_order(party: Party, dinner: Dinner) -> Bool {
  every agenda: List<Dinner> {
    if is_order_of(agenda, party.menu) { elected(party, agenda) == dinner }
  }
}

pub spec fn beats_all_others(party: Party, dinner: Dinner) -> Bool {
  every rival in party.menu { rival == dinner or beats(party, dinner, rival) }
}

pub proof fn unbeaten_wins_in_any_order(party: Party, dinner: Dinner) {
  require party.menu.has(dinner)
  claim if beats_all_others(party, dinner) { wins_in_any_order(party, dinner) }

  if beats_all_others(party, dinner) {
    prove every agenda: List<Dinner> {
      if is_order_of(agenda, party.menu) { elected(party, agenda) == dinner }
    } by {
      unbeaten_stays(party, dinner, agenda)
    }
  }
}

proof fn unbeaten_stays(party: Party, dinner: Dinner, agenda: [Dinner]) {
  require beats_all_others(party, dinner) and agenda.all(it => party.menu.has(it))
  claim if agenda.has(dinner) { elected(party, agenda) == dinner }

  if agenda.size > 1 { unbeaten_stays(party, dinner, agenda[..agenda.size - 1]) }
}
