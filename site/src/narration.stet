// What the chair says in each scene of a meeting.
import ./agenda { beats_all_others, unbeaten_wins_in_any_order, wins_in_any_order }
import ./meeting { Meeting, Scene }
import ./names { isolated }
import ./party { Party }
import ./ranking { Dinner }
import ./voting { beats, hold_vote }
import ./wording { describe_vote }

const no_regrets = "It would have won in any order."

pub fn narrate(party: Party, meeting: Meeting, scene: Scene) -> Text {
  // The last words name the meeting's winner, and the regrets are that dinner's.
  claim if scene is :crowned {
    result.starts_with("It's {isolated(meeting.winner)} for dinner!")
      and result.ends_with(regrets(party, meeting.winner))
  }

  (agenda, votes) = (meeting.agenda.map(isolated), meeting.votes)
  match scene {
    :lobby => "Order, order! We'll have {votes.size.with_noun("vote", "votes")}."
    :crossing(0) => "{agenda[0]} or {agenda[1]}? Everyone walks to the one they rank higher."
    :crossing(round) => "{agenda[round + 1]} challenges {isolated(votes[round - 1].winner)}."
    :counted(round) => "{describe_vote(votes[round])}."
    :crowned => "It's {isolated(meeting.winner)} for dinner! {regrets(party, meeting.winner)}"
  }
}

// Names the dinner that would have beaten the winner by the most, had they met.
fn regrets(party: Party, winner: Dinner) -> Text {
  require party.menu.has(winner)
  claim (result == no_regrets) == beats_all_others(party, winner)
  claim if result == no_regrets { wins_in_any_order(party, winner) }

  proof unbeaten_wins_in_any_order(party, winner)
  rivals = party.menu.filter(rival => beats(party, rival, winner))
  worst = rivals.map(rival => hold_vote(party, rival, winner)).min_by(vote => vote.for_loser)
  vote = worst else return no_regrets
  preferred = isolated(vote.winner)
  if vote.for_loser == 0 {
    return "And yet every single friend would rather have {preferred}."
  }

  "And yet {vote.for_winner} of the {party.voter_count()} friends would rather have {preferred}."
}
