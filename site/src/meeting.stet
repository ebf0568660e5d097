// An agenda with its votes, and the scenes that act it out.
import ./agenda { elected, hold_votes }
import ./party { Party }
import ./ranking { Dinner, is_order_of }
import ./voting { Vote, hold_vote }

pub data Meeting { agenda: List<Dinner>, votes: List<Vote>, winner: Dinner }

// Every vote is counted here, from one party, before any of them is shown.
pub fn Meeting.new(party: Party, agenda: [Dinner]) -> Meeting {
  require is_order_of(agenda, party.menu)
  claim result.agenda == agenda and result.votes == hold_votes(party, agenda)
  claim result.is_held_by(party)
  claim result.winner == result.votes[agenda.size - 2].winner

  Meeting { agenda, votes: hold_votes(party, agenda), winner: elected(party, agenda) }
}

// The agenda has the whole menu, each winner meets the next dinner, and every vote is this party's.
pub spec fn Meeting.is_held_by(self, party: Party) -> Bool {
  is_order_of(@agenda, party.menu)
    and 1 <= @votes.size
    and @votes.size == @agenda.size - 1
    and @winner == elected(party, @agenda)
    and @winner == @holder(@votes.size)
    and every round, vote in @votes { vote == hold_vote(party, @holder(round), @agenda[round + 1]) }
}

// The dinner that's challenged in this round.
pub spec fn Meeting.holder(self, round: Int) -> Dinner {
  require 0 <= round <= @votes.size and @agenda.size > 0

  if round == 0 { @agenda[0] } else { @votes[round - 1].winner }
}

// In each round the friends cross the floor, and then they're counted. Rounds start from 0.
pub type Scene = lobby | crossing(round: Int) | counted(round: Int) | crowned

pub fn Scene.round(self) -> Int? {
  match self {
    :crossing(round) | :counted(round) => round
    :lobby | :crowned => none
  }
}

// Whether a round's result has been announced by now.
pub fn Scene.has_counted(self, round: Int) -> Bool {
  match self {
    :lobby => false
    :crossing(current) => round < current
    :counted(current) => round <= current
    :crowned => true
  }
}

pub fn Meeting.has(self, scene: Scene) -> Bool {
  scene.round() is none or @vote_in(scene) is not none
}

pub fn Meeting.vote_in(self, scene: Scene) -> Vote? {
  claim match scene {
    :crossing(round) | :counted(round) => result == @votes.get(round)
    :lobby | :crowned => result is none
  }

  @votes.get(try scene.round())
}

pub fn Meeting.after(self, scene: Scene) -> Scene {
  claim if @votes.size > 0 and @has(scene) { @has(result) }

  // Stepping on never stalls, skips a vote or holds one twice.
  claim result is :crossing(_) | :crowned
  claim every round in 0..@votes.size {
    result.has_counted(round) == (scene.has_counted(round) or scene.round() == round)
  }

  match scene {
    :lobby => :crossing(0)
    :crossing(round) | :counted(round) if round + 1 < @votes.size => :crossing(round + 1)
    else => :crowned
  }
}

pub fn Meeting.before(self, scene: Scene) -> Scene {
  claim if @votes.size > 0 and @has(scene) { @has(result) }

  // Stepping back and then on comes to the same vote again.
  claim if @votes.size > 0
      and @has(scene)
      and scene is not :lobby
      and @after(result) returns again {
    again.round() == scene.round()
  }

  match scene {
    :crowned => :crossing(@votes.size - 1)
    :crossing(round) | :counted(round) if round > 0 => :crossing(round - 1)
    else => :lobby
  }
}
