// How a two-way vote is counted.
import ./party { Party }
import ./ranking { Dinner, a_rename_keeps_preferences, ranks_above, renamed }

pub data Vote { winner: Dinner, loser: Dinner, for_winner: Int, for_loser: Int }

pub fn Vote.is_tied(self) -> Bool { @for_winner == @for_loser }

pub spec fn Vote.is_between(self, first: Dinner, second: Dinner) -> Bool {
  (@winner == first and @loser == second) or (@winner == second and @loser == first)
}

// Whether this is how the party votes on two of its dinners.
pub spec fn Vote.is_true_of(self, party: Party) -> Bool {
  are_rivals(party, @winner, @loser) and self == hold_vote(party, @winner, @loser)
}

// How many friends in the room would rather have `dinner` than `rival`.
fn support(party: Party, dinner: Dinner, rival: Dinner) -> Int {
  party.friends.count(friend => friend.votes_for(dinner, rival))
}

pub fn beats(party: Party, dinner: Dinner, rival: Dinner) -> Bool {
  (ayes, noes) = (support(party, dinner, rival), support(party, rival, dinner))
  ayes > noes or (ayes == noes and ranks_above(party.tie_order, dinner, rival))
}

// Whether `dinner` would beat `rival` if the tie order were on its side.
pub fn holds_its_own(party: Party, dinner: Dinner, rival: Dinner) -> Bool {
  2 * support(party, dinner, rival) >= party.voter_count()
}

pub fn hold_vote(party: Party, first: Dinner, second: Dinner) -> Vote {
  spec won = result.winner
  spec lost = result.loser
  claim (won == first and lost == second) or (won == second and lost == first)
  claim result.for_winner == party.voters().count(friend => ranks_above(friend.ranking, won, lost))
  claim result.for_loser == party.voters().count(friend => ranks_above(friend.ranking, lost, won))

  // A minority never wins.
  claim result.for_winner >= result.for_loser

  // Nobody in the room is missed or counted twice, and only the declared order settles a tie.
  claim if are_rivals(party, first, second) {
    result.for_winner + result.for_loser == party.voters().size
      and (result.for_winner > result.for_loser or ranks_above(party.tie_order, won, lost))
  }

  proof each_voter_takes_a_side(party, first, second)
  (winner, loser) = if beats(party, second, first) { (second, first) } else { (first, second) }
  Vote {
    winner,
    loser,
    for_winner: support(party, winner, loser),
    for_loser: support(party, loser, winner),
  }
}

pub spec fn are_rivals(party: Party, first: Dinner, second: Dinner) -> Bool {
  first != second and party.menu.has(first) and party.menu.has(second)
}

proof fn each_voter_takes_a_side(party: Party, first: Dinner, second: Dinner) {
  claim if are_rivals(party, first, second) {
    support(party, first, second) + support(party, second, first) == party.voter_count()
  }
}

// Of any two dinners, exactly one beats the other, so it doesn't matter which is named first.
pub proof fn one_beats_the_other(party: Party, first: Dinner, second: Dinner) {
  claim not (beats(party, first, second) and beats(party, second, first))
  claim if are_rivals(party, first, second) {
    beats(party, first, second) or beats(party, second, first)
  }
}

// Under any tie order, a dinner has to hold its own to win. If it comes first, that's enough.
pub proof fn only_ties_can_turn(party: Party, other: Party, dinner: Dinner, rival: Dinner) {
  require other.differs_only_in_ties(party)
  claim if are_rivals(party, dinner, rival) {
    if not holds_its_own(party, dinner, rival) {
      not beats(other, dinner, rival)
    } else if ranks_above(other.tie_order, dinner, rival) {
      not beats(other, rival, dinner)
    }
  }

  each_voter_takes_a_side(party, dinner, rival)
}

// Adding or removing a dinner never changes the vote between two others.
pub proof fn other_votes_stay(smaller: Party, larger: Party, first: Dinner, second: Dinner) {
  require smaller.is_part_of(larger) and smaller.menu.has(first) and smaller.menu.has(second)
  claim beats(smaller, first, second) == beats(larger, first, second)
  claim hold_vote(smaller, first, second) == hold_vote(larger, first, second)
}

// `room` is the party as it would be if those who are out didn't exist.
pub spec fn is_room_of(room: Party, party: Party) -> Bool {
  room.menu == party.menu and room.tie_order == party.tie_order and room.friends == party.voters()
}

pub proof fn only_the_room_votes(room: Party, party: Party, first: Dinner, second: Dinner) {
  require is_room_of(room, party)
  claim beats(room, first, second) == beats(party, first, second)
  claim hold_vote(room, first, second) == hold_vote(party, first, second)
}

pub proof fn a_rename_changes_no_vote(
  before: Party,
  after: Party,
  from: Dinner,
  to: Dinner,
  first: Dinner,
  second: Dinner,
) {
  require after.is_renaming_of(before, from, to)
    and before.menu.has(first)
    and before.menu.has(second)

  spec vote = hold_vote(before, first, second)
  claim hold_vote(after, renamed(first, from, to), renamed(second, from, to))
    == Vote { ..vote, winner: renamed(vote.winner, from, to), loser: renamed(vote.loser, from, to) }

  a_rename_keeps_support(before, after, from, to, first, second)
  a_rename_keeps_support(before, after, from, to, second, first)
  a_rename_keeps_preferences(before.tie_order, from, to, second, first)
}

proof fn a_rename_keeps_support(
  before: Party,
  after: Party,
  from: Dinner,
  to: Dinner,
  dinner: Dinner,
  rival: Dinner,
) {
  require after.is_renaming_of(before, from, to)
  require before.menu.has(dinner) and before.menu.has(rival)
  claim support(after, renamed(dinner, from, to), renamed(rival, from, to))
    == support(before, dinner, rival)

  prove every i, friend in before.friends {
    after.friends[i].votes_for(renamed(dinner, from, to), renamed(rival, from, to))
      == friend.votes_for(dinner, rival)
  }
}
