// The shape that the majorities make: which dinners go round in whirlpools, and which stand alone.
import ./party { Party }
import ./ranking { Dinner }
import ./search { find_agenda }
import ./voting { Vote, beats, hold_vote }

// Each pair of dinners has just one of these votes, counted as in a meeting, and there are no
// others.
pub spec fn are_the_majorities(party: Party, votes: [Vote]) -> Bool {
  votes.all(vote => vote.is_true_of(party)) and every first in party.menu {
    every second in party.menu {
      first == second or votes.count(vote => vote.is_between(first, second)) == 1
    }
  }
}

// The vote between each pair of dinners.
pub fn majorities(party: Party) -> List<Vote> {
  claim are_the_majorities(party, result)

  var votes = List<Vote>()
  for i, dinner in party.menu {
    invariant are_counted_up_to(party, votes, i, 0)

    for j in i + 1..party.menu.size {
      invariant are_counted_up_to(party, votes, i, j)

      votes.push(hold_vote(party, dinner, party.menu[j]))
    }
  }

  votes
}

spec fn are_counted_up_to(party: Party, votes: [Vote], row: Int, column: Int) -> Bool {
  votes.all(vote => vote.is_true_of(party)) and every i in 0..party.menu.size {
    every j in i + 1..party.menu.size {
      votes.count(vote => vote.is_between(party.menu[i], party.menu[j]))
        == Int(i < row or (i == row and j < column))
    }
  }
}

// The menu in tiers, where a dinner beats all those in later tiers. Only those in the first can
// win. A tier is a single dinner, or a whirlpool in which each beats the next and the last beats
// the first.
pub fn tiers(party: Party) -> List<List<Dinner>> {
  var found = List<List<Dinner>>(), placed = 0
  while placed < party.menu.size {
    tier = party.menu.filter(dinner => count_blockers(party, dinner) == placed)
    found.push(close_circle(party, tier[..1], tier[1..]) else panic("a tier has no circle"))
    placed += tier.size
  }

  found
}

fn count_blockers(party: Party, dinner: Dinner) -> Int {
  match find_agenda(party, dinner) {
    :agenda(_) => 0
    :blocked(blockade) => blockade.blockers.size
  }
}

// Tries every way to lead `path` through the `rest` and back to its start. For a whole tier there
// always is one, by Camion's theorem.
fn close_circle(party: Party, path: [Dinner], rest: [Dinner]) -> List<Dinner>? {
  end = path[path.size - 1]
  if rest.is_empty() and (path.size == 1 or beats(party, end, path[0])) { return path }
  for next in rest {
    if not beats(party, end, next) { continue }
    others = rest.filter(dinner => dinner != next)
    if close_circle(party, path + [next], others) is some(circle) { return circle }
  }

  none
}
