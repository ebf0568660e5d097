// The shape that the majorities make: which dinners go round in whirlpools, and which stand alone.
import ./party { Party }
import ./ranking { Dinner }
import ./search { find_agenda }
import ./voting { Vote, beats, hold_vote }

// The vote between each pair of dinners.
pub fn majorities(party: Party) -> List<Vote> {
  var votes = List<Vote>()
  for i, dinner in party.menu {
    for rival in party.menu[i + 1..] { votes.push(hold_vote(party, dinner, rival)) }
  }

  votes
}

// The menu in tiers, where a dinner beats all those in later tiers. Only those in the first can
// win. A tier is a single dinner, or a whirlpool in which each beats the next and the last beats
// the first.
pub fn tiers(party: Party) -> List<List<Dinner>> {
  var found = List<List<Dinner>>(), placed = 0
  while placed < party.menu.size {
    tier = party.menu.filter(dinner => count_blockers(party, dinner) == placed)
    found.push(close_circle(party, tier[..1], tier[1..]) else panic("a tier has no circle"))
    placed += tier.size
  }

  found
}

fn count_blockers(party: Party, dinner: Dinner) -> Int {
  match find_agenda(party, dinner) {
    :agenda(_) => 0
    :blocked(blockade) => blockade.blockers.size
  }
}

// Tries every way to lead `path` through the `rest` and back to its start. For a whole tier there
// always is one, by Camion's theorem.
fn close_circle(party: Party, path: [Dinner], rest: [Dinner]) -> List<Dinner>? {
  end = path[path.size - 1]
  if rest.is_empty() and (path.size == 1 or beats(party, end, path[0])) { return path }
  for next in rest {
    if not beats(party, end, next) { continue }
    others = rest.filter(dinner => dinner != next)
    if close_circle(party, path + [next], others) is some(circle) { return circle }
  }

  none
}
