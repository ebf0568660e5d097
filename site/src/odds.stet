// How each dinner fares over all the agendas that there are.
import fields
import ./party { Party }
import ./ranking { Dinner, struck_out }
import ./voting { beats, hold_vote }

pub data Standing { dinner: Dinner, first_choices: Int, rivals_beaten: Int, agendas_won: Int }
pub Standing is fields.Fields

pub fn standings(party: Party) -> List<Standing> {
  endings = count_endings(party)
  party.menu.map(dinner => Standing {
    dinner,
    first_choices: party.friends.count(friend => friend.ranking[0] == dinner),
    rivals_beaten: party.menu.count(rival => beats(party, dinner, rival)),
    agendas_won: endings.get(Position { holder: dinner, waiting: [] }) else 0,
  })
}

// The least likely dinner that can still win.
pub fn long_shot(party: Party) -> Dinner {
  possible = standings(party).filter(standing => standing.agendas_won > 0)
  possible.min_by(standing => standing.agendas_won)?.dinner else panic("no dinner can win")
}

// What's left of an agenda. Many agendas lead to the same position, so they're counted together.
data Position { holder: Dinner, waiting: List<Dinner> }

fn count_endings(party: Party) -> Map<Position, Int> {
  var ways = Map.of(
    party.menu,
    first => (Position { holder: first, waiting: struck_out(party.menu, first) }, 1),
  )
  for _ in 1..party.menu.size { ways = after_one_more_vote(party, ways) }
  ways
}

fn after_one_more_vote(party: Party, ways: Map<Position, Int>) -> Map<Position, Int> {
  var next = Map<Position, Int>()
  for position, count in ways {
    for challenger in position.waiting {
      holder = hold_vote(party, position.holder, challenger).winner
      waiting = struck_out(position.waiting, challenger)
      next.get_or_insert(Position { holder, waiting }, 0) += count
    }
  }

  next
}
