// How each dinner fares over all the agendas that there are.
import fields
import ./agenda { can_win, elected }
import ./party { Party }
import ./ranking { Dinner, has_no_repeats, struck_out }
import ./voting { beats, hold_vote }

pub data Standing { dinner: Dinner, first_choices: Int, rivals_beaten: Int, agendas_won: Int }
pub Standing is fields.Fields

pub fn standings(party: Party) -> List<Standing> {
  claim result.map(standing => standing.dinner) == party.menu
  claim every standing in result {
    if standing.agendas_won > 0 { can_win(party, standing.dinner) }
  }

  endings = count_endings(party)
  prove every ending, _ in endings {
    if ending.waiting.is_empty() { can_win(party, ending.holder) }
  }

  party.menu.map(dinner => Standing {
    dinner,
    first_choices: party.friends.count(friend => not friend.is_out and friend.ranking[0] == dinner),
    rivals_beaten: party.menu.count(rival => beats(party, dinner, rival)),
    agendas_won: endings.get(Position { holder: dinner, waiting: [] }) else 0,
  })
}

// The least likely dinner that can still win.
pub fn long_shot(party: Party) -> Dinner {
  claim can_win(party, result)

  possible = standings(party).filter(standing => standing.agendas_won > 0)
  possible.min_by(standing => standing.agendas_won)?.dinner else panic("no dinner can win")
}

// What's left of an agenda. Many agendas lead to the same position, so they're counted together.
data Position { holder: Dinner, waiting: List<Dinner> }

spec fn Position.can_arise(self, party: Party) -> Bool {
  any start: List<Dinner> { @follows(party, start) }
}

// An agenda that opens with `start` leads here.
spec fn Position.follows(self, party: Party, start: [Dinner]) -> Bool {
  start.size > 0
    and start.size + @waiting.size == party.menu.size
    and start.all_distinct(dinner => dinner)
    and has_no_repeats(@waiting)
    and start.all(dinner => party.menu.has(dinner))
    and @waiting.all(dinner => party.menu.has(dinner))
    and party.menu.all(dinner => start.has(dinner) != @waiting.has(dinner))
    and elected(party, start) == @holder
}

fn Position.opening(party: Party, first: Dinner) -> Position {
  claim result.can_arise(party)

  position = Position { holder: first, waiting: struck_out(party.menu, first) }
  prove position.follows(party, [first])
  position
}

fn Position.after(self, party: Party, challenger: Dinner) -> Position {
  proved require @waiting.has(challenger)
  claim if @can_arise(party) { result.can_arise(party) }

  next = Position {
    holder: hold_vote(party, @holder, challenger).winner,
    waiting: struck_out(@waiting, challenger),
  }

  prove every start: List<Dinner> {
    if @follows(party, start) { next.can_arise(party) }
  } by {
    one_more_challenger(party, self, start, challenger, next)
  }

  next
}

proof fn one_more_challenger(
  party: Party,
  position: Position,
  start: [Dinner],
  challenger: Dinner,
  next: Position,
) {
  require position.follows(party, start) and position.waiting.has(challenger)
  require next.holder == hold_vote(party, position.holder, challenger).winner
  require next.waiting == struck_out(position.waiting, challenger)
  claim next.can_arise(party)

  // This is the opening that leads to `next`.
  spec longer = start + [challenger]
  prove elected(party, longer) == next.holder
}

fn count_endings(party: Party) -> Map<Position, Int> {
  claim every position, _ in result { position.can_arise(party) }

  var ways = Map.of(party.menu, first => (Position.opening(party, first), 1))
  for _ in 1..party.menu.size { ways = after_one_more_vote(party, ways) }
  ways
}

fn after_one_more_vote(party: Party, ways: Map<Position, Int>) -> Map<Position, Int> {
  proved require every position, _ in ways { position.can_arise(party) }
  claim every position, _ in result { position.can_arise(party) }

  var next = Map<Position, Int>()
  for position, count in ways {
    for challenger in position.waiting {
      next.get_or_insert(position.after(party, challenger), 0) += count
    }
  }

  next
}
