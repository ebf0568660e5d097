// A party in the form that's kept in the browser. That can be edited by hand, so it's checked in
// full when it's read.
import json { Json }
import ./names { check_name }
import ./party { Friend, Party }
import ./ranking { Dinner }

// Orders are positions on the menu, which keeps the text short.
pub data SavedParty { menu: List<Text>, ties: List<Int>, friends: List<(Text, List<Int>)> }
pub SavedParty is Json

pub fn SavedParty.new(party: Party) -> SavedParty {
  SavedParty {
    menu: party.menu,
    ties: positions_of(party.tie_order, party.menu),
    friends: party.friends.map(
      friend => (copy friend.name, positions_of(friend.ranking, party.menu))
    ),
  }
}

pub fn SavedParty.restore(self) -> Party? {
  if not are_good_names(@menu) or not are_good_names(@friends.map(friend => copy friend.0)) {
    return none
  }

  var friends = List<Friend>()
  for (name, positions) in @friends {
    friends.push(Friend { name, ranking: try @dinners_at(positions) })
  }

  Party.from_parts(@menu, try @dinners_at(@ties), friends)
}

fn positions_of(order: [Dinner], menu: [Dinner]) -> List<Int> {
  order.map(dinner => menu.find(dinner) else panic("{dinner} isn't on the menu"))
}

fn SavedParty.dinners_at(self, positions: [Int]) -> List<Dinner>? {
  var dinners = List<Dinner>()
  for position in positions { dinners.push(try @menu.get(position)) }
  dinners
}

fn are_good_names(names: [Text]) -> Bool {
  for i, name in names {
    tidied = check_name(name, names[..i]) catch _ { return false }
    if tidied != name { return false }
  }

  true
}
