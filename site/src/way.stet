// Finds the least change to the room and the tie order that lets a chosen dinner win.
import ./party { Friend, Party }
import ./ranking { Dinner }
import ./search { find_agenda }
import ./ties { find_tie_order }

// `movers` are the cards of those who step out or come back, in order, and `opened` is the party
// once they have, with the way's tie order.
pub data Way { movers: List<Int>, has_new_tie_order: Bool, opened: Party }

// Of two ways, the one that costs less is offered.
fn Way.cost(self) -> (Int, Bool, List<Int>) { (@movers.size, @has_new_tie_order, @movers) }

pub fn find_way(party: Party, favorite: Dinner) -> Way? {
  require party.menu.has(favorite)

  var best: Way? = none
  for movers in every_group(party.friends.size) {
    if best is some(known) and known.movers.size < movers.size { continue }
    way = way_by_moving(party, movers, favorite) else continue
    if best is not some(known) or way.cost() < known.cost() { best = way }
  }

  best
}

// Every choice among the first `count` cards.
fn every_group(count: Int) -> List<List<Int>> {
  var groups: List<List<Int>> = [[]]
  for card in 0..count { groups += groups.map(group => group + [card]) }
  groups
}

fn way_by_moving(party: Party, movers: [Int], favorite: Dinner) -> Way? {
  var opened = try party.with_moved(movers)
  order = try find_tie_order(opened, favorite)
  has_new_tie_order = find_agenda(opened, favorite) is :blocked(_)
  if has_new_tie_order { opened.set_tie_order(order) }
  Way { movers, has_new_tie_order, opened }
}
