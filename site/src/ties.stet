// Finds a tie order under which a chosen dinner can win.
import ./agenda { can_win }
import ./party { Party }
import ./ranking { Dinner, has_no_repeats, is_order_of }
import ./search { can_reach, find_agenda, reach_is_closed, reach_stays_inside }
import ./voting { beats, holds_its_own, only_ties_can_turn }

part proofs/ties

// The order starts with the favorite, and takes in any dinner that an earlier one beats or ties.
// Each of those ties then goes to the earlier dinner, so arrows lead from the favorite to them all.
pub fn find_tie_order(party: Party, favorite: Dinner) -> List<Dinner>? {
  require party.menu.has(favorite)
  claim terminates
  claim never panics
  claim if result is some(order) { is_order_of(order, party.menu) }

  // The favorite can win under the order that's found. If none is, it can't win under any.
  claim every other: Party {
    if other.differs_only_in_ties(party) {
      match result {
        some(order) => other.tie_order != order or can_win(other, favorite)
        none => not can_win(other, favorite)
      }
    }
  }

  order = within_reach(party, favorite)
  proof reach_decides(party, favorite, order)
  if party.menu.all(dinner => order.has(dinner)) { order } else { none }
}

fn within_reach(party: Party, favorite: Dinner) -> List<Dinner> {
  proved require party.menu.has(favorite)
  claim terminates
  claim never panics
  claim spreads_from(party, favorite, result) and has_tried(party, result, result.size)

  var order: List<Dinner> = [favorite], tried = 0
  while tried < order.size {
    invariant 0 <= tried <= order.size <= party.menu.size
    invariant spreads_from(party, favorite, order) and has_tried(party, order, tried)
    decreases party.menu.size - tried

    for at, dinner in party.tie_order {
      invariant tried < order.size <= party.menu.size
      invariant spreads_from(party, favorite, order) and has_tried(party, order, tried)
      invariant every seen in party.tie_order[..at] {
        order.has(seen) or not holds_its_own(party, order[tried], seen)
      }

      if not order.has(dinner) and holds_its_own(party, order[tried], dinner) { order.push(dinner) }
      proof pigeonhole(order, it => it, party.menu)
    }

    tried += 1
  }

  order
}
