// Finds a tie order under which a chosen dinner can win.
import ./party { Party }
import ./ranking { Dinner }
import ./voting { holds_its_own }

// The order starts with the favorite, and takes in any dinner that an earlier one beats or ties.
// Each of those ties then goes to the earlier dinner, so arrows lead from the favorite to them all.
pub fn find_tie_order(party: Party, favorite: Dinner) -> List<Dinner>? {
  require party.menu.has(favorite)

  var order: List<Dinner> = [favorite], tried = 0
  while tried < order.size {
    for dinner in party.tie_order {
      if not order.has(dinner) and holds_its_own(party, order[tried], dinner) { order.push(dinner) }
    }

    tried += 1
  }

  if party.menu.all(dinner => order.has(dinner)) { order } else { none }
}
