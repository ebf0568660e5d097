// Finds a party's dinners in another party, where they may have other names. It needs only the two
// parties, so it serves a change, Undo, Redo and a tab that has missed any number of saves.
import ./party { Party }
import ./ranking { Dinner, is_order_of }

// No change alters a dinner's id. Its color tells it from the rest of its menu, and its origin from
// a dinner that has that color at another time.
pub data DinnerId { color: Int, origin: u32 }

pub fn id_of(party: Party, dinner: Dinner) -> DinnerId {
  require party.menu.has(dinner)

  DinnerId { color: party.color_of(dinner), origin: party.lineage_of(dinner).origin }
}

fn dinner_with(party: Party, id: DinnerId) -> Dinner? {
  party.menu.first_where(dinner => id_of(party, dinner) == id)
}

// What the dinner is called in the later party. If it has gone, a newcomer of the same name stands
// in for it, as when two examples both have Pizza.
pub fn follow(earlier: Party, later: Party, dinner: Dinner) -> Dinner? {
  require earlier.menu.has(dinner)

  if dinner_with(later, id_of(earlier, dinner)) is some(same) { return same }
  if later.menu.has(dinner) and dinner_with(earlier, id_of(later, dinner)) is none { return dinner }
  none
}

// Returns none unless the later menu has just the same dinners.
pub fn follow_order(earlier: Party, later: Party, order: [Dinner]) -> List<Dinner>? {
  var followed = List<Dinner>()
  for dinner in order { followed.push(try follow(earlier, later, dinner)) }
  if is_order_of(followed, later.menu) { followed } else { none }
}
