// Finds a party's dinners in another party, where they may have other names. It needs only the two
// parties, so it serves a change, Undo, Redo and a tab that has missed any number of saves.
import ./party { Party }
import ./profile { DinnerId }
import ./ranking { Dinner, is_order_of, renamed, renamed_in }

fn dinner_with(party: Party, id: DinnerId) -> Dinner? {
  party.menu.first_where(dinner => party.id_of(dinner) == id)
}

// What the dinner is called in the later party. If it has gone, a newcomer of the same name stands
// in for it, as when two examples both have Pizza.
pub fn follow(earlier: Party, later: Party, dinner: Dinner) -> Dinner? {
  require earlier.menu.has(dinner)
  claim if result is some(found) { later.menu.has(found) }
  claim every same in later.menu {
    if later.id_of(same) == earlier.id_of(dinner) { result == same }
  }

  // A dinner that has gone passes to a newcomer of its name, and to no other dinner.
  claim if not later.menu.any(same => later.id_of(same) == earlier.id_of(dinner)) {
    if later.menu.has(dinner)
        and not earlier.menu.any(other => earlier.id_of(other) == later.id_of(dinner)) {
      result == dinner
    } else {
      result is none
    }
  }

  if dinner_with(later, earlier.id_of(dinner)) is some(same) { return same }
  if later.menu.has(dinner) and dinner_with(earlier, later.id_of(dinner)) is none { return dinner }
  none
}

// Returns none unless the later menu has just the same dinners.
pub fn follow_order(earlier: Party, later: Party, order: [Dinner]) -> List<Dinner>? {
  require is_order_of(order, earlier.menu)
  claim every found: List<Dinner> {
    (result == found)
      == (is_order_of(found, later.menu)
        and found.size == order.size
        and every i, dinner in order { follow(earlier, later, dinner) == found[i] })
  }

  var followed = List<Dinner>()
  for dinner in order { followed.push(try follow(earlier, later, dinner)) }
  if is_order_of(followed, later.menu) { followed } else { none }
}

// A party with an origin of its own shares no dinner with another, so only the names count. Undo
// goes the other way, so both directions are needed.
pub proof fn a_replacement_goes_by_name(party: Party, other: Party, origin: u32, dinner: Dinner) {
  require party.profiles.all(profile => profile.id.origin != origin)

  spec replacement = other.with_origin(origin)
  claim if party.menu.has(dinner) {
    follow(party, replacement, dinner) == if other.menu.has(dinner) { some(dinner) } else { none }
  }

  claim if other.menu.has(dinner) {
    follow(replacement, party, dinner) == if party.menu.has(dinner) { some(dinner) } else { none }
  }
}

// Undo goes from the renamed party to the other, so both directions are needed.
pub proof fn a_rename_is_followed(
  before: Party,
  after: Party,
  from: Dinner,
  to: Dinner,
  dinner: Dinner,
) {
  require after.is_renaming_of(before, from, to) and before.menu.has(dinner)
  claim follow(before, after, dinner) == renamed(dinner, from, to)
  claim follow(after, before, renamed(dinner, from, to)) == dinner
}

pub proof fn a_rename_keeps_an_order(
  before: Party,
  after: Party,
  from: Dinner,
  to: Dinner,
  order: [Dinner],
) {
  require after.is_renaming_of(before, from, to) and is_order_of(order, before.menu)
  claim follow_order(before, after, order) == renamed_in(order, from, to)
  claim follow_order(after, before, renamed_in(order, from, to)) == some(order)

  spec new_order = renamed_in(order, from, to)
  prove is_order_of(new_order, after.menu)
  prove every i, dinner in order {
    follow(before, after, dinner) == new_order[i] and follow(after, before, new_order[i]) == dinner
  } by {
    a_rename_is_followed(before, after, from, to, dinner)
  }
}
