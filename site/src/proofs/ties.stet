// Why the dinners that a favorite reaches by wins and ties decide whether a tie order can help it.
part of ties

// After the favorite, each dinner is one that an earlier dinner beats or ties.
spec fn spreads_from(party: Party, favorite: Dinner, order: [Dinner]) -> Bool {
  order.size > 0
    and order[0] == favorite
    and has_no_repeats(order)
    and order.all(dinner => party.menu.has(dinner))
    and every later in 1..order.size {
      any earlier in 0..later { holds_its_own(party, order[earlier], order[later]) }
    }
}

// The first few dinners lose outright to all that the order leaves out.
spec fn has_tried(party: Party, order: [Dinner], count: Int) -> Bool {
  every i, dinner in order {
    i >= count
      or party.menu.all(rival => order.has(rival) or not holds_its_own(party, dinner, rival))
  }
}

proof fn reach_decides(party: Party, favorite: Dinner, order: [Dinner]) {
  require spreads_from(party, favorite, order) and has_tried(party, order, order.size)

  spec is_whole = party.menu.all(dinner => order.has(dinner))
  claim every other: Party {
    if other.differs_only_in_ties(party) and other.tie_order == order { can_win(other, favorite) }
  } by {
    reaches_along(party, other, favorite, order.size)
    prove find_agenda(other, favorite) is :agenda(_)
  }

  claim every other: Party {
    if other.differs_only_in_ties(party) and not is_whole { not can_win(other, favorite) }
  } by {
    no_tie_order_helps(party, other, favorite, order)
  }
}

proof fn reaches_along(party: Party, other: Party, favorite: Dinner, count: Int) {
  require other.differs_only_in_ties(party) and spreads_from(party, favorite, other.tie_order)
  require 1 <= count <= other.tie_order.size
  claim every i in 0..count { can_reach(other, favorite, other.tie_order[i]) }

  spec order = other.tie_order
  reach_is_closed(other, favorite)
  if count > 1 {
    reaches_along(party, other, favorite, count - 1)
    spec last = order[count - 1]
    prove every i in 0..count - 1 {
      if holds_its_own(party, order[i], last) { not beats(other, last, order[i]) }
    } by {
      only_ties_can_turn(party, other, order[i], last)
    }
  }
}

proof fn no_tie_order_helps(party: Party, other: Party, favorite: Dinner, order: [Dinner]) {
  require other.differs_only_in_ties(party)
  require spreads_from(party, favorite, order) and has_tried(party, order, order.size)
  require not party.menu.all(dinner => order.has(dinner))
  claim not can_win(other, favorite)

  prove every inside in order {
    every dinner in other.menu { order.has(dinner) or not beats(other, inside, dinner) }
  } by {
    only_ties_can_turn(party, other, inside, dinner)
  }

  reach_stays_inside(other, order, favorite)
  prove find_agenda(other, favorite) is :blocked(_)
}
