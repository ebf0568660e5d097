// Why the dinners with the same number of blockers make a tier.
part of currents

// How many dinners this one can't reach.
spec fn depth(party: Party, dinner: Dinner) -> Int {
  opaque

  claim result >= 0

  party.menu.count(other => not can_reach(party, dinner, other))
}

proof fn only_the_top_can_win(party: Party) {
  claim every dinner in party.menu { (depth(party, dinner) == 0) == can_win(party, dinner) } by {
    prove (find_agenda(party, dinner) is :agenda(_)) == (depth(party, dinner) == 0)
  }
}

proof fn reach_carries_on(party: Party, from: Dinner, by_way_of: Dinner) {
  require party.menu.has(from) and party.menu.has(by_way_of) and can_reach(party, from, by_way_of)
  claim every dinner in party.menu {
    if can_reach(party, by_way_of, dinner) { can_reach(party, from, dinner) }
  }

  reach_is_closed(party, from)
  reach_stays_inside(party, party.menu.filter(dinner => can_reach(party, from, dinner)), by_way_of)
}

proof fn reach_goes_by_depth(party: Party, from: Dinner, to: Dinner) {
  require party.menu.has(from) and party.menu.has(to)
  claim can_reach(party, from, to) == (depth(party, from) <= depth(party, to))

  reach_is_closed(party, from)
  reach_is_closed(party, to)
  if can_reach(party, from, to) {
    reach_carries_on(party, from, to)
  } else {
    reach_carries_on(party, to, from)
  }
}

proof fn shallower_beats_deeper(party: Party) {
  claim every upper in party.menu {
    every lower in party.menu {
      if depth(party, upper) < depth(party, lower) { beats(party, upper, lower) }
    }
  } by {
    reach_is_closed(party, lower)
    reach_goes_by_depth(party, lower, upper)
  }
}

proof fn depth_counts_the_shallower(party: Party, dinner: Dinner) {
  require party.menu.has(dinner)
  claim depth(party, dinner)
    == party.menu.count(other => depth(party, other) < depth(party, dinner))

  prove every other in party.menu {
    can_reach(party, dinner, other) == (depth(party, dinner) <= depth(party, other))
  } by {
    reach_goes_by_depth(party, dinner, other)
  }
}

// The shallowest dinner that's left is blocked by those that have been placed, and no others.
proof fn some_dinner_is_next(party: Party, placed: Int) {
  require placed < party.menu.size
    and placed == party.menu.count(dinner => depth(party, dinner) < placed)
  claim party.menu.any(dinner => depth(party, dinner) == placed)

  spec left = party.menu.filter(dinner => depth(party, dinner) >= placed)
  if left.min_by(dinner => depth(party, dinner)) is some(next) {
    depth_counts_the_shallower(party, next)
  }
}

// A dinner beneath a tier is blocked by all of that tier, and all above it.
proof fn tier_leaves_a_gap(party: Party, placed: Int) {
  spec above = party.menu.count(dinner => depth(party, dinner) <= placed)
  claim every dinner in party.menu {
    if depth(party, dinner) > placed { depth(party, dinner) >= above }
  } by {
    depth_counts_the_shallower(party, dinner)
  }
}

// If part of a tier had no way out, then with the deeper tiers it would make a closed group. But
// each dinner in a tier reaches all the others.
proof fn tier_is_connected(party: Party, tier: [Dinner], level: Int) {
  require is_tier(party, tier, level)
  claim are_connected(party, tier)

  prove every group: List<Dinner> {
    if splits(group, tier) { has_way_out(party, group, tier) }
  } by {
    part_has_way_out(party, tier, level, group)
  }
}

proof fn part_has_way_out(party: Party, tier: [Dinner], level: Int, group: [Dinner]) {
  require is_tier(party, tier, level) and splits(group, tier)
  claim has_way_out(party, group, tier)

  spec inside = tier.first_where(dinner => group.has(dinner)) else never
  spec outside = tier.first_where(dinner => not group.has(dinner)) else never
  spec closed = party.menu.filter(
    dinner => depth(party, dinner) > level or (tier.has(dinner) and group.has(dinner))
  )
  if not has_way_out(party, group, tier) {
    shallower_beats_deeper(party)
    reach_stays_inside(party, closed, inside)
    reach_goes_by_depth(party, inside, outside)
  }
}
