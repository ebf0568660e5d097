// The shape that the majorities make: which dinners go round in whirlpools, and which stand alone.
import ./agenda { beats_all_others, can_win, unbeaten_wins_in_any_order, wins_in_any_order }
import ./circles { are_connected, circle_of, has_way_out, is_circle, splits }
import ./party { Party }
import ./ranking { Dinner, orders_are_as_long }
import ./search { can_reach, find_agenda, is_closed, reach_stays_inside, reach_is_closed }
import ./voting { Vote, beats, hold_vote }

part proofs/tiers

// Each pair of dinners has just one of these votes, counted as in a meeting, and there are no
// others.
pub spec fn are_the_majorities(party: Party, votes: [Vote]) -> Bool {
  votes.all(vote => vote.is_true_of(party)) and every first in party.menu {
    every second in party.menu {
      first == second or votes.count(vote => vote.is_between(first, second)) == 1
    }
  }
}

// The vote between each pair of dinners.
pub fn majorities(party: Party) -> List<Vote> {
  claim are_the_majorities(party, result)

  var votes = List<Vote>()
  for i, dinner in party.menu {
    invariant are_counted_up_to(party, votes, i, 0)

    for j in i + 1..party.menu.size {
      invariant are_counted_up_to(party, votes, i, j)

      votes.push(hold_vote(party, dinner, party.menu[j]))
    }
  }

  votes
}

spec fn are_counted_up_to(party: Party, votes: [Vote], row: Int, column: Int) -> Bool {
  votes.all(vote => vote.is_true_of(party)) and every i in 0..party.menu.size {
    every j in i + 1..party.menu.size {
      votes.count(vote => vote.is_between(party.menu[i], party.menu[j]))
        == Int(i < row or (i == row and j < column))
    }
  }
}

// The menu in tiers, where a dinner beats all those in later tiers. Only those in the first can
// win. A tier is a single dinner, or a whirlpool in which each beats the next and the last beats
// the first.
pub fn tiers(party: Party) -> List<List<Dinner>> {
  claim terminates
  claim never panics except ["deep recursion"]
  claim result.size > 0 and are_tiers(party, result)
  claim every dinner in party.menu { result.any(tier => tier.has(dinner)) }
  claim every dinner in party.menu { result[0].has(dinner) == can_win(party, dinner) }

  var found = List<List<Dinner>>(), placed = 0
  while placed < party.menu.size {
    // The dinners that have been placed are those with fewer blockers than that number.
    invariant placed == party.menu.count(dinner => depth(party, dinner) < placed)
    invariant every dinner in party.menu {
      found.any(tier => tier.has(dinner)) == (depth(party, dinner) < placed)
    }

    invariant if found.is_empty() {
      placed == 0
    } else {
      every dinner in party.menu { found[0].has(dinner) == (depth(party, dinner) == 0) }
    }

    decreases party.menu.size - placed

    tier = next_tier(party, placed)
    proof tier_leaves_a_gap(party, placed)
    proof shallower_beats_deeper(party)
    placed += tier.size
    found.push(tier)
  }

  proof only_the_top_can_win(party)
  found
}

pub spec fn are_tiers(party: Party, groups: [List<Dinner>]) -> Bool {
  every i, tier in groups {
    is_circle(party, tier)
      and tier.all(dinner => party.menu.has(dinner))
      and every earlier in 0..i {
        groups[earlier].all(stronger => tier.all(dinner => beats(party, stronger, dinner)))
      }
  }
}

pub proof fn the_top_tier_wins(party: Party, groups: [List<Dinner>]) {
  require groups == tiers(party)

  spec top = groups[0]
  claim top.size == party.menu.count(dinner => can_win(party, dinner))
  claim (groups.size == 1) == (top.size == party.menu.size)
  claim if top.size == 1 {
    beats_all_others(party, top[0]) and wins_in_any_order(party, top[0])
  }

  orders_are_as_long(top, party.menu.filter(dinner => can_win(party, dinner)))
  unbeaten_wins_in_any_order(party, top[0])
  prove if groups.size > 1 { not top.has(groups[1][0]) }
}

// The dinners that are blocked by just those that have been placed.
fn next_tier(party: Party, placed: Int) -> List<Dinner> {
  proved require placed < party.menu.size
  proved require placed == party.menu.count(dinner => depth(party, dinner) < placed)
  claim terminates
  claim never panics except ["deep recursion"]
  claim is_circle(party, result) and is_tier(party, result, placed)
  claim placed + result.size == party.menu.count(dinner => depth(party, dinner) <= placed)

  tier = party.menu.filter(dinner => count_blockers(party, dinner) == placed)
  proof some_dinner_is_next(party, placed)
  proof tier_is_connected(party, tier, placed)
  circle = circle_of(party, tier)
  proof orders_are_as_long(circle, tier)
  circle
}

spec fn is_tier(party: Party, tier: [Dinner], blockers: Int) -> Bool {
  tier.all(dinner => party.menu.has(dinner))
    and every dinner in party.menu { tier.has(dinner) == (depth(party, dinner) == blockers) }
}

fn count_blockers(party: Party, dinner: Dinner) -> Int {
  require party.menu.has(dinner)
  claim terminates
  claim never panics
  claim result == depth(party, dinner)

  match find_agenda(party, dinner) {
    :agenda(_) => 0
    :blocked(blockade) => blockade.blockers.size
  }
}
