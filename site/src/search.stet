// Finds an agenda that elects a chosen dinner, or else the dinners that stand in its way.
import ./agenda { elected }
import ./party { Party }
import ./ranking { Dinner, has_no_repeats, is_order_of, with_dinner_at }
import ./voting { beats, other_votes_stay }

// The menu in two groups, with the favorite among the `trapped`.
pub data Blockade { blockers: List<Dinner>, trapped: List<Dinner> }

pub type Finding = agenda(List<Dinner>) | blocked(Blockade)

pub fn find_agenda(party: Party, favorite: Dinner) -> Finding {
  require party.menu.has(favorite)
  claim terminates
  claim never panics

  // An agenda that's offered has every dinner once, and elects the favorite.
  claim if result is :agenda(agenda) {
    is_order_of(agenda, party.menu) and elected(party, agenda) == favorite
  }

  claim if result is :blocked(blockade) { is_blockade(party, blockade, favorite) }

  // Nobody is told that their dinner can't win when some agenda would elect it.
  claim if result is :blocked(_) { can_never_win(party, favorite) }

  // The blockers are all the dinners that the favorite can't reach, and no others.
  spec out_of_reach = party.menu.filter(dinner => not can_reach(party, favorite, dinner))
  claim if result is :blocked(blockade) {
    blockade.blockers == out_of_reach
  } else {
    out_of_reach.is_empty()
  }

  ladder = longest_ladder(party, favorite)
  proof reach_stays_inside(party, ladder, favorite)
  prove every dinner in party.menu { ladder.has(dinner) == can_reach(party, favorite, dinner) }
  blockers = party.menu.filter(dinner => not ladder.has(dinner))
  if blockers.is_empty() {
    proof ladder_elects_its_top(party, ladder)
    return :agenda(ladder)
  }

  blockade = Blockade { blockers, trapped: ladder }
  proof no_agenda_gets_past(party, blockade, favorite)
  :blocked(blockade)
}

// Each dinner is in just one of the groups, and every blocker beats every trapped dinner. Arrows
// lead from the favorite through all the trapped, so none of those is a blocker that was missed.
pub spec fn is_blockade(party: Party, blockade: Blockade, favorite: Dinner) -> Bool {
  blockade.blockers.size > 0
    and has_no_repeats(blockade.blockers)
    and blockade.trapped.has(favorite)
    and is_ladder_to(party, blockade.trapped, favorite)
    and party.menu.all(dinner => blockade.blockers.has(dinner) != blockade.trapped.has(dinner))
    and blockade.blockers.all(dinner => party.menu.has(dinner))
    and blockade.trapped.all(dinner => party.menu.has(dinner))
    and every blocker in blockade.blockers {
      every dinner in blockade.trapped { beats(party, blocker, dinner) }
    }
}

pub spec fn can_never_win(party: Party, dinner: Dinner) -> Bool {
  every agenda: List<Dinner> {
    if is_order_of(agenda, party.menu) { elected(party, agenda) != dinner }
  }
}

// Whether arrows lead from one dinner to the other. A dinner reaches itself.
pub spec fn can_reach(party: Party, from: Dinner, to: Dinner) -> Bool {
  any ladder: List<Dinner> { is_ladder_to(party, ladder, from) and ladder.has(to) }
}

// No arrow leads out of the group.
pub spec fn is_closed(party: Party, group: [Dinner]) -> Bool {
  every inside in group {
    every dinner in party.menu { group.has(dinner) or not beats(party, inside, dinner) }
  }
}

pub proof fn reach_stays_inside(party: Party, group: [Dinner], from: Dinner) {
  require is_closed(party, group) and group.has(from)
  claim every dinner in party.menu {
    if can_reach(party, from, dinner) { group.has(dinner) }
  }

  prove every ladder: List<Dinner> {
    if is_ladder_to(party, ladder, from) { ladder.all(rung => group.has(rung)) }
  } by {
    ladder_stays_inside(party, group, ladder, from)
  }
}

// A dinner that's out of reach beats all those that are within it.
pub proof fn reach_is_closed(party: Party, from: Dinner) {
  require party.menu.has(from)
  claim can_reach(party, from, from)
  claim every near in party.menu {
    every far in party.menu {
      if can_reach(party, from, near) and not can_reach(party, from, far) {
        beats(party, far, near)
      }
    }
  }

  spec ladder = longest_ladder(party, from)
  reach_stays_inside(party, ladder, from)
}

// Once the blockers are off the menu, the trapped dinners are an agenda that elects the favorite.
pub proof fn wins_without_blockers(
  party: Party,
  blockade: Blockade,
  favorite: Dinner,
  smaller: Party,
) {
  require is_blockade(party, blockade, favorite)
  require smaller == party.without_dinners(blockade.blockers)
  claim is_order_of(blockade.trapped, smaller.menu)
  claim elected(smaller, blockade.trapped) == favorite

  spec ladder = blockade.trapped
  prove every i in 1..ladder.size { beats(smaller, ladder[i], ladder[i - 1]) } by {
    other_votes_stay(smaller, party, ladder[i], ladder[i - 1])
  }

  ladder_elects_its_top(smaller, ladder)
}

// A ladder is a list of dinners in which each beats the one before it.
spec fn is_ladder(party: Party, ladder: [Dinner]) -> Bool {
  every i in 1..ladder.size { beats(party, ladder[i], ladder[i - 1]) }
}

spec fn is_ladder_to(party: Party, ladder: [Dinner], top: Dinner) -> Bool {
  ladder.size > 0
    and ladder[ladder.size - 1] == top
    and is_ladder(party, ladder)
    and has_no_repeats(ladder)
    and ladder.all(dinner => party.menu.has(dinner))
}

// Grows a ladder beneath `top`, until nothing on it beats a dinner that's left out.
fn longest_ladder(party: Party, top: Dinner) -> List<Dinner> {
  proved require party.menu.has(top)
  claim terminates
  claim never panics
  claim is_ladder_to(party, result, top)
  claim every dinner in party.menu {
    result.has(dinner) or result.all(rung => beats(party, dinner, rung))
  }

  var ladder: List<Dinner> = [top]
  loop {
    invariant is_ladder_to(party, ladder, top)
    decreases party.menu.size - ladder.size

    next = party.menu.first_where(dinner => can_join(party, ladder, dinner)) else return ladder
    ladder = with_rung(party, ladder, next)
    proof pigeonhole(ladder, dinner => dinner, party.menu)
  }
}

fn can_join(party: Party, ladder: [Dinner], dinner: Dinner) -> Bool {
  not ladder.has(dinner) and ladder.any(rung => beats(party, rung, dinner))
}

// The dinner goes just below the lowest rung that beats it. The rung under that place doesn't beat
// it, and so loses to it.
fn with_rung(party: Party, ladder: [Dinner], dinner: Dinner) -> List<Dinner> {
  proved require party.menu.has(dinner) and can_join(party, ladder, dinner)
  proved require is_ladder_to(party, ladder, ladder[ladder.size - 1])
  claim is_ladder_to(party, result, ladder[ladder.size - 1])
  claim result.size == ladder.size + 1

  place = ladder.find_where(rung => beats(party, rung, dinner)) else panic("no rung beats it")
  prove every rung in ladder[..place] { beats(party, dinner, rung) }

  with_dinner_at(ladder, place, dinner)
}

// When a ladder is the agenda, every challenger wins.
proof fn ladder_elects_its_top(party: Party, ladder: [Dinner]) {
  require ladder.size > 0 and is_ladder(party, ladder)
  claim elected(party, ladder) == ladder[ladder.size - 1]

  if ladder.size > 1 { ladder_elects_its_top(party, ladder[..ladder.size - 1]) }
}

// The first blocker to enter wins its vote, and after that only another blocker can take over.
proof fn a_blocker_wins(party: Party, blockade: Blockade, favorite: Dinner, agenda: [Dinner]) {
  require is_blockade(party, blockade, favorite)
  require agenda.all(dinner => party.menu.has(dinner))
  claim if agenda.any(dinner => blockade.blockers.has(dinner)) {
    blockade.blockers.has(elected(party, agenda))
  }

  if agenda.size > 1 {
    a_blocker_wins(party, blockade, favorite, agenda[..agenda.size - 1])
  }
}

proof fn no_agenda_gets_past(party: Party, blockade: Blockade, favorite: Dinner) {
  require is_blockade(party, blockade, favorite)
  claim can_never_win(party, favorite)

  prove every agenda: List<Dinner> {
    if is_order_of(agenda, party.menu) { elected(party, agenda) != favorite }
  } by {
    a_blocker_wins(party, blockade, favorite, agenda)
  }
}

// If no arrow leads out of a group, then nor does a ladder whose top is in it.
proof fn ladder_stays_inside(party: Party, group: [Dinner], ladder: [Dinner], top: Dinner) {
  require is_ladder_to(party, ladder, top) and group.has(top)
  require is_closed(party, group)
  claim ladder.all(rung => group.has(rung))

  if ladder.size > 1 { ladder_stays_inside(party, group, ladder[1..], top) }
}
