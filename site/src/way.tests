import ./fixtures { AnyParty, every_order, full_party, has_bit, party_of, plain_can_win, with_out }
import ./samples { Sample }

// The movers' names, and whether the tie order changes.
fn summary(party: Party, favorite: Dinner) -> (Text, Bool)? {
  way = try find_way(party, favorite)
  expect plain_can_win(way.opened, favorite)
  (way.movers.map(card => copy party.friends[card].name).join(" "), way.has_new_tie_order)
}

test "a new tie order alone comes before anyone moves" {
  expect summary(with_out(Sample.friday.party(), [0]), "Salad") == some(("", true))
}

test "keeping the tie order comes before an earlier card" {
  party = with_out(Sample.friday.party(), [1, 3])
  expect summary(party, "Curry") == some(("Dev", false))
  expect summary(party, "Pizza") == some(("Ada", false))
}

test "a way may need both movers and a new tie order" {
  expect summary(Sample.wall.party(), "Omelet") == some(("Ada", true))
  without_curry = Sample.friday.party().without_dinner("Curry")
  expect summary(without_curry, "Salad") == some(("Ada Cleo Eli", true))
  expect summary(without_curry.without_dinner("Noodles"), "Salad") is none
}

test "an empty room, where every vote would tie, is no way" {
  expect find_way(party_of("ab", ["ab"]), "b") is none
}

test "the largest party is searched to the end" {
  way = find_way(full_party(1), "Dumplings") else panic("no way was found")
  expect way.movers == [0, 1, 2, 3, 4, 5, 6, 7, 8, 9] and way.has_new_tie_order
  expect find_way(full_party(0), "Curry") is none
}

// A model that tries every room, tie order and agenda. It gives the movers of each way that works,
// and whether that changes the tie order.
fn plain_ways(party: Party, favorite: Dinner) -> List<(List<Int>, Bool)> {
  cards = List.filled_by(party.friends.size, card => card)
  var ways = List<(List<Int>, Bool)>()
  for room in 1..(1 << cards.size) {
    friends = cards.map(card => Friend { ..party.friends[card], is_out: not has_bit(room, card) })
    for order in every_order(party.menu) {
      changed = Party.from_parts(party.menu, party.profiles, order, friends)
        else panic("the changed party isn't valid")
      if plain_can_win(changed, favorite) {
        movers = cards.filter(card => friends[card] != party.friends[card])
        ways.push((movers, order != party.tie_order))
      }
    }
  }

  ways
}

test "the way is the one that the three rules choose from all that work" (
  any_party: AnyParty,
  pick: u8,
) {
  set_time_limit(120s)
  friend_count = min(any_party.friend_count, if any_party.dinner_count > 3 { 5 } else { 8 })
  party = AnyParty { ..any_party, friend_count }.with_dinners_up_to(4).build()
  favorite = party.menu[pick % party.menu.size]
  var ways = plain_ways(party, favorite)
  found = find_way(party, favorite)
  expect (found is none) == ways.is_empty()
  way = found else return

  fewest = ways.map(it => it.0.size).min() else panic("there are no ways")
  ways.retain(it => it.0.size == fewest)
  if ways.any(it => not it.1) { ways.retain(it => not it.1) }
  for place in 0..fewest {
    earliest = ways.map(it => it.0[place]).min()
    ways.retain(it => it.0[place] == earliest)
  }

  expect (way.movers, way.has_new_tie_order) == ways[0] and plain_can_win(way.opened, favorite)
  expect way.has_new_tie_order == (way.opened.tie_order != party.tie_order)
  for card, friend in party.friends {
    expect way.opened.friends[card]
      == Friend { ..friend, is_out: friend.is_out != way.movers.has(card) }
  }
}
