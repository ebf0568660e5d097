// Finds the least change to the room and the tie order that lets a chosen dinner win.
import ./agenda { can_win }
import ./party { Friend, Party }
import ./ranking { Dinner }
import ./search { find_agenda }
import ./ties { find_tie_order }

// `movers` are the cards of those who step out or come back, in order, and `opened` is the party
// once they have, with the way's tie order.
pub data Way { movers: List<Int>, has_new_tie_order: Bool, opened: Party }

// Of two ways, the one that costs less is offered.
fn Way.cost(self) -> (Int, Bool, List<Int>) { (@movers.size, @has_new_tie_order, @movers) }

// Only the movers and the tie order change, and then some agenda of the whole menu elects the
// favorite.
pub spec fn Way.works(self, party: Party, favorite: Dinner) -> Bool {
  is_group(@movers, party.friends.size)
    and @opened.has_moved(party, @movers)
    and @has_new_tie_order == (@opened.tie_order != party.tie_order)
    and can_win(@opened, favorite)
}

// Fewer movers come first, then the same tie order, and then the earlier card.
spec fn Way.comes_before(self, other: Way) -> Bool {
  if @movers.size != other.movers.size { return @movers.size < other.movers.size }
  if @has_new_tie_order != other.has_new_tie_order { return other.has_new_tie_order }
  any place in 0..@movers.size {
    @movers[..place] == other.movers[..place] and @movers[place] < other.movers[place]
  }
}

// The way works, and none that works comes before it. If there's no way, then none works.
pub spec fn is_best_way(found: Way?, party: Party, favorite: Dinner) -> Bool {
  (found is not some(way) or way.works(party, favorite)) and every other: Way {
    if other.works(party, favorite) { is_as_good(found, other) }
  }
}

spec fn is_as_good(found: Way?, other: Way) -> Bool {
  found is some(way) and not other.comes_before(way)
}

pub fn find_way(party: Party, favorite: Dinner) -> Way? {
  require party.menu.has(favorite)
  claim terminates
  claim never panics
  claim is_best_way(result, party, favorite)

  groups = every_group(party.friends.size)
  var best: Way? = none
  for tried, movers in groups {
    // The best so far works, and is as good as any way that moves a group that's been tried.
    invariant best is not some(known) or known.works(party, favorite)
    invariant every other: Way {
      if other.works(party, favorite) and groups[..tried].has(other.movers) {
        is_as_good(best, other)
      }
    }

    if best is some(known) and known.movers.size < movers.size { continue }
    way = way_by_moving(party, movers, favorite) else continue
    if best is not some(known) or way.cost() < known.cost() { best = way }
  }

  best
}

// However someone sets the room and the tie order by hand, they can't get their dinner to win when
// they were told that there's no way, or by moving fewer friends than the way does.
pub proof fn nobody_does_better(party: Party, by_hand: Party, favorite: Dinner) {
  require party.menu.has(favorite) and can_win(by_hand, favorite)
  require by_hand.has_menu_of(party) and by_hand.friends.size == party.friends.size
  require every card, friend in party.friends {
    by_hand.friends[card].name == friend.name and by_hand.friends[card].ranking == friend.ranking
  }

  spec moved = range_list(0, party.friends.size)
    .filter(card => by_hand.friends.get(card)?.is_out != party.friends.get(card)?.is_out)
  claim find_way(party, favorite) is some(way) and way.movers.size <= moved.size

  spec has_new_tie_order = by_hand.tie_order != party.tie_order
  prove Way { movers: moved, has_new_tie_order, opened: by_hand }.works(party, favorite)
}

// Some of the first `count` cards, in order.
spec fn is_group(cards: [Int], count: Int) -> Bool {
  cards.all(card => 0 <= card < count) and every later in 0..cards.size {
    every earlier in 0..later { cards[earlier] < cards[later] }
  }
}

fn every_group(count: Size) -> List<List<Int>> {
  claim every cards: List<Int> { result.has(cards) == is_group(cards, count) }

  var groups: List<List<Int>> = [[]]
  for card in 0..count {
    invariant every cards: List<Int> { groups.has(cards) == is_group(cards, card) }

    // A group that has this card is an earlier group with the card added.
    prove every cards: List<Int> {
      if is_group(cards, card + 1) and not is_group(cards, card) {
        any group in groups { cards == group + [card] }
      }
    } by {
      spec rest = cards[..cards.size - 1]
      prove groups.has(rest) and cards == rest + [card]
    }

    groups += groups.map(group => group + [card])
  }

  groups
}

fn way_by_moving(party: Party, movers: [Int], favorite: Dinner) -> Way? {
  proved require party.menu.has(favorite) and is_group(movers, party.friends.size)
  claim if result is some(way) { way.movers == movers and way.works(party, favorite) }
  claim every other: Way {
    if other.works(party, favorite) and other.movers == movers { is_as_good(result, other) }
  }

  var opened = try party.with_moved(movers)
  order = try find_tie_order(opened, favorite)
  has_new_tie_order = find_agenda(opened, favorite) is :blocked(_)
  if has_new_tie_order { opened.set_tie_order(order) }
  Way { movers, has_new_tie_order, opened }
}
