// Parties for the tests to use.
import random
import ./party { Friend, Party, color_count, max_dinners, max_friends, min_dinners }
import ./profile { Profile }
import ./ranking { Dinner }
import ./samples { Sample, friend_names }

// Each letter is a dinner.
pub fn dinners(letters: Str) -> List<Dinner> {
  var found = List<Dinner>()
  for letter in letters.chars { found.push("{letter}") }
  found
}

pub fn friends_who_rank(rankings: [Str]) -> List<Friend> {
  rankings.map(letters => Friend { name: letters, ranking: dinners(letters) })
}

pub fn party_of(tie_order: Str, rankings: [Str]) -> Party {
  Party.from_names(dinners(tie_order).sorted(), dinners(tie_order), friends_who_rank(rankings))
    else panic("the test's party isn't valid")
}

// The friends are given by their cards, which are numbered from 0.
pub fn with_out(party: Party, friends: [Int]) -> Party {
  var smaller = copy party
  for friend in friends { smaller.set_out(friend, true) }
  smaller
}

pub fn party_with_menu(menu: [Dinner]) -> Party {
  Party.from_names(menu, menu, [Friend { name: "Ada", ranking: menu }])
    else panic("the test's menu isn't valid")
}

// Twelve friends rank the banquet's dinners in its order, apart from the last few, who reverse it.
pub fn full_party(dissenters: Int) -> Party {
  menu = Sample.banquet.party().menu
  friends = List.filled_by(max_friends, i => Friend {
    name: friend_names[i],
    ranking: if i < max_friends - dissenters { menu } else { menu.reversed() },
  })

  Party.from_names(menu, menu, friends) else panic("the full party isn't valid")
}

pub type DinnerCount = Int where min_dinners <= it <= max_dinners
pub type FriendCount = Int where 1 <= it <= max_friends

// A test takes one of these as a parameter, to be tried on parties of every size. `out` has a bit
// for each friend, who steps out if it's set, unless they're the last in the room.
pub data AnyParty { dinner_count: DinnerCount, friend_count: FriendCount, seed: u32, out: u16 = 0 }

// For a test that tries every agenda, which takes too long on a full menu.
pub fn AnyParty.with_dinners_up_to(self, limit: DinnerCount) -> AnyParty {
  AnyParty { ..self, dinner_count: min(@dinner_count, limit) }
}

pub fn AnyParty.build(self) -> Party {
  var rng = random.new(@seed)
  menu = dinners("abcdefg".first_bytes(@dinner_count))
  var order = copy menu, friends = List<Friend>()
  for number in 0..@friend_count {
    rng.shuffle(edit order)
    friends.push(Friend { name: "Friend {number}", ranking: order })
  }

  rng.shuffle(edit order)
  var profiles = List.filled_by(color_count, color => Profile(color))
  rng.shuffle(edit profiles)
  var party = Party.from_parts(menu, profiles[..menu.size], order, friends)
    else panic("a shuffled party isn't valid")
  for friend in 0..@friend_count {
    party.set_out(friend, has_bit(@out, friend) and not party.is_last_in_room(friend))
  }

  party
}

pub fn has_bit(bits: Int, place: Int) -> Bool { ((bits >> place) & 1) == 1 }

pub fn every_order(menu: [Dinner]) -> List<List<Dinner>> {
  if menu.is_empty() { return [[]] }
  var orders = List<List<Dinner>>()
  for last in menu {
    for start in every_order(menu.filter(dinner => dinner != last)) { orders.push(start + [last]) }
  }

  orders
}

// A model of an election, which shares no code with the page's.
pub fn plain_winner(party: Party, agenda: [Dinner]) -> Dinner {
  var holder = agenda[0]
  for challenger in agenda[1..] {
    // The tie order is worth half a friend.
    var lead = lean(party.tie_order, challenger, holder)
    for friend in party.friends {
      if not friend.is_out { lead += 2 * lean(friend.ranking, challenger, holder) }
    }

    if lead > 0 { holder = challenger }
  }

  holder
}

pub fn plain_can_win(party: Party, favorite: Dinner) -> Bool {
  every_order(party.menu).any(agenda => plain_winner(party, agenda) == favorite)
}

fn lean(ranking: [Dinner], toward: Dinner, against: Dinner) -> Int {
  if ranking.first_where(dinner => dinner == toward or dinner == against) == toward {
    1
  } else {
    -1
  }
}
