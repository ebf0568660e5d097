// The dinners, the friends and how they rank them.
import random
import ./ranking { Dinner, has_no_repeats, is_order_of, appended, struck_out }

// The upper limits are what the drawings have room for.
pub const min_dinners = 2
pub const max_dinners = 7
pub const max_friends = 12

// The ranking starts with the dinner that they like best.
pub data Friend { name: Text, ranking: List<Dinner> }

// A tied vote goes to the dinner that's earlier in `tie_order`.
pub type Party {
  pub readonly menu: List<Dinner>,
  pub readonly tie_order: List<Dinner>,
  pub readonly friends: List<Friend>,
}
  claim min_dinners <= @menu.size <= max_dinners and has_no_repeats(@menu)
  claim 1 <= @friends.size <= max_friends
  claim is_order_of(@tie_order, @menu)
  claim every friend in @friends { is_order_of(friend.ranking, @menu) }

// Returns none unless the parts keep all of a party's rules.
pub fn Party.from_parts(menu: [Dinner], tie_order: [Dinner], friends: [Friend]) -> Party? {
  if not (min_dinners <= menu.size <= max_dinners and has_no_repeats(menu)) { return none }
  if not (1 <= friends.size <= max_friends) { return none }
  if not is_order_of(tie_order, menu) { return none }
  if not friends.all(friend => is_order_of(friend.ranking, menu)) { return none }
  Party { menu, tie_order, friends }
}

pub fn Party.set_ranking(edit self, friend: Int, ranking: [Dinner]) {
  require is_order_of(ranking, @menu)

  @friends[friend].ranking = ranking
}

pub fn Party.shuffle_rankings(edit self, seed: Int) {
  var generator = random.new(seed), ranking = copy @menu
  for friend in 0..@friends.size {
    generator.shuffle(edit ranking)
    @set_ranking(friend, ranking)
  }
}

pub fn Party.set_tie_order(edit self, order: [Dinner]) {
  require is_order_of(order, @menu)

  @tie_order = order
}

pub fn Party.add_friend(edit self, name: Str) {
  require @friends.size < max_friends

  @friends.push(Friend { name, ranking: @menu })
}

pub fn Party.rename_friend(edit self, friend: Int, name: Str) { @friends[friend].name = name }

pub fn Party.remove_friend(edit self, friend: Int) {
  require @friends.size > 1

  _ = @friends.remove(friend)
}

// A new dinner starts at the bottom of every ranking, and of the tie order.
pub fn Party.with_dinner(self, dinner: Dinner) -> Party {
  require @menu.size < max_dinners and not @menu.has(dinner)

  Party {
    menu: appended(@menu, dinner),
    tie_order: appended(@tie_order, dinner),
    friends: @friends.map(friend => Friend { ..friend, ranking: appended(friend.ranking, dinner) }),
  }
}

pub fn Party.without_dinner(self, dinner: Dinner) -> Party {
  require @menu.size > min_dinners and @menu.has(dinner)

  Party {
    menu: struck_out(@menu, dinner),
    tie_order: struck_out(@tie_order, dinner),
    friends: @friends.map(friend => Friend {
      ..friend,
      ranking: struck_out(friend.ranking, dinner),
    }),
  }
}
