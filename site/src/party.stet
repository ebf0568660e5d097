// The dinners, the friends and how they rank them.
import ./ranking { Dinner, has_no_repeats, is_order_of }

// The upper limits are what the drawings have room for.
pub const min_dinners = 2
pub const max_dinners = 7
pub const max_friends = 12

// The ranking starts with the dinner that they like best.
pub data Friend { name: Text, ranking: List<Dinner> }

// A tied vote goes to the dinner that's earlier in `tie_order`.
pub type Party {
  pub readonly menu: List<Dinner>,
  pub readonly tie_order: List<Dinner>,
  pub readonly friends: List<Friend>,
}
  claim min_dinners <= @menu.size <= max_dinners and has_no_repeats(@menu)
  claim 1 <= @friends.size <= max_friends
  claim is_order_of(@tie_order, @menu)
  claim every friend in @friends { is_order_of(friend.ranking, @menu) }

// Returns none unless the parts keep all of a party's rules.
pub fn Party.from_parts(menu: [Dinner], tie_order: [Dinner], friends: [Friend]) -> Party? {
  if not (min_dinners <= menu.size <= max_dinners and has_no_repeats(menu)) { return none }
  if not (1 <= friends.size <= max_friends) { return none }
  if not is_order_of(tie_order, menu) { return none }
  if not friends.all(friend => is_order_of(friend.ranking, menu)) { return none }
  Party { menu, tie_order, friends }
}
