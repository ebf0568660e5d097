// The dinners, the friends and how they rank them.
import random
import ./profile { DinnerId, Profile, no_origin }
import ./ranking {
  Dinner, agree_on, has_no_repeats, is_order_of, appended, ranks_above, renamed_in, struck_out,
}

// The upper limits are what the drawings have room for.
pub const min_dinners = 2
pub const max_dinners = 7
pub const max_friends = 12

// There are as many colors as a full menu has dinners, and they're numbered from 0.
pub const color_count = max_dinners

// The ranking starts with the dinner that they like best. A friend who's out of the room keeps it,
// but has no vote.
pub data Friend { name: Text, ranking: List<Dinner>, is_out: Bool = false }

pub fn Friend.votes_for(self, dinner: Dinner, rival: Dinner) -> Bool {
  not @is_out and ranks_above(@ranking, dinner, rival)
}

// Each dinner has one, with a color of its own.
fn are_profiles_for(profiles: [Profile], menu: [Dinner]) -> Bool {
  profiles.size == menu.size
    and profiles.all(profile => 0 <= profile.id.color < color_count)
    and every later in 0..profiles.size {
      every earlier in 0..later { profiles[earlier].id.color != profiles[later].id.color }
    }
}

// `profiles` are in the menu's order. A tied vote goes to the dinner that's earlier in `tie_order`.
pub type Party {
  pub readonly menu: List<Dinner>,
  pub readonly profiles: List<Profile>,
  pub readonly tie_order: List<Dinner>,
  pub readonly friends: List<Friend>,
}
  claim min_dinners <= @menu.size <= max_dinners and has_no_repeats(@menu)
  claim are_profiles_for(@profiles, @menu)
  claim 1 <= @friends.size <= max_friends
  claim any friend in @friends { not friend.is_out }
  claim is_order_of(@tie_order, @menu)
  claim every friend in @friends { is_order_of(friend.ranking, @menu) }
  // An edit changes either the friends or the tie order, and leaves the rest alone.
  claim every method { @has_menu_of(old self) }
  claim every method except [set_tie_order] { @tie_order == old @tie_order }

// The same dinners are in the same order, with the same names and profiles.
pub spec fn Party.has_menu_of(self, other: Party) -> Bool {
  @menu == other.menu and @profiles == other.profiles
}

// Returns none unless the parts keep all of a party's rules.
pub fn Party.from_parts(
  menu: [Dinner],
  profiles: [Profile],
  tie_order: [Dinner],
  friends: [Friend],
) -> Party? {
  claim (result is not none)
    == (min_dinners <= menu.size <= max_dinners
      and has_no_repeats(menu)
      and are_profiles_for(profiles, menu)
      and 1 <= friends.size <= max_friends
      and friends.any(friend => not friend.is_out)
      and is_order_of(tie_order, menu)
      and friends.all(friend => is_order_of(friend.ranking, menu)))
  claim if result is some(party) {
    party.menu == menu
      and party.profiles == profiles
      and party.tie_order == tie_order
      and party.friends == friends
  }

  if not (min_dinners <= menu.size <= max_dinners and has_no_repeats(menu)) { return none }
  if not are_profiles_for(profiles, menu) { return none }
  if not (1 <= friends.size <= max_friends) { return none }
  if friends.all(friend => friend.is_out) { return none }
  if not is_order_of(tie_order, menu) { return none }
  if not friends.all(friend => is_order_of(friend.ranking, menu)) { return none }
  Party { menu, profiles, tie_order, friends }
}

// The dinners take the colors in order, and have no origin or kept picture.
pub fn Party.from_names(menu: [Dinner], tie_order: [Dinner], friends: [Friend]) -> Party? {
  Party.from_parts(menu, List.filled_by(menu.size, color => Profile(color)), tie_order, friends)
}

pub spec fn Party.voters(self) -> List<Friend> { @friends.filter(friend => not friend.is_out) }

pub fn Party.voter_count(self) -> Int {
  claim result == @voters().size

  @friends.count(friend => not friend.is_out)
}

pub fn Party.is_anyone_out(self) -> Bool { @friends.any(friend => friend.is_out) }

pub fn Party.is_last_in_room(self, friend: Int) -> Bool {
  every i, other in @friends { i == friend or other.is_out }
}

pub fn Party.color_of(self, dinner: Dinner) -> Int {
  require @menu.has(dinner)

  @id_of(dinner).color
}

pub fn Party.id_of(self, dinner: Dinner) -> DinnerId {
  require @menu.has(dinner)

  @profile_of(dinner).id
}

pub fn Party.profile_of(self, dinner: Dinner) -> read Profile {
  require @menu.has(dinner)

  @profiles[@place_of(dinner)]
}

pub fn Party.place_of(self, dinner: Dinner) -> Int {
  require @menu.has(dinner)

  @menu.find(dinner) else panic("{dinner} isn't on the menu")
}

pub proof fn no_two_share_a_color(party: Party, dinner: Dinner, other: Dinner) {
  require party.menu.has(dinner) and party.menu.has(other) and dinner != other
  claim party.color_of(dinner) != party.color_of(other)
}

// Each dinner on the smaller menu has the same profile in both parties.
pub spec fn Party.has_its_profiles_in(self, larger: Party) -> Bool {
  every dinner in @menu {
    larger.menu.has(dinner) and @profile_of(dinner) == larger.profile_of(dinner)
  }
}

fn Party.free_color(self) -> Int {
  for color in 0..color_count {
    if not @profiles.any(profile => profile.id.color == color) { return color }
  }

  panic("every color is taken")
}

pub fn Party.set_ranking(edit self, friend: Int, ranking: [Dinner]) {
  require is_order_of(ranking, @menu)
  claim @friends
    == (old @friends).with_item_at(friend, Friend { ..(old @friends)[friend], ranking })

  @friends[friend].ranking = ranking
}

pub fn Party.shuffle_rankings(edit self, seed: Int) {
  claim @friends.size == old @friends.size
  claim every i, friend in old @friends {
    @friends[i].name == friend.name and @friends[i].is_out == friend.is_out
  }

  var generator = random.new(seed), ranking = copy @menu
  for friend in 0..@friends.size {
    generator.shuffle(edit ranking)
    @set_ranking(friend, ranking)
  }
}

pub fn Party.set_tie_order(edit self, order: [Dinner]) {
  require is_order_of(order, @menu)
  claim @tie_order == order and @friends == old @friends

  @tie_order = order
}

pub spec fn Party.differs_only_in_ties(self, other: Party) -> Bool {
  @has_menu_of(other) and @friends == other.friends
}

pub fn Party.add_friend(edit self, name: Str) {
  require @friends.size < max_friends
  claim @friends == old @friends + [Friend { name, ranking: @menu, is_out: false }]

  @friends.push(Friend { name, ranking: @menu })
}

pub fn Party.rename_friend(edit self, friend: Int, name: Str) {
  claim @friends == (old @friends).with_item_at(friend, Friend { ..(old @friends)[friend], name })

  @friends[friend].name = name
}

pub fn Party.set_out(edit self, friend: Int, is_out: Bool) {
  require not (is_out and @is_last_in_room(friend))
  claim @friends == (old @friends).with_item_at(friend, Friend { ..(old @friends)[friend], is_out })

  @friends[friend].is_out = is_out
}

pub fn Party.remove_friend(edit self, friend: Int) {
  require not @is_last_in_room(friend)
  claim @friends == (old @friends).without(friend)

  _ = @friends.remove(friend)
}

// Each mover has stepped out, or come back if they were out. The menu and the rankings are the
// same.
pub spec fn Party.has_moved(self, earlier: Party, movers: [Int]) -> Bool {
  @has_menu_of(earlier)
    and @friends.size == earlier.friends.size
    and every i, friend in earlier.friends {
      @friends[i] == Friend { ..friend, is_out: friend.is_out != movers.has(i) }
    }
}

// Returns none if the room would be empty.
pub fn Party.with_moved(self, movers: [Int]) -> Party? {
  claim if result is some(moved) {
    moved.has_moved(self, movers) and moved.tie_order == @tie_order
  }

  claim every other: Party {
    if other.has_moved(self, movers) { result is some(moved) and other.differs_only_in_ties(moved) }
  }

  friends = List.filled_by(@friends.size, i => Friend {
    ..@friends[i],
    is_out: @friends[i].is_out != movers.has(i),
  })

  if friends.all(friend => friend.is_out) { none } else { Party { ..self, friends } }
}

// The parties have the same friends, in the room and out of it, and neither they nor the tie order
// have changed their minds about any two dinners on the smaller menu.
pub spec fn Party.is_part_of(self, larger: Party) -> Bool {
  @menu.all(dinner => larger.menu.has(dinner))
    and agree_on(@menu, @tie_order, larger.tie_order)
    and @friends.size == larger.friends.size
    and every i, friend in @friends {
      friend.name == larger.friends[i].name
        and friend.is_out == larger.friends[i].is_out
        and agree_on(@menu, friend.ranking, larger.friends[i].ranking)
    }
}

// A new dinner starts at the bottom of every ranking, and of the tie order.
pub fn Party.with_dinner(self, dinner: Dinner, origin: u32) -> Party {
  require @menu.size < max_dinners and not @menu.has(dinner)
  claim @is_part_of(result) and @has_its_profiles_in(result)
  claim result.profile_of(dinner) == Profile { id: DinnerId { ..result.id_of(dinner), origin } }
  claim result.menu == @menu + [dinner] and result.tie_order == @tie_order + [dinner]
  claim every i, friend in @friends { result.friends[i].ranking == friend.ranking + [dinner] }

  Party {
    menu: appended(@menu, dinner),
    profiles: @profiles + [Profile(@free_color(), origin: origin)],
    tie_order: appended(@tie_order, dinner),
    friends: @friends.map(friend => Friend { ..friend, ranking: appended(friend.ranking, dinner) }),
  }
}

pub fn Party.without_dinner(self, dinner: Dinner) -> Party {
  require @menu.size > min_dinners and @menu.has(dinner)
  claim result.is_part_of(self) and result.has_its_profiles_in(self)
  claim every other in @menu { result.menu.has(other) == (other != dinner) }

  Party {
    menu: struck_out(@menu, dinner),
    profiles: struck_out(@menu, dinner).map(kept => copy @profile_of(kept)),
    tie_order: struck_out(@tie_order, dinner),
    friends: @friends.map(friend => Friend {
      ..friend,
      ranking: struck_out(friend.ranking, dinner),
    }),
  }
}

pub fn Party.without_dinners(self, dinners: [Dinner]) -> Party {
  claim result.is_part_of(self) and result.has_its_profiles_in(self)
  claim every dinner in @menu { result.menu.has(dinner) != dinners.has(dinner) }

  var smaller = copy self
  for dinner in dinners { smaller = smaller.without_dinner(dinner) }

  smaller
}

pub fn Party.with_origin(self, origin: u32) -> Party {
  claim result.menu == @menu and result.tie_order == @tie_order and result.friends == @friends
  claim every i, profile in @profiles {
    result.profiles[i] == Profile { ..profile, id: DinnerId { ..profile.id, origin } }
  }

  profiles = @profiles.map(profile => Profile { ..profile, id: DinnerId { ..profile.id, origin } })
  Party { ..self, profiles }
}

// Whether the parties are the same to anyone who sees them, wherever their dinners came from.
pub fn Party.looks_like(self, other: Party) -> Bool {
  @with_origin(no_origin) == other.with_origin(no_origin)
}

// Every dinner has the same id and places, and the friends are the same.
pub spec fn Party.is_renaming_of(self, earlier: Party, from: Dinner, to: Dinner) -> Bool {
  not earlier.menu.has(to)
    and @menu == renamed_in(earlier.menu, from, to)
    and every i, profile in earlier.profiles { @profiles.get(i)?.id == profile.id }
    and @tie_order == renamed_in(earlier.tie_order, from, to)
    and @friends.size == earlier.friends.size
    and every i, friend in earlier.friends {
      @friends[i] == Friend { ..friend, ranking: renamed_in(friend.ranking, from, to) }
    }
}

pub fn Party.with_dinner_renamed(self, dinner: Dinner, name: Dinner) -> Party {
  require @menu.has(dinner) and not @menu.has(name)
  claim result.is_renaming_of(self, dinner, name)
  claim every i, other in @menu { other == dinner or result.profiles[i] == @profiles[i] }

  var profiles = copy @profiles
  profiles[@place_of(dinner)] = @profile_of(dinner).after_rename(dinner, name)
  Party {
    menu: renamed_in(@menu, dinner, name),
    profiles,
    tie_order: renamed_in(@tie_order, dinner, name),
    friends: @friends.map(friend => Friend {
      ..friend,
      ranking: renamed_in(friend.ranking, dinner, name),
    }),
  }
}
