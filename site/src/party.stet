// The dinners, the friends and how they rank them.
import random
import ./lineage { Lineage, no_origin }
import ./ranking {
  Dinner, agree_on, has_no_repeats, is_order_of, appended, ranks_above, renamed_in, struck_out,
}

// The upper limits are what the drawings have room for.
pub const min_dinners = 2
pub const max_dinners = 7
pub const max_friends = 12

// The ranking starts with the dinner that they like best. A friend who's out of the room keeps it,
// but has no vote.
pub data Friend { name: Text, ranking: List<Dinner>, is_out: Bool = false }

pub fn Friend.votes_for(self, dinner: Dinner, rival: Dinner) -> Bool {
  not @is_out and ranks_above(@ranking, dinner, rival)
}

// There are as many colors as a full menu has dinners, and they're numbered from 0.
pub fn are_colors_for(colors: [Int], menu: [Dinner]) -> Bool {
  colors.size == menu.size
    and colors.all(color => 0 <= color < max_dinners)
    and every later in 0..colors.size {
      every earlier in 0..later { colors[earlier] != colors[later] }
    }
}

pub fn first_colors(count: Int) -> List<Int> { List.filled_by(count, color => color) }

pub fn new_lineages(menu: [Dinner]) -> List<Lineage> {
  menu.map(_ => Lineage { origin: no_origin })
}

// `colors` and `lineages` have one for each dinner, in the menu's order. A tied vote goes to the
// dinner that's earlier in `tie_order`.
pub type Party {
  pub readonly menu: List<Dinner>,
  pub readonly colors: List<Int>,
  pub readonly lineages: List<Lineage>,
  pub readonly tie_order: List<Dinner>,
  pub readonly friends: List<Friend>,
}
  claim min_dinners <= @menu.size <= max_dinners and has_no_repeats(@menu)
  claim are_colors_for(@colors, @menu)
  claim @lineages.size == @menu.size
  claim 1 <= @friends.size <= max_friends
  claim any friend in @friends { not friend.is_out }
  claim is_order_of(@tie_order, @menu)
  claim every friend in @friends { is_order_of(friend.ranking, @menu) }
  // An edit changes either the friends or the tie order, and leaves the rest alone.
  claim every method {
    @menu == old @menu and @colors == old @colors and @lineages == old @lineages
  }
  claim every method except [set_tie_order] { @tie_order == old @tie_order }

// Returns none unless the parts keep all of a party's rules.
pub fn Party.from_parts(
  menu: [Dinner],
  colors: [Int],
  lineages: [Lineage],
  tie_order: [Dinner],
  friends: [Friend],
) -> Party? {
  claim (result is not none)
    == (min_dinners <= menu.size <= max_dinners
      and has_no_repeats(menu)
      and are_colors_for(colors, menu)
      and lineages.size == menu.size
      and 1 <= friends.size <= max_friends
      and friends.any(friend => not friend.is_out)
      and is_order_of(tie_order, menu)
      and friends.all(friend => is_order_of(friend.ranking, menu)))
  claim if result is some(party) {
    party.menu == menu
      and party.colors == colors
      and party.lineages == lineages
      and party.tie_order == tie_order
      and party.friends == friends
  }

  if not (min_dinners <= menu.size <= max_dinners and has_no_repeats(menu)) { return none }
  if not (are_colors_for(colors, menu) and lineages.size == menu.size) { return none }
  if not (1 <= friends.size <= max_friends) { return none }
  if friends.all(friend => friend.is_out) { return none }
  if not is_order_of(tie_order, menu) { return none }
  if not friends.all(friend => is_order_of(friend.ranking, menu)) { return none }
  Party { menu, colors, lineages, tie_order, friends }
}

pub spec fn Party.voters(self) -> List<Friend> { @friends.filter(friend => not friend.is_out) }

pub fn Party.voter_count(self) -> Int {
  claim result == @voters().size

  @friends.count(friend => not friend.is_out)
}

pub fn Party.is_anyone_out(self) -> Bool { @friends.any(friend => friend.is_out) }

pub fn Party.is_last_in_room(self, friend: Int) -> Bool {
  every i, other in @friends { i == friend or other.is_out }
}

pub fn Party.color_of(self, dinner: Dinner) -> Int {
  require @menu.has(dinner)

  @colors[@place_of(dinner)]
}

pub fn Party.lineage_of(self, dinner: Dinner) -> Lineage {
  require @menu.has(dinner)

  @lineages[@place_of(dinner)]
}

pub fn Party.place_of(self, dinner: Dinner) -> Int {
  require @menu.has(dinner)

  @menu.find(dinner) else panic("{dinner} isn't on the menu")
}

pub proof fn no_two_share_a_color(party: Party, dinner: Dinner, other: Dinner) {
  require party.menu.has(dinner) and party.menu.has(other) and dinner != other
  claim party.color_of(dinner) != party.color_of(other)
}

// Each dinner on the smaller menu has the same color in both parties.
pub spec fn Party.has_its_colors_in(self, larger: Party) -> Bool {
  every dinner in @menu {
    larger.menu.has(dinner) and @color_of(dinner) == larger.color_of(dinner)
  }
}

pub spec fn Party.has_its_lineages_in(self, larger: Party) -> Bool {
  every dinner in @menu {
    larger.menu.has(dinner) and @lineage_of(dinner) == larger.lineage_of(dinner)
  }
}

fn Party.free_color(self) -> Int {
  first_colors(max_dinners).first_where(color => not @colors.has(color))
    else panic("every color is taken")
}

pub fn Party.set_ranking(edit self, friend: Int, ranking: [Dinner]) {
  require is_order_of(ranking, @menu)
  claim @friends
    == (old @friends).with_item_at(friend, Friend { ..(old @friends)[friend], ranking })

  @friends[friend].ranking = ranking
}

pub fn Party.shuffle_rankings(edit self, seed: Int) {
  claim @friends.size == old @friends.size
  claim every i, friend in old @friends {
    @friends[i].name == friend.name and @friends[i].is_out == friend.is_out
  }

  var generator = random.new(seed), ranking = copy @menu
  for friend in 0..@friends.size {
    generator.shuffle(edit ranking)
    @set_ranking(friend, ranking)
  }
}

pub fn Party.set_tie_order(edit self, order: [Dinner]) {
  require is_order_of(order, @menu)
  claim @tie_order == order and @friends == old @friends

  @tie_order = order
}

pub spec fn Party.differs_only_in_ties(self, other: Party) -> Bool {
  @menu == other.menu
    and @colors == other.colors
    and @lineages == other.lineages
    and @friends == other.friends
}

pub fn Party.add_friend(edit self, name: Str) {
  require @friends.size < max_friends
  claim @friends == old @friends + [Friend { name, ranking: @menu, is_out: false }]

  @friends.push(Friend { name, ranking: @menu })
}

pub fn Party.rename_friend(edit self, friend: Int, name: Str) {
  claim @friends == (old @friends).with_item_at(friend, Friend { ..(old @friends)[friend], name })

  @friends[friend].name = name
}

pub fn Party.set_out(edit self, friend: Int, is_out: Bool) {
  require not (is_out and @is_last_in_room(friend))
  claim @friends == (old @friends).with_item_at(friend, Friend { ..(old @friends)[friend], is_out })

  @friends[friend].is_out = is_out
}

pub fn Party.remove_friend(edit self, friend: Int) {
  require not @is_last_in_room(friend)
  claim @friends == (old @friends).without(friend)

  _ = @friends.remove(friend)
}

// Each mover has stepped out, or come back if they were out. The menu and the rankings are the
// same.
pub spec fn Party.has_moved(self, earlier: Party, movers: [Int]) -> Bool {
  @menu == earlier.menu
    and @colors == earlier.colors
    and @lineages == earlier.lineages
    and @friends.size == earlier.friends.size
    and every i, friend in earlier.friends {
      @friends[i] == Friend { ..friend, is_out: friend.is_out != movers.has(i) }
    }
}

// Returns none if the room would be empty.
pub fn Party.with_moved(self, movers: [Int]) -> Party? {
  claim if result is some(moved) {
    moved.has_moved(self, movers) and moved.tie_order == @tie_order
  }

  claim every other: Party {
    if other.has_moved(self, movers) { result is some(moved) and other.differs_only_in_ties(moved) }
  }

  friends = List.filled_by(@friends.size, i => Friend {
    ..@friends[i],
    is_out: @friends[i].is_out != movers.has(i),
  })

  if friends.all(friend => friend.is_out) { none } else { Party { ..self, friends } }
}

// The parties have the same friends, in the room and out of it, and neither they nor the tie order
// have changed their minds about any two dinners on the smaller menu.
pub spec fn Party.is_part_of(self, larger: Party) -> Bool {
  @menu.all(dinner => larger.menu.has(dinner))
    and agree_on(@menu, @tie_order, larger.tie_order)
    and @friends.size == larger.friends.size
    and every i, friend in @friends {
      friend.name == larger.friends[i].name
        and friend.is_out == larger.friends[i].is_out
        and agree_on(@menu, friend.ranking, larger.friends[i].ranking)
    }
}

// A new dinner starts at the bottom of every ranking, and of the tie order.
pub fn Party.with_dinner(self, dinner: Dinner, origin: u32) -> Party {
  require @menu.size < max_dinners and not @menu.has(dinner)
  claim @is_part_of(result) and @has_its_colors_in(result)
  claim @has_its_lineages_in(result) and result.lineages.last() == Lineage { origin }
  claim result.menu == @menu + [dinner] and result.tie_order == @tie_order + [dinner]
  claim every i, friend in @friends { result.friends[i].ranking == friend.ranking + [dinner] }

  Party {
    menu: appended(@menu, dinner),
    colors: @colors + [@free_color()],
    lineages: @lineages + [Lineage { origin }],
    tie_order: appended(@tie_order, dinner),
    friends: @friends.map(friend => Friend { ..friend, ranking: appended(friend.ranking, dinner) }),
  }
}

pub fn Party.without_dinner(self, dinner: Dinner) -> Party {
  require @menu.size > min_dinners and @menu.has(dinner)
  claim result.is_part_of(self) and result.has_its_colors_in(self)
  claim result.has_its_lineages_in(self)
  claim every other in @menu { result.menu.has(other) == (other != dinner) }

  Party {
    menu: struck_out(@menu, dinner),
    colors: struck_out(@menu, dinner).map(kept => @color_of(kept)),
    lineages: struck_out(@menu, dinner).map(kept => @lineage_of(kept)),
    tie_order: struck_out(@tie_order, dinner),
    friends: @friends.map(friend => Friend {
      ..friend,
      ranking: struck_out(friend.ranking, dinner),
    }),
  }
}

pub fn Party.without_dinners(self, dinners: [Dinner]) -> Party {
  claim result.is_part_of(self) and result.has_its_colors_in(self)
  claim result.has_its_lineages_in(self)
  claim every dinner in @menu { result.menu.has(dinner) != dinners.has(dinner) }

  var smaller = copy self
  for dinner in dinners { smaller = smaller.without_dinner(dinner) }

  smaller
}

pub fn Party.with_origin(self, origin: u32) -> Party {
  claim result.menu == @menu and result.colors == @colors
  claim result.tie_order == @tie_order and result.friends == @friends
  claim every i, lineage in @lineages { result.lineages[i] == Lineage { ..lineage, origin } }

  Party { ..self, lineages: @lineages.map(lineage => Lineage { ..lineage, origin }) }
}

// Whether the parties are the same to anyone who sees them, wherever their dinners came from.
pub fn Party.looks_like(self, other: Party) -> Bool {
  @with_origin(no_origin) == other.with_origin(no_origin)
}

// Every dinner has the same color, origin and places, and the friends are the same.
pub spec fn Party.is_renaming_of(self, earlier: Party, from: Dinner, to: Dinner) -> Bool {
  not earlier.menu.has(to)
    and @menu == renamed_in(earlier.menu, from, to)
    and @has_same_dinners(earlier)
    and @tie_order == renamed_in(earlier.tie_order, from, to)
    and @friends.size == earlier.friends.size
    and every i, friend in earlier.friends {
      @friends[i] == Friend { ..friend, ranking: renamed_in(friend.ranking, from, to) }
    }
}

// The menus have the same dinners in the same order, whatever they're called.
pub spec fn Party.has_same_dinners(self, other: Party) -> Bool {
  @colors == other.colors
    and every i, lineage in @lineages { other.lineages.get(i)?.origin == lineage.origin }
}

pub fn Party.with_dinner_renamed(self, dinner: Dinner, name: Dinner) -> Party {
  require @menu.has(dinner) and not @menu.has(name)
  claim result.is_renaming_of(self, dinner, name)
  claim every i, other in @menu { other == dinner or result.lineages[i] == @lineages[i] }

  var lineages = copy @lineages
  lineages[@place_of(dinner)] = @lineage_of(dinner).after_rename(dinner, name)
  Party {
    menu: renamed_in(@menu, dinner, name),
    colors: @colors,
    lineages,
    tie_order: renamed_in(@tie_order, dinner, name),
    friends: @friends.map(friend => Friend {
      ..friend,
      ranking: renamed_in(friend.ranking, dinner, name),
    }),
  }
}
