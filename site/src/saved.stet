// A party in the form that's kept in the browser. That can be edited by hand, so it's checked in
// full when it's read.
import crc
import json { Json }
import ./names { check_name }
import ./party { Friend, Party }
import ./profile { DinnerId, Profile, no_origin }
import ./ranking { Dinner }

// Orders are positions on the menu, which keeps the text short. An earlier page saved no colors,
// and drew them in the menu's order. `out` says of each friend whether they're out of the room,
// which on an earlier page nobody was. Nor had it any `lineages`, since it renamed no dinner. A
// link has no `series`, and nor has an earlier page's save or the party that the page starts with.
pub data SavedParty {
  menu: List<Text>,
  ties: List<Int>,
  friends: List<(Text, List<Int>)>,
  colors: List<Int>? = none,
  out: List<Bool>? = none,
  lineages: List<Lineage>? = none,
  series: Series? = none,
}

// The rest of a dinner's profile, which pages began to save later than its color.
pub data Lineage { origin: u32, picture: Text? = none }

// Saves that were each made from the one before. Origins only tell dinners apart within one series.
// `start` is a checksum of the save that it began from, and `number` was drawn then.
pub data Series { start: u32, number: u32 }

pub SavedParty is Json
pub Lineage is Json
pub Series is Json

pub spec fn SavedParty.describes(self, party: Party) -> Bool {
  @menu == party.menu
    and if @colors is some(colors) {
      colors == party.profiles.map(profile => profile.id.color)
    } else {
      every place, profile in party.profiles { profile.id.color == place }
    }
    and if @out is some(out) {
      out == party.friends.map(friend => friend.is_out)
    } else {
      not party.is_anyone_out()
    }
    and if @lineages is some(lineages) {
      lineages.size == party.profiles.size and every i, profile in party.profiles {
        lineages[i].origin == profile.id.origin and lineages[i].picture == profile.kept_picture
      }
    } else {
      party.profiles.all(profile => profile.id.origin == no_origin and profile.kept_picture is none)
    }
    and @spells(@ties, party.tie_order)
    and @friends.size == party.friends.size
    and every i, friend in party.friends {
      @friends[i].0 == friend.name and @spells(@friends[i].1, friend.ranking)
    }
}

spec fn SavedParty.spells(self, positions: [Int], order: [Dinner]) -> Bool {
  positions.size == order.size
    and every i, position in positions { @menu.get(position) == order[i] }
}

pub fn SavedParty.new(party: Party) -> SavedParty {
  claim result.describes(party)

  SavedParty {
    menu: party.menu,
    colors: party.profiles.map(profile => profile.id.color),
    lineages: party.profiles.map(profile => Lineage {
      origin: profile.id.origin,
      picture: profile.kept_picture,
    }),
    out: party.friends.map(friend => friend.is_out),
    ties: positions_of(party.tie_order, party.menu),
    friends: party.friends.map(
      friend => (copy friend.name, positions_of(friend.ranking, party.menu))
    ),
  }
}

// The save that comes after this one. If that begins a series, it's given this `number`.
pub fn SavedParty.next(self, party: Party, number: u32) -> SavedParty {
  claim result.describes(party) and result.comes_from(self)

  SavedParty { ..SavedParty(party), series: @series else Series { start: @checksum(), number } }
}

// Whether a dinner that has the same id in both saves is sure to be the same dinner.
pub fn SavedParty.comes_from(self, earlier: SavedParty) -> Bool {
  series = @series else return false
  if earlier.series is none { series.start == earlier.checksum() } else { earlier.series == series }
}

fn SavedParty.checksum(self) -> u32 { crc.crc32(0, json.encode(self)) }

pub fn SavedParty.restore(self) -> Party? {
  claim if result is some(party) { @describes(party) and has_good_names(party) }
  claim every party: Party {
    if @describes(party) and has_good_names(party) { result == party }
  }

  out = @out else List.filled(@friends.size, false)
  if out.size != @friends.size { return none }
  var friends = List<Friend>()
  for i, (name, positions) in @friends {
    friends.push(Friend { name, ranking: try @dinners_at(positions), is_out: out[i] })
  }

  // The names come last, since comparing thousands of them would freeze the page.
  restored = try Party.from_parts(@menu, try @profiles(), try @dinners_at(@ties), friends)
  if has_good_names(restored) { restored } else { none }
}

// The slot reads with this, so that it sets aside a save that breaks a rule.
pub fn SavedParty.read(text: Str) -> SavedParty? {
  claim if result is some(saved) { saved.restore() is not none }

  saved = try json.try_decode<SavedParty>(text)
  if saved.restore() is none { none } else { saved }
}

pub proof fn a_save_reads_back(party: Party) {
  require has_good_names(party)
  claim SavedParty.read(json.encode(SavedParty(party)))?.restore() == party
}

// A picture that's kept is what's left of an earlier name, so it's checked with the names.
pub fn has_good_names(party: Party) -> Bool {
  are_good_names(party.menu)
    and are_good_names(party.friends.map(friend => copy friend.name))
    and party.profiles.all(profile => profile.has_good_picture())
}

fn positions_of(order: [Dinner], menu: [Dinner]) -> List<Int> {
  order.map(dinner => menu.find(dinner) else panic("{dinner} isn't on the menu"))
}

fn SavedParty.profiles(self) -> List<Profile>? {
  colors = @colors else List.filled_by(@menu.size, place => place)
  lineages = @lineages else List.filled(@menu.size, Lineage { origin: no_origin })
  if colors.size != lineages.size { return none }
  List.filled_by(colors.size, i => Profile {
    id: DinnerId { color: colors[i], origin: lineages[i].origin },
    kept_picture: lineages[i].picture,
  })
}

fn SavedParty.dinners_at(self, positions: [Int]) -> List<Dinner>? {
  claim (result is none) == positions.any(position => @menu.get(position) is none)
  claim if result is some(order) { @spells(positions, order) }

  var dinners = List<Dinner>()
  for position in positions { dinners.push(try @menu.get(position)) }
  dinners
}

fn are_good_names(names: [Text]) -> Bool {
  for i, name in names {
    tidied = check_name(name, names[..i]) catch _ { return false }
    if tidied != name { return false }
  }

  true
}
