// A party, what's been asked of it, and the answer that's on show. They're one value, so that no
// handler can change one and leave another out of date.
import ./identity { follow, follow_order }
import ./meeting { Meeting, Scene }
import ./party { Party }
import ./ranking { Dinner, is_order_of }
import ./search { Blockade, can_never_win, find_agenda, is_blockade }
import ./voting
import ./way { Way, find_way, is_best_way }

pub type Sitting {
  pub readonly party: Party,
  pub readonly favorite: Dinner?,
  // An order that the person has arranged, which is played in place of the one that was found.
  pub readonly own_agenda: List<Dinner>?,
  pub readonly meeting: Meeting? = none,
  pub readonly blockade: Blockade? = none,
  pub readonly way: Way? = none,
  pub readonly scene: Scene = :lobby,
}
  claim if @favorite is some(dinner) { @party.menu.has(dinner) }
  // There's one answer if anything has been asked, and otherwise none.
  claim Int(@meeting is not none) + Int(@blockade is not none)
    == Int(@favorite is not none or @own_agenda is not none)
  // A meeting is counted from these rankings. It follows the person's order, or else elects the
  // pick.
  claim if @meeting is some(meeting) {
    meeting.is_held_by(@party)
      and if @own_agenda is some(agenda) {
        meeting.agenda == agenda
      } else {
        @favorite == meeting.winner
      }
  }
  // A wall is the one that blocks this pick, under these rankings, and has the best way through.
  claim if @blockade is some(blockade) {
    @own_agenda is none
      and @favorite is some(dinner)
      and is_blockade(@party, blockade, dinner)
      and can_never_win(@party, dinner)
      and is_best_way(@way, @party, dinner)
  } else {
    @way is none
  }
  claim @scene is :lobby or (@meeting is some(meeting) and meeting.has(@scene))
  // Picking, playing and rearranging change no ranking, and nor the tie order.
  claim every method except [set_party, set_unrelated_party] { identical(@party, old @party) }
  // A meeting starts over if anything that it rests on changes, so its votes never mix two parties.
  claim every method {
    @scene is :lobby or (@party == old @party and @meeting == old @meeting)
  }

pub fn Sitting.new(party: Party) -> Sitting {
  claim result.party == party and result.favorite is none and result.own_agenda is none

  convene(party, none, none)
}

pub fn Sitting.pick(edit self, favorite: Dinner?) {
  claim @favorite == favorite and @own_agenda is none and @scene is :lobby

  self = convene(@party, favorite, none)
}

pub fn Sitting.arrange(edit self, agenda: [Dinner]) {
  claim @own_agenda == some(agenda) and @favorite == old @favorite and @scene is :lobby

  self = convene(@party, @favorite, copy agenda)
}

// The pick and the person's order follow their dinners, for as long as they fit the menu.
pub fn Sitting.set_party(edit self, party: Party) {
  claim @party == party and @scene is :lobby
  claim if old @favorite is some(dinner) {
    @favorite == follow(old @party, party, dinner)
  } else {
    @favorite is none
  }

  claim if old @own_agenda is some(agenda) {
    @own_agenda == follow_order(old @party, party, agenda)
  } else {
    @own_agenda is none
  }

  // Opening a way gives a meeting that crowns the pick.
  claim if old @way is some(way) and party == way.opened {
    @meeting is some(meeting) and old @favorite == meeting.winner
  }

  var favorite = copy @favorite, own_agenda = copy @own_agenda
  if favorite is some(dinner) { favorite = follow(@party, party, dinner) }
  if own_agenda is some(agenda) { own_agenda = follow_order(@party, party, agenda) }
  self = convene(party, favorite, own_agenda)
}

// For a party whose ids say nothing about this one's dinners, so that only the names count.
pub fn Sitting.set_unrelated_party(edit self, party: Party) {
  claim @party == party and @scene is :lobby
  claim if old @favorite is some(dinner) and party.menu.has(dinner) {
    @favorite == dinner
  } else {
    @favorite is none
  }

  claim if old @own_agenda is some(agenda) and is_order_of(agenda, party.menu) {
    @own_agenda == agenda
  } else {
    @own_agenda is none
  }

  var favorite = copy @favorite, own_agenda = copy @own_agenda
  if favorite is some(dinner) and not party.menu.has(dinner) { favorite = none }
  if own_agenda is some(agenda) and not is_order_of(agenda, party.menu) { own_agenda = none }
  self = convene(party, favorite, own_agenda)
}

pub fn Sitting.show(edit self, scene: Scene) {
  require @meeting is some(meeting) and meeting.has(scene)
  claim @scene == scene and @meeting == old @meeting
  claim @favorite == old @favorite and @own_agenda == old @own_agenda

  @scene = scene
}

pub fn Sitting.current_vote(self) -> voting.Vote? { @meeting?.vote_in(@scene) }

fn convene(take party: Party, take favorite: Dinner?, take own_agenda: List<Dinner>?) -> Sitting {
  require favorite is not some(dinner) or party.menu.has(dinner)

  if own_agenda is some(agenda) {
    return Sitting { party, favorite, own_agenda, meeting: Meeting(party, agenda) }
  }

  wanted = favorite else return Sitting { party, favorite, own_agenda }
  match find_agenda(party, wanted) {
    :agenda(agenda) => Sitting { party, favorite, own_agenda, meeting: Meeting(party, agenda) }
    :blocked(blockade) => Sitting {
      party,
      favorite,
      own_agenda,
      blockade,
      way: find_way(party, wanted),
    }
  }
}
