// The changes that a person makes to the party. Each is saved, and is one step to undo.
import ./evening
import ./invitation { Invitation }
import ./party { Party }
import ./ranking { Dinner }
import ./saving { Outcome }
import ./undoing

pub fn set_party(next: Party) -> ignorable Outcome {
  if next == evening.party { return :as_wanted }
  undoing.record_party()
  saving.save_party(next)
}

pub fn change_party(make_change: fn(edit Party)) {
  var next = copy evening.party
  make_change(edit next)
  set_party(next)
}

// Tabs can't agree on a counter, so an origin is drawn. It's never `no_origin`.
fn new_origin() -> u32 { u32(1 + Random.below(u32.max_value())) }

pub fn add_dinner(dinner: Dinner) { set_party(evening.party.with_dinner(dinner, new_origin())) }

// The invitation's pick and agenda only make sense for a party that looks like its own.
pub fn open_party(invitation: Invitation) {
  match replace_party(invitation.party) {
    :as_wanted | :lookalike => evening.start_over(invitation.favorite, invitation.own_agenda)
    :something_else => evening.start_over(none, none)
  }
}

// Every dinner is a newcomer, unless the party is just like the one on show, which is no change.
fn replace_party(other: Party) -> Outcome {
  if evening.party.looks_like(other) { return :lookalike }
  set_party(other.with_origin(new_origin()))
}

pub fn open_way(by_keyboard: Bool) {
  opened = copy (evening.way else return).opened
  if set_party(opened) is :as_wanted { evening.play_answer(by_keyboard) }
}
